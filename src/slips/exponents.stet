// Tells which edits give a power an exponent that the step couldn't have led to.
//
// An edit may put any cited number in an exponent, and multiplying out T^50000 would use up the
// time for all the other edits.
import /src/checking/knowledge { Knowledge, is_small_power }
import /src/checking/reduction { DividesByZero, Symbols, power_function }
import /src/logic/search { guess_value }
import /src/syntax/expr { Equation }

// The whole exponents that a step writes, or that its cited lines give, without their signs.
pub type StepExponents { sizes: List<Int> }

pub fn StepExponents.new(take knowledge: Knowledge, equation: Equation) -> StepExponents {
  _ = knowledge.reduce_equation(equation) catch DividesByZero(_) {
    panic("the line was reduced when the step was judged")
  }

  var exponents = copy knowledge.symbols.whole_exponents
  for meaning in knowledge.symbols.meanings {
    if meaning.name != power_function or meaning.arguments[1].symbols().is_empty() { continue }
    exponents.push(guess_value(meaning.arguments[1], knowledge.facts)?.to_int() else continue)
  }

  StepExponents { sizes: exponents.map(exponent => exponent.abs()) }
}

// Exponents add when powers are multiplied, and multiply when a power is raised.
fn StepExponents.lead_to(self, size: Int) -> Bool {
  @sizes.any(a => @sizes.any(b => size - a <= b or a.checked_mul(b) == size))
}

// Returns false if a power is too large, or if a part of one divides by zero.
pub fn StepExponents.allow(self, mended: Equation) -> Bool {
  var symbols = Symbols()

  // Inner powers come first, since reducing the parts of an outer one multiplies them out.
  for node in reverse mended.nodes() {
    :power(base, exponent) = node else continue
    (base_value, exponent_value) = (
      symbols.reduce(base).value,
      symbols.reduce(exponent).value,
    ) catch DividesByZero(_) {
      return false
    }

    times = exponent_value.to_int() else continue
    if not is_small_power(base_value, times) and not @lead_to(times.abs()) { return false }
  }

  true
}

// What a step may rely on: the lines that it cites, and the reasons that things aren't zero.
import big { Integer }
import /src/algebra/factoring { factors }
import /src/algebra/poly { Point, Poly, Symbol }
import /src/algebra/ratio { Ratio }
import /src/logic/refutation { Facts }
import /src/logic/search { is_impossible, refute }
import /src/syntax/expr { Equation, Expr }
import ./reasons { Reason }
import ./reduction { Meaning, Reduced, Symbols, power_function }

pub type Knowledge {
  pub readonly symbols: Symbols,
  pub readonly facts: Facts = Facts {},
  sources: Map<Poly, List<Size>> = Map(),  // the assumptions that each fact rests on, if any
}

pub fn Knowledge.reduce(edit self, expr: Expr) -> Reduced { @symbols.reduce(expr) }

pub fn Knowledge.reduce_equation(edit self, equation: Equation) -> Reduced {
  @symbols.reduce_equation(equation)
}

pub fn Knowledge.add_zero(edit self, poly: Poly) { @facts.zeros.push(poly) }

pub fn Knowledge.add_nonzero(edit self, poly: Poly, sources: [Size] = []) {
  if @facts.nonzeros.has(poly) { return }
  @facts.nonzeros.push(poly)
  @sources[poly] = sources
}

fn Knowledge.add_reason(edit self, reason: Reason) {
  value = @reduce(reason.expr).value
  for factor in factors(value.numerator) { @add_nonzero(factor, reason.sources) }

  if reason.is_positive
      and value.denominator == Poly.one()
      and value.numerator.symbols() is [symbol]
      and value.numerator == Poly.symbol(symbol) {
    @facts.positives.push_unique(symbol)
    @sources[value.numerator] = reason.sources
  }
}

// A cited line is taken to be true, so what it divides by isn't zero. If it lacked a reason for
// that, the fault is its own.
pub fn Knowledge.new(take symbols: Symbols, reasons: [Reason], cited: [Equation]) -> Knowledge {
  var knowledge = Knowledge { symbols }
  lines = cited.map(equation => knowledge.reduce_equation(equation))
  for reason in reasons { knowledge.add_reason(reason) }
  for line in lines {
    knowledge.add_zero(line.value.numerator)
    for factor in line.divisors.flat_map(divisor => factors(divisor)) {
      knowledge.add_nonzero(factor)
    }
  }

  knowledge.equate_calls()
  knowledge
}

pub fn Knowledge.is_contradictory(self) -> Bool { is_impossible(@facts) }

// Returns the assumptions that were used to refute the facts, or none if they weren't refuted.
fn Knowledge.sources_against(self, facts: Facts) -> List<Size>? {
  claim if result is not none {
    every point: Point { not facts.hold_at(point) }
  }

  :refuted(refutation) = refute(facts) else return none
  var used = Set<Size>()
  for poly in refutation.mentions() {
    if @sources.get(poly) is some(sources) { used.extend(sources) }
  }

  used.keys()
}

// Returns the assumptions that were used to show that `poly` is zero, or none if it wasn't shown.
pub fn Knowledge.why_zero(self, poly: Poly) -> List<Size>? {
  claim if result is not none {
    every point: Point {
      if @facts.hold_at(point) { poly.at(point).is_zero() }
    }
  }

  @sources_against(@facts.with_nonzero(poly))
}

pub fn Knowledge.why_nonzero(self, poly: Poly) -> List<Size>? {
  claim if result is not none {
    every point: Point {
      if @facts.hold_at(point) { not poly.at(point).is_zero() }
    }
  }

  @sources_against(@facts.with_zero(poly))
}

// Returns the assumptions that were used to show that two ratios have values, and the same ones.
fn Knowledge.why_equal(self, a: Ratio, b: Ratio) -> List<Size>? {
  if a == b { return [] }

  // This only saves a search: the gap can't be zero unless an equation says something about it.
  gap = a.sub(b).numerator
  if not gap.symbols().any(symbol => @facts.zeros.any(zero => zero.has_symbol(symbol))) {
    return none
  }

  (try @why_zero(gap)) + (try @why_nonzero(a.denominator.mul(b.denominator)))
}

fn Knowledge.why_same_arguments(self, first: Meaning, second: Meaning) -> List<Size>? {
  if first.name != second.name or first.arguments.size != second.arguments.size { return none }

  var used = List<Size>()
  for at, argument in first.arguments {
    used.append(try @why_equal(argument, second.arguments[at]))
  }

  used
}

fn Knowledge.add_equality(edit self, equality: Poly, sources: [Size]) {
  if @facts.zeros.has(equality) { return }
  @add_zero(equality)
  @sources[equality] = sources
}

fn Knowledge.equate_with_earlier(edit self, call: Symbol) {
  for earlier in 0..call {
    sources = @why_same_arguments(@symbols.meanings[earlier], @symbols.meanings[call]) else continue
    @add_equality(Poly.symbol(call).sub(Poly.symbol(earlier)), sources)
  }
}

// r^n is opaque only until n turns out to be a whole number.
fn Knowledge.expand_power(edit self, power: Symbol) {
  parts = copy @symbols.meanings[power].arguments
  [base, exponent] = parts else panic("a power has two parts")
  for whole in copy @symbols.whole_exponents {
    sources =
      @why_equal(exponent, Ratio.whole(Poly.constant(Integer.from_int(whole)))) else continue
    divisor = if whole < 0 { base.numerator.mul(base.denominator) } else { base.denominator }
    if divisor.is_zero() { continue }
    defined = @why_nonzero(divisor) else continue
    value = if whole < 0 { base.reciprocal().pow(-whole) } else { base.pow(whole) }
    @add_equality(Ratio.whole(Poly.symbol(power)).sub(value).numerator, sources + defined)
  }
}

// Adds the one thing that's known about functions: equal arguments give equal values. That's what
// lets a substitution reach inside a call.
pub fn Knowledge.equate_calls(edit self) {
  loop {
    known = @facts.zeros.size
    for symbol in 0..@symbols.meanings.size {
      if @symbols.meanings[symbol].arguments.is_empty() { continue }
      @equate_with_earlier(symbol)
      if @symbols.meanings[symbol].name == power_function { @expand_power(symbol) }
    }

    if @facts.zeros.size == known { return }
  }
}

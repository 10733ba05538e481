// Numbers that satisfy the cited lines, in arithmetic modulo a prime.
//
// A long line has thousands of possible edits, and nearly all are false at these numbers, so they
// needn't be searched. That's all that a sample is for. An edit that agrees still has to be proved.
import big { Integer }
import random
import /src/algebra/poly { Poly }
import /src/algebra/ratio { Ratio }
import /src/checking/knowledge { Knowledge }
import /src/checking/reduction { power_function }
import /src/logic/search { refute }
import /src/syntax/expr { Equation, Expr }

const prime = (1 << 61) - 1

// A residue that's this close to 0 is read as a whole exponent.
const largest_exponent = 1 << 20

fn add(a: Int, b: Int) -> Int { (a + b) % prime }

fn negate(a: Int) -> Int { (prime - a) % prime }

fn mul(a: Int, b: Int) -> Int { Int(i128(a) * b % prime) }

fn raise(base: Int, exponent: Int) -> Int? {
  if exponent < 0 { return raise(try invert(base), -exponent) }
  if exponent == 0 { return 1 }
  root = try raise(base, exponent / 2)
  mul(mul(root, root), if exponent % 2 == 0 { 1 } else { base })
}

fn invert(a: Int) -> Int? {
  if a == 0 { none } else { raise(a, prime - 2) }
}

fn residue(number: Integer) -> Int {
  division = number.div_rem_floor(Integer.from_int(prime)) else panic("the prime isn't zero")
  division.remainder.to_int() else panic("a remainder is below the prime")
}

fn poly_value(poly: Poly, point: [Int]) -> Int {
  var sum = 0
  for term in poly.terms {
    var product = residue(term.coefficient)
    for symbol in term.symbols { product = mul(product, point[symbol]) }
    sum = add(sum, product)
  }

  sum
}

fn ratio_value(ratio: Ratio, point: [Int]) -> Int? {
  mul(poly_value(ratio.numerator, point), try invert(poly_value(ratio.denominator, point)))
}

// `values` has each variable, and each call by the values of its arguments. Those that the cited
// lines don't mention are added as they're met.
pub type Sample { values: Map<Unknown, Int>, rng: random.Rng }

data Unknown { name: Text, arguments: List<Int> = [], position: Size? = none }

// Solves the cited lines as the search did, in reverse. Returns none if that would take a root, or
// if the numbers don't fit.
pub fn Sample.satisfying(knowledge: Knowledge, cited: [Equation]) -> Sample? {
  :open(pivots) = refute(knowledge.facts) else return none
  var rng = random.new(0)
  var point = knowledge.symbols.meanings.map(_ => rng.below(prime))
  for pivot in pivots {
    if pivot.degree() != 1 { return none }
    point[pivot.symbol] = 0
    slope = poly_value(pivot.leading(), point)
    point[pivot.symbol] = mul(negate(poly_value(pivot.zero, point)), try invert(slope))
  }

  if knowledge.facts.zeros.any(zero => poly_value(zero, point) != 0) { return none }

  var values = Map<Unknown, Int>()
  for symbol, meaning in knowledge.symbols.meanings {
    var arguments = List<Int>()
    for argument in meaning.arguments { arguments.push(try ratio_value(argument, point)) }
    values[Unknown { name: meaning.name, arguments, position: meaning.position }] = point[symbol]
  }

  // Each call and power was solved for as a free symbol, but at these numbers two calls may have
  // the same arguments, or an exponent may be whole.
  var sample = Sample { values, rng }
  for equation in cited {
    if sample.contradicts(equation) { return none }
  }

  sample
}

fn Sample.look_up(edit self, unknown: Unknown) -> Int {
  @values.get_or_insert(unknown, @rng.below(prime))
}

// Returns none if the expression divides by zero at this sample.
fn Sample.value_of(edit self, expr: Expr) -> Int? {
  match expr {
    :number(number) => mul(residue(number.digits), try raise(10, number.exponent))
    :name(variable) => @look_up(Unknown { name: variable.name, position: variable.position })
    :call(name, written) => {
      var arguments = List<Int>()
      for argument in written { arguments.push(try @value_of(argument)) }
      @look_up(Unknown { name, arguments })
    }
    :sum(addends) => {
      var sum = 0
      for addend in addends {
        value = try @value_of(addend.expr)
        sum = add(sum, if addend.is_negative { negate(value) } else { value })
      }

      sum
    }
    :product(factors) => {
      var product = 1
      for factor in factors {
        value = try @value_of(factor.expr)
        product = mul(product, if factor.divides { try invert(value) } else { value })
      }

      product
    }
    :power(written_base, written_exponent) => {
      base = try @value_of(written_base)
      exponent = try @value_of(written_exponent)
      if exponent < largest_exponent { return raise(base, exponent) }
      if negate(exponent) < largest_exponent { return raise(base, -negate(exponent)) }
      @look_up(Unknown { name: power_function, arguments: [base, exponent] })
    }
  }
}

pub fn Sample.contradicts(edit self, equation: Equation) -> Bool {
  left = @value_of(equation.left) else return false
  right = @value_of(equation.right) else return false
  left != right
}

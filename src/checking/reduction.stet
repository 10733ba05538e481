// Reduces written expressions to ratios of polynomials, and notes what they divide by.
import big { Integer }
import /src/algebra/poly { Poly, Symbol, Term }
import /src/algebra/ratio { Ratio }
import /src/syntax/expr { Addend, Equation, Expr, Factor, Number, whole_number }

// What a symbol stands for. A variable has no arguments. A function's value is opaque, so two calls
// share a symbol only if their arguments reduce to the same ratios.
pub data Meaning { name: Text, arguments: List<Ratio> = [] }

// A power whose exponent isn't a whole number is a call of this function.
pub const power_function = "^"

// `meanings` and `spellings` are indexed by symbol. A call comes after every symbol in its
// arguments.
pub type Symbols {
  pub readonly meanings: List<Meaning> = [],
  pub readonly spellings: List<Expr> = [],
  pub readonly whole_exponents: List<Int> = [0, 1],  // and any others that have been written
  numbers: Map<Meaning, Symbol> = Map(),
}

// The expression has `value` wherever no divisor is zero. Inner divisors come before outer ones.
pub data Reduced { value: Ratio, divisors: List<Poly> }

// The divisor is zero whatever its symbols stand for.
pub data DividesByZero { divisor: Expr }

pub fn Symbols.new() -> Symbols { Symbols {} }

fn Symbols.intern(edit self, meaning: Meaning, spelling: Expr) -> Ratio {
  symbol = @numbers.get_or_insert(meaning, @meanings.size)
  if symbol == @meanings.size {
    @meanings.push(meaning)
    @spellings.push(spelling)
  }

  Ratio.whole(Poly.symbol(symbol))
}

// Numbers an equation's variables first, so that `write` puts them in the order that they have
// there.
pub fn Symbols.ordered_like(equation: Equation) -> Symbols {
  var symbols = Symbols()
  for node in equation.nodes() {
    if node is :name(name) { _ = symbols.intern(Meaning { name }, node) }
  }

  symbols
}

fn number_value(number: Number) -> Ratio {
  digits = Poly.constant(number.digits)
  scale = Poly.constant(Integer.from_int(10)).pow(number.exponent.abs())
  if number.exponent < 0 { Ratio(digits, scale) } else { Ratio.whole(digits.mul(scale)) }
}

// Every division comes through here, so none escapes the list, even if its divisor later cancels.
fn invert(value: Ratio, written: Expr, edit divisors: List<Poly>) -> Ratio {
  if value.numerator.is_zero() { fail DividesByZero { divisor: written } }
  divisors.push_unique(value.numerator)
  value.reciprocal()
}

fn Symbols.power_value(edit self, base: Expr, exponent: Expr, edit divisors: List<Poly>) -> Ratio {
  base_value = @value_of(base, edit divisors)
  exponent_value = @value_of(exponent, edit divisors)

  if exponent_value.numerator.number() is some(top) and exponent_value.denominator.is_constant() {
    raised = if top.negative { invert(base_value, base, edit divisors) } else { base_value }
    if exponent_value.denominator == Poly.one() and top.abs().to_int() is some(times) {
      @whole_exponents.push_unique(if top.negative { -times } else { times })
      return raised.pow(times)
    }
  }

  meaning = Meaning { name: power_function, arguments: [base_value, exponent_value] }
  @intern(meaning, :power(base, exponent))
}

fn Symbols.value_of(edit self, expr: Expr, edit divisors: List<Poly>) -> Ratio {
  match expr {
    :number(number) => number_value(number)
    :name(name) => @intern(Meaning { name }, expr)
    :call(name, written) => {
      arguments = written.map(argument => @value_of(argument, edit divisors))
      @intern(Meaning { name, arguments }, expr)
    }
    :sum(addends) => {
      var sum = Ratio.whole(Poly.zero())
      for addend in addends {
        value = @value_of(addend.expr, edit divisors)
        sum = if addend.is_negative { sum.sub(value) } else { sum.add(value) }
      }

      sum
    }
    :product(factors) => {
      var product = Ratio.whole(Poly.one())
      for factor in factors {
        value = @value_of(factor.expr, edit divisors)
        product = product.mul(
          if factor.divides { invert(value, factor.expr, edit divisors) } else { value }
        )
      }

      product
    }
    :power(base, exponent) => @power_value(base, exponent, edit divisors)
  }
}

pub fn Symbols.reduce(edit self, expr: Expr) -> Reduced {
  var divisors = List<Poly>()
  value = @value_of(expr, edit divisors)
  Reduced { value, divisors }
}

// Reduces the left side minus the right, so the equation holds where the value is zero.
pub fn Symbols.reduce_equation(edit self, equation: Equation) -> Reduced {
  var divisors = List<Poly>()
  left = @value_of(equation.left, edit divisors)
  right = @value_of(equation.right, edit divisors)
  Reduced { value: left.sub(right), divisors }
}

fn Symbols.write_term(self, term: Term) -> Addend {
  var factors = List<Expr>()
  size = term.coefficient.abs()
  if size.to_int() != 1 or term.symbols.is_empty() {
    factors.push(:number(Number { spelling: size.decimal(), digits: size, exponent: 0 }))
  }

  for run in term.symbols.chunks_by(symbol => symbol) {
    base = @spellings[run[0]]
    factors.push(if run.size == 1 { base } else { :power(base, whole_number(run.size)) })
  }

  product: Expr = :product(factors.map(expr => Factor { divides: false, expr }))
  Addend { is_negative: term.coefficient.negative, expr: product }
}

// Writes a polynomial in the student's own symbols.
pub fn Symbols.write(self, poly: Poly) -> Expr {
  if poly.is_zero() { whole_number(0) } else { :sum(poly.terms.map(term => @write_term(term))) }
}

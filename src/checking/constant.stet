// Works out an expression that comes to a fraction, and does exact arithmetic on the result.
import big { Integer }
import /src/algebra/ratio { Ratio }
import /src/algebra/rational { Rational, whole }
import /src/syntax/expr { Expr, names_in }
import /src/syntax/truth { Exponents, World, whole_power }
import ./reduction { DividesByZero, Reduced, Symbols, decimal_value }

pub type Constant { ratio: Ratio }
  claim @ratio.is_constant() and @ratio.is_defined_at([])

pub spec fn Constant.value(self) -> Rational { @ratio.at([]) }

// Returns none unless the expression comes to a fraction. A symbol here is a name, a call or a
// power that isn't whole.
fn work_out(expr: Expr, may_have_symbols: Bool) -> Constant? {
  claim if result is some(constant) {
    every world: World {
      (if world.defines(expr, :all) { constant.value() == world.value(expr) })
        and (may_have_symbols or every counted: Exponents { world.defines(expr, counted) })
    }
  }

  var symbols = Symbols()
  Reduced { value, divisors } = symbols.reduce(expr) catch DividesByZero(_) { return none }
  prove every world: World { symbols.fit(world, symbols.point_in(world)) }
  if not may_have_symbols {
    if not symbols.meanings.is_empty() { return none }
    if not divisors.all(each => each.poly.number()?.is_zero() == false) {
      panic("it has no symbols, and doesn't divide by zero")
    }
  }

  (some(_), some(bottom)) = (value.numerator.number(), value.denominator.number()) else return none
  if bottom.is_zero() { panic("a denominator isn't zero") }
  Constant { ratio: value }
}

// This allows symbols that cancel, as in 2*n/n, so the expression may not always have a value.
pub fn Constant.of(expr: Expr) -> Constant? { work_out(expr, may_have_symbols: true) }

// This only allows numbers, + - * / and whole powers.
pub fn Constant.of_numbers(expr: Expr) -> Constant? {
  // A name is turned away first, since reducing (a + b)^9999 would only waste time.
  if not names_in(expr.nodes()).is_empty() { return none }
  work_out(expr, may_have_symbols: false)
}

// Returns digits * 10^exponent.
pub fn Constant.decimal(digits: Integer, exponent: Int) -> Constant {
  claim result.value() == whole(digits.value()).mul(whole_power(whole(10), exponent))

  Constant { ratio: decimal_value(digits, exponent) }
}

pub fn Constant.to_int(self) -> Int? {
  claim if result is some(number) { @value() == whole(number) }

  @ratio.to_int()
}

pub fn Constant.is_negative(self) -> Bool {
  claim result == @value().is_negative()

  @ratio.is_negative_number()
}

pub fn Constant.is_below(self, other: Constant) -> Bool { @sub(other).is_negative() }

pub fn Constant.neg(self) -> Constant {
  claim result.value() == @value().neg()

  Constant { ratio: @ratio.neg() }
}

pub fn Constant.abs(self) -> Constant {
  claim result.value() == @value().abs()

  if @is_negative() { @neg() } else { self }
}

pub fn Constant.sub(self, other: Constant) -> Constant {
  claim result.value() == @value().sub(other.value())

  Constant { ratio: @ratio.sub(other.ratio) }
}

pub fn Constant.times(self, factor: Int) -> Constant {
  claim result.value() == whole(factor).mul(@value())

  Constant { ratio: Ratio.of_int(factor).mul(@ratio) }
}

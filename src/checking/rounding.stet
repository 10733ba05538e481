// Tells whether a written number is a correct rounding or comes close, and writes out an exact
// value.
part rounding_lemmas

import big { Integer }
import /src/algebra/poly { Point }
import /src/algebra/ratio { Ratio }
import /src/algebra/rational {
  Rational, distributes, gaps_add, products_regroup, subtraction_undoes_addition, whole,
}
import /src/syntax/expr { Addend, Expr, Factor, Number, names_in, negation }
import /src/syntax/truth {
  Exponents, World, is_close, is_numeric, is_rounding, rounds_to, whole_power,
}
import ./reduction { DividesByZero, Symbols, number_value }

// A side that's just a number, perhaps with a minus, and has at least two significant digits.
type Answer { is_negative: Bool, number: Number }
  claim @number.digits.value() >= 10

spec fn Answer.stands_for(self, value: Rational) -> Bool {
  rounds_to(if @is_negative { value.neg() } else { value }, @number)
}

fn Answer.of(side: Expr) -> Answer? {
  claim every value: Rational {
    is_rounding(side, value) == (result is some(answer) and answer.stands_for(value))
  }

  (is_negative, number) = match side {
    :number(number) => (false, number)
    :sum([Addend { is_negative: true, expr: :number(number) }]) => (true, number)
    else => return none
  }

  if number.digits.compare(Integer.from_int(10)) < 0 { return none }
  Answer { is_negative, number }
}

fn number_of(digits: Integer) -> Number {
  Number { spelling: digits.decimal(), digits, exponent: 0 }
}

// Returns true if `value` is below the number with these digits and this power of ten.
fn is_below(value: Ratio, digits: Integer, exponent: Int) -> Bool {
  claim every point: Point {
    if value.is_constant() and value.is_defined_at(point) {
      result
        == value.at(point)
          .sub(whole(digits.value()).mul(whole_power(whole(10), exponent)))
          .is_negative()
    }
  }

  value.sub(number_value(Number { spelling: "", digits, exponent })).is_negative_number()
}

// 913.04 is the rounding of each value from 913.035 up to, but not including, 913.045.
fn Answer.is_rounded_from(self, exact: Expr) -> Bool {
  proved require is_numeric(exact)
  claim every world: World {
    if world.defines(exact, :all) { result == @stands_for(world.value(exact)) }
  }

  var symbols = Symbols()
  value = symbols.reduce(exact).value catch _ { panic("a denominator isn't zero") }
  prove every world: World { symbols.fit(world, symbols.point_in(world)) }
  size = if @is_negative { value.neg() } else { value }
  (middle, exponent) = (@number.digits.mul_int(10), @number.exponent - 1)
  not is_below(size, middle.sub_int(5), exponent) and is_below(size, middle.add_int(5), exponent)
}

// A side that's made of numbers alone, and works out to a fraction.
type Estimate { value: Ratio }
  claim @value.is_constant()

spec fn Estimate.has_value(self, value: Rational) -> Bool { @value.has_value(value, []) }

fn Estimate.of(side: Expr) -> Estimate? {
  claim if result is some(estimate) {
    every world: World {
      estimate.has_value(world.value(side))
        and every counted: Exponents { world.defines(side, counted) }
    }
  }

  if not names_in(side.nodes()).is_empty() { return none }
  var symbols = Symbols()
  reduced = symbols.reduce(side) catch DividesByZero(_) { return none }
  if not symbols.meanings.is_empty() { return none }
  if not reduced.value.numerator.is_constant()
      or not reduced.value.denominator.is_constant()
      or not reduced.divisors.all(each => each.poly.number()?.is_zero() == false) {
    panic("it has no symbols, and doesn't divide by zero")
  }

  prove every world: World { symbols.fit(world, []) }
  Estimate { value: reduced.value }
}

fn size_of(number: Ratio) -> Ratio {
  claim if number.is_constant() and number.is_defined_at([]) {
    result.is_constant() and result.has_value(number.at([]).abs(), [])
  }

  if number.is_negative_number() { number.neg() } else { number }
}

fn Estimate.is_close_to(self, exact: Expr) -> Bool {
  claim every world: World, value: Rational {
    if @has_value(value) { result == is_close(value, world.value(exact)) }
  }

  target = (Estimate.of(exact) else panic("an exact value is a fraction")).value
  gap = @value.sub(target)
  prove gap.is_constant()
  hundred = Ratio.of_int(100)
  prove hundred.is_constant() and hundred.has_value(whole(100), [])
  margin = size_of(target).sub(hundred.mul(size_of(gap)))
  prove margin.is_constant()

  not margin.is_negative_number()
}

// The ways in which a written side may stand for an exact value.
pub type Accuracy = rounded | close

pub fn Accuracy.suits(self, written: Expr) -> Bool {
  match self {
    :rounded => Answer.of(written) is not none
    :close => Estimate.of(written) is not none
  }
}

pub fn Accuracy.accepts(self, written: Expr, exact: Expr) -> Bool {
  proved require is_numeric(exact)
  claim every world: World {
    if result and world.defines(exact, :all) {
      (every counted: Exponents { world.defines(written, counted) }) and match self {
        :rounded => is_rounding(written, world.value(exact))
        :close => is_close(world.value(written), world.value(exact))
      }
    }
  }

  match self {
    :rounded => Answer.of(written) is some(answer) and answer.is_rounded_from(exact)
    :close => Estimate.of(written) is some(estimate) and estimate.is_close_to(exact)
  }
}

// Returns top/bottom as a decimal, or none if that doesn't end. If it does, bottom is made of twos
// and fives, and has more bits than it has of either.
fn decimal_of(top: Integer, bottom: Integer) -> Number? {
  places = Size(bottom.magnitude.bit_length())
  division = top.mul(Integer.from_int(10).pow(places)).div_rem_floor(bottom)
    else panic("a denominator isn't zero")
  if not division.remainder.is_zero() { return none }

  padded = division.quotient.decimal().pad_start(places + 1, '0')
  point = padded.size - places
  spelling = "{padded[..point]}.{padded[point..]}".without_trailing_zeros()
  Number { spelling, digits: division.quotient, exponent: -places }
}

// Writes a value as a decimal if that ends, and otherwise as a fraction in lowest terms.
pub fn written_exactly(value: Ratio) -> Expr {
  claim is_numeric(result)
  claim every world: World { world.defines(result, :all) }

  (some(top), some(bottom)) =
    (value.numerator.number(), value.denominator.number()) else panic("it has no symbols")
  size: Expr = if decimal_of(top.abs(), bottom) is some(decimal) {
    :number(decimal)
  } else {
    :product([
      Factor { divides: false, expr: :number(number_of(top.abs())) },
      Factor { divides: true, expr: :number(number_of(bottom)) },
    ])
  }

  if top.negative { negation(size) } else { size }
}

// Tells whether a written number is a correct rounding or comes close, and writes out an exact
// value.
part rounding_lemmas

import big { Integer }
import /src/algebra/ratio { Ratio }
import /src/algebra/rational {
  Rational, distributes, gaps_add, products_regroup, subtraction_undoes_addition, whole,
}
import /src/syntax/expr { Addend, Expr, Factor, Number, negation }
import /src/syntax/truth {
  Exponents, World, is_close, is_numeric, is_rounding, rounds_to, whole_power,
}
import ./constant { Constant }

// A side that's just a number, perhaps with a minus, and has at least two significant digits.
type Answer { is_negative: Bool, number: Number }
  claim @number.digits.value() >= 10

spec fn Answer.stands_for(self, value: Rational) -> Bool {
  rounds_to(if @is_negative { value.neg() } else { value }, @number)
}

fn Answer.of(side: Expr) -> Answer? {
  claim every value: Rational {
    is_rounding(side, value) == (result is some(answer) and answer.stands_for(value))
  }

  (is_negative, number) = match side {
    :number(number) => (false, number)
    :sum([Addend { is_negative: true, expr: :number(number) }]) => (true, number)
    else => return none
  }

  if number.digits.compare(Integer.from_int(10)) < 0 { return none }
  Answer { is_negative, number }
}

// 913.04 is the rounding of each value from 913.035 up to, but not including, 913.045.
fn Answer.is_rounded_from(self, exact: Constant) -> Bool {
  claim result == @stands_for(exact.value())

  size = if @is_negative { exact.neg() } else { exact }
  (middle, exponent) = (@number.digits.mul_int(10), @number.exponent - 1)
  not size.is_below(Constant.decimal(middle.sub_int(5), exponent))
    and size.is_below(Constant.decimal(middle.add_int(5), exponent))
}

fn is_within_a_percent(estimate: Constant, exact: Constant) -> Bool {
  claim result == is_close(estimate.value(), exact.value())

  not exact.abs().is_below(estimate.sub(exact).abs().times(100))
}

// The ways in which a written side may stand for an exact value.
pub type Accuracy = rounded | close

pub fn Accuracy.suits(self, written: Expr) -> Bool {
  match self {
    :rounded => Answer.of(written) is not none
    :close => Constant.of_numbers(written) is not none
  }
}

pub fn Accuracy.accepts(self, written: Expr, exact: Expr) -> Bool {
  claim every world: World {
    if result and world.defines(exact, :all) {
      (every counted: Exponents { world.defines(written, counted) }) and match self {
        :rounded => is_rounding(written, world.value(exact))
        :close => is_close(world.value(written), world.value(exact))
      }
    }
  }

  value = Constant.of(exact) else panic("an exact value is a fraction")
  match self {
    :rounded => Answer.of(written) is some(answer) and answer.is_rounded_from(value)
    :close =>
      Constant.of_numbers(written) is some(estimate) and is_within_a_percent(estimate, value)
  }
}

// Returns top/bottom as a decimal, or none if that doesn't end. If it does, bottom is made of twos
// and fives, and has more bits than it has of either.
fn decimal_of(top: Integer, bottom: Integer) -> Number? {
  places = Size(bottom.magnitude.bit_length())
  division = top.mul(Integer.from_int(10).pow(places)).div_rem_floor(bottom)
    else panic("a denominator isn't zero")
  if not division.remainder.is_zero() { return none }

  padded = division.quotient.decimal().pad_start(places + 1, '0')
  point = padded.size - places
  spelling = "{padded[..point]}.{padded[point..]}".without_trailing_zeros()
  Number { spelling, digits: division.quotient, exponent: -places }
}

fn number_of(digits: Integer) -> Number {
  Number { spelling: digits.decimal(), digits, exponent: 0 }
}

// Writes a value as a decimal if that ends, and otherwise as a fraction in lowest terms.
pub fn written_exactly(value: Ratio) -> Expr {
  claim is_numeric(result)
  claim every world: World { world.defines(result, :all) }

  (some(top), some(bottom)) =
    (value.numerator.number(), value.denominator.number()) else panic("it has no symbols")
  size: Expr = if decimal_of(top.abs(), bottom) is some(decimal) {
    :number(decimal)
  } else {
    :product([
      Factor { divides: false, expr: :number(number_of(top.abs())) },
      Factor { divides: true, expr: :number(number_of(bottom)) },
    ])
  }

  if top.negative { negation(size) } else { size }
}

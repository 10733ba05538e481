// Tells whether a written number is a correct rounding, and writes out the value that it's from.
import big { Integer }
import /src/algebra/ratio { Ratio }
import /src/syntax/expr { Addend, Expr, Factor, Number, negation }
import ./reduction { number_value }

// A side that's just a number, perhaps with a minus, and has at least two significant digits.
pub data Answer { is_negative: Bool, number: Number }

pub fn Answer.of(side: Expr) -> Answer? {
  answer = match side {
    :number(number) => Answer { is_negative: false, number }
    :sum([Addend { is_negative: true, expr: :number(number) }]) => Answer {
      is_negative: true,
      number,
    }
    else => return none
  }

  if answer.number.digits.compare(Integer.from_int(10)) >= 0 { answer } else { none }
}

fn number_of(digits: Integer) -> Number {
  Number { spelling: digits.decimal(), digits, exponent: 0 }
}

// Returns true if `value` is below the number with these digits and this power of ten.
fn is_below(value: Ratio, digits: Integer, exponent: Int) -> Bool {
  value.sub(number_value(Number { spelling: "", digits, exponent })).is_negative_number()
}

// 913.04 is the rounding of each value from 913.035 up to, but not including, 913.045.
pub fn Answer.is_rounded_from(self, value: Ratio) -> Bool {
  require value.symbols().is_empty()

  size = if @is_negative { value.neg() } else { value }
  (middle, exponent) = (@number.digits.mul_int(10), @number.exponent - 1)
  not is_below(size, middle.sub_int(5), exponent) and is_below(size, middle.add_int(5), exponent)
}

// Returns top/bottom as a decimal, or none if that doesn't end. If it does, bottom is made of twos
// and fives, and has more bits than it has of either.
fn decimal_of(top: Integer, bottom: Integer) -> Number? {
  places = Size(bottom.magnitude.bit_length())
  division = top.mul(Integer.from_int(10).pow(places)).div_rem_floor(bottom)
    else panic("a denominator isn't zero")
  if not division.remainder.is_zero() { return none }

  padded = division.quotient.decimal().pad_start(places + 1, '0')
  point = padded.size - places
  spelling = "{padded[..point]}.{padded[point..]}".without_trailing_zeros()
  Number { spelling, digits: division.quotient, exponent: -places }
}

// Writes a value as a decimal if that ends, and otherwise as a fraction in lowest terms.
pub fn written_exactly(value: Ratio) -> Expr {
  (some(top), some(bottom)) =
    (value.numerator.number(), value.denominator.number()) else panic("it has no symbols")
  size: Expr = if decimal_of(top.abs(), bottom) is some(decimal) {
    :number(decimal)
  } else {
    :product([
      Factor { divides: false, expr: :number(number_of(top.abs())) },
      Factor { divides: true, expr: :number(number_of(bottom)) },
    ])
  }

  if top.negative { negation(size) } else { size }
}

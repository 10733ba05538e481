// Ratios of polynomials.
import big { Integer }
import ./division { cofactor }
import ./factoring { gcd, numeric_factor }
import ./poly { Poly }

// It's in lowest terms, and the denominator's first coefficient is positive. So `==` tells whether
// two ratios are the same.
pub type Ratio { pub readonly numerator: Poly, pub readonly denominator: Poly }

// Says that the ratio has the value top / bottom at this point, unless that's a division by zero.
pub spec fn Ratio.has_value(self, top: Int, bottom: Int, point: [Int]) -> Bool {
  if bottom != 0 {
    @denominator.at(point) != 0 and @numerator.at(point) * bottom == top * @denominator.at(point)
  }
}

fn common_factor(top: Poly, bottom: Poly) -> Poly {
  (top_number, bottom_number) = (numeric_factor(top), numeric_factor(bottom))
  magnitude = top_number.magnitude.gcd(bottom_number.magnitude)
  number = Integer.from_sign_and_magnitude(bottom_number.negative, magnitude)
  gcd(top, bottom).mul(Poly.constant(number))
}

pub fn Ratio.new(top: Poly, bottom: Poly) -> Ratio {
  require not bottom.is_zero()
  claim every point: List<Int> { result.has_value(top.at(point), bottom.at(point), point) }

  common = common_factor(top, bottom)
  if common == Poly.one() { return Ratio { numerator: top, denominator: bottom } }
  Ratio { numerator: cofactor(top, common), denominator: cofactor(bottom, common) }
}

pub fn Ratio.whole(take poly: Poly) -> Ratio { Ratio { numerator: poly, denominator: Poly.one() } }

pub fn Ratio.neg(self) -> Ratio {
  Ratio { numerator: @numerator.neg(), denominator: @denominator }
}

pub fn Ratio.add(self, other: Ratio) -> Ratio {
  claim every point: List<Int> {
    result.has_value(
      @numerator.at(point) * other.denominator.at(point)
        + other.numerator.at(point) * @denominator.at(point),
      @denominator.at(point) * other.denominator.at(point),
      point,
    )
  }

  top = @numerator.mul(other.denominator).add(other.numerator.mul(@denominator))
  Ratio(top, @denominator.mul(other.denominator))
}

pub fn Ratio.sub(self, other: Ratio) -> Ratio { @add(other.neg()) }

pub fn Ratio.mul(self, other: Ratio) -> Ratio {
  claim every point: List<Int> {
    result.has_value(
      @numerator.at(point) * other.numerator.at(point),
      @denominator.at(point) * other.denominator.at(point),
      point,
    )
  }

  Ratio(@numerator.mul(other.numerator), @denominator.mul(other.denominator))
}

pub fn Ratio.reciprocal(self) -> Ratio {
  require not @numerator.is_zero()

  Ratio(@denominator, @numerator)
}

pub fn Ratio.pow(self, exponent: Int) -> Ratio {
  require exponent >= 0

  Ratio { numerator: @numerator.pow(exponent), denominator: @denominator.pow(exponent) }
}

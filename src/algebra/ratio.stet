// Ratios of polynomials.
import big { Integer }
import ./division { cofactor }
import ./factoring { gcd, numeric_factor }
import ./poly { Point, Poly, Symbol, are_constant }
import ./rational {
  Rational, common_factors_cancel, products_regroup, quotients_add, quotients_invert,
  quotients_multiply, quotients_raise,
}

// It's in lowest terms, and the denominator's first coefficient is positive. So `==` tells whether
// two ratios are the same.
pub type Ratio { pub readonly numerator: Poly, pub readonly denominator: Poly }

pub spec fn Ratio.is_defined_at(self, point: Point) -> Bool { not @denominator.at(point).is_zero() }

pub spec fn Ratio.at(self, point: Point) -> Rational {
  @numerator.at(point).over(@denominator.at(point))
}

pub spec fn Ratio.has_value(self, value: Rational, point: Point) -> Bool {
  @is_defined_at(point) and @at(point) == value
}

pub spec fn Ratio.is_constant(self) -> Bool {
  are_constant(@numerator.terms) and are_constant(@denominator.terms)
}

fn common_factor(top: Poly, bottom: Poly) -> Poly {
  (top_number, bottom_number) = (numeric_factor(top), numeric_factor(bottom))
  magnitude = top_number.magnitude.gcd(bottom_number.magnitude)
  number = Integer.from_sign_and_magnitude(bottom_number.negative, magnitude)
  gcd(top, bottom).mul(Poly.constant(number))
}

pub fn Ratio.new(top: Poly, bottom: Poly) -> Ratio {
  require not bottom.is_zero()
  claim if top.is_constant() and bottom.is_constant() { result.is_constant() }
  claim every point: Point {
    if not bottom.at(point).is_zero() {
      result.has_value(top.at(point).over(bottom.at(point)), point)
    }
  }

  common = common_factor(top, bottom)
  if common == Poly.one() { return Ratio { numerator: top, denominator: bottom } }
  ratio = Ratio { numerator: cofactor(top, common), denominator: cofactor(bottom, common) }
  prove every point: Point {
    if not bottom.at(point).is_zero() { ratio.at(point) == top.at(point).over(bottom.at(point)) }
  } by {
    common_factors_cancel(ratio.numerator.at(point), ratio.denominator.at(point), common.at(point))
  }

  ratio
}

pub fn Ratio.whole(take poly: Poly) -> Ratio {
  claim every point: Point { result.has_value(poly.at(point), point) }

  Ratio { numerator: poly, denominator: Poly.one() }
}

pub fn Ratio.of_int(number: Int) -> Ratio { Ratio.whole(Poly.constant(Integer.from_int(number))) }

// Returns each symbol once, in ascending order.
pub fn Ratio.symbols(self) -> List<Symbol> {
  Set.of(@numerator.symbols() + @denominator.symbols()).keys().sorted()
}

pub fn Ratio.neg(self) -> Ratio {
  claim every point: Point {
    if @is_defined_at(point) { result.has_value(@at(point).neg(), point) }
  } by {
    products_regroup(rational.whole(-1), @numerator.at(point), @denominator.at(point).inverse())
  }

  Ratio { numerator: @numerator.neg(), denominator: @denominator }
}

pub fn Ratio.add(self, other: Ratio) -> Ratio {
  claim if @is_constant() and other.is_constant() { result.is_constant() }
  claim every point: Point {
    if @is_defined_at(point) and other.is_defined_at(point) {
      result.has_value(@at(point).add(other.at(point)), point)
    }
  } by {
    quotients_add(
      @numerator.at(point),
      @denominator.at(point),
      other.numerator.at(point),
      other.denominator.at(point),
    )
  }

  top = @numerator.mul(other.denominator).add(other.numerator.mul(@denominator))
  Ratio(top, @denominator.mul(other.denominator))
}

pub fn Ratio.sub(self, other: Ratio) -> Ratio {
  claim every point: Point {
    if @is_defined_at(point) and other.is_defined_at(point) {
      result.has_value(@at(point).sub(other.at(point)), point)
    }
  }

  @add(other.neg())
}

pub fn Ratio.mul(self, other: Ratio) -> Ratio {
  claim if @is_constant() and other.is_constant() { result.is_constant() }
  claim every point: Point {
    if @is_defined_at(point) and other.is_defined_at(point) {
      result.has_value(@at(point).mul(other.at(point)), point)
    }
  } by {
    quotients_multiply(
      @numerator.at(point),
      @denominator.at(point),
      other.numerator.at(point),
      other.denominator.at(point),
    )
  }

  Ratio(@numerator.mul(other.numerator), @denominator.mul(other.denominator))
}

pub fn Ratio.reciprocal(self) -> Ratio {
  require not @numerator.is_zero()
  claim every point: Point {
    if not @at(point).is_zero() { result.has_value(@at(point).inverse(), point) }
  } by {
    quotients_invert(@numerator.at(point), @denominator.at(point))
  }

  Ratio(@denominator, @numerator)
}

pub fn Ratio.pow(self, exponent: Int) -> Ratio {
  require exponent >= 0
  claim every point: Point {
    if @is_defined_at(point) { result.has_value(@at(point).pow(exponent), point) }
  } by {
    quotients_raise(@numerator.at(point), @denominator.at(point), exponent)
  }

  Ratio { numerator: @numerator.pow(exponent), denominator: @denominator.pow(exponent) }
}

pub fn Ratio.is_negative_number(self) -> Bool {
  claim every point: Point {
    if result or @is_constant() { result == @at(point).is_negative() }
  }

  top = @numerator.number() else return false
  bottom = @denominator.number() else return false
  top.sign() * bottom.sign() < 0
}

// Returns the ratio's value if that's a whole number whose size fits in an Int.
pub fn Ratio.to_int(self) -> Int? {
  claim if result is some(n) {
    @is_constant() and every point: Point { @has_value(rational.whole(n), point) }
  }

  top = try @numerator.number()
  if @denominator != Poly.one() { return none }
  size = try top.abs().to_int()
  if top.negative { -size } else { size }
}

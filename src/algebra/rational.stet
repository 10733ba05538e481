// Exact fractions of any size, which are the values that the claims speak of. None of this runs.
//
// The laws that they obey are proved in rational_laws.stet.
part rational_laws

// Puts top / bottom in lowest terms, by Euclid's algorithm.
spec fn lowest(top: Int, bottom: Int) -> (Int, Int) {
  opaque

  decreases bottom
  claim if bottom > 0 { result.1 > 0 and result.0 * bottom == top * result.1 }
  claim if top > 0 { result.0 > 0 }

  if bottom <= 0 { return (1, 0) }
  (over, under) = lowest(bottom, top.floor_mod(bottom))
  (top.floor_div(bottom) * over + under, over)
}

// Each number has one spelling, so `==` tells whether two are the same.
pub spec type Rational { pub readonly top: Int, pub readonly bottom: Int }
  where bottom > 0 and lowest(top, bottom) == (top, bottom)

spec fn Rational.is_ratio(self, top: Int, bottom: Int) -> Bool {
  bottom > 0 and @top * bottom == top * @bottom
}

pub spec fn fraction(top: Int, bottom: Int) -> Rational {
  opaque

  require bottom > 0
  claim result.is_ratio(top, bottom)

  (over, under) = lowest(top, bottom)
  lowest_is_unique(over, under, top, bottom)
  Rational { top: over, bottom: under }
}

pub spec fn whole(n: Int) -> Rational {
  opaque

  claim result.top == n and result.bottom == 1

  unfold lowest(n, 1) 2
  Rational { top: n, bottom: 1 }
}

pub spec fn Rational.add(self, other: Rational) -> Rational {
  opaque

  fraction(@top * other.bottom + other.top * @bottom, @bottom * other.bottom)
}

pub spec fn Rational.mul(self, other: Rational) -> Rational {
  opaque

  fraction(@top * other.top, @bottom * other.bottom)
}

// This is 0 for 0. What's said about a division always includes that the divisor isn't.
pub spec fn Rational.inverse(self) -> Rational {
  opaque

  if @top > 0 {
    fraction(@bottom, @top)
  } else if @top < 0 {
    fraction(-@bottom, -@top)
  } else {
    self
  }
}

pub spec fn Rational.neg(self) -> Rational { whole(-1).mul(self) }

pub spec fn Rational.sub(self, other: Rational) -> Rational { @add(other.neg()) }

pub spec fn Rational.over(self, other: Rational) -> Rational { @mul(other.inverse()) }

pub spec fn Rational.pow(self, exponent: Int) -> Rational {
  decreases exponent

  if exponent <= 0 { whole(1) } else { @pow(exponent - 1).mul(self) }
}

pub spec fn Rational.is_zero(self) -> Bool { @top == 0 }

pub spec fn Rational.is_positive(self) -> Bool { @top > 0 }

pub spec fn Rational.is_negative(self) -> Bool { @top < 0 }

pub spec fn Rational.abs(self) -> Rational {
  if @is_negative() { @neg() } else { self }
}

pub spec fn Rational.sign(self) -> Int {
  if @is_positive() { 1 } else if @is_negative() { -1 } else { 0 }
}

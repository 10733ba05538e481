// The laws of arithmetic. The prover applies a lemma that has an `about` by itself.
part of rational

proof fn lowest_is_unique(a: Int, b: Int, c: Int, d: Int) {
  require b > 0, d > 0, a * d == c * b
  decreases b
  claim lowest(a, b) == lowest(c, d)

  // Equal ratios have the same whole part, and then their remainders are in equal ratios too.
  (q, r, p, s) = (a.floor_div(b), a.floor_mod(b), c.floor_div(d), c.floor_mod(d))
  prove (q - p) * (b * d) == s * b - r * d
  prove q == p
  if r > 0 { lowest_is_unique(b, r, d, s) }
}

proof fn same_ratio(x: Rational, y: Rational, a: Int, b: Int, c: Int, d: Int) {
  require x.is_ratio(a, b), y.is_ratio(c, d), a * d == c * b
  claim x == y

  lowest_is_unique(x.top, x.bottom, a, b)
  lowest_is_unique(y.top, y.bottom, c, d)
  lowest_is_unique(a, b, c, d)
}

proof fn ratios_add(x: Rational, y: Rational, a: Int, b: Int, c: Int, d: Int) {
  require x.is_ratio(a, b), y.is_ratio(c, d)
  claim x.add(y).is_ratio(a * d + c * b, b * d)
}

proof fn ratios_multiply(x: Rational, y: Rational, a: Int, b: Int, c: Int, d: Int) {
  require x.is_ratio(a, b), y.is_ratio(c, d)
  claim x.mul(y).is_ratio(a * c, b * d)
}

pub proof fn wholes_add(a: Int, b: Int) {
  about whole(a).add(whole(b))
  claim whole(a).add(whole(b)) == whole(a + b)
}

pub proof fn wholes_multiply(a: Int, b: Int) {
  about whole(a).mul(whole(b))
  claim whole(a).mul(whole(b)) == whole(a * b)
}

pub proof fn zero_is_unique(x: Rational) {
  require x.is_zero()
  claim x == whole(0)
}

pub proof fn laws_of_sums(x: Rational, y: Rational) {
  about x.add(y)
  claim x.add(y) == y.add(x)
  claim if x.is_zero() { x.add(y) == y }
  claim if x.is_positive() and not y.is_negative() { x.add(y).is_positive() }
  claim if x.is_negative() and not y.is_positive() { x.add(y).is_negative() }
}

pub proof fn laws_of_products(x: Rational, y: Rational) {
  about x.mul(y)
  claim x.mul(y) == y.mul(x)
  claim if x == whole(1) { x.mul(y) == y }
  claim x.mul(y).is_zero() == (x.is_zero() or y.is_zero())
  claim if x.is_zero() { x.mul(y) == whole(0) }
  claim x.mul(y).is_positive()
    == ((x.is_positive() and y.is_positive()) or (x.is_negative() and y.is_negative()))
}

pub proof fn laws_of_inverses(x: Rational) {
  about x.inverse()
  claim if not x.is_zero() { x.mul(x.inverse()) == whole(1) }
  claim x.inverse().is_zero() == x.is_zero() and x.inverse().is_positive() == x.is_positive()

  if not x.is_zero() {
    y = x.inverse()
    same_ratio(x.mul(y), whole(1), x.top * y.top, x.bottom * y.bottom, 1, 1)
  }
}

pub proof fn sums_regroup(x: Rational, y: Rational, z: Rational) {
  claim x.add(y).add(z) == x.add(y.add(z))

  (a, b, c, d, e, f) = (x.top, x.bottom, y.top, y.bottom, z.top, z.bottom)
  ratios_add(x.add(y), z, a * d + c * b, b * d, e, f)
  ratios_add(x, y.add(z), a, b, c * f + e * d, d * f)
  (top, bottom) = (a * d * f + c * b * f + e * b * d, b * d * f)
  same_ratio(x.add(y).add(z), x.add(y.add(z)), top, bottom, top, bottom)
}

pub proof fn products_regroup(x: Rational, y: Rational, z: Rational) {
  claim x.mul(y).mul(z) == x.mul(y.mul(z))

  (a, b, c, d, e, f) = (x.top, x.bottom, y.top, y.bottom, z.top, z.bottom)
  ratios_multiply(x.mul(y), z, a * c, b * d, e, f)
  ratios_multiply(x, y.mul(z), a, b, c * e, d * f)
  same_ratio(x.mul(y).mul(z), x.mul(y.mul(z)), a * c * e, b * d * f, a * c * e, b * d * f)
}

pub proof fn distributes(x: Rational, y: Rational, z: Rational) {
  claim x.mul(y.add(z)) == x.mul(y).add(x.mul(z))

  (a, b, c, d, e, f) = (x.top, x.bottom, y.top, y.bottom, z.top, z.bottom)
  ratios_multiply(x, y.add(z), a, b, c * f + e * d, d * f)
  ratios_add(x.mul(y), x.mul(z), a * c, b * d, a * e, b * f)
  (top, bottom) = (a * (c * f + e * d), b * (d * f))
  same_ratio(x.mul(y.add(z)), x.mul(y).add(x.mul(z)), top, bottom, top * b, bottom * b)
}

// The rest follow from those alone.
pub proof fn subtraction_undoes_addition(x: Rational, y: Rational) {
  claim x.sub(y).add(y) == x
  claim x.sub(y).is_zero() == (x == y)

  distributes(y, whole(-1), whole(1))
  sums_regroup(x, y.neg(), y)
}

pub proof fn gaps_add(x: Rational, y: Rational, z: Rational) {
  claim x.sub(y).add(y.sub(z)) == x.sub(z)

  subtraction_undoes_addition(x, y)
  sums_regroup(x.sub(y), y, z.neg())
}

pub proof fn gaps_reverse(x: Rational, y: Rational) {
  claim x.sub(y).is_negative() == y.sub(x).is_positive()

  gaps_add(x, y, x)
  subtraction_undoes_addition(x, x)
}

pub proof fn products_interchange(a: Rational, b: Rational, c: Rational, d: Rational) {
  claim a.mul(b).mul(c.mul(d)) == a.mul(c).mul(b.mul(d))

  // (ab)(cd) = a(b(cd)) = a((bc)d) = a(c(bd)) = (ac)(bd)
  products_regroup(a, b, c.mul(d))
  products_regroup(b, c, d)
  products_regroup(c, b, d)
  products_regroup(a, c, b.mul(d))
}

pub proof fn division_undoes_multiplication(x: Rational, y: Rational) {
  require not y.is_zero()
  claim x.mul(y).over(y) == x and x.over(y).mul(y) == x

  products_regroup(x, y.inverse(), y)
}

pub proof fn quotients_multiply(a: Rational, b: Rational, c: Rational, d: Rational) {
  require not b.is_zero(), not d.is_zero()
  claim a.over(b).mul(c.over(d)) == a.mul(c).over(b.mul(d))

  products_interchange(a.over(b), c.over(d), b, d)
  division_undoes_multiplication(a.over(b).mul(c.over(d)), b.mul(d))
}

pub proof fn common_factors_cancel(a: Rational, b: Rational, common: Rational) {
  require not b.is_zero(), not common.is_zero()
  claim a.mul(common).over(b.mul(common)) == a.over(b)

  quotients_multiply(a, b, common, common)
}

pub proof fn quotients_add(a: Rational, b: Rational, c: Rational, d: Rational) {
  require not b.is_zero(), not d.is_zero()
  claim a.over(b).add(c.over(d)) == a.mul(d).add(c.mul(b)).over(b.mul(d))

  common_factors_cancel(a, b, d)
  common_factors_cancel(c, d, b)
  distributes(b.mul(d).inverse(), a.mul(d), c.mul(b))
}

pub proof fn quotients_invert(a: Rational, b: Rational) {
  require not a.is_zero(), not b.is_zero()
  claim a.over(b).inverse() == b.over(a)

  quotients_multiply(b, a, a, b)
  division_undoes_multiplication(b.over(a), a.over(b))
}

pub proof fn exponents_add(x: Rational, m: Int, n: Int) {
  require m >= 0, n >= 0
  decreases n
  claim x.pow(m).mul(x.pow(n)) == x.pow(m + n)

  if n > 0 {
    exponents_add(x, m, n - 1)
    products_regroup(x.pow(m), x.pow(n - 1), x)
  }
}

pub proof fn quotients_raise(a: Rational, b: Rational, n: Int) {
  require not b.is_zero()
  decreases n
  claim not b.pow(n).is_zero() and a.over(b).pow(n) == a.pow(n).over(b.pow(n))

  if n > 0 {
    quotients_raise(a, b, n - 1)
    quotients_multiply(a.pow(n - 1), b.pow(n - 1), a, b)
  }
}

pub proof fn powers_of_one(n: Int) {
  decreases n
  claim whole(1).pow(n) == whole(1)

  if n > 0 { powers_of_one(n - 1) }
}

import ./samples { Sample, number, poly_of, xyz }

test "division undoes multiplication" (first: Sample, second: Sample) {
  (a, b) = (poly_of(first), poly_of(second))
  expect divide(a.mul(b), b) == if b.is_zero() { none } else { some(a) }
}

test "a division that leaves a remainder or a fraction has no quotient" {
  (x, y, _) = xyz()
  expect divide(x.mul(y).add(number(1)), x) is none
  expect divide(x, x.mul(x)) is none
  expect divide(x, number(2)) is none
}

test "pseudo-division lowers the degree, and accounts for the dividend" (
  first: Sample,
  second: Sample,
) {
  (x, _, _) = xyz()
  dividend = poly_of(first)
  divisor = poly_of(second).mul(x).add(number(1))
  if not divisor.has_symbol(0) { return }

  found = pseudo_divide(dividend, divisor, 0)
  expect found.remainder.degree_in(0) < divisor.degree_in(0)
  expect divisor.leading_in(0).pow(found.scalings).mul(dividend)
    == found.quotient.mul(divisor).add(found.remainder)
}

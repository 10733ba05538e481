import ./samples { Sample, number, poly_of, xyz }

test "the gcd divides both, and has every common factor" (
  first: Sample,
  second: Sample,
  third: Sample,
) {
  common = poly_of(third)
  (a, b) = (poly_of(first).mul(common), poly_of(second).mul(common))
  if a.is_zero() or b.is_zero() { return }

  found = gcd(a, b)
  expect divide(a, found) is not none and divide(b, found) is not none
  expect divide(found, primitive(common)) is not none
  expect found == primitive(found) and found == gcd(b, a)
}

test "a polynomial and its factors are zero in the same places" (first: Sample, second: Sample) {
  poly = poly_of(first).mul(poly_of(second))
  if poly.is_zero() { return }

  var rest = poly
  for factor in factors(poly) {
    expect divide(poly, factor) is not none
    while gcd(rest, factor) != number(1) { rest = cofactor(rest, gcd(rest, factor)) }
  }

  expect rest.is_constant()
}

test "numbers and repeats are left out of the factors" {
  (x, y, z) = xyz()
  found = factors(number(-6).mul(x.pow(3)).mul(z.sub(y).pow(2)).mul(x.add(z)))
  expect found.size == 3 and [x, y.sub(z), x.add(z)].all(factor => found.has(factor))
}

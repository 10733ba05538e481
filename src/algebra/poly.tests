import ./samples { Sample, number, poly_of, xyz }

test "equal polynomials are spelled the same way" (first: Sample, second: Sample, third: Sample) {
  (a, b, c) = (poly_of(first), poly_of(second), poly_of(third))
  expect a.add(b) == b.add(a)
  expect a.mul(b) == b.mul(a)
  expect a.mul(b.add(c)) == a.mul(b).add(a.mul(c))
  expect a.sub(a).is_zero()
}

test "a power is repeated multiplication" {
  (x, y, _) = xyz()
  var expected = number(1)
  for exponent in 0..12 {
    expect x.sub(y).pow(exponent) == expected
    expected = expected.mul(x.sub(y))
  }
}

test "coefficients stay exact beyond 64 bits" {
  huge = number(10).pow(40)
  expect huge.add(number(1)).sub(huge) == number(1)
}

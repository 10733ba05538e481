import /src/algebra/samples { number, xyz }

fn clash(take nonzeros: List<Poly>, times: Poly, zero: Poly) -> Refutation {
  :clash(Clash { nonzeros, multiples: [Multiple { times, zero }] })
}

test "a clash needs a true identity among listed facts" {
  (x, y, _) = xyz()
  facts = Facts { zeros: [x.mul(y)], nonzeros: [x, y] }
  expect facts.is_refuted_by(clash([x, y, number(2)], number(2), x.mul(y)))
  expect not facts.is_refuted_by(clash([x, y], number(2), x.mul(y)))
  expect not facts.is_refuted_by(clash([x], number(1), x))
  expect not facts.is_refuted_by(clash([number(0)], number(0), x.mul(y)))
  expect not Facts { ..facts, nonzeros: [x] }.is_refuted_by(clash([x, y], number(1), x.mul(y)))
}

test "a sum of positive terms isn't zero, but a difference may be" {
  (x, y, z) = xyz()
  for (poly, is_refuted) in [
    (x.add(y), true),
    (x.sub(y), false),
    (x.add(z), false),
    (number(0), false),
  ] {
    expect Facts { zeros: [poly], positives: [0, 1] }.is_refuted_by(:one_signed(poly)) == is_refuted
  }
}

test "each side of a split has only its own case to work with" {
  (x, _, _) = xyz()
  facts = Facts { zeros: [x.pow(2)], nonzeros: [x] }
  if_zero = clash([x], number(1), x)
  expect facts.is_refuted_by(:split(x, if_zero, clash([x, x], number(1), x.pow(2))))
  expect not facts.is_refuted_by(:split(x, if_zero, if_zero))
}

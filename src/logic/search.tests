import /src/algebra/poly { Poly }
import /src/algebra/samples { Sample, number, poly_of, xyz }

fn follows(goal: Poly, facts: Facts) -> Bool { is_impossible(facts.with_nonzero(goal)) }

test "a factor is canceled only if it isn't zero" {
  (x, y, z) = xyz()
  facts = Facts { zeros: [x.mul(y.sub(z))] }
  expect not follows(y.sub(z), facts)
  expect follows(y.sub(z), facts.with_nonzero(x))
  expect follows(y.sub(z), facts.with_nonzero(x.mul(z)))
}

test "equal squares have equal roots only if those are positive" {
  (x, y, _) = xyz()
  zeros: List<Poly> = [x.pow(2).sub(y.pow(2))]
  expect not follows(x.sub(y), Facts { zeros })
  expect follows(x.sub(y), Facts { zeros, positives: [0, 1] })
  expect follows(x.sub(y), Facts { zeros: [x.sub(y).pow(3)] })
}

test "both cases are tried where a coefficient may be zero" {
  (x, y, z) = xyz()
  facts = Facts { zeros: [x.mul(y).sub(z.pow(2)), x.mul(z)] }
  expect follows(z, facts)
  expect not follows(x, facts) and not follows(y, facts)
}

test "any combination of two equations follows from them" (
  first: Sample,
  second: Sample,
  first_times: Sample,
  second_times: Sample,
) {
  (a, b) = (poly_of(first), poly_of(second))
  goal = a.mul(poly_of(first_times)).add(b.mul(poly_of(second_times)))
  expect follows(goal, Facts { zeros: [a, b] })
}

// `refute` panics if the search proposes a false refutation.
test "the search ends, and its proofs pass the check" (
  first: Sample,
  second: Sample,
  nonzero: Sample,
  is_positive: Bool,
) {
  positives: List<Symbol> = if is_positive { [0, 1] } else { [] }
  zeros: List<Poly> = [poly_of(first), poly_of(second)]
  _ = refute(Facts { zeros, nonzeros: [poly_of(nonzero), number(2)], positives })
}

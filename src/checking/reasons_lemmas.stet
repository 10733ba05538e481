// Facts that the proofs in reasons.stet use.
part of reasons

proof fn signs_of_powers(base: Rational, exponent: Int) {
  decreases exponent.abs()
  claim whole_power(base, exponent).sign()
    == if exponent == 0 { 1 } else if exponent % 2 == 0 { base.sign().abs() } else { base.sign() }

  if exponent != 0 { signs_of_powers(base, exponent - exponent.sign()) }
}

proof fn sides_differ(assumption: Assumption) {
  claim every world: World {
    if world.meets(assumption) {
      world.is_nonzero(difference(assumption.left, assumption.right))
    }
  } by {
    subtraction_undoes_addition(world.value(assumption.left), world.value(assumption.right))
  }
}

// Facts that the proofs in reasons.stet use.
part of reasons

proof fn sides_differ(assumption: Assumption) {
  claim every world: World {
    if world.meets(assumption) {
      world.is_nonzero(difference(assumption.left, assumption.right))
    }
  } by {
    subtraction_undoes_addition(world.value(assumption.left), world.value(assumption.right))
  }
}

// Facts that the proofs in reasons.stet use.
part of reasons

proof fn powers_keep_sign(base: Rational, exponent: Int) {
  require base.is_positive()
  decreases exponent
  claim base.pow(exponent).is_positive()

  if exponent > 0 { powers_keep_sign(base, exponent - 1) }
}

proof fn sums_keep_sign(addends: [Addend], count: Int, world: World) {
  decreases count
  claim if every addend in addends {
    not addend.is_negative and not world.value(addend.expr).is_negative()
  } {
    not world.sum(addends, count).is_negative()
  }

  if count > 0 { sums_keep_sign(addends, count - 1, world) }
}

proof fn products_keep_sign(factors: [Factor], count: Int, world: World) {
  decreases count
  claim if every factor in factors { not world.value(factor.expr).is_negative() } {
    not world.product(factors, count).is_negative()
  }

  if count > 0 { products_keep_sign(factors, count - 1, world) }
}

proof fn parts_give_sign(expr: Expr, world: World) {
  claim if expr is :number(_) { not world.value(expr).is_negative() }
  claim if expr is :sum(addends) and every addend in addends {
    not addend.is_negative and not world.value(addend.expr).is_negative()
  } {
    not world.value(expr).is_negative()
  }

  claim if expr is :product(factors)
      and every factor in factors { not world.value(factor.expr).is_negative() } {
    not world.value(expr).is_negative()
  }

  if expr is :number(number) { powers_keep_sign(whole(10), number.exponent) }

  if expr is :sum(addends) { sums_keep_sign(addends, addends.size, world) }
  if expr is :product(factors) { products_keep_sign(factors, factors.size, world) }
}

proof fn sides_differ(assumption: Assumption) {
  claim every world: World {
    if world.meets(assumption) {
      world.is_nonzero(difference(assumption.left, assumption.right))
    }
  } by {
    subtraction_undoes_addition(world.value(assumption.left), world.value(assumption.right))
  }
}

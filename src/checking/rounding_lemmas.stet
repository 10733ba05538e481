// The harm that the rule for rounding must never do.
part of rounding

// A lost sign is never passed off as rounding, and nor is a value of zero.
pub proof fn rounding_keeps_the_sign(side: Expr, value: Rational, world: World) {
  require is_rounding(side, value)
  claim not value.is_zero() and world.value(side).sign() == value.sign()

  // What follows any minus is positive, and so is what rounds to it.
  if side is :number(number) { only_positives_round_to(value, number) }
  if side is :sum([Addend { expr: :number(number), .. }]) {
    only_positives_round_to(value.neg(), number)
  }
}

proof fn only_positives_round_to(value: Rational, number: Number) {
  require rounds_to(value, number)
  claim value.is_positive() and whole_power(whole(10), number.exponent).is_positive()

  tens_are_positive(number.exponent)
}

// Of the numbers that end at the same place, only one will do for a value, even at a half.
pub proof fn only_one_rounding_will_do(value: Rational, first: Number, second: Number) {
  require first.exponent == second.exponent, first.digits.value() < second.digits.value()
  claim not (rounds_to(value, first) and rounds_to(value, second))

  tens_are_positive(first.exponent - 1)
  tenth = whole_power(whole(10), first.exponent - 1)
  (end, start) = (10 * first.digits.value() + 5, 10 * second.digits.value() - 5)
  distributes(tenth, whole(start), whole(-end))
  products_regroup(whole(-1), whole(end), tenth)
  gaps_add(value, whole(start).mul(tenth), whole(end).mul(tenth))
}

proof fn tens_are_positive(exponent: Int) {
  decreases exponent.abs()
  claim whole_power(whole(10), exponent).is_positive()

  if exponent != 0 { tens_are_positive(exponent - exponent.sign()) }
}

// Nor is a lost sign passed off as close, and nothing but zero is close to zero.
pub proof fn closeness_keeps_the_sign(value: Rational, exact: Rational) {
  require is_close(value, exact)
  claim value.sign() == exact.sign()

  error = value.sub(exact).abs()
  distributes(error, whole(100), whole(-1))
  gaps_add(exact.abs(), whole(100).mul(error), error)
  subtraction_undoes_addition(value, exact)
  products_regroup(whole(-1), whole(-1), value.sub(exact))
  distributes(whole(-1), exact, value.sub(exact))
}

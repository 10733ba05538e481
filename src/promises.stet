// What a student can rely on, drawn from the claims about a Review. Each is about one line of any
// review, in any world that meets the page's assumptions. A world also has values for a general
// line's own names, which may be any that meet its conditions.
part of review

// A cited line that's rounded stands for its exact value.
spec fn Review.cited_by(self, at: Size) -> List<Use> {
  require at < @marks.size

  uses_after(@derivation, @results[..at])
}

spec fn Review.exact_form(self, at: Size) -> Equation {
  require at < @marks.size

  @results[at].reading.exact_form(@derivation.lines[at].equation)
}

// Returns the line's powers whose exponents were found to be negative.
spec fn Review.divisions_in(self, at: Size) -> List<Expr> {
  require at < @marks.size

  @results[at].reading.judgment.powers.divisions
}

spec fn Review.has_true_grounds(self, at: Size, world: World) -> Bool {
  at < @marks.size
    and world.meets_all(@derivation.assumptions)
    and world.fulfills_all(@derivation.lines[at].clause.conditions, :all)
    and world.grants(@cited_by(at))
}

// A valid line is true wherever the lines that it cites are, and neither it nor a given divides by
// zero there.
pub proof fn trusted_lines_follow(review: Review, at: Size, world: World) {
  require review.has_true_grounds(at, world)

  spec equation = review.derivation.lines[at].equation
  claim if review.marks[at] is :valid { world.balances(equation) }
  claim if review.marks[at] is :valid | :given { world.defines_sides(equation, :numeric) }

  // Nor does it by a power whose exponent was found to be negative.
  claim if review.marks[at] is :valid | :given {
    world.defines_sides(equation, :numeric_or_in(review.divisions_in(at)))
  }
}

// Wherever the lines that a rounded line cites are true, one of its sides has the value that's
// shown, and the other is that value correctly rounded. It doesn't divide by zero there.
pub proof fn rounded_lines_are_correct(review: Review, at: Size, world: World) {
  require review.has_true_grounds(at, world), review.marks[at] is :rounded

  spec line = review.derivation.lines[at]
  claim review.results[at].reading.rounding?.exact is some(exact)
    and is_numeric(exact)
    and world.rounds(line.equation, world.value(exact))
  claim not line.cites.is_empty()
  claim world.defines_sides(line.equation, :numeric_or_in(review.divisions_in(at)))
}

// The same goes for a close line, except that its other side is within 1% of the value.
pub proof fn close_lines_are_close(review: Review, at: Size, world: World) {
  require review.has_true_grounds(at, world), review.marks[at] is :close

  spec line = review.derivation.lines[at]
  claim review.results[at].reading.rounding?.exact is some(exact)
    and is_numeric(exact)
    and world.comes_close(line.equation, world.value(exact))
  claim not line.cites.is_empty()
  claim world.defines_sides(line.equation, :numeric_or_in(review.divisions_in(at)))
}

// Each use in a trusted line meets its conditions, and its values don't divide by zero.
pub proof fn valid_lines_meet_conditions(review: Review, at: Size, world: World) {
  require review.has_true_grounds(at, world), review.marks[at].is_trusted()
  claim every use in review.cited_by(at) { world.allows(use) }
}

// Says that where its conditions are met, the line is true if it's a given, and that nothing in it
// raises 0 to a negative symbolic exponent.
spec fn is_granted(line: Line, world: World) -> Bool {
  if world.fulfills_all(line.clause.conditions, :numeric) {
    world.fulfills_all(line.clause.conditions, :all)
      and (if line.cites.is_empty() { world.balances(line.equation) })
      and (if world.defines_sides(line.equation, :numeric) {
        world.defines_sides(line.equation, :all)
      })
      and every cited in line.cites {
        if world.defines_each(cited.values, :numeric) { world.defines_each(cited.values, :all) }
      }
  }
}

// If I believe the givens that a valid line rests on, I can believe it, however many steps led to
// it, and whatever was rounded on the way. The page's other givens may contradict those, as x = L
// does x = 0.
//
// The line's own names have the `chosen` values, which may be any that its conditions allow.
// Assumptions and ordinary lines have no such names, so they read the same for every choice.
pub proof fn valid_lines_are_true(review: Review, at: Size, world: World, chosen: List<Rational>) {
  require at < review.marks.size, review.marks[at].is_trusted()
  require every values: List<Rational> {
    world.choosing(values).meets_all(review.derivation.assumptions)
  }

  require every other, line in review.derivation.lines {
    if other == at or rests_on(review.derivation.lines, at, other) {
      every values: List<Rational> { is_granted(line, world.choosing(values)) }
    }
  }

  require world.choosing(chosen)
    .fulfills_all(review.derivation.lines[at].clause.conditions, :numeric)
  decreases at
  claim if review.marks[at] is :given | :valid {
    world.choosing(chosen).satisfies(review.derivation.lines[at].equation)
  }

  // A rounded or close line's exact value is the one that the givens make it.
  claim world.choosing(chosen).satisfies(review.exact_form(at))

  // What's promised above holds wherever the givens do. So a rounding error is never why a divisor
  // isn't zero, or why a condition is met.
  claim review.has_true_grounds(at, world.choosing(chosen))

  here = world.choosing(chosen)
  prove every use in review.cited_by(at) {
    if here.allows(use) { here.bears_out(use) }
  } by {
    valid_lines_are_true(review, use.citation.at, world, here.at_values(use.citation.values).chosen)
  }

  // The cited lines are true where they're used, so this one is.
  trusted_lines_follow(review, at, here)
}

// The assumptions that I'm told a line needs are enough. With them it's true, or else is correctly
// rounded or close.
pub proof fn offered_assumptions_work(review: Review, at: Size, world: World) {
  require review.has_true_grounds(at, world), review.marks[at] is :needs_assumption

  spec line = review.derivation.lines[at]
  spec exact = world.value(review.exact_form(at).right)
  claim review.results[at].finding() is :needs(needs)
    and if world.fulfills_all(needs, :all) {
      world.defines_sides(line.equation, :numeric)
        and (line.cites.is_empty() or world.balances(review.exact_form(at)))
        and (review.exact_form(at) == line.equation
          or world.rounds(line.equation, exact)
          or world.comes_close(line.equation, exact))
    }
}

// A correction that I'm offered follows, given what it says that it assumes.
pub proof fn offered_corrections_work(review: Review, at: Size, world: World) {
  require review.has_true_grounds(at, world), not review.derivation.lines[at].cites.is_empty()
  claim if review.results[at].advice is some(:slip(slip)) and world.fulfills_all(slip.needs, :all) {
    world.defines_sides(slip.mended, :numeric) and world.balances(slip.mended)
  }
}

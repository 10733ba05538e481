// What a student can rely on, drawn from the claims about a Review. Each is about one line of any
// review, in any world that meets the page's assumptions.
part of review

spec fn Review.has_true_grounds(self, at: Size, world: World) -> Bool {
  at < @marks.size
    and world.meets_all(@derivation.assumptions)
    and world.fulfills_all(@derivation.lines[at].clause.conditions, :all)
    and world.grants(@derivation.uses_of(@derivation.lines[at].cites))
}

// A valid line is true wherever the lines that it cites are, and neither it nor a given divides by
// zero there.
pub proof fn trusted_lines_follow(review: Review, at: Size, world: World) {
  require review.has_true_grounds(at, world)

  spec equation = review.derivation.lines[at].equation
  claim if review.marks[at] is :valid { world.balances(equation) }
  claim if review.marks[at] is :valid | :given { world.defines_sides(equation, :numeric) }

  // Nor does it by a power whose exponent was found to be negative.
  claim if review.marks[at] is :valid | :given {
    world.defines_sides(equation, :numeric_or_in(review.powers[at].divisions))
  }
}

// Says that the line is true if it's a given, and doesn't raise 0 to a negative symbolic exponent.
spec fn is_granted(line: Line, world: World) -> Bool {
  (if line.cites.is_empty() { world.balances(line.equation) })
    and if world.defines_sides(line.equation, :numeric) { world.defines_sides(line.equation, :all) }
}

// If I believe the givens that a valid line rests on, I can believe it, however many steps led to
// it. The page's other givens may contradict those, as x = L does x = 0.
pub proof fn valid_lines_are_true(review: Review, at: Size, world: World) {
  require at < review.marks.size, review.marks[at].is_trusted()
  require world.meets_all(review.derivation.assumptions)
  require every other, line in review.derivation.lines {
    if other == at or rests_on(review.derivation.lines, at, other) { is_granted(line, world) }
  }

  decreases at
  claim world.satisfies(review.derivation.lines[at].equation)

  prove every cited in review.derivation.lines[at].cites {
    world.satisfies(review.derivation.lines[cited.at].equation)
  } by {
    valid_lines_are_true(review, cited.at, world)
  }

  // The cited lines are true, so this one is.
  trusted_lines_follow(review, at, world)
}

// The assumptions that I'm told a line needs are enough.
pub proof fn offered_assumptions_work(review: Review, at: Size, world: World) {
  require review.has_true_grounds(at, world), review.marks[at] is :needs_assumption

  spec line = review.derivation.lines[at]
  claim review.findings[at] is :needs(needs)
    and if world.fulfills_all(needs, :all) {
      world.defines_sides(line.equation, :numeric)
        and (line.cites.is_empty() or world.balances(line.equation))
    }
}

// A correction that I'm offered follows, given what it says that it assumes.
pub proof fn offered_corrections_work(review: Review, at: Size, world: World) {
  require review.has_true_grounds(at, world), not review.derivation.lines[at].cites.is_empty()
  claim if review.advice[at] is some(:slip(slip)) and world.fulfills_all(slip.needs, :all) {
    world.defines_sides(slip.mended, :numeric) and world.balances(slip.mended)
  }
}

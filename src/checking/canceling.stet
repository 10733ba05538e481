// Finds the divisions that a step made without showing them, as in going from a*x = a*y to x = y.
import /src/algebra/division { divide }
import /src/algebra/factoring { factors, primitive }
import /src/algebra/poly { Poly }
import /src/algebra/ratio { Ratio }
import /src/logic/refutation { Facts }
import /src/logic/search { guess_value, is_impossible, open_factors, refute }

fn implies(facts: Facts, nonzeros: [Poly], goal: Poly) -> Bool {
  is_impossible(Facts { ..facts, nonzeros: facts.nonzeros + nonzeros + [goal] })
}

fn simplest_to_assume(suspects: [Poly], facts: Facts) -> Poly? {
  simplest_first = suspects.sorted_by(each => (each.terms.size, each.terms[0].symbols.size))
  simplest_first.first_where(each => not facts.nonzeros.has(each) and not implies(facts, [], each))
}

// Each case in which the goal fails has something that's zero. This assumes that the simplest such
// thing isn't, until no case is left. It gives up if they all have to be zero.
fn rule_out_failures(facts: Facts, goal: Poly) -> List<Poly>? {
  var assumed = copy facts
  while refute(assumed.with_nonzero(goal)) is :open(pivots) {
    suspects = Set.of(pivots.flat_map(pivot => factors(pivot.zero))).keys()
    assumed.nonzeros.push(try simplest_to_assume(suspects, assumed))
  }

  copy assumed.nonzeros[facts.nonzeros.size..]
}

// Returns true if `goal` is a factor of an equation, or of one that substituting among them gives.
fn is_factor_of(goal: Poly, zeros: List<Poly>) -> Bool {
  factor = primitive(goal)
  if zeros.any(zero => divide(zero, factor) is not none) { return true }
  refute(Facts { zeros }) is :open(pivots)
    and pivots.any(pivot => divide(pivot.zero, factor) is not none)
}

// Returns factors that make `goal` zero if they aren't, with none to spare. `terms` are the terms
// of the line as it's written.
pub fn canceled_factors(facts: Facts, goal: Poly, terms: [Poly]) -> List<Poly>? {
  var needed = try rule_out_failures(facts, goal)
  for factor in copy needed {
    others = needed.filter(each => each != factor)
    if implies(facts, others, goal) { needed = others }
  }

  // From q = a*d and q = b*d, even q = -a*d follows if a != b, because q is then 0. That's a slip,
  // and the student isn't helped by an assumption that wipes out the term with the slip in it.
  wipes_out_term = terms.any(term => implies(facts, needed, term) and not implies(facts, [], term))
  is_slip = wipes_out_term and goal.terms.size > 1 and not is_factor_of(goal, facts.zeros)
  if is_slip { none } else { needed }
}

// Guesses a number that `is_wanted`, and that the facts give a ratio, perhaps once some factors are
// canceled. Any factor may be the one that's left instead, so each is also tried as zero.
pub fn guess_by_canceling(ratio: Ratio, take facts: Facts, is_wanted: fn(Ratio) -> Bool) -> Ratio? {
  while simplest_to_assume(open_factors(facts), facts) is some(factor) {
    if guess_value(copy ratio, facts.with_zero(factor)) is some(guess) and is_wanted(guess) {
      return guess
    }

    facts.nonzeros.push(factor)
  }

  last = try guess_value(ratio, facts)
  if is_wanted(last) { last } else { none }
}

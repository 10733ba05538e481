// Searches for a refutation by eliminating one symbol at a time.
//
// Solving for a symbol means dividing by its coefficient. Where that may be zero, the search tries
// both cases, so it never divides without a reason either.
part sums

import /src/algebra/division { divide, pseudo_divide }
import /src/algebra/factoring { coefficients, factors, gcd }
import /src/algebra/poly { Point, Poly, Symbol }
import /src/algebra/ratio { Ratio }
import ./branch { Branch, Pivot, is_plainly_nonzero, is_solved }
import ./refutation { Facts, Refutation }

pub type Outcome =
  | refuted(Refutation)
  | open(pivots: List<Pivot>)  // These led to a case with no conflict. The last one used is first.

// Returns the possible pivots, easiest first. Symbols with a sign are kept for as long as
// possible, since what takes their place isn't known to have it.
fn pivots(facts: Facts, solved: [Symbol]) -> List<Pivot> {
  unsolved = facts.zeros.filter(zero => not is_solved(zero, solved))
  all = unsolved.flat_map(zero => zero.symbols().map(symbol => Pivot { zero, symbol }))
  all.sorted_by(
    pivot => (
      pivot.degree(),
      facts.sign_of(pivot.symbol) is not none,
      pivot.zero.terms.size,
      pivot.leading().terms.size,
    )
  )
}

// The best pivot removes its symbol outright, with no second case. Any other only lowers degrees,
// so the search keeps to that symbol, its `focus`, until it's gone. That's why the search ends.
fn choose_pivot(facts: Facts, solved: [Symbol], focus: Symbol?) -> Pivot? {
  choices = pivots(facts, solved)
  for pivot in choices {
    if pivot.degree() == 1 and is_plainly_nonzero(pivot.leading(), facts) { return pivot }
  }

  choices.first_where(pivot => pivot.symbol == focus) else choices.first()
}

fn explore_generic(take facts: Facts, solved: [Symbol], pivot: Pivot) -> Outcome {
  var branch = Branch(facts, solved)
  branch.eliminate(pivot)
  match explore(branch, pivot.symbol) {
    :refuted(refutation) => :refuted(refutation)
    :open(later) => :open(later + [pivot])
  }
}

fn explore_special(take facts: Facts, solved: [Symbol], pivot: Pivot) -> Outcome {
  var branch = Branch(facts, solved)
  branch.drop_leading(pivot)
  explore(branch, pivot.symbol)
}

fn explore_cases(facts: Facts, solved: [Symbol], focus: Symbol?) -> Outcome {
  pivot = choose_pivot(facts, solved, focus) else return :open([])
  leading = pivot.leading()
  if facts.lists_nonzero(leading) { return explore_generic(facts, solved, pivot) }

  generic = explore_generic(facts.with_nonzero(leading), solved, pivot)
  :refuted(if_nonzero) = generic else return generic
  if not if_nonzero.mentions().has(leading) { return generic }

  special = explore_special(facts.with_zero(leading), solved, pivot)
  :refuted(if_zero) = special else return special
  :refuted(:split(leading, if_zero, if_nonzero))
}

fn explore(take branch: Branch, focus: Symbol?) -> Outcome {
  if branch.simplify() is some(conflict) { return :refuted(branch.justify(conflict)) }
  outcome = explore_cases(branch.facts, branch.solved, focus)
  :refuted(refutation) = outcome else return outcome
  :refuted(branch.justify(refutation))
}

// Returns true if knowing that `nonzero` isn't zero would close or narrow the case that's open.
fn bears_on(take nonzero: Poly, pivots: [Pivot]) -> Bool {
  if pivots.any(pivot => divide(pivot.zero, nonzero) is not none) { return true }
  for pivot in reverse pivots {
    if not nonzero.has_symbol(pivot.symbol) { continue }
    if pivot.degree() > 1 and gcd(nonzero, pivot.zero).has_symbol(pivot.symbol) { return true }
    nonzero = pivot.put_into(nonzero)
  }

  nonzero.is_zero()
}

const most_differences = 50

// A chain of 30 temperatures makes 435 differences nonzero, and simplifying each against the others
// would take a minute. So if there are many, each is only brought in once an open case calls for
// it.
fn explore_sparingly(take facts: Facts) -> Outcome {
  var held_back = facts.nonzeros.filter(nonzero => {
    nonzero.terms.size == 2 and nonzero.symbols().all(symbol => facts.has_equation_in(symbol))
  })

  if held_back.size <= most_differences { return explore(Branch(facts, []), none) }
  facts.nonzeros.retain(nonzero => not held_back.has(nonzero))
  loop {
    outcome = explore(Branch(copy facts, []), none)
    :open(pivots) = outcome else return outcome
    at = held_back.find_where(nonzero => bears_on(nonzero, pivots)) else return outcome
    facts.nonzeros.push(held_back.remove(at))
  }
}

// The search only proposes. No refutation leaves here without passing the check.
fn checked(take outcome: Outcome, facts: Facts) -> Outcome {
  claim if result is :refuted(_) {
    every point: Point { not facts.hold_at(point) }
  }

  if outcome is :refuted(refutation) and not facts.is_refuted_by(refutation) {
    panic("the search proposed a false refutation")
  }

  outcome
}

pub fn refute(facts: Facts) -> Outcome {
  claim if result is :refuted(_) {
    every point: Point { not facts.hold_at(point) }
  }

  checked(explore_sparingly(facts), facts)
}

// Brings in each of some one-signed sums once an open case calls for it.
fn explore_with_sums(facts: Facts, take outcome: Outcome, take sums: List<Poly>) -> Outcome {
  :open(pivots) = outcome else return outcome
  sum = sums.remove(sums.find_where(each => bears_on(each, pivots)) else return outcome)
  wiser = facts.with_nonzero(sum)
  :refuted(if_nonzero) =
    explore_with_sums(wiser, explore_sparingly(wiser), sums) else return outcome
  :refuted(:split(sum, :one_signed(sum), if_nonzero))
}

// Tries harder than `refute` to show that `poly` can't be zero.
pub fn refute_zero(poly: Poly, facts: Facts) -> Outcome {
  claim if result is :refuted(_) {
    every point: Point {
      if facts.hold_at(point) { not poly.at(point).is_zero() }
    }
  }

  supposed = facts.with_zero(poly)
  outcome = refute(supposed)
  if outcome is :refuted(_) or poly.is_zero() { return outcome }
  harder = checked(explore_with_sums(supposed, outcome, likely_sums(poly, facts)), supposed)

  // If the facts also make it zero, they conflict, and anything would follow from dividing by it.
  if harder is :refuted(_) and not is_impossible(facts.with_nonzero(poly)) {
    harder
  } else {
    outcome
  }
}

// Returns the factors of each product that the facts were found to make zero.
pub fn open_factors(facts: Facts) -> List<Poly> {
  :open(pivots) = refute(facts) else return []
  products = pivots.map(pivot => factors(pivot.zero)).filter(each => each.size > 1)
  Set.of(products.flat_map(each => each)).keys()
}

pub fn is_impossible(facts: Facts) -> Bool { refute(facts) is :refuted(_) }

fn remainder_by(poly: Poly, pivot: Pivot) -> Ratio {
  division = pseudo_divide(poly, pivot.zero, pivot.symbol)
  Ratio(division.remainder, pivot.leading().pow(division.scalings))
}

// Substitutes the facts' equations into a ratio. This follows only one case of the search, so the
// result is a guess that still has to be proved.
pub fn guess_value(take ratio: Ratio, facts: Facts) -> Ratio? {
  :open(pivots) = refute(facts) else return none
  for pivot in reverse pivots {
    bottom = remainder_by(ratio.denominator, pivot)
    if bottom.numerator.is_zero() { return none }
    ratio = remainder_by(ratio.numerator, pivot).mul(bottom.reciprocal())
  }

  ratio
}

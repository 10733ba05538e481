// Refuses assumptions that are seen to be impossible, since anything would follow from them.
import /src/algebra/poly { Symbol }
import /src/syntax/derivation { Assumption, Mistake, Relation, Unreadable }
import /src/syntax/expr { Expr, difference, whole_number }
import ./order { Chain, Order, larger_and_smaller }
import ./reduction { Symbols }
import ./signs/assumed { Signed, sign_from_parts }

// Returns what's wrong with an assumption that no values could make true.
fn impossibility(assumption: Assumption) -> Text? {
  (larger, smaller) = larger_and_smaller(assumption) else (assumption.left, assumption.right)
  var symbols = Symbols()
  gap = symbols.reduce(difference(larger, smaller)).value catch _ { return "divides by zero" }
  number = try gap.numerator.number()
  is_ordered = assumption.relation is not :differs and gap.denominator.is_constant()
  if number.is_zero() or (is_ordered and number.negative) { "is false" } else { none }
}

pub fn refuse_false_assumptions(assumptions: [Assumption]) {
  mistakes = assumptions.filter_map(each => {
    Mistake { row: each.row, column: none, message: "{each.text()} {try impossibility(each)}" }
  })

  if not mistakes.is_empty() { fail Unreadable { mistakes } }
}

fn conflict_text(sources: [Size], assumptions: [Assumption]) -> Text {
  "these can't all be true: {Set.of(sources.sorted()).map(at => assumptions[at].text()).join(", ")}"
}

// Returns the mistake in assumptions that give `expr` a sign that it can't have, as q > 0 and 0 > q
// do to 0. The last of the sources is the assumption that has `expr` as a side.
fn conflict(
  expr: Expr,
  given: Signed,
  signs: Map<Expr, Signed>,
  assumptions: [Assumption],
) -> Mistake? {
  var sources = copy given.sources
  last = assumptions[sources[sources.size - 1]]
  relation: Relation = if given.sign > 0 { :above } else { :below }
  if impossibility(Assumption { ..last, left: expr, relation, right: whole_number(0) }) is none {
    own = try sign_from_parts(expr, signs)
    if own.sign == given.sign { return none }
    sources.extend(own.sources)
  }

  Mistake { row: last.row, column: none, message: conflict_text(sources, assumptions) }
}

pub fn refuse_conflicting_signs(signs: Map<Expr, Signed>, assumptions: [Assumption]) {
  mistakes = signs.filter_map((expr, given) => conflict(expr, given, signs, assumptions))
  if not mistakes.is_empty() { fail Unreadable { mistakes } }
}

fn last_link(chain: Chain, assumptions: [Assumption]) -> Assumption {
  assumptions[chain.sources.max() else panic("a chain has a link")]
}

// Returns the mistake in a chain whose ends would be refused as one comparison.
fn false_ends(chain: Chain, assumptions: [Assumption]) -> Mistake? {
  var ends = Assumption {
    ..last_link(chain, assumptions),
    left: chain.larger,
    right: chain.smaller,
  }

  if ends.relation is :below { swap(edit ends.left, edit ends.right) }
  message =
    "{ends.text()} {try impossibility(ends)}, so {conflict_text(chain.sources, assumptions)}"
  Mistake { row: ends.row, column: none, message }
}

// `symbols` has those that are left in each of the order's sides once it's reduced.
pub fn refuse_false_chains(order: Order, symbols: [List<Symbol>], assumptions: [Assumption]) {
  if order.circle() is some(circle) {
    (row, message) =
      (last_link(circle, assumptions).row, conflict_text(circle.sources, assumptions))
    fail Unreadable { mistakes: [Mistake { row, column: none, message }] }
  }

  // Only sides with the same symbols can differ by a number.
  var counts = Map<List<Symbol>, Int>()
  for own in symbols { counts.increment(own) }
  for upper, own in symbols {
    if counts.get(own) == 1 { continue }
    for lower in order.sides_below(upper) {
      if symbols[lower] != own { continue }
      mistake = false_ends(order.chain(upper, lower), assumptions) else continue
      fail Unreadable { mistakes: [mistake] }
    }
  }
}

// Keeps the list of assumptions that a line is offered.
import /src/syntax/derivation { Clause, Condition, Use }
import /src/syntax/expr { page_variable }
import ./step { Doubt }

// Two offers may be built differently, and still read the same.
fn look_alike(a: Condition, b: Condition) -> Bool { a.expr.text() == b.expr.text() }

fn covers(offer: Condition, other: Condition) -> Bool {
  look_alike(offer, other) and (offer.is_positive or not other.is_positive)
}

// Leaves out any offer that another makes needless, as z > 0 does z != 0.
pub fn merged(take offers: List<Condition>, more: [Condition]) -> List<Condition> {
  claim result == old offers or not result.is_empty()

  for offer in more {
    if offers.any(each => covers(each, offer)) { continue }
    offers.retain(each => not covers(offer, each))
    offers.push(offer)
  }

  offers
}

// Returns true if the student couldn't tell which x is meant. Among a line's conditions, there's no
// way to write the page's x if the line has its own.
pub fn are_ambiguous(offers: [Condition], clause: Clause) -> Bool {
  offers.filter(offer => offer.has_own_names()).any(own => {
    nodes = own.expr.nodes()
    clause.names.any(name => nodes.has(page_variable(name)))
      or offers.any(other => not other.has_own_names() and look_alike(own, other))
  })
}

// Says what's wrong with a step that needs an offer which can't be true.
pub fn doubt_about(offer: Condition, cited: [Use]) -> Doubt {
  claim result is not :impossible_given

  for use in cited {
    at = use.conditions().find(offer) else continue
    return :breaks_condition(use.citation.at, use.clause.conditions[at])
  }

  :divides_by_zero(offer.expr)
}

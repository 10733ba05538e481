// Finds the assumptions that could have anything to do with some names, so that a line's conditions
// needn't be worked into all of a long page's.
import /src/syntax/derivation { Assumption }
import /src/syntax/expr { Expr, names_in, whole_number }

pub type Related {
  names: List<Set<Text>>,  // for each assumption
  by_name: Map<Text, List<Size>>,
  bridges: List<Size>,
}

// A chain can pass between names by way of a number, as x > 2 > q > 1 > s does. One that passes
// through 0 alone has a name in each link.
fn is_bridge(assumption: Assumption) -> Bool {
  [assumption.left, assumption.right].any(
    side => side != whole_number(0) and names_in(side.nodes()).is_empty()
  )
}

pub fn Related.new(assumptions: [Assumption]) -> Related {
  var related = Related { names: [], by_name: Map(), bridges: [] }
  for at, assumption in assumptions {
    names = names_in(assumption.left.nodes() + assumption.right.nodes())
    for name in names { related.by_name.get_or_insert(name, []).push(at) }
    related.names.push(names)
    if is_bridge(assumption) { related.bridges.push(at) }
  }

  related
}

// Returns the positions of the assumptions that shared names lead to from these, in page order.
pub fn Related.to(self, exprs: [Expr]) -> List<Size> {
  var found = Set.of(@bridges), seen = Set<Text>()
  var waiting = names_in(exprs.flat_map(expr => expr.nodes())).keys()
  for at in @bridges { waiting.append(@names[at].keys()) }
  while waiting.pop() is some(name) {
    if seen.has(name) { continue }
    seen.add(name)
    for at in @by_name.get(name) else continue {
      found.add(at)
      waiting.append(@names[at].keys())
    }
  }

  found.keys().sorted()
}

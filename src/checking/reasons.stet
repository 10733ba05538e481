// The recorded reasons that expressions aren't zero, and which of them a step is given.
part reasons_lemmas

import /src/algebra/poly { Symbol }
import /src/algebra/rational { gaps_reverse, subtraction_undoes_addition }
import /src/logic/refutation { Sign }
import /src/syntax/derivation { Assumption, Condition, Mistake, Unreadable }
import /src/syntax/expr { Equation, Expr, difference, names_in }
import /src/syntax/truth { World }
import ./conflicts { refuse_conflicting_signs, refuse_false_assumptions, refuse_false_chains }
import ./order { Chain, Order }
import ./reduction { Symbols }
import ./related { Related }
import ./signs/assumed { find_signs }

// Says that `expr` isn't zero, and has `sign` if that's known, because of the assumptions at
// `sources`. A gap is one side of a comparison minus another, and its sign only bears on
// conditions.
pub data Reason { expr: Expr, sign: Sign?, sources: List<Size>, is_gap: Bool = false }

// n links make about n²/2 chains, so a step is only given those that it could use.
pub type Reasons {
  assumptions: List<Assumption>,
  related: Related,
  all: List<(Reason, Set<Text>)>,  // each with the names in it
  order: Order,
  sides: List<Side>,  // one for each of the order's
}

// A side of a comparison, with the names that are written in it and the symbols that are left once
// it's reduced. It's free if it isn't a constant and has no call or power.
data Side { names: Set<Text>, symbols: List<Symbol>, is_free: Bool }

pub spec fn Reason.holds_in(self, world: World) -> Bool {
  world.is_nonzero(@expr) and if @sign is some(sign) { world.value(@expr).sign() == sign }
}

pub spec fn Reasons.hold_in(self, world: World) -> Bool {
  world.meets_all(@assumptions)
    and @order.holds_in(world)
    and every entry in @all { entry.0.holds_in(world) }
}

fn Side.of(expr: Expr, edit numbered: Symbols) -> Side {
  value = numbered.reduce(expr).value catch _ { panic("its assumption has been reduced") }
  symbols = value.symbols()
  nodes = expr.nodes()
  is_free = not symbols.is_empty() and not nodes.any(node => node is :call(_, _) | :power(_, _))
  Side { names: names_in(nodes), symbols, is_free }
}

// `at` is the assumption's position.
fn gap_in(assumption: Assumption, at: Size) -> Reason {
  claim every world: World {
    if world.meets(assumption) { result.holds_in(world) }
  } by {
    gaps_reverse(world.value(assumption.left), world.value(assumption.right))
  }

  proof sides_differ(assumption)
  sign: Sign? = match assumption.relation {
    :differs => none
    :above => 1
    :below => -1
  }

  Reason { expr: difference(assumption.left, assumption.right), sign, sources: [at], is_gap: true }
}

// Fails if the assumptions are seen to be impossible, since anything would follow from them.
pub fn Reasons.new(assumptions: [Assumption]) -> Reasons {
  claim if succeeds {
    every world: World {
      if world.meets_all(assumptions) { result.hold_in(world) }
    }
  }

  refuse_false_assumptions(assumptions)
  signs = find_signs(assumptions)
  refuse_conflicting_signs(signs, assumptions)

  order = Order(assumptions)
  var numbered = Symbols()
  sides = order.sides.map(side => Side.of(side, edit numbered))
  refuse_false_chains(order, sides.map(side => side.symbols), assumptions)

  var all = signs.map((expr, known) => Reason { expr, sign: known.sign, sources: known.sources })
  for at, each in assumptions {
    invariant every world: World {
      if world.meets_all(assumptions) {
        every reason in all { reason.holds_in(world) }
      }
    }

    all.push(gap_in(each, at))
  }

  Reasons {
    assumptions,
    related: Related(assumptions),
    all: all.map(reason => (reason, names_in(reason.expr.nodes()))),
    order,
    sides,
  }
}

// The reasons within one line. Their sources count the page's assumptions that are at `positions`,
// and then the conditions.
pub data Scope { reasons: Reasons, positions: List<Size> }

// Adds conditions to the assumptions that could bear on them or on `exprs`. Any mistake is put on
// `row`.
pub fn Reasons.assuming(self, conditions: [Condition], exprs: [Expr], row: Int) -> Scope {
  claim if succeeds {
    every world: World {
      if @hold_in(world) and world.fulfills_all(conditions, :all) { result.reasons.hold_in(world) }
    }
  }

  positions = @related.to(conditions.map(condition => condition.expr) + exprs)
  assumptions = positions.map(at => @assumptions[at]) + conditions.map(each => each.assumption(row))
  reasons = Reasons(assumptions) catch Unreadable(e) {
    fail Unreadable { mistakes: e.mistakes.map(mistake => Mistake { ..mistake, row }) }
  }

  Scope { reasons, positions }
}

// Returns the larger and smaller ends of each chain that could bear on a step with these names. A
// chain says nothing if one end is free, and shares no name with the step or the other end.
fn Reasons.ends_about(self, names: Set<Text>) -> List<(Int, Int)> {
  var ends = Set<(Int, Int)>()
  for at, near in @sides {
    is_opaque_number = near.names.is_empty() and not near.symbols.is_empty()
    if not is_opaque_number and not names.has_any(near.names) { continue }
    for far in @order.sides_below(at) {
      if @sides[far].is_tied_to(names, near) { ends.add((at, far)) }
    }

    for far in @order.sides_above(at) {
      if @sides[far].is_tied_to(names, near) { ends.add((far, at)) }
    }
  }

  ends.keys()
}

fn Side.is_tied_to(self, names: Set<Text>, other: Side) -> Bool {
  not @is_free or names.has_any(@names) or other.names.has_any(@names)
}

fn reason_from(chain: Chain) -> Reason {
  claim every world: World {
    if chain.holds_in(world) { result.holds_in(world) }
  }

  Reason {
    expr: difference(chain.larger, chain.smaller),
    sign: 1,
    sources: chain.sources,
    is_gap: true,
  }
}

// Returns the reasons that could bear on some equations.
pub fn Reasons.about(self, equations: [Equation]) -> List<Reason> {
  claim every world: World {
    if @hold_in(world) {
      every reason in result { reason.holds_in(world) }
    }
  }

  names = names_in(equations.flat_map(equation => equation.nodes()))
  var reasons = @all.filter_map(((reason, own_names)) => {
    if own_names.is_empty() or names.has_any(own_names) { reason } else { none }
  })

  for (upper, lower) in @ends_about(names) { reasons.push(reason_from(@order.chain(upper, lower))) }

  reasons
}

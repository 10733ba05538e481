// The recorded reasons that expressions aren't zero.
part reasons_lemmas

import /src/algebra/rational { Rational, subtraction_undoes_addition, whole }
import /src/syntax/derivation { Assumption, Mistake, Unreadable }
import /src/syntax/expr { Addend, Equation, Expr, Factor, difference, whole_number }
import /src/syntax/truth { World }
import ./reduction { Symbols }

// Says that `expr` isn't zero, or is even positive, because of the assumptions at `sources`.
pub data Reason { expr: Expr, is_positive: Bool, sources: List<Size> }

pub type Reasons { all: List<(Reason, Set<Text>)> }  // each with the names in it

pub spec fn Reason.holds_in(self, world: World) -> Bool {
  world.is_nonzero(@expr) and if @is_positive { world.value(@expr).is_positive() }
}

pub spec fn Reasons.hold_in(self, world: World) -> Bool {
  every entry in @all { entry.0.holds_in(world) }
}

spec fn are_positive(positives: Map<Expr, List<Size>>, world: World) -> Bool {
  every expr, _ in positives {
    world.defines(expr, :all) and world.value(expr).is_positive()
  }
}

// Returns the sides of a comparison with the larger one first, or none if it doesn't order them.
fn larger_and_smaller(assumption: Assumption) -> (Expr, Expr)? {
  match assumption.relation {
    :differs => none
    :above => (assumption.left, assumption.right)
    :below => (assumption.right, assumption.left)
  }
}

// Returns what's wrong with an assumption that no values could make true.
fn impossibility(assumption: Assumption) -> Text? {
  (larger, smaller) = larger_and_smaller(assumption) else (assumption.left, assumption.right)
  var symbols = Symbols()
  gap = symbols.reduce(difference(larger, smaller)).value catch _ { return "divides by zero" }
  number = try gap.numerator.number()
  is_ordered = assumption.relation is not :differs and gap.denominator.is_constant()
  if number.is_zero() or (is_ordered and number.negative) { "is false" } else { none }
}

// Returns the assumptions that show `expr` isn't negative, or none if that isn't plain to see.
fn never_negative(expr: Expr, positives: Map<Expr, List<Size>>) -> List<Size>? {
  claim if result is not none {
    every world: World {
      if are_positive(positives, world) { not world.value(expr).is_negative() }
    }
  } by {
    parts_give_sign(expr, world)
  }

  if positives.get(expr) is some(known) { return known }
  is_built_from_parts = match expr {
    :number(_) | :product(_) => true
    :sum(addends) => addends.all(addend => not addend.is_negative)
    :name(_) | :call(_, _) | :power(_, _) => false
  }

  if not is_built_from_parts { return none }
  var sources = Set<Size>()
  parts = expr.parts()
  for done, part in parts {
    invariant every world: World {
      if are_positive(positives, world) {
        every each in parts[..done] { not world.value(each).is_negative() }
      }
    }

    sources.extend(try never_negative(part, positives))
  }

  sources.keys()
}

// Whatever is above a number that isn't negative is positive, as r2 is if r2 > r1 and r1 > 0.
fn find_positives(assumptions: [Assumption]) -> Map<Expr, List<Size>> {
  claim every world: World {
    if world.meets_all(assumptions) { are_positive(result, world) }
  }

  var positives = Map<Expr, List<Size>>()
  loop {
    known = positives.size
    for at, assumption in assumptions {
      (larger, smaller) = larger_and_smaller(assumption) else continue
      sources = never_negative(smaller, positives) else continue
      if positives.get(larger) is some(other) and other.size <= sources.size + 1 { continue }
      prove every world: World {
        if world.meets(assumption) and not world.value(smaller).is_negative() {
          world.value(larger).is_positive()
        }
      }

      positives[larger] = sources + [at]
    }

    if positives.size == known { return positives }
  }
}

// Returns the mistake in assumptions that make `expr` positive, if it's a number that isn't. That's
// what q > 0 and 0 > q do to 0. The last of `sources` is the assumption that has `expr` as a side.
fn conflict(expr: Expr, sources: [Size], assumptions: [Assumption]) -> Mistake? {
  last = assumptions[sources[sources.size - 1]]
  implied = Assumption { ..last, left: expr, relation: :above, right: whole_number(0) }
  if impossibility(implied) is none { return none }

  texts = Set.of(sources.sorted()).map(at => assumptions[at].text())
  Mistake { row: last.row, column: none, message: "these can't all be true: {texts.join(", ")}" }
}

fn names_in(nodes: [Expr]) -> Set<Text> {
  var names = Set<Text>()
  for node in nodes {
    if node is :name(name) | :call(name, _) { names.add(name) }
  }

  names
}

// Fails if the assumptions are seen to be impossible, since anything would follow from them.
pub fn Reasons.new(assumptions: [Assumption]) -> Reasons {
  claim if succeeds {
    every world: World {
      if world.meets_all(assumptions) { result.hold_in(world) }
    }
  }

  mistakes = assumptions.filter_map(each => {
    Mistake { row: each.row, column: none, message: "{each.text()} {try impossibility(each)}" }
  })

  if not mistakes.is_empty() { fail Unreadable { mistakes } }

  positives = find_positives(assumptions)
  conflicts = positives.filter_map((expr, sources) => conflict(expr, sources, assumptions))
  if not conflicts.is_empty() { fail Unreadable { mistakes: conflicts } }

  var all = positives.map((expr, sources) => Reason { expr, is_positive: true, sources })
  for at, each in assumptions {
    invariant every world: World {
      if world.meets_all(assumptions) {
        every reason in all { reason.holds_in(world) }
      }
    }

    proof sides_differ(each)
    all.push(Reason { expr: difference(each.left, each.right), is_positive: false, sources: [at] })
  }

  Reasons { all: all.map(reason => (reason, names_in(reason.expr.nodes()))) }
}

// Returns the reasons that could bear on some equations.
pub fn Reasons.about(self, equations: [Equation]) -> List<Reason> {
  claim every world: World {
    if @hold_in(world) {
      every reason in result { reason.holds_in(world) }
    }
  }

  names = names_in(equations.flat_map(equation => equation.nodes()))
  @all.filter_map(((reason, own_names)) => {
    if own_names.is_empty() or names.has_any(own_names) { reason } else { none }
  })
}

// The recorded reasons that expressions aren't zero.
part reasons_lemmas

import /src/algebra/rational { Rational, subtraction_undoes_addition, whole }
import /src/logic/refutation { Sign }
import /src/syntax/derivation { Assumption, Mistake, Relation, Unreadable }
import /src/syntax/expr { Addend, Equation, Expr, Factor, difference, whole_number }
import /src/syntax/truth { World }
import ./reduction { Symbols }

// Says that `expr` isn't zero, and has `sign` if that's known, because of the assumptions at
// `sources`.
pub data Reason { expr: Expr, sign: Sign?, sources: List<Size> }

pub type Reasons { all: List<(Reason, Set<Text>)> }  // each with the names in it

pub spec fn Reason.holds_in(self, world: World) -> Bool {
  world.is_nonzero(@expr) and if @sign is some(sign) { world.value(@expr).sign() == sign }
}

pub spec fn Reasons.hold_in(self, world: World) -> Bool {
  every entry in @all { entry.0.holds_in(world) }
}

// A sign, and the assumptions that give it.
data Signed { sign: Sign, sources: List<Size> }

spec fn have_signs(signs: Map<Expr, Signed>, world: World) -> Bool {
  every expr, known in signs {
    world.is_nonzero(expr) and world.value(expr).sign() == known.sign
  }
}

spec fn is_zero_or(sign: Int, value: Rational) -> Bool { value.is_zero() or value.sign() == sign }

// Returns the sides of a comparison with the larger one first, or none if it doesn't order them.
fn larger_and_smaller(assumption: Assumption) -> (Expr, Expr)? {
  match assumption.relation {
    :differs => none
    :above => (assumption.left, assumption.right)
    :below => (assumption.right, assumption.left)
  }
}

// Returns what's wrong with an assumption that no values could make true.
fn impossibility(assumption: Assumption) -> Text? {
  (larger, smaller) = larger_and_smaller(assumption) else (assumption.left, assumption.right)
  var symbols = Symbols()
  gap = symbols.reduce(difference(larger, smaller)).value catch _ { return "divides by zero" }
  number = try gap.numerator.number()
  is_ordered = assumption.relation is not :differs and gap.denominator.is_constant()
  if number.is_zero() or (is_ordered and number.negative) { "is false" } else { none }
}

// Returns the sign that `expr` has unless it's zero, or none if that isn't plain to see.
fn plain_sign(expr: Expr, signs: Map<Expr, Signed>) -> Signed? {
  claim if result is some(found) {
    every world: World {
      if have_signs(signs, world) { is_zero_or(found.sign, world.value(expr)) }
    }
  }

  if signs.get(expr) is some(known) { known } else { sign_from_parts(expr, signs) }
}

fn sign_from_parts(expr: Expr, signs: Map<Expr, Signed>) -> Signed? {
  claim if result is some(found) {
    every world: World {
      if have_signs(signs, world) { is_zero_or(found.sign, world.value(expr)) }
    }
  }

  match expr {
    :number(number) => {
      proof powers_keep_sign(whole(10), number.exponent)
      Signed { sign: number.digits.sign(), sources: [] }
    }
    :sum(addends) => sign_of_sum(addends, signs)
    :product(factors) => sign_of_product(factors, signs)
    :name(_) | :call(_, _) | :power(_, _) => none
  }
}

fn sign_of_sum(addends: [Addend], signs: Map<Expr, Signed>) -> Signed? {
  claim if result is some(found) {
    every world: World {
      if have_signs(signs, world) { is_zero_or(found.sign, world.sum(addends, addends.size)) }
    }
  }

  var sign: Sign = 0, sources = Set<Size>()
  for done, addend in addends {
    invariant every world: World {
      if have_signs(signs, world) { is_zero_or(sign, world.sum(addends, done)) }
    }

    term = try plain_sign(addend.expr, signs)
    added = if addend.is_negative { -term.sign } else { term.sign }
    if sign == 0 { sign = added } else if added == -sign { return none }
    sources.extend(term.sources)
  }

  Signed { sign, sources: sources.keys() }
}

fn sign_of_product(factors: [Factor], signs: Map<Expr, Signed>) -> Signed? {
  claim if result is some(found) {
    every world: World {
      if have_signs(signs, world) { is_zero_or(found.sign, world.product(factors, factors.size)) }
    }
  }

  var sign: Sign = 1, sources = Set<Size>()
  for done, factor in factors {
    invariant every world: World {
      if have_signs(signs, world) { is_zero_or(sign, world.product(factors, done)) }
    }

    part = try plain_sign(factor.expr, signs)
    sign *= part.sign
    sources.extend(part.sources)
  }

  Signed { sign, sources: sources.keys() }
}

// Whatever is above something that isn't negative is positive, as r2 is if r2 > r1 and r1 > 0, and
// whatever is below something that isn't positive is negative. `at` is the assumption's position.
fn signed_side(assumption: Assumption, at: Size, signs: Map<Expr, Signed>) -> (Expr, Signed)? {
  claim if result is some((side, found)) {
    every world: World {
      if world.meets(assumption) and have_signs(signs, world) {
        world.is_nonzero(side) and world.value(side).sign() == found.sign
      }
    }
  }

  (larger, smaller) = try larger_and_smaller(assumption)
  if plain_sign(smaller, signs) is some(floor) and floor.sign >= 0 {
    (larger, Signed { sign: 1, sources: floor.sources + [at] })
  } else if plain_sign(larger, signs) is some(ceiling) and ceiling.sign <= 0 {
    (smaller, Signed { sign: -1, sources: ceiling.sources + [at] })
  } else {
    none
  }
}

// A side that's given both signs is kept as positive. That spreads to whatever made it negative,
// and ends at a `conflict`.
fn find_signs(assumptions: [Assumption]) -> Map<Expr, Signed> {
  claim every world: World {
    if world.meets_all(assumptions) { have_signs(result, world) }
  }

  var signs = Map<Expr, Signed>()
  loop {
    var is_settled = true
    for at, assumption in assumptions {
      (side, found) = signed_side(assumption, at, signs) else continue
      if signs.get(side) is some(known) and known.sign == found.sign {
        if known.sources.size <= found.sources.size { continue }
      } else {
        is_settled = false
      }

      signs[side] = found
    }

    if is_settled { return signs }
  }
}

// Returns the mistake in assumptions that give `expr` a sign that it can't have, as q > 0 and 0 > q
// do to 0. The last of the sources is the assumption that has `expr` as a side.
fn conflict(
  expr: Expr,
  given: Signed,
  signs: Map<Expr, Signed>,
  assumptions: [Assumption],
) -> Mistake? {
  var sources = copy given.sources
  last = assumptions[sources[sources.size - 1]]
  relation: Relation = if given.sign > 0 { :above } else { :below }
  if impossibility(Assumption { ..last, left: expr, relation, right: whole_number(0) }) is none {
    own = try sign_from_parts(expr, signs)
    if own.sign == given.sign { return none }
    sources.extend(own.sources)
  }

  texts = Set.of(sources.sorted()).map(at => assumptions[at].text())
  Mistake { row: last.row, column: none, message: "these can't all be true: {texts.join(", ")}" }
}

fn names_in(nodes: [Expr]) -> Set<Text> {
  var names = Set<Text>()
  for node in nodes {
    if node is :name(name) | :call(name, _) { names.add(name) }
  }

  names
}

// Fails if the assumptions are seen to be impossible, since anything would follow from them.
pub fn Reasons.new(assumptions: [Assumption]) -> Reasons {
  claim if succeeds {
    every world: World {
      if world.meets_all(assumptions) { result.hold_in(world) }
    }
  }

  mistakes = assumptions.filter_map(each => {
    Mistake { row: each.row, column: none, message: "{each.text()} {try impossibility(each)}" }
  })

  if not mistakes.is_empty() { fail Unreadable { mistakes } }

  signs = find_signs(assumptions)
  conflicts = signs.filter_map((expr, given) => conflict(expr, given, signs, assumptions))
  if not conflicts.is_empty() { fail Unreadable { mistakes: conflicts } }

  var all = signs.map((expr, known) => Reason { expr, sign: known.sign, sources: known.sources })
  for at, each in assumptions {
    invariant every world: World {
      if world.meets_all(assumptions) {
        every reason in all { reason.holds_in(world) }
      }
    }

    proof sides_differ(each)
    all.push(Reason { expr: difference(each.left, each.right), sign: none, sources: [at] })
  }

  Reasons { all: all.map(reason => (reason, names_in(reason.expr.nodes()))) }
}

// Returns the reasons that could bear on some equations.
pub fn Reasons.about(self, equations: [Equation]) -> List<Reason> {
  claim every world: World {
    if @hold_in(world) {
      every reason in result { reason.holds_in(world) }
    }
  }

  names = names_in(equations.flat_map(equation => equation.nodes()))
  @all.filter_map(((reason, own_names)) => {
    if own_names.is_empty() or names.has_any(own_names) { reason } else { none }
  })
}

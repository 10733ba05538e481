// The signs that the assumptions give to the sides of their comparisons, as those are written.
import /src/algebra/rational { Rational, whole }
import /src/checking/constant { Constant }
import /src/checking/order { larger_and_smaller }
import /src/logic/refutation { Sign }
import /src/syntax/derivation { Assumption }
import /src/syntax/expr { Addend, Expr, Factor }
import /src/syntax/truth { World, whole_power }

// A sign, and the assumptions that give it.
pub data Signed { sign: Sign, sources: List<Size> }

pub spec fn have_signs(signs: Map<Expr, Signed>, world: World) -> Bool {
  every expr, known in signs {
    world.is_nonzero(expr) and world.value(expr).sign() == known.sign
  }
}

// Returns the sign of `expr`, or none if that isn't plain to see.
fn plain_sign(expr: Expr, signs: Map<Expr, Signed>) -> Signed? {
  claim if result is some(found) {
    every world: World {
      if have_signs(signs, world) and world.defines(expr, :all) {
        world.value(expr).sign() == found.sign
      }
    }
  }

  if signs.get(expr) is some(known) { known } else { sign_from_parts(expr, signs) }
}

pub fn sign_from_parts(expr: Expr, signs: Map<Expr, Signed>) -> Signed? {
  claim if result is some(found) {
    every world: World {
      if have_signs(signs, world) and world.defines(expr, :all) {
        world.value(expr).sign() == found.sign
      }
    }
  }

  match expr {
    :number(number) => {
      proof signs_of_powers(whole(10), number.exponent)
      Signed { sign: number.digits.sign(), sources: [] }
    }
    :sum(addends) => sign_of_sum(addends, signs)
    :product(factors) => sign_of_product(factors, signs)
    :power(base, exponent) => sign_of_power(base, exponent, signs)
    :name(_) | :call(_, _) => none
  }
}

fn sign_of_sum(addends: List<Addend>, signs: Map<Expr, Signed>) -> Signed? {
  claim if result is some(found) {
    every world: World {
      if have_signs(signs, world) and world.defines(:sum(addends), :all) {
        world.sum(addends, addends.size).sign() == found.sign
      }
    }
  }

  var sign: Sign = 0, sources = Set<Size>()
  for done, addend in addends {
    invariant every world: World {
      if have_signs(signs, world) and world.defines(:sum(addends), :all) {
        world.sum(addends, done).sign() == sign
      }
    }

    term = try plain_sign(addend.expr, signs)
    added = if addend.is_negative { -term.sign } else { term.sign }
    if sign == 0 { sign = added } else if added == -sign { return none }
    sources.extend(term.sources)
  }

  Signed { sign, sources: sources.keys() }
}

fn sign_of_product(factors: List<Factor>, signs: Map<Expr, Signed>) -> Signed? {
  claim if result is some(found) {
    every world: World {
      if have_signs(signs, world) and world.defines(:product(factors), :all) {
        world.product(factors, factors.size).sign() == found.sign
      }
    }
  }

  var sign: Sign = 1, sources = Set<Size>()
  for done, factor in factors {
    invariant every world: World {
      if have_signs(signs, world) and world.defines(:product(factors), :all) {
        world.product(factors, done).sign() == sign
      }
    }

    part = try plain_sign(factor.expr, signs)
    sign *= part.sign
    sources.extend(part.sources)
  }

  Signed { sign, sources: sources.keys() }
}

// A whole power has the sign of the product or quotient that it stands for.
fn sign_of_power(base: Expr, exponent: Expr, signs: Map<Expr, Signed>) -> Signed? {
  claim if result is some(found) {
    every world: World {
      if have_signs(signs, world) and world.defines(:power(base, exponent), :all) {
        world.value(:power(base, exponent)).sign() == found.sign
      }
    }
  }

  times = try Constant.of(exponent)?.to_int()
  if times == 0 { return Signed { sign: 1, sources: [] } }

  part = try plain_sign(base, signs)
  sign: Sign = if times % 2 == 0 { part.sign.abs() } else { part.sign }
  prove every value: Rational {
    if value.sign() == part.sign { whole_power(value, times).sign() == sign }
  } by {
    signs_of_powers(value, times)
  }

  Signed { ..part, sign }
}

// This works out a number whose sign isn't plain from its parts, such as 1 - 2.
fn sign_of_number(expr: Expr) -> Signed? {
  claim if result is some(found) {
    every world: World {
      if world.defines(expr, :all) { world.value(expr).sign() == found.sign }
    }
  }

  if expr.nodes().any(node => node is :name(_)) { return none }
  value = try Constant.of(expr)
  if value.is_negative() { return Signed { sign: -1, sources: [] } }
  if value.neg().is_negative() { Signed { sign: 1, sources: [] } } else { none }
}

fn sign_of_side(side: Expr, signs: Map<Expr, Signed>) -> Signed? {
  // Going by its parts, 2*10^3 would rest on any assumption that has 2 or 10 as a side.
  if not signs.has(side) and side.nodes().any(node => node is :power(_, _)) {
    sign_of_number(side) else plain_sign(side, signs)
  } else {
    plain_sign(side, signs) else sign_of_number(side)
  }
}

// Whatever is above something that isn't negative is positive, as r2 is if r2 > r1 and r1 > 0, and
// whatever is below something that isn't positive is negative. `at` is the assumption's position.
fn signed_side(assumption: Assumption, at: Size, signs: Map<Expr, Signed>) -> (Expr, Signed)? {
  claim if result is some((side, found)) {
    every world: World {
      if world.meets(assumption) and have_signs(signs, world) {
        world.is_nonzero(side) and world.value(side).sign() == found.sign
      }
    }
  }

  (larger, smaller) = try larger_and_smaller(assumption)
  if sign_of_side(smaller, signs) is some(floor) and floor.sign >= 0 {
    (larger, Signed { sign: 1, sources: floor.sources + [at] })
  } else if sign_of_side(larger, signs) is some(ceiling) and ceiling.sign <= 0 {
    (smaller, Signed { sign: -1, sources: ceiling.sources + [at] })
  } else {
    none
  }
}

// A side that's given both signs is kept as positive. That spreads to whatever made it negative,
// and ends at a conflict, for which the page is refused.
pub fn find_signs(assumptions: [Assumption]) -> Map<Expr, Signed> {
  claim every world: World {
    if world.meets_all(assumptions) { have_signs(result, world) }
  }

  var signs = Map<Expr, Signed>()
  loop {
    var is_settled = true
    for at, assumption in assumptions {
      (side, found) = signed_side(assumption, at, signs) else continue
      if signs.get(side) is some(known) and known.sign == found.sign {
        if known.sources.size <= found.sources.size { continue }
      } else {
        is_settled = false
      }

      signs[side] = found
    }

    if is_settled { return signs }
  }
}

proof fn signs_of_powers(base: Rational, exponent: Int) {
  decreases exponent.abs()
  claim whole_power(base, exponent).sign()
    == if exponent == 0 { 1 } else if exponent % 2 == 0 { base.sign().abs() } else { base.sign() }

  if exponent != 0 { signs_of_powers(base, exponent - exponent.sign()) }
}

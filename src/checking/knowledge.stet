// What a step may rely on: the lines that it cites, and the reasons that things aren't zero.
part calls, powers, signs/shown

import /src/algebra/factoring { factors }
import /src/algebra/poly { Point, Poly, Symbol, are_nonzero, symbol_at }
import /src/algebra/ratio { Ratio }
import /src/algebra/rational { subtraction_undoes_addition }
import /src/logic/refutation { Facts }
import /src/logic/search { Outcome, guess_value, is_impossible, open_factors, refute, refute_zero }
import /src/syntax/expr { Equation, Expr }
import /src/syntax/truth { World }
import ./reasons { Reason }
import ./reduction { Divisor, Meaning, Reduced, Symbols, are_safe, power_function }

// A line's powers whose exponents aren't numbers: those that its step found to be divisions, and
// those for which it needed no reason.
pub data Powers { divisions: List<Expr> = [], undecided: List<Expr> = [] }

pub type Knowledge {
  pub readonly symbols: Symbols,
  pub readonly facts: Facts = Facts {},
  // These are the bases of the cited powers that signs alone didn't make divisions.
  pub readonly cited_bases: List<Divisor> = [],
  sources: Map<Poly, List<Size>> = Map(),  // the assumptions that each fact rests on, if any
}

// Says that the point gives the symbols their values in this world, and that the facts hold there.
spec fn Knowledge.is_true_at(self, world: World, point: Point) -> Bool {
  @symbols.fit(world, point) and @facts.hold_at(point)
}

pub spec fn Knowledge.is_true_in(self, world: World) -> Bool {
  every point: Point {
    if @symbols.fit(world, point) { @facts.hold_at(point) }
  }
}

pub fn Knowledge.reduce(edit self, expr: Expr) -> Reduced { @symbols.reduce(expr) }

pub fn Knowledge.reduce_equation(edit self, equation: Equation) -> Reduced {
  @symbols.reduce_equation(equation)
}

pub fn Knowledge.add_zero(edit self, poly: Poly) { @facts.zeros.push(poly) }

pub fn Knowledge.add_nonzero(edit self, poly: Poly, sources: [Size] = []) {
  claim identical(@symbols, old @symbols)
  claim every point: Point {
    @facts.hold_at(point) == ((old @facts).hold_at(point) and not poly.at(point).is_zero())
  }

  if @facts.nonzeros.has(poly) { return }
  @facts.nonzeros.push(poly)
  @sources[poly] = sources
}

fn Knowledge.add_nonzeros(edit self, polys: [Poly], sources: [Size] = []) {
  claim identical(@symbols, old @symbols)
  claim every point: Point {
    if (old @facts).hold_at(point) and are_nonzero(polys, point) { @facts.hold_at(point) }
  }

  for poly in polys { @add_nonzero(poly, sources) }
}

fn Knowledge.add_reason(edit self, reason: Reason) {
  claim every world: World {
    if fails { not reason.holds_in(world) }
  }

  claim if succeeds {
    every world: World, point: Point {
      if @symbols.fit(world, point) {
        (old @symbols).fit(world, point)
          and if (old @facts).hold_at(point) and reason.holds_in(world) { @facts.hold_at(point) }
      }
    }
  }

  value = @reduce(reason.expr).value
  @add_nonzeros(factors(value.numerator), reason.sources)
  @add_sign(reason, value)
}

// Says that the facts hold, and that no cited line divides by zero.
spec fn Knowledge.is_sound_at(self, point: Point) -> Bool {
  @facts.hold_at(point) and are_safe(@cited_bases, :all, point)
}

fn Knowledge.add_line(edit self, line: Reduced, undecided: [Expr]) {
  claim identical(@symbols, old @symbols)
  claim every point: Point {
    if (old self).is_sound_at(point) and line.is_zero_at(point) { @is_sound_at(point) }
  }

  @add_zero(line.value.numerator)
  for divisor in line.divisors {
    if divisor.power is some(power)
        and (undecided.has(power.written) or not @is_negative_by_signs(power.exponent)) {
      @cited_bases.push(divisor)
    } else {
      @add_nonzeros(divisor.factors())
    }
  }
}

// Takes it on trust that the bases of these cited powers aren't zero, if they're divisions here.
fn Knowledge.trust_divisions(edit self, powers: [Expr]) {
  claim identical(@symbols, old @symbols)
  claim every world: World, point: Point {
    if @symbols.fit(world, point) and (old self).is_sound_at(point) { @facts.hold_at(point) }
  }

  for base in copy @cited_bases {
    if base.power is some(power) and powers.has(power.written) and @divides_by(base) {
      @add_nonzeros(base.factors())
      @equate_calls()
    }
  }
}

// Supposes that a step has a reason for all that it divides by. This is only for making guesses.
pub fn Knowledge.take_on_trust(edit self, divisors: [Divisor]) {
  for divisor in divisors {
    if divisor.power is none { @add_nonzero(divisor.poly) }
  }

  @equate_calls()
  for base in divisors.filter(each => each.power is not none) + @cited_bases {
    if @facts.lists_nonzero(base.poly) or not @divides_by(base) { continue }
    @add_nonzero(base.poly)
    @equate_calls()
  }
}

spec fn are_true_in(world: World, reasons: [Reason], cited: [Equation]) -> Bool {
  world.satisfies_all(cited) and every reason in reasons { reason.holds_in(world) }
}

// A cited line is taken to be true, so what it divides by isn't zero. If it lacked a reason for
// that, the fault is its own. But a line wasn't asked for a reason if its exponent is only now
// found to be negative. `powers` are those of the cited lines' own steps.
pub fn Knowledge.new(
  take symbols: Symbols,
  reasons: [Reason],
  cited: [Equation],
  powers: Powers = Powers {},
) -> Knowledge {
  claim every world: World {
    if are_true_in(world, reasons, cited) {
      succeeds and every point: Point {
        if result.symbols.fit(world, point) { result.facts.hold_at(point) }
      }
    }
  }

  var knowledge = Knowledge { symbols }, lines = List<Reduced>()
  for equation in cited { lines.push(knowledge.reduce_equation(equation)) }
  for reason in reasons { knowledge.add_reason(reason) }
  for line in lines {
    invariant every world: World, point: Point {
      if knowledge.symbols.fit(world, point) and are_true_in(world, reasons, cited) {
        knowledge.is_sound_at(point) and every each in lines { each.is_zero_at(point) }
      }
    }

    knowledge.add_line(line, powers.undecided)
  }

  knowledge.equate_calls()
  knowledge.trust_divisions(powers.divisions)
  knowledge
}

pub fn Knowledge.is_contradictory(self) -> Bool {
  claim if result {
    every point: Point { not @facts.hold_at(point) }
  }

  is_impossible(@facts)
}

// Returns the assumptions that a refutation used, or none if there wasn't one.
fn Knowledge.sources_of(self, outcome: Outcome) -> List<Size>? {
  :refuted(refutation) = outcome else return none
  var used = Set<Size>()
  for poly in refutation.mentions() {
    if @sources.get(poly) is some(sources) { used.extend(sources) }
  }

  used.keys()
}

// Returns the assumptions that were used to show that `poly` is zero, or none if it wasn't shown.
pub fn Knowledge.why_zero(self, poly: Poly) -> List<Size>? {
  claim if result is not none {
    every point: Point {
      if @facts.hold_at(point) { poly.at(point).is_zero() }
    }
  }

  @sources_of(refute(@facts.with_nonzero(poly)))
}

pub fn Knowledge.why_nonzero(self, poly: Poly) -> List<Size>? {
  claim if result is not none {
    every point: Point {
      if @facts.hold_at(point) { not poly.at(point).is_zero() }
    }
  }

  @sources_of(refute_zero(poly, @facts))
}

// Lists the factors that there's a reason to cancel, but that the search wouldn't by itself.
// Returns true if there are any.
pub fn Knowledge.add_hidden_reasons(edit self) -> Bool {
  claim identical(@symbols, old @symbols)
  claim every world: World, point: Point {
    if (old self).is_true_at(world, point) { @facts.hold_at(point) }
  }

  var wiser = copy self
  for factor in open_factors(@facts) {
    wiser.add_nonzero(factor, @why_nonzero(factor) else continue)
  }

  if wiser.facts == @facts { return false }
  wiser.equate_calls()
  if wiser.is_contradictory() { return false }  // Anything would follow.
  self = wiser
  true
}

// Returns the assumptions that were used to show that two ratios have values, and the same ones.
fn Knowledge.why_equal(self, a: Ratio, b: Ratio) -> List<Size>? {
  claim if result is not none {
    every point: Point {
      if @facts.hold_at(point) { a.at(point) == b.at(point) }
    }
  } by {
    subtraction_undoes_addition(a.at(point), b.at(point))
  }

  if a == b { return [] }

  // This only saves a search: the gap can't be zero unless an equation says something about it.
  gap = a.sub(b).numerator
  if not gap.symbols().any(symbol => @facts.has_equation_in(symbol)) { return none }

  (try @why_zero(gap)) + (try @why_nonzero(a.denominator.mul(b.denominator)))
}

fn Knowledge.add_equality(edit self, symbol: Symbol, value: Ratio, sources: [Size]) {
  claim identical(@symbols, old @symbols)
  claim every point: Point {
    if (old @facts).hold_at(point) and value.has_value(symbol_at(symbol, point), point) {
      @facts.hold_at(point)
    }
  } by {
    subtraction_undoes_addition(value.at(point), value.at(point))
  }

  equality = Ratio.whole(Poly.symbol(symbol)).sub(value).numerator
  if @facts.zeros.has(equality) { return }
  @add_zero(equality)
  @sources[equality] = sources
}

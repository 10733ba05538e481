// Judges one line against the lines that it cites, whether or not those are right.
part demands

import /src/algebra/poly { Point, Poly, are_nonzero }
import /src/algebra/ratio { Ratio }
import /src/syntax/derivation { Condition }
import /src/syntax/expr { Equation, Expr }
import /src/syntax/truth { Exponents, World }
import ./canceling { canceled_factors }
import ./knowledge { Knowledge, Powers }
import ./reasons { Reason, Reasons }
import ./reduction { DividesByZero, Divisor, Symbols, are_safe }

pub type Finding =
  | sound(sources: List<Size>)  // positions in the list of assumptions
  | needs(List<Condition>)
  | doubtful(Doubt)
  | unusable_citations  // They can't all be true, so anything at all would follow from them.

pub fn Finding.is_correct(self) -> Bool { self is :sound(_) }

pub type Doubt =
  | does_not_follow
  | divides_by_zero(Expr)
  | breaks_condition(line: Size, condition: Condition)  // as the cited line has it
  | impossible_given
  | too_costly

// Says that a finding about a step between written-out equations is right in this world. Most
// doubts say nothing of it.
pub spec fn Finding.is_right_about_step(
  self,
  world: World,
  cited: [Equation],
  equation: Equation,
) -> Bool {
  match self {
    :sound(_) => world.supports(equation, cited, [])
    :needs(needs) => needs.size > 0 and world.supports(equation, cited, needs)
    :unusable_citations => not world.satisfies_all(cited)
    :doubtful(:impossible_given) => not world.satisfies(equation)
    :doubtful(_) => true
  }
}

pub data Judgment { finding: Finding, powers: Powers = Powers {} }

// This adds that a sound step has a reason for each power that's listed as a division.
pub spec fn Judgment.is_right_about_step(
  self,
  world: World,
  cited: [Equation],
  equation: Equation,
) -> Bool {
  @finding.is_right_about_step(world, cited, equation)
    and if @finding is :sound(_) and world.satisfies_all(cited) {
      world.defines_sides(equation, :numeric_or_in(@powers.divisions))
    }
}

// A step that's being judged. `knowledge` includes the `missing` assumptions, and `recorded`
// doesn't.
type Step {
  recorded: Knowledge,
  knowledge: Knowledge,
  sources: Set<Size> = Set(),
  missing: List<Poly> = [],
  divisors: List<Divisor> = [],  // the line's own
  pending: List<Divisor> = [],   // those that the step isn't yet known to divide by
}

spec fn Step.fits(self, world: World, point: Point) -> Bool { @knowledge.symbols.fit(world, point) }

spec fn Step.holds_at(self, point: Point) -> Bool { @knowledge.facts.hold_at(point) }

// Says that all that's known is true in this world.
spec fn Step.is_true_in(self, world: World) -> Bool { @knowledge.is_true_in(world) }

// Says that the equation can only divide by zero in a power that's pending.
spec fn Step.accounts_for(self, equation: Equation, world: World, point: Point) -> Bool {
  (every divisor in @pending { divisor.power is not none }) and every counted: Exponents {
    if are_safe(@pending, counted, point) { world.defines_sides(equation, counted) }
  }
}

fn has_a_zero(take knowledge: Knowledge, factors: [Poly]) -> Bool {
  for factor in factors { knowledge.add_nonzero(factor) }
  knowledge.equate_calls()
  knowledge.is_contradictory()
}

// `factor` is zero if the missing assumptions are true, but they may not be. So this multiplies it
// by as many of their divisors as it takes to be sure of a zero.
fn Step.zero_product(self, factor: Poly) -> Poly {
  var suspects = copy @missing
  for suspect in @missing {
    others = suspects.filter(each => each != suspect)
    if has_a_zero(copy @recorded, others + [copy factor]) { suspects = others }
  }

  var product = copy factor
  for suspect in suspects { product = product.mul(suspect) }
  product
}

// Finds a reason that a factor isn't zero, or else notes that one is missing.
fn Step.divide_by(edit self, factor: Poly) {
  claim identical(@knowledge.symbols, old @knowledge.symbols)
  claim if succeeds {
    every world: World, point: Point {
      if @fits(world, point) and (old self).holds_at(point) and not factor.at(point).is_zero() {
        @holds_at(point)
      }
    }
  }

  claim if succeeds {
    every point: Point {
      if are_nonzero(@missing, point) {
        are_nonzero(old @missing, point)
          and if (old self).holds_at(point) { not factor.at(point).is_zero() }
      }
    }
  }

  reason = @knowledge.why_nonzero(factor)
  if not @knowledge.facts.nonzeros.has(factor) {
    @knowledge.add_nonzero(factor)
    @knowledge.equate_calls()  // An argument that divides by the factor now has a value.
  }

  if reason is some(sources) {
    @sources.extend(sources)
  } else if @knowledge.is_contradictory() {
    fail DividesByZero { divisor: @knowledge.symbols.write(@zero_product(factor)) }
  } else {
    @missing.push(factor)
  }
}

fn Step.divide_by_all(edit self, factors: [Poly]) {
  claim identical(@knowledge.symbols, old @knowledge.symbols)
  claim if succeeds {
    every world: World, point: Point {
      if @fits(world, point) { @has_divided(old self, factors, point) }
    }
  }

  for factor in factors { @divide_by(factor) }
}

// Says that a factor can only be zero if a missing assumption fails, and that what's known stays
// true if none is zero.
spec fn Step.has_divided(self, before: Step, factors: [Poly], point: Point) -> Bool {
  (if are_nonzero(@missing, point) { are_nonzero(before.missing, point) })
    and if before.holds_at(point) {
      if are_nonzero(factors, point) { @holds_at(point) } else { not are_nonzero(@missing, point) }
    }
}

// Divides by each pending divisor, except the base of a power that isn't known to be negative. One
// division may settle another's exponent, as dividing k*n = k by k does for x^(-n).
fn Step.divide_by_pending(edit self) {
  claim identical(@knowledge.symbols, old @knowledge.symbols)
  claim if succeeds {
    every divisor in @pending { divisor.power is not none }
  }

  claim if succeeds {
    every world: World, point: Point {
      if @fits(world, point) { @has_settled(old self, point) }
    }
  }

  while @pending.find_where(divisor => @knowledge.divides_by(divisor)) is some(at) {
    // Each divisor that has left the list has a reason, or else is noted as missing one.
    invariant every world: World, point: Point {
      if @fits(world, point) { @has_settled(old self, point) }
    }

    divisor = @pending.remove(at)
    if divisor.poly.is_zero() and divisor.power?.written is some(:power(base, _)) {
      fail DividesByZero { divisor: base }
    }

    @divide_by_all(divisor.factors())
  }
}

// Says that what's no longer pending isn't zero, and that what's known stays true, if the missing
// assumptions are true or all that was pending is safe.
spec fn Step.has_settled(self, before: Step, point: Point) -> Bool {
  (every divisor in @pending { before.pending.has(divisor) })
    and (if are_nonzero(@missing, point) { are_nonzero(before.missing, point) })
    and if before.holds_at(point)
        and (are_nonzero(@missing, point) or are_safe(before.pending, :all, point)) {
          @holds_at(point) and every divisor in before.pending {
            @pending.has(divisor) or not divisor.poly.at(point).is_zero()
          }
        }
}

fn powers_of(divisors: [Divisor]) -> List<Expr> {
  divisors.filter_map(divisor => divisor.power?.written)
}

fn Step.powers(self) -> Powers {
  claim every divisor in @pending {
    if divisor.power is some(power) { not result.divisions.has(power.written) }
  }

  (own, pending) = (powers_of(@divisors), powers_of(@pending))
  Powers {
    divisions: own.filter(power => not pending.has(power)),
    undecided: own.filter(power => pending.has(power)),
  }
}

// Makes the divisors of what has just been reduced the step's own, and divides by them.
fn Step.take_on(edit self, divisors: List<Divisor>) {
  @knowledge.equate_calls()
  @recorded = @knowledge  // It now has any new calls.
  @divisors = divisors
  @pending = divisors
  @divide_by_pending()
}

// Accounts for an equation's divisors, and returns the polynomial that's zero where it holds.
fn Step.admit(edit self, equation: Equation) -> Poly {
  claim if succeeds {
    every world: World, point: Point {
      if @fits(world, point)
          and (old self).is_true_in(world)
          and (are_nonzero(@missing, point) or world.defines_sides(equation, :all)) {
        @holds_at(point)
          and @accounts_for(equation, world, point)
          and result.at(point).is_zero() == world.balances(equation)
      }
    }
  }

  reduced = @knowledge.reduce_equation(equation)
  @take_on(reduced.divisors)
  prove every world: World, point: Point, counted: Exponents {
    if @fits(world, point)
        and (old self).is_true_in(world)
        and (are_nonzero(@missing, point) or world.defines_sides(equation, :all)) {
      are_safe(@divisors, :numeric, point)
        and if are_safe(@pending, counted, point) { are_safe(@divisors, counted, point) }
    }
  }

  reduced.value.numerator
}

fn Step.offers(self) -> List<Condition> {
  @missing.map(poly => Condition { expr: @knowledge.symbols.write(poly) })
}

fn Step.finding(self) -> Finding {
  claim result is :sound(_) | :needs(_)
  claim if result is :sound(_) { @missing.is_empty() }
  claim if result is :needs(needs) {
    needs.size > 0 and every world: World, point: Point {
      if @fits(world, point) and world.fulfills_all(needs, :all) { are_nonzero(@missing, point) }
    }
  }

  if @missing.is_empty() { return :sound(@sources.keys().sorted()) }
  :needs(@offers())
}

spec fn Step.is_right(
  self,
  finding: Finding,
  world: World,
  cited: [Equation],
  equation: Equation,
) -> Bool {
  finding.is_right_about_step(world, cited, equation)
    and if finding is :sound(_) and world.satisfies_all(cited) {
      @accounts_for(equation, world, @knowledge.symbols.point_in(world))
    }
}

fn Step.judge_given(edit self, equation: Equation) -> Finding {
  claim every world: World {
    if succeeds and (old self).is_true_in(world) { @is_right(result, world, [], equation) }
  } by {
    prove @fits(world, @knowledge.symbols.point_in(world))
  }

  @knowledge.add_zero(@admit(equation))
  @knowledge.equate_calls()
  if @knowledge.is_contradictory() { :doubtful(:impossible_given) } else { @finding() }
}

// Returns the numerator of each term that's written in an equation.
fn Step.terms_of(edit self, equation: Equation) -> List<Poly> {
  claim @missing == old @missing and @knowledge.facts == old @knowledge.facts
  claim if succeeds {
    every world: World, point: Point {
      if @fits(world, point) { (old self).fits(world, point) }
    }
  }

  equation.terms().map(term => @knowledge.reduce(term).value.numerator)
}

// Returns true if `goal` is shown to be zero, perhaps by canceling some factors.
fn Step.derive(edit self, goal: Poly, equation: Equation) -> Bool {
  claim if succeeds {
    every world: World, point: Point {
      if @fits(world, point) and are_nonzero(@missing, point) {
        (old self).fits(world, point)
          and are_nonzero(old @missing, point)
          and if (old self).holds_at(point) and (old self).accounts_for(equation, world, point) {
            @holds_at(point)
              and @accounts_for(equation, world, point)
              and if result { goal.at(point).is_zero() }
          }
      }
    }
  }

  if @knowledge.why_zero(goal) is some(sources) {
    @sources.extend(sources)
    return true
  }

  terms = @terms_of(equation)
  @divide_by_all(canceled_factors(@knowledge.facts, goal, terms) else return false)
  @divide_by_pending()
  @sources.extend(@knowledge.why_zero(goal) else return false)
  true
}

fn Step.judge_derived(edit self, equation: Equation) -> Finding {
  claim if succeeds {
    result is :sound(_) | :needs(_) | :doubtful(:does_not_follow)
  }

  claim every world: World, cited: List<Equation> {
    if succeeds and (if world.satisfies_all(cited) { (old self).is_true_in(world) }) {
      @is_right(result, world, cited, equation)
    }
  } by {
    prove @fits(world, @knowledge.symbols.point_in(world))
  }

  goal = @admit(equation)
  if @derive(goal, equation) { return @finding() }
  if @knowledge.add_hidden_reasons() and @derive(goal, equation) { return @finding() }

  // Putting n = 1 into a = b*x^(-n) divides by x, even if what's written is a*x = b.
  known = @missing.size
  @pending.extend(@knowledge.cited_bases)
  @divide_by_pending()
  if @missing.size > known and @derive(goal, equation) {
    @finding()
  } else {
    :doubtful(:does_not_follow)
  }
}

// `cited_powers` has the powers of the cited lines' judgments.
pub fn judge(
  reasons: Reasons,
  cited: [Equation],
  equation: Equation,
  cited_powers: Powers = Powers {},
) -> Judgment {
  claim every world: World {
    if reasons.hold_in(world) { result.is_right_about_step(world, cited, equation) }
  }

  relevant = reasons.about(cited + [equation])
  symbols = Symbols.ordered_like(equation)
  knowledge = Knowledge(symbols, relevant, cited, cited_powers) catch DividesByZero(_) {
    return Judgment { finding: :unusable_citations }
  }

  prove every world: World {
    knowledge.symbols.fit(world, knowledge.symbols.point_in(world))
  }

  if knowledge.is_contradictory() { return Judgment { finding: :unusable_citations } }

  var step = Step { recorded: knowledge, knowledge }
  finding: Finding = (if cited.is_empty() {
    step.judge_given(equation)
  } else {
    step.judge_derived(equation)
  }) catch DividesByZero(e) {
    // Some that are still pending may be divisions too.
    powers = Powers { divisions: step.powers().divisions }
    return Judgment { finding: :doubtful(:divides_by_zero(e.divisor)), powers }
  }

  Judgment { finding, powers: step.powers() }
}

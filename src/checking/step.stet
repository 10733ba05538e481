// Judges one line against the lines that it cites, whether or not those are right.
import /src/algebra/factoring { factors }
import /src/algebra/poly { Poly }
import /src/syntax/expr { Equation, Expr }
import ./canceling { canceled_factors }
import ./knowledge { Knowledge }
import ./reasons { Reasons }
import ./reduction { DividesByZero, Symbols }

pub type Finding =
  | sound(uses: List<Size>)  // positions in the list of assumptions
  | needs(nonzeros: List<Expr>)
  | doubtful(Doubt)
  | unusable_citations  // They can't all be true, so anything at all would follow from them.

pub type Doubt = does_not_follow | divides_by_zero(Expr) | impossible_given | too_costly

// A step that's being judged. `knowledge` includes the `missing` assumptions.
type Step { knowledge: Knowledge, uses: Set<Size> = Set(), missing: List<Poly> = [] }

// Finds a reason that a factor isn't zero, or else notes that one is missing.
fn Step.divide_by(edit self, factor: Poly) {
  reason = @knowledge.why_nonzero(factor)
  @knowledge.add_nonzero(factor)
  @knowledge.equate_calls()  // An argument that divides by the factor now has a value.

  if reason is some(sources) {
    @uses.extend(sources)
  } else if @knowledge.is_contradictory() {
    fail DividesByZero { divisor: @knowledge.symbols.write(factor) }
  } else {
    @missing.push(factor)
  }
}

// Accounts for an equation's divisors, and returns the polynomial that's zero where it holds.
fn Step.admit(edit self, equation: Equation) -> Poly {
  reduced = @knowledge.reduce_equation(equation)
  @knowledge.equate_calls()
  for factor in reduced.divisors.flat_map(divisor => factors(divisor)) { @divide_by(factor) }
  reduced.value.numerator
}

fn Step.finding(self) -> Finding {
  if @missing.is_empty() { return :sound(@uses.keys().sorted()) }
  :needs(@missing.map(poly => @knowledge.symbols.write(poly)))
}

fn Step.judge_given(take self, equation: Equation) -> Finding {
  @knowledge.add_zero(@admit(equation))
  @knowledge.equate_calls()
  if @knowledge.is_contradictory() { :doubtful(:impossible_given) } else { @finding() }
}

fn Step.judge_derived(take self, equation: Equation) -> Finding {
  goal = @admit(equation)
  if @knowledge.why_zero(goal) is some(sources) {
    @uses.extend(sources)
    return @finding()
  }

  terms = (equation.left.addends() + equation.right.addends()).map(addend => {
    @knowledge.reduce(addend.expr).value.numerator
  })

  canceled = canceled_factors(@knowledge.facts, goal, terms) else return :doubtful(:does_not_follow)
  for factor in canceled { @divide_by(factor) }
  @uses.extend(@knowledge.why_zero(goal) else return :doubtful(:does_not_follow))
  @finding()
}

pub fn judge(reasons: Reasons, cited: [Equation], equation: Equation) -> Finding {
  relevant = reasons.about(cited + [equation])
  knowledge = Knowledge(Symbols.ordered_like(equation), relevant, cited) catch DividesByZero(_) {
    return :unusable_citations
  }

  if knowledge.is_contradictory() { return :unusable_citations }

  step = Step { knowledge }
  (if cited.is_empty() {
    step.judge_given(equation)
  } else {
    step.judge_derived(equation)
  }) catch DividesByZero(e) {
    :doubtful(:divides_by_zero(e.divisor))
  }
}

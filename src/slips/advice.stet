// Explains why a step failed. Advice never changes a mark.
import /src/checking/answers { passes_as_written }
import /src/checking/knowledge { Knowledge, Powers }
import /src/checking/line { Grounds, judge_line }
import /src/checking/reasons { Reasons }
import /src/checking/reduction { DividesByZero, Symbols }
import /src/checking/step { Finding }
import /src/syntax/derivation { Condition, Derivation, Use }
import /src/syntax/expr { Equation, Expr, page_variable }
import /src/syntax/truth { World }
import ./edits { SlipKind, Vocabulary, edits }
import ./exponents { StepExponents }
import ./sample { Sample }

pub type Advice =
  | rounded_early(lines: List<Size>)   // The step would pass from these lines as they're written.
  | one_value(name: Text, line: Size)  // The step is for all of a name that this line fixes.
  | slip(Slip)
  | no_value(name: Text, line: Size)  // The step left this general name without a value.
  | opaque(List<Expr>)                // The step may rest on a rule about these calls.
  | read_as_call(Text)                // This variable is also called, as in k(T1 - T2).
  | zero_by_givens(Expr)              // The step needs this not to be zero, but it is.
  | unfinished                        // The search for advice ran out of time or memory.

// `mended` follows from the cited lines, as long as it has what it `needs`.
pub data Slip { description: Text, mended: Equation, needs: List<Condition> }

pub spec fn Slip.is_right_in(self, world: World, cited: [Use]) -> Bool {
  world.justifies(@mended, cited, @needs)
}

// This filter takes the equation's divisors on trust. It turns away an identity,
// such as x = x, which follows from anything and so says nothing about the slip.
fn could_follow(take knowledge: Knowledge, equation: Equation) -> Bool {
  reduced = knowledge.reduce_equation(equation) catch DividesByZero(_) { return false }
  if reduced.value.numerator.is_zero() { return false }
  knowledge.take_on_trust(reduced.divisors)
  knowledge.why_zero(reduced.value.numerator) is not none
}

fn find_slip(reasons: Reasons, grounds: Grounds, equation: Equation) -> Slip? {
  claim if result is some(slip) {
    every world: World {
      if reasons.hold_in(world) and world.fulfills_all(grounds.clause.conditions, :all) {
        slip.is_right_in(world, grounds.cited)
      }
    }
  }

  cited = grounds.written_out()
  var knowledge = Knowledge(
    Symbols(),
    grounds.reasons_about(reasons, equation),
    cited,
  ) catch DividesByZero(_) {
    panic("the cited lines were reduced when the step was judged")
  }

  _ = knowledge.add_hidden_reasons()

  // A correction has to have its own reason for the base of a cited power.
  strict = Grounds { ..grounds, powers: Powers { undecided: grounds.powers.undecided } }
  vocabulary = Vocabulary.of(cited)
  exponents = StepExponents(copy knowledge, equation)
  var sample = Sample.satisfying(knowledge, cited)
  for kind in SlipKind.all {
    for each in edits(equation, kind, vocabulary) {
      if edit sample is some(numbers) and numbers.contradicts(each.mended) { continue }
      if not exponents.allow(each.mended) { continue }
      if not could_follow(copy knowledge, each.mended) { continue }
      needs: List<Condition> = match judge_line(reasons, strict, each.mended).finding {
        :sound(_) => []
        :needs(offers) => offers
        :doubtful(_) | :unusable_citations => continue
      }

      return Slip { description: each.slip, mended: each.mended, needs }
    }
  }

  none
}

fn find_one_value(grounds: Grounds) -> Advice? {
  for use in grounds.cited {
    nodes = use.equation.nodes() + use.clause.conditions.flat_map(each => each.expr.nodes())
    name = grounds.clause.names.first_where(each => nodes.has(page_variable(each))) else continue
    return :one_value(name, use.citation.at)
  }

  none
}

fn find_no_value(grounds: Grounds) -> Advice? {
  if grounds.clause.is_general() { return none }
  citation = (try grounds.cited.first_where(use => not use.citation.left_open.is_empty())).citation
  :no_value(citation.left_open[0], citation.at)
}

fn explain_gap(reasons: Reasons, grounds: Grounds, equation: Equation) -> Advice? {
  if passes_as_written(reasons, grounds, equation) {
    return :rounded_early(grounds.rounded_lines())
  }

  // This has to come before a correction, which could otherwise have both the line's x and the
  // page's.
  if find_one_value(grounds) is some(advice) { return advice }
  if find_slip(reasons, grounds, equation) is some(slip) { return :slip(slip) }
  if find_no_value(grounds) is some(advice) { return advice }

  var symbols = Symbols()
  for each in grounds.written_out() + [equation] {
    _ = symbols.reduce_equation(each) catch DividesByZero(_) {
      panic("the lines were reduced when the step was judged")
    }
  }

  calls = symbols.spellings.filter(spelling => spelling is not :name(_))
  for call in calls {
    if call is :call(name, [:sum(_)])
        and symbols.spellings.any(
          spelling => spelling is :name(variable) and variable.name == name
        ) {
      return :read_as_call(name)
    }
  }

  if calls.is_empty() { none } else { :opaque(calls) }
}

// A step is judged only by the lines that it cites, and they may have lost the fact that a divisor
// is zero. That's how one "proves" that 1 = 2.
fn find_zero_by_givens(reasons: Reasons, givens: [Equation], nonzeros: [Expr]) -> Advice? {
  var knowledge = Knowledge(Symbols(), reasons.about(givens), givens)
  if knowledge.is_contradictory() { return none }

  for expr in nonzeros {
    poly = knowledge.reduce(expr).value.numerator
    knowledge.equate_calls()
    if knowledge.why_zero(poly) is not none { return :zero_by_givens(expr) }
  }

  none
}

// `grounds` and `finding` are those of the line at this position, and `is_sound` tells which of
// the lines above it have a sound step.
pub fn advise(
  derivation: Derivation,
  reasons: Reasons,
  at: Size,
  grounds: Grounds,
  finding: Finding,
  is_sound: fn(Int) -> Bool,
) -> Advice? {
  require at < derivation.lines.size
  claim if result is some(:slip(slip)) {
    every world: World {
      if reasons.hold_in(world) and world.fulfills_all(grounds.clause.conditions, :all) {
        slip.is_right_in(world, grounds.cited)
      }
    }
  }

  match finding {
    :doubtful(:does_not_follow) => { explain_gap(reasons, grounds, derivation.lines[at].equation) }
    :needs(needs) => {
      nonzeros = needs.filter(each => not each.is_positive).map(each => each.expr)
      givens = derivation.givens_behind(at, line => line < at and is_sound(line))

      // A given that divides by zero has its own mark, and says nothing about these divisors.
      find_zero_by_givens(reasons, givens, nonzeros) catch DividesByZero(_) { none }
    }
    :sound(_) | :doubtful(_) | :unusable_citations => none
  }
}

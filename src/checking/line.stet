// Judges a line that may be general, or use general lines, as a step between written-out equations.
import /src/syntax/derivation { Clause, Use }
import /src/syntax/expr { Equation, Expr }
import /src/syntax/truth { World }
import ./knowledge { Knowledge }
import ./reasons { Reasons }
import ./reduction { DividesByZero, Symbols }
import ./step { Finding, Judgment, judge, judge_value }

// What a line may rely on besides the assumptions. `divisions` has those of the cited lines'
// judgments, with the values put in.
pub data Grounds { clause: Clause, cited: List<Use>, divisions: List<Expr> }

pub fn Grounds.written_out(self) -> List<Equation> { @cited.map(use => use.written_out()) }

// Says that a judgment is right about this world. Most doubts say nothing of it.
pub spec fn is_right_in(
  judgment: Judgment,
  world: World,
  cited: [Use],
  equation: Equation,
) -> Bool {
  are_true = every use in cited { world.bears_out(use) }
  match judgment.finding {
    :sound(_) => world.justifies(equation, cited, [])
      and if are_true {
        world.defines_sides(equation, :numeric_or_in(judgment.divisions))
      }
    :needs(nonzeros) => nonzeros.size > 0 and world.justifies(equation, cited, nonzeros)
    :unusable_citations => not are_true
    :doubtful(:impossible_given) => not world.satisfies(equation)
    :doubtful(_) => true
  }
}

// Returns the finding about two things that both have to hold.
fn both(take first: Finding, take second: Finding) -> Finding {
  match (first, second) {
    (:sound(uses), :sound(more)) => :sound(Set.of(uses + more).keys().sorted())
    (:needs(nonzeros), :needs(more)) => :needs(Set.of(nonzeros + more).keys())
    (:doubtful(_) | :unusable_citations, _) | (:needs(_), :sound(_)) => first
    else => second
  }
}

// Judges whether the general lines may be used at their values. None of them can be a reason for
// that, since each is only known to be true once it's settled.
fn judge_uses(reasons: Reasons, grounds: Grounds, equation: Equation) -> Finding {
  if not grounds.cited.any(use => use.clause.is_general()) { return :sound([]) }

  ordinary = grounds.cited.filter(use => not use.clause.is_general()).map(use => use.written_out())
  values = grounds.cited.flat_map(use => use.citation.values)
  relevant = reasons.about(ordinary + values.map(value => Equation { left: value, right: value }))
  symbols = Symbols.ordered_like(equation)
  knowledge = Knowledge(symbols, relevant, ordinary, grounds.divisions) catch DividesByZero(_) {
    return :unusable_citations
  }

  if knowledge.is_contradictory() { return :unusable_citations }

  var finding: Finding = :sound([])
  for value in values { finding = both(finding, judge_value(knowledge, value)) }
  finding
}

pub fn judge_line(reasons: Reasons, grounds: Grounds, equation: Equation) -> Judgment {
  claim every world: World {
    if reasons.hold_in(world) { is_right_in(result, world, grounds.cited, equation) }
  }

  uses = judge_uses(reasons, grounds, equation)
  if uses is :doubtful(_) | :unusable_citations { return Judgment { finding: uses } }
  step = judge(reasons, grounds.written_out(), equation, grounds.divisions)
  Judgment { ..step, finding: both(uses, step.finding) }
}

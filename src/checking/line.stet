// Judges a line that may be general, or use general lines, as a step between written-out equations.
import /src/syntax/derivation { Clause, Use }
import /src/syntax/expr { Equation, Expr }
import /src/syntax/truth { World }
import ./reasons { Reasons }
import ./step { Judgment, judge }

// What a line may rely on besides the assumptions. `divisions` has those of the cited lines'
// judgments, with the values put in.
pub data Grounds { clause: Clause, cited: List<Use>, divisions: List<Expr> }

pub fn Grounds.written_out(self) -> List<Equation> { @cited.map(use => use.written_out()) }

// Says that a judgment is right about this world. Most doubts say nothing of it.
pub spec fn is_right_in(
  judgment: Judgment,
  world: World,
  cited: [Use],
  equation: Equation,
) -> Bool {
  are_true = every use in cited { world.bears_out(use) }
  match judgment.finding {
    :sound(_) => world.justifies(equation, cited, [])
      and if are_true {
        world.defines_sides(equation, :numeric_or_in(judgment.divisions))
      }
    :needs(nonzeros) => nonzeros.size > 0 and world.justifies(equation, cited, nonzeros)
    :unusable_citations => not are_true
    :doubtful(:impossible_given) => not world.satisfies(equation)
    :doubtful(_) => true
  }
}

pub fn judge_line(reasons: Reasons, grounds: Grounds, equation: Equation) -> Judgment {
  claim every world: World {
    if reasons.hold_in(world) { is_right_in(result, world, grounds.cited, equation) }
  }

  judge(reasons, grounds.written_out(), equation, grounds.divisions)
}

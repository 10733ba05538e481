// Judges an answer that doesn't follow as it's written, with an exact value in place of its number.
import /src/algebra/ratio { Ratio }
import /src/logic/search { guess_value }
import /src/syntax/derivation { Unreadable, Use }
import /src/syntax/expr { Equation, Expr }
import /src/syntax/truth { World }
import ./canceling { guess_by_canceling }
import ./knowledge { Knowledge }
import ./line { Grounds, judge_line }
import ./reading { Reading, Rounding }
import ./reasons { Reasons }
import ./reduction { DividesByZero, Symbols }
import ./rounding { Accuracy, written_exactly }

// Returns a number that `is_wanted`, and that substituting the cited lines gives for a side. That
// still has to be proved, and may need an assumption.
fn guess_number(
  reasons: Reasons,
  grounds: Grounds,
  equation: Equation,
  side: Expr,
  is_wanted: fn(Ratio) -> Bool,
) -> Ratio? {
  (symbols, relevant) = (Symbols.ordered_like(equation), grounds.reasons_about(reasons, equation))
  var knowledge = Knowledge(symbols, relevant, grounds.written_out(), grounds.powers)
  reduced = knowledge.reduce(side)
  knowledge.equate_calls()
  if guess_value(reduced.value, knowledge.facts) is some(guess) and is_wanted(guess) {
    return guess
  }

  knowledge.take_on_trust(reduced.divisors)
  guess_by_canceling(reduced.value, knowledge.facts, is_wanted)
}

// Returns none unless the cited lines give one side a value, or would with some assumptions, and
// the other side is that value to this accuracy.
fn judge_answer(
  reasons: Reasons,
  grounds: Grounds,
  equation: Equation,
  accuracy: Accuracy,
) -> Reading? {
  claim if result is some(reading) {
    every world: World {
      if reasons.hold_in(world) and world.fulfills_all(grounds.clause.conditions, :all) {
        reading.is_right_in(world, grounds.cited, equation)
      }
    }
  }

  if grounds.cited.is_empty() or grounds.clause.is_general() { return none }
  for (side, written) in [(equation.left, equation.right), (equation.right, equation.left)] {
    if not accuracy.suits(written) { continue }
    value = (guess_number(reasons, grounds, equation, side, guess => {
      guess.symbols().is_empty() and accuracy.accepts(written, written_exactly(guess))
    }) catch DividesByZero(_) {
      panic("the lines were reduced when the step was judged")
    }) else continue

    rounding = Rounding { side, exact: written_exactly(value), accuracy }
    if not accuracy.accepts(written, rounding.exact) { panic("the guess was accepted") }
    judgment = judge_line(reasons, grounds, rounding.equation())
    if judgment.finding is :sound(_) | :needs(_) { return Reading { judgment, rounding } }
  }

  none
}

// Judges a line that wasn't found to follow exactly, and returns none unless it's rounded or close,
// or only lacks an assumption for that.
pub fn judge_rounding(reasons: Reasons, grounds: Grounds, equation: Equation) -> Reading? {
  claim if result is some(reading) {
    every world: World {
      if reasons.hold_in(world) and world.fulfills_all(grounds.clause.conditions, :all) {
        reading.is_right_in(world, grounds.cited, equation)
      }
    }
  }

  rounded = judge_answer(reasons, grounds, equation, :rounded)
  if rounded is not none or grounds.rounded_lines().is_empty() { return rounded }

  close = try judge_answer(reasons, grounds, equation, :close)
  passes = if close.judgment.finding is :needs(offers) {
    scope = grounds.scope(reasons, offers, equation) catch Unreadable(_) { return none }
    passes_as_written(scope.reasons, grounds, equation)
  } else {
    passes_as_written(reasons, grounds, equation)
  }

  if passes { close } else { none }
}

// Returns true if a rounded line is cited, and the step would be valid or rounded if the cited
// numbers were taken as they're written. Those may be false, so this proves nothing.
pub fn passes_as_written(reasons: Reasons, grounds: Grounds, equation: Equation) -> Bool {
  if grounds.rounded_lines().is_empty() { return false }
  cited =
    grounds.cited.map(use => Use { ..use, equation: use.rounded else use.equation, rounded: none })
  literal = Grounds { ..grounds, cited }
  finding = judge_line(reasons, literal, equation).finding
  if finding is not :doubtful(:does_not_follow) { return finding.is_correct() }
  rounded = judge_answer(reasons, literal, equation, :rounded) else return false
  rounded.judgment.finding.is_correct()
}

// Judges an answer that doesn't follow as it's written, with an exact value in place of its number.
part of line

// A line's judgment, and what the line stands for when it's cited.
pub data Reading { judgment: Judgment, meaning: Equation }

// Says that `meaning` gives one side of the equation a value that's made of numbers.
spec fn gives_a_value(meaning: Equation, equation: Equation, world: World) -> Bool {
  (meaning.left == equation.left or meaning.left == equation.right)
    and is_numeric(meaning.right)
    and world.defines(meaning.right, :all)
}

// Says that the judgment is right, and that a line stands for what's written unless it's rounded.
// It then stands for something that follows from the cited lines.
pub spec fn Reading.is_right_in(self, world: World, cited: [Use], equation: Equation) -> Bool {
  is_right_in(@judgment, world, cited, equation) and match @judgment.finding {
    :rounded(exact, _) => gives_a_value(@meaning, equation, world)
      and @meaning.right == exact
      and if world.grants(cited) { world.balances(@meaning) }
    :sound(_) | :needs(_) | :doubtful(_) | :unusable_citations => @meaning == equation
  }
}

// Returns the number that substituting the cited lines gives for a side, which still has to be
// proved.
fn guess_number(page: Reasons, grounds: Grounds, equation: Equation, side: Expr) -> Ratio? {
  (symbols, reasons) = (Symbols.ordered_like(equation), grounds.reasons_about(page, equation))
  var knowledge = Knowledge(symbols, reasons, grounds.written_out(), grounds.powers)
  value = knowledge.reduce(side).value
  knowledge.equate_calls()
  guess = try guess_value(value, knowledge.facts)
  if guess.symbols().is_empty() { guess } else { none }
}

// Judges a line that wasn't found to follow exactly, and returns none unless it's rounded.
pub fn judge_rounding(page: Reasons, grounds: Grounds, equation: Equation) -> Reading? {
  claim if result is some(reading) {
    every world: World {
      if page.hold_in(world) and world.fulfills_all(grounds.clause.conditions, :all) {
        reading.is_right_in(world, grounds.cited, equation)
      }
    }
  }

  if grounds.cited.is_empty() or grounds.clause.is_general() { return none }
  for (side, written) in [(equation.left, equation.right), (equation.right, equation.left)] {
    answer = Answer.of(written) else continue
    value = (guess_number(page, grounds, equation, side) catch DividesByZero(_) {
      panic("the lines were reduced when the step was judged")
    }) else continue

    exact = written_exactly(value)
    if not answer.is_rounded_from(exact) { continue }
    meaning = Equation { left: side, right: exact }
    judgment = judge_line(page, grounds, meaning)
    if judgment.finding is :sound(uses) {
      return Reading { judgment: Judgment { ..judgment, finding: :rounded(exact, uses) }, meaning }
    }
  }

  none
}

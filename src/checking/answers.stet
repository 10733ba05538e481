// Judges an answer that doesn't follow as it's written, with an exact value in place of its number.
part of line

// A line's judgment, and what the line stands for when it's cited.
pub data Reading { judgment: Judgment, meaning: Equation }

// Says that `meaning` gives one side of the equation a value that's made of numbers.
spec fn gives_a_value(meaning: Equation, equation: Equation, world: World) -> Bool {
  (meaning.left == equation.left or meaning.left == equation.right)
    and is_numeric(meaning.right)
    and world.defines(meaning.right, :all)
}

// Says that the judgment is right, and that a line stands for what's written unless it's rounded.
// It then stands for something that follows from the cited lines.
pub spec fn Reading.is_right_in(self, world: World, cited: [Use], equation: Equation) -> Bool {
  is_right_in(@judgment, world, cited, equation) and match @judgment.finding {
    :rounded(exact, _) | :close(exact, _) => gives_a_value(@meaning, equation, world)
      and @meaning.right == exact
      and if world.grants(cited) { world.balances(@meaning) }
    :sound(_) | :needs(_) | :doubtful(_) | :unusable_citations => @meaning == equation
  }
}

// Returns the number that substituting the cited lines gives for a side, which still has to be
// proved.
fn guess_number(page: Reasons, grounds: Grounds, equation: Equation, side: Expr) -> Ratio? {
  (symbols, reasons) = (Symbols.ordered_like(equation), grounds.reasons_about(page, equation))
  var knowledge = Knowledge(symbols, reasons, grounds.written_out(), grounds.powers)
  value = knowledge.reduce(side).value
  knowledge.equate_calls()
  guess = try guess_value(value, knowledge.facts)
  if guess.symbols().is_empty() { guess } else { none }
}

// Judges a line that wasn't found to follow exactly, and returns none unless it's rounded or close.
pub fn judge_rounding(page: Reasons, grounds: Grounds, equation: Equation) -> Reading? {
  claim if result is some(reading) {
    every world: World {
      if page.hold_in(world) and world.fulfills_all(grounds.clause.conditions, :all) {
        reading.is_right_in(world, grounds.cited, equation)
      }
    }
  }

  if grounds.cited.is_empty() or grounds.clause.is_general() { return none }
  for (side, written) in [(equation.left, equation.right), (equation.right, equation.left)] {
    answer = Answer.of(written)
    estimate = if grounds.rounded_lines().is_empty() { none } else { Estimate.of(written) }
    if answer is none and estimate is none { continue }
    value = (guess_number(page, grounds, equation, side) catch DividesByZero(_) {
      panic("the lines were reduced when the step was judged")
    }) else continue

    exact = written_exactly(value)
    is_rounded = answer is some(number) and number.is_rounded_from(exact)
    if not is_rounded and not (estimate is some(numbers) and numbers.is_close_to(exact)) {
      continue
    }

    meaning = Equation { left: side, right: exact }
    judgment = judge_line(page, grounds, meaning)
    :sound(uses) = judgment.finding else continue
    if not is_rounded and not passes_as_written(page, grounds, equation) { continue }
    finding: Finding = if is_rounded { :rounded(exact, uses) } else { :close(exact, uses) }
    return Reading { judgment: Judgment { ..judgment, finding }, meaning }
  }

  none
}

// Returns the positions of the cited lines that are rounded or close.
pub fn Grounds.rounded_lines(self) -> List<Size> {
  @cited.filter_map(use => if use.rounded is none { none } else { use.citation.at })
}

// Returns true if a rounded line is cited, and the step would be valid or rounded if the cited
// numbers were taken as they're written. Those may be false, so this proves nothing.
pub fn passes_as_written(page: Reasons, grounds: Grounds, equation: Equation) -> Bool {
  if grounds.rounded_lines().is_empty() { return false }
  cited =
    grounds.cited.map(use => Use { ..use, equation: use.rounded else use.equation, rounded: none })
  literal = Grounds { ..grounds, cited }
  match judge_line(page, literal, equation).finding {
    :doubtful(:does_not_follow) => judge_rounding(page, literal, equation) is some(reading)
      and reading.judgment.finding.is_correct()
    finding => finding.is_correct()
  }
}

// Judges an answer that doesn't follow as it's written, with an exact value in place of its number.
part of line

// A line's judgment, and what the line stands for when it's cited.
pub data Reading { judgment: Judgment, meaning: Equation }

// Says that `meaning` gives one side of the equation a value that's made of numbers.
spec fn gives_a_value(meaning: Equation, equation: Equation, world: World) -> Bool {
  (meaning.left == equation.left or meaning.left == equation.right)
    and is_numeric(meaning.right)
    and world.defines(meaning.right, :all)
}

// Says that wherever `meaning` is true, the equation is a correct rounding of it or comes close.
spec fn is_rounded_to(meaning: Equation, equation: Equation, world: World) -> Bool {
  exact = world.value(meaning.right)
  if world.balances(meaning) and world.defines(meaning.left, :numeric) {
    world.defines_sides(equation, :numeric)
      and (world.rounds(equation, exact) or world.comes_close(equation, exact))
  }
}

// Says that the judgment is right, and that a line stands for what's written unless it's rounded or
// close, or would be with what it needs. It then stands for what does follow from the cited lines.
pub spec fn Reading.is_right_in(self, world: World, cited: [Use], equation: Equation) -> Bool {
  match @judgment.finding {
    :rounded(exact, _) | :close(exact, _) => is_right_in(@judgment, world, cited, equation)
      and gives_a_value(@meaning, equation, world)
      and @meaning.right == exact
      and if world.grants(cited) {
        world.defines_sides(equation, :numeric) and world.balances(@meaning)
      }
    :needs(_) => is_right_in(@judgment, world, cited, @meaning)
      and (@meaning == equation
        or (not cited.is_empty()
          and gives_a_value(@meaning, equation, world)
          and is_rounded_to(@meaning, equation, world)))
    :sound(_) | :doubtful(_) | :unusable_citations =>
      is_right_in(@judgment, world, cited, equation) and @meaning == equation
  }
}

// Returns a number that `fits`, and that substituting the cited lines gives for a side. That still
// has to be proved, and may need an assumption.
fn guess_number(
  page: Reasons,
  grounds: Grounds,
  equation: Equation,
  side: Expr,
  fits: fn(Ratio) -> Bool,
) -> Ratio? {
  (symbols, reasons) = (Symbols.ordered_like(equation), grounds.reasons_about(page, equation))
  var knowledge = Knowledge(symbols, reasons, grounds.written_out(), grounds.powers)
  reduced = knowledge.reduce(side)
  knowledge.equate_calls()
  if guess_value(reduced.value, knowledge.facts) is some(guess) and fits(guess) { return guess }

  knowledge.take_on_trust(reduced.divisors)
  guess_by_canceling(reduced.value, knowledge.facts, fits)
}

// The ways in which a written side may stand for an exact value.
type Fit = rounded | close

fn Fit.suits(self, written: Expr) -> Bool {
  match self {
    :rounded => Answer.of(written) is not none
    :close => Estimate.of(written) is not none
  }
}

fn Fit.accepts(self, written: Expr, exact: Expr) -> Bool {
  proved require is_numeric(exact)
  claim every world: World {
    if result and world.defines(exact, :all) {
      (every counted: Exponents { world.defines(written, counted) }) and match self {
        :rounded => is_rounding(written, world.value(exact))
        :close => is_close(world.value(written), world.value(exact))
      }
    }
  }

  match self {
    :rounded => Answer.of(written) is some(answer) and answer.is_rounded_from(exact)
    :close => Estimate.of(written) is some(estimate) and estimate.is_close_to(exact)
  }
}

// Returns none unless the cited lines give one side a value that the other fits, or would with some
// assumptions.
fn judge_fit(page: Reasons, grounds: Grounds, equation: Equation, fit: Fit) -> Reading? {
  claim if result is some(reading) {
    every world: World {
      if page.hold_in(world) and world.fulfills_all(grounds.clause.conditions, :all) {
        reading.is_right_in(world, grounds.cited, equation)
      }
    }
  }

  if grounds.cited.is_empty() or grounds.clause.is_general() { return none }
  for (side, written) in [(equation.left, equation.right), (equation.right, equation.left)] {
    if not fit.suits(written) { continue }
    value = (guess_number(page, grounds, equation, side, guess => {
      guess.symbols().is_empty() and fit.accepts(written, written_exactly(guess))
    }) catch DividesByZero(_) {
      panic("the lines were reduced when the step was judged")
    }) else continue

    exact = written_exactly(value)
    if not fit.accepts(written, exact) { panic("the guess fits") }
    meaning = Equation { left: side, right: exact }
    judgment = judge_line(page, grounds, meaning)
    finding: Finding = match (judgment.finding, fit) {
      (:sound(uses), :rounded) => :rounded(exact, uses)
      (:sound(uses), :close) => :close(exact, uses)
      (:needs(_), _) => judgment.finding
      else => continue
    }

    return Reading { judgment: Judgment { ..judgment, finding }, meaning }
  }

  none
}

// Judges a line that wasn't found to follow exactly, and returns none unless it's rounded or close,
// or only lacks an assumption for that.
pub fn judge_rounding(page: Reasons, grounds: Grounds, equation: Equation) -> Reading? {
  claim if result is some(reading) {
    every world: World {
      if page.hold_in(world) and world.fulfills_all(grounds.clause.conditions, :all) {
        reading.is_right_in(world, grounds.cited, equation)
      }
    }
  }

  rounded = judge_fit(page, grounds, equation, :rounded)
  if rounded is not none or grounds.rounded_lines().is_empty() { return rounded }

  close = try judge_fit(page, grounds, equation, :close)
  passes = if close.judgment.finding is :needs(offers) {
    scope = grounds.scope(page, offers, equation) catch Unreadable(_) { return none }
    passes_as_written(scope.reasons, grounds, equation)
  } else {
    passes_as_written(page, grounds, equation)
  }

  if passes { close } else { none }
}

// Returns the positions of the cited lines that are rounded or close.
pub fn Grounds.rounded_lines(self) -> List<Size> {
  @cited.filter_map(use => if use.rounded is none { none } else { use.citation.at })
}

// Returns true if a rounded line is cited, and the step would be valid or rounded if the cited
// numbers were taken as they're written. Those may be false, so this proves nothing.
pub fn passes_as_written(page: Reasons, grounds: Grounds, equation: Equation) -> Bool {
  if grounds.rounded_lines().is_empty() { return false }
  cited =
    grounds.cited.map(use => Use { ..use, equation: use.rounded else use.equation, rounded: none })
  literal = Grounds { ..grounds, cited }
  match judge_line(page, literal, equation).finding {
    :doubtful(:does_not_follow) => judge_fit(page, literal, equation, :rounded) is some(reading)
      and reading.judgment.finding.is_correct()
    finding => finding.is_correct()
  }
}

// Judges what a use of a general line demands of its values.
part of step

// Says that the finding makes no statement about the cited lines or a given.
pub spec fn Finding.is_about_values(self) -> Bool {
  self is not :unusable_citations | :doubtful(:impossible_given)
}

// Accounts for an expression's divisors, and returns its value.
fn Step.evaluate(edit self, expr: Expr) -> Ratio {
  claim if succeeds {
    every world: World, point: Point {
      if @fits(world, point) and (old self).is_true_in(world) and are_nonzero(@missing, point) {
        @holds_at(point)
          and world.defines(expr, :numeric)
          and result.has_value(world.value(expr), point)
      }
    }
  }

  reduced = @knowledge.reduce(expr)
  @take_on(reduced.divisors)
  reduced.value
}

// Judges just whether there's a reason for all that a value divides by.
pub fn judge_value(knowledge: Knowledge, value: Expr) -> Finding {
  claim result.is_about_values()
  claim every world: World {
    if result is :sound(_) and knowledge.is_true_in(world) { world.defines(value, :numeric) }
  }

  var step = Step { recorded: knowledge, knowledge }
  _ = step.evaluate(value) catch DividesByZero(e) { return :doubtful(:divides_by_zero(e.divisor)) }
  prove every world: World { step.fits(world, step.knowledge.symbols.point_in(world)) }
  step.finding()
}

// A general line needs no reason for the base of x^n, so a use that makes n negative does. What
// the base and the exponent divide by is the line's own affair.
pub fn judge_power(take knowledge: Knowledge, power: Expr) -> Finding {
  claim result.is_about_values()

  :power(base, exponent) = power else panic("it's a power")
  (base_value, exponent_value) = (
    knowledge.reduce(base).value,
    knowledge.reduce(exponent).value,
  ) catch DividesByZero(_) {
    return :sound([])
  }

  if not knowledge.is_negative_by_signs(exponent_value) { return :sound([]) }
  var step = Step { recorded: knowledge, knowledge }
  step.take_on([Divisor { poly: base_value.numerator }]) catch DividesByZero(e) {
    return :doubtful(:divides_by_zero(e.divisor))
  }

  step.finding()
}

// Returns none if the condition is shown to be false.
fn Step.judge_positive(
  edit self,
  condition: Condition,
  value: Ratio,
  reasons: [Reason],
) -> Finding? {
  claim result is none | some(:sound(_) | :needs(_))
  claim if result is some(:sound(_)) {
    (old @missing).is_empty() and every world: World, point: Point {
      if value.is_defined_at(point)
          and (old self).fits(world, point)
          and (old self).holds_at(point)
          and every reason in reasons { reason.holds_in(world) } {
        value.at(point).is_positive()
      }
    }
  }

  if @knowledge.why_zero(value.numerator) is not none
      or @knowledge.why_negative(value, reasons) is not none {
    return none
  }

  @sources.extend(@knowledge.why_negative(value.neg(), reasons) else return @lacking(condition))
  @finding()
}

fn Step.judge_nonzero(edit self, condition: Condition, value: Ratio) -> Finding {
  claim if succeeds { result is :sound(_) | :needs(_) }
  claim if succeeds and result is :sound(_) {
    every world: World, point: Point {
      if (old self).fits(world, point) {
        are_nonzero(old @missing, point)
          and if (old self).holds_at(point) { not value.numerator.at(point).is_zero() }
      }
    }
  }

  (unmet, known) = (@lacking(condition), @missing.size)
  @divide_by_all(Divisor { poly: value.numerator }.factors())
  if @missing.size > known { unmet } else { @finding() }
}

// The condition is offered whole, after any of its own divisors that lack a reason.
fn Step.lacking(self, condition: Condition) -> Finding { :needs(@offers() + [condition]) }

// Judges just whether a condition is met, and returns none if it's shown to be false. `reasons` are
// those that the knowledge was made from.
pub fn judge_condition(knowledge: Knowledge, reasons: [Reason], condition: Condition) -> Finding? {
  claim result is none | some(:sound(_) | :needs(_))
  claim every world: World {
    if result is some(:sound(_))
        and knowledge.is_true_in(world)
        and every reason in reasons { reason.holds_in(world) } {
      world.fulfills(condition, :numeric)
    }
  }

  var step = Step { recorded: knowledge, knowledge }
  {
    value = step.evaluate(condition.expr)
    prove every world: World { step.fits(world, step.knowledge.symbols.point_in(world)) }
    if condition.is_positive {
      step.judge_positive(condition, value, reasons)
    } else {
      step.judge_nonzero(condition, value)
    }
  } catch DividesByZero(_) {
    none
  }
}

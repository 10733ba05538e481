// Judges what a use of a general line demands of its values.
part of step

// Accounts for an expression's divisors, and returns its value.
fn Step.evaluate(edit self, expr: Expr) -> Ratio {
  claim if succeeds {
    every world: World, point: Point {
      if @fits(world, point) and (old self).is_true_in(world) and are_nonzero(@missing, point) {
        @holds_at(point) and world.defines(expr, :numeric) and result.at(point) == world.value(expr)
      }
    }
  }

  reduced = @knowledge.reduce(expr)
  @take_on(reduced.divisors)
  reduced.value
}

// Judges just whether there's a reason for all that a value divides by.
pub fn judge_value(knowledge: Knowledge, value: Expr) -> Finding {
  claim result is not :unusable_citations | :doubtful(:impossible_given)
  claim every world: World {
    if result is :sound(_) and knowledge.is_true_in(world) { world.defines(value, :numeric) }
  }

  var step = Step { grounds: knowledge, knowledge }
  _ = step.evaluate(value) catch DividesByZero(e) { return :doubtful(:divides_by_zero(e.divisor)) }
  step.finding()
}

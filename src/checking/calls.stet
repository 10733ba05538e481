// Equates the calls of a function whose arguments are shown to be equal.
part of knowledge

fn Knowledge.why_same_arguments(self, first: Meaning, second: Meaning) -> List<Size>? {
  claim if result is not none {
    every world: World, point: Point {
      if @facts.hold_at(point) { first.value(world, point) == second.value(world, point) }
    }
  }

  if first.name != second.name or first.arguments.size != second.arguments.size { return none }
  if first.position != second.position { return none }

  var used = List<Size>()
  for at, argument in first.arguments {
    invariant every point: Point {
      if @facts.hold_at(point) {
        every i in 0..at {
          first.arguments[i].at(point) == second.arguments[i].at(point)
        }
      }
    }

    used.append(try @why_equal(argument, second.arguments[at]))
  }

  used
}

fn Knowledge.equate_with_earlier(edit self, call: Symbol) {
  claim identical(@symbols, old @symbols)
  claim every world: World, point: Point {
    if (old self).is_true_at(world, point) { @facts.hold_at(point) }
  }

  for earlier in 0..call {
    sources = @why_same_arguments(@symbols.meanings[earlier], @symbols.meanings[call]) else continue
    @add_equality(call, Ratio.whole(Poly.symbol(earlier)), sources)
  }
}

// Adds the one thing that's known about functions: equal arguments give equal values. That's what
// lets a substitution reach inside a call.
pub fn Knowledge.equate_calls(edit self) {
  claim identical(@symbols, old @symbols)
  claim every world: World, point: Point {
    if (old self).is_true_at(world, point) { @facts.hold_at(point) }
  }

  loop {
    invariant every world: World, point: Point {
      if (old self).is_true_at(world, point) { @facts.hold_at(point) }
    }

    known = @facts.zeros.size
    for symbol in 0..@symbols.meanings.size {
      if @symbols.meanings[symbol].arguments.is_empty() { continue }
      @equate_with_earlier(symbol)
      if @symbols.meanings[symbol].name == power_function { @expand_power(symbol) }
    }

    if @facts.zeros.size == known { return }
  }
}

// Facts that the proofs in reduction.stet use.
part of reduction

spec fn point_of(meanings: [Meaning], world: World) -> Point {
  claim result.size == meanings.size
  claim if every symbol, meaning in meanings { meaning.is_built_below(symbol) } {
    meanings_fit(meanings, world, result)
  }

  last = meanings.last() else return []
  earlier = point_of(meanings[..meanings.size - 1], world)
  later = [last.value(world, earlier)]
  prove every meaning in meanings {
    if meaning.is_built_below(earlier.size) {
      meaning.value(world, earlier + later) == meaning.value(world, earlier)
    }
  } by {
    meanings_ignore_later_symbols(meaning, world, earlier, later)
  }

  earlier + later
}

proof fn meanings_ignore_later_symbols(meaning: Meaning, world: World, point: Point, later: Point) {
  require meaning.is_built_below(point.size)
  claim meaning.value(world, point + later) == meaning.value(world, point)

  prove every argument in meaning.arguments {
    argument.at(point + later) == argument.at(point)
  } by {
    // Neither part of the argument reads a later symbol.
    sums_ignore_later_symbols(argument.numerator.terms, point, later)
    sums_ignore_later_symbols(argument.denominator.terms, point, later)
  }
}

proof fn products_ignore_later_factors(factors: [Factor], later: Factor, count: Int) {
  require count <= factors.size
  decreases count
  claim every world: World {
    world.product(factors + [later], count) == world.product(factors, count)
  }

  if count > 0 { products_ignore_later_factors(factors, later, count - 1) }
}

proof fn addends_add_up(addends: [Addend], terms: [Term], count: Int, world: World, point: Point) {
  require 0 <= count <= terms.size, addends.size == terms.size
  require every at, addend in addends {
    value = world.value(addend.expr)
    terms[at].at(point) == if addend.is_negative { value.neg() } else { value }
  }

  decreases count
  claim world.sum(addends, count) == sum_at(terms[..count], point)

  if count > 0 { addends_add_up(addends, terms, count - 1, world, point) }
}

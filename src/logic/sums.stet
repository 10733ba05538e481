// Guesses which sums with terms of one sign a polynomial may be, once equations are put into it.
//
// The search loses a symbol's sign when it solves for it, so it may miss that 1 - z + r isn't zero
// if p = 1 - z and all three are positive. A sum that it's told isn't zero survives that.
part of search

// Returns true if the pivot's symbol has no sign, or gets the same one from its solution.
fn loses_no_sign(pivot: Pivot, facts: Facts) -> Bool {
  if facts.sign_of(pivot.symbol) is none { return true }
  others = Poly.of(pivot.zero.terms.filter(term => not term.symbols.has(pivot.symbol)))
  pivot.degree() == 1 and facts.is_one_signed(pivot.leading()) and facts.is_one_signed(others)
}

fn terms_after(pivot: Pivot, poly: Poly, facts: Facts) -> Int {
  pivot.put_into(poly).terms.size + facts.zeros.sum(zero => pivot.put_into(zero).terms.size)
}

// Puts the pivot into the other equations, and drops it.
fn substituted(take facts: Facts, pivot: Pivot) -> Facts {
  facts.zeros.retain(zero => not pivot.put_into(zero).is_zero())
  for edit zero in facts.zeros {
    if zero.has_symbol(pivot.symbol) { zero = remainder_by(zero, pivot).numerator }
  }

  facts
}

fn count_not_positive(poly: Poly, facts: Facts) -> Int {
  poly.terms.count(term => not facts.term_has_sign(term, 1))
}

// Makes whichever substitution leaves the fewest terms that aren't positive, for as long as that
// helps. Trying every choice would take twice as long for each equation.
fn toward_positive(take poly: Poly, take facts: Facts) -> Poly {
  loop {
    choices = pivots(facts, []).filter_map(pivot => {
      // A negative leading coefficient would turn the remainder's signs round.
      zero = if facts.has_sign(pivot.leading(), -1) { pivot.zero.neg() } else { copy pivot.zero }
      rest = Pivot { ..pivot, zero }.put_into(poly)
      if rest.is_zero() { none } else { (pivot, rest) }
    })

    (pivot, rest) = choices.min_by(choice => count_not_positive(choice.1, facts)) else return poly
    if count_not_positive(rest, facts) >= count_not_positive(poly, facts) { return poly }
    poly = rest
    facts = substituted(facts, pivot)
  }
}

// Returns what the polynomial's factors become when the equations are put in with care for signs.
// No pivot is used that would make it zero, as one from x*poly = 0 may.
fn rewritten(take poly: Poly, take facts: Facts) -> List<Poly> {
  // If the equations could swell, a wall of 20 layers would spend its whole time limit here.
  most_terms = 2 * (poly.terms.size + facts.zeros.sum(zero => zero.terms.size))
  loop {
    safe = pivots(facts, [])
      .filter(each => loses_no_sign(each, facts) and not each.put_into(poly).is_zero())
    pivot = safe.min_by(each => terms_after(each, poly, facts)) else break
    if terms_after(pivot, poly, facts) > most_terms { break }
    poly = remainder_by(poly, pivot).numerator
    facts = substituted(facts, pivot)
  }

  factors(poly).flat_map(factor => {
    [toward_positive(factor, copy facts), toward_positive(factor.neg(), copy facts).neg()]
  })
}

// The sums are those that the equations already have as coefficients, and any that `poly` becomes.
fn likely_sums(poly: Poly, facts: Facts) -> List<Poly> {
  if facts.positives.is_empty() and facts.negatives.is_empty() { return [] }
  present =
    facts.zeros.flat_map(zero => zero.symbols().flat_map(symbol => coefficients(zero, [symbol])))
  found = Set.of(present + rewritten(poly, facts)).keys().flat_map(each => factors(each))
  Set.of(found).keys().filter(sum => sum.terms.size > 1 and facts.is_one_signed(sum))
}

// Dividing one polynomial by another.
import ./poly { Point, Poly, Symbol, Term }
import ./rational { distributes, subtraction_undoes_addition, sums_regroup }

fn divide_terms(dividend: Term, divisor: Term) -> Term? {
  claim if result is some(found) { found.symbols.size <= dividend.symbols.size }

  var symbols = List<Symbol>(), matched = 0
  for symbol in dividend.symbols {
    if divisor.symbols.get(matched) == symbol { matched += 1 } else { symbols.push(symbol) }
  }

  if matched < divisor.symbols.size { return none }
  division = try dividend.coefficient.div_rem_truncated(divisor.coefficient)
  if division.remainder.is_zero() { Term { coefficient: division.quotient, symbols } } else { none }
}

// Returns the quotient, or none unless it's a polynomial with integer coefficients.
pub fn divide(dividend: Poly, divisor: Poly) -> Poly? {
  claim if result is some(found) and dividend.is_constant() and divisor.is_constant() {
    found.is_constant()
  }

  claim if result is some(found) {
    every point: Point { found.at(point).mul(divisor.at(point)) == dividend.at(point) }
  }

  leading = try divisor.terms.first()
  var quotient = Poly.zero(), rest = copy dividend
  while not rest.is_zero() {
    invariant if dividend.is_constant() and divisor.is_constant() {
      quotient.is_constant() and rest.is_constant()
    }

    invariant every point: Point {
      quotient.at(point).mul(divisor.at(point)).add(rest.at(point)) == dividend.at(point)
    }

    step = Poly.of([try divide_terms(rest.terms[0], leading)])
    prove every point: Point {
      (q, s, d) = (quotient.at(point), step.at(point), divisor.at(point))
      q.add(s).mul(d).add(rest.at(point).sub(s.mul(d))) == dividend.at(point)
    } by {
      (q, s, d) = (quotient.at(point), step.at(point), divisor.at(point))
      distributes(d, q, s)
      sums_regroup(q.mul(d), s.mul(d), rest.at(point).sub(s.mul(d)))
      subtraction_undoes_addition(rest.at(point), s.mul(d))
    }

    quotient = quotient.add(step)
    rest = rest.sub(step.mul(divisor))
  }

  quotient
}

// Divides by something that's known to be a factor.
pub fn cofactor(product: Poly, factor: Poly) -> Poly {
  claim every point: Point { result.at(point).mul(factor.at(point)) == product.at(point) }

  divide(product, factor) else panic("a factor divides its product")
}

// With L as the divisor's leading coefficient, L^scalings * dividend = quotient * divisor +
// remainder.
pub data PseudoDivision { scalings: Int, quotient: Poly, remainder: Poly }

// Does long division in one symbol. It scales the dividend wherever that would need a fraction.
pub fn pseudo_divide(dividend: Poly, divisor: Poly, symbol: Symbol) -> PseudoDivision {
  require divisor.has_symbol(symbol)

  degree = divisor.degree_in(symbol)
  leading = divisor.leading_in(symbol)
  var scalings = 0, quotient = Poly.zero(), remainder = copy dividend
  while remainder.degree_in(symbol) >= degree {
    shift = Poly.symbol(symbol).pow(remainder.degree_in(symbol) - degree)
    step = remainder.leading_in(symbol).mul(shift)
    quotient = quotient.mul(leading).add(step)
    remainder = remainder.mul(leading).sub(step.mul(divisor))
    scalings += 1
  }

  PseudoDivision { scalings, quotient, remainder }
}

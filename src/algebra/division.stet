// Dividing one polynomial by another.
import ./poly { Poly, Symbol, Term }

fn divide_terms(dividend: Term, divisor: Term) -> Term? {
  var symbols = List<Symbol>(), matched = 0
  for symbol in dividend.symbols {
    if divisor.symbols.get(matched) == symbol { matched += 1 } else { symbols.push(symbol) }
  }

  if matched < divisor.symbols.size { return none }
  division = try dividend.coefficient.div_rem_truncated(divisor.coefficient)
  if division.remainder.is_zero() { Term { coefficient: division.quotient, symbols } } else { none }
}

// Returns the quotient, or none unless it's a polynomial with integer coefficients.
pub fn divide(dividend: Poly, divisor: Poly) -> Poly? {
  claim if result is some(found) {
    every point: List<Int> { found.at(point) * divisor.at(point) == dividend.at(point) }
  }

  leading = try divisor.terms.first()
  var quotient = Poly.zero(), rest = copy dividend
  while not rest.is_zero() {
    invariant every point: List<Int> {
      quotient.at(point) * divisor.at(point) + rest.at(point) == dividend.at(point)
    }

    step = Poly.of([try divide_terms(rest.terms[0], leading)])
    quotient = quotient.add(step)
    rest = rest.sub(step.mul(divisor))
  }

  quotient
}

// Divides by something that's known to be a factor.
pub fn cofactor(product: Poly, factor: Poly) -> Poly {
  divide(product, factor) else panic("a factor divides its product")
}

// With L as the divisor's leading coefficient, L^scalings * dividend = quotient * divisor +
// remainder.
pub data PseudoDivision { scalings: Int, quotient: Poly, remainder: Poly }

// Does long division in one symbol. It scales the dividend wherever that would need a fraction.
pub fn pseudo_divide(dividend: Poly, divisor: Poly, symbol: Symbol) -> PseudoDivision {
  require divisor.has_symbol(symbol)

  degree = divisor.degree_in(symbol)
  leading = divisor.leading_in(symbol)
  var scalings = 0, quotient = Poly.zero(), remainder = copy dividend
  while remainder.degree_in(symbol) >= degree {
    shift = Poly.symbol(symbol).pow(remainder.degree_in(symbol) - degree)
    step = remainder.leading_in(symbol).mul(shift)
    quotient = quotient.mul(leading).add(step)
    remainder = remainder.mul(leading).sub(step.mul(divisor))
    scalings += 1
  }

  PseudoDivision { scalings, quotient, remainder }
}

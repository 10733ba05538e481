// Common factors of polynomials.
import big { Integer, Nat }
import ./division { cofactor, divide, pseudo_divide }
import ./poly { Point, Poly, Symbol, Term, are_nonzero, product_at, sum_at }
import ./rational { distributes, products_regroup, whole }

// Returns the largest number that divides every coefficient, with the sign of the first.
pub fn numeric_factor(poly: Poly) -> Integer {
  var common = Nat.zero()
  for term in poly.terms { common = common.gcd(term.coefficient.magnitude) }
  Integer.from_sign_and_magnitude(poly.terms.first()?.coefficient.negative == true, common)
}

// Divides out the numeric factor, which gives all multiples of a polynomial the same spelling.
pub fn primitive(poly: Poly) -> Poly {
  claim if poly.is_constant() { result.is_constant() }
  claim every point: Point { result.at(point).is_zero() == poly.at(point).is_zero() }

  number = numeric_factor(poly)
  if number.is_zero() or number.to_int() == 1 { return poly }

  terms =
    poly.terms.map(term => Term { ..term, coefficient: exact_quotient(term.coefficient, number) })
  prove every point: Point {
    whole(number.value()).mul(sum_at(terms, point)) == poly.at(point)
  } by {
    scaling_terms_scales_their_sum(terms, poly.terms, number.value(), point)
  }

  Poly.of(terms)
}

fn exact_quotient(dividend: Integer, divisor: Integer) -> Integer {
  claim divisor.value() * result.value() == dividend.value()

  division = dividend.div_rem_truncated(divisor) else panic("the divisor isn't zero")
  if not division.remainder.is_zero() { panic("the divisor is a factor") }
  division.quotient
}

proof fn scaling_terms_scales_their_sum(terms: [Term], scaled: [Term], scale: Int, point: Point) {
  require scaled.size == terms.size
  require every at, term in terms {
    scaled[at].symbols == term.symbols
      and scaled[at].coefficient.value() == scale * term.coefficient.value()
  }

  claim whole(scale).mul(sum_at(terms, point)) == sum_at(scaled, point)

  if terms.last() is some(last) {
    rest = terms.size - 1
    scaling_terms_scales_their_sum(terms[..rest], scaled[..rest], scale, point)
    distributes(whole(scale), sum_at(terms[..rest], point), last.at(point))
    products_regroup(whole(scale), whole(last.coefficient.value()), product_at(last.symbols, point))
  }
}

// Reads `poly` as a polynomial in just `symbols`, and returns its coefficients, shortest first.
pub fn coefficients(poly: Poly, symbols: [Symbol]) -> List<Poly> {
  var groups = Map<List<Symbol>, List<Term>>()
  for term in poly.terms {
    rest = Term { ..term, symbols: term.symbols.filter(symbol => not symbols.has(symbol)) }
    groups.get_or_insert(term.symbols.filter(symbol => symbols.has(symbol)), []).push(rest)
  }

  groups.map((_, terms) => Poly.of(terms)).sorted_by(each => each.terms.size)
}

fn gcd_of_all(first: Poly, polys: [Poly]) -> Poly {
  var common = copy first
  for poly in polys {
    common = gcd(common, poly)
    if common.is_constant() { break }
  }

  common
}

// Returns the largest factor that doesn't contain `symbol`.
fn factor_without(poly: Poly, symbol: Symbol) -> Poly {
  gcd_of_all(Poly.zero(), coefficients(poly, [symbol]))
}

// Divides out the factors that don't contain `symbol`.
fn factor_with(poly: Poly, symbol: Symbol) -> Poly {
  primitive(cofactor(poly, factor_without(poly, symbol)))
}

// Finds the common factors that contain `symbol`.
fn euclid(a: Poly, b: Poly, symbol: Symbol) -> Poly {
  var dividend = factor_with(a, symbol), divisor = factor_with(b, symbol)
  while divisor.has_symbol(symbol) {
    remainder = pseudo_divide(dividend, divisor, symbol).remainder
    if remainder.is_zero() { return divisor }
    dividend = replace(edit divisor, factor_with(remainder, symbol))
  }

  Poly.one()
}

// Puts an arbitrary number in place of every symbol but one.
fn specialize(poly: Poly, kept: Symbol) -> Poly {
  Poly.of(poly.terms.map(term => {
    var coefficient = term.coefficient
    for symbol in term.symbols {
      if symbol != kept {
        coefficient = coefficient.mul_int(symbol * symbol * 37 + 101)
      }
    }

    Term { coefficient, symbols: term.symbols.filter(symbol => symbol == kept) }
  }))
}

// Euclid's algorithm is slow in many symbols, and slowest when it finds nothing. But a common
// factor survives any specialization that keeps the degree, so a run in one symbol can rule it out.
fn plainly_coprime(a: Poly, b: Poly, symbol: Symbol) -> Bool {
  (simple_a, simple_b) = (specialize(a, symbol), specialize(b, symbol))
  simple_a.degree_in(symbol) == a.degree_in(symbol)
    and not simple_b.is_zero()
    and euclid(simple_a, simple_b, symbol).is_constant()
}

// Returns the greatest common divisor, without a numeric factor.
pub fn gcd(a: Poly, b: Poly) -> Poly {
  claim if a.is_constant() and b.is_constant() { result.is_constant() }

  if a.is_zero() { return primitive(b) }
  if b.is_zero() { return primitive(a) }

  (a_symbols, b_symbols) = (a.symbols(), b.symbols())
  common = a_symbols.filter(symbol => b_symbols.has(symbol))
  if common.is_empty() { return Poly.one() }

  // A common factor can't contain a symbol that only one of them has.
  only_a = a_symbols.filter(symbol => not common.has(symbol))
  if not only_a.is_empty() { return gcd_of_all(b, coefficients(a, only_a)) }
  if b_symbols.size > common.size { return gcd(b, a) }

  if divide(a, primitive(b)) is not none { return primitive(b) }
  symbol = common.min_by(each => min(a.degree_in(each), b.degree_in(each))) else panic("not empty")
  without = gcd(factor_without(a, symbol), factor_without(b, symbol))
  if plainly_coprime(a, b, symbol) { without } else { without.mul(euclid(a, b, symbol)) }
}

fn derivative(poly: Poly, symbol: Symbol) -> Poly {
  Poly.of(poly.terms.filter_map(term => {
    var symbols = copy term.symbols
    _ = symbols.remove(try symbols.find(symbol))
    Term { coefficient: term.coefficient.mul_int(term.degree_in(symbol)), symbols }
  }))
}

// Looks for a factor that lacks one of the symbols, or that's repeated.
fn proper_factor(poly: Poly) -> Poly? {
  symbols = poly.symbols()
  for symbol in symbols {
    factor = factor_without(poly, symbol)
    if not factor.is_constant() { return factor }
  }

  repeated = gcd(poly, derivative(poly, try symbols.first()))
  if repeated.is_constant() { none } else { repeated }
}

// Returns different factors of a polynomial that isn't zero, which are zero just where it is.
// Some may have factors of their own, since a² - b² is left whole.
pub fn factors(poly: Poly) -> List<Poly> {
  require not poly.is_zero()
  claim every point: Point { are_nonzero(result, point) == not poly.at(point).is_zero() }

  if poly.is_constant() { return [] }
  factor = proper_factor(poly) else return [primitive(poly)]
  var found = factors(cofactor(poly, factor))
  spec first = found
  others = factors(factor)
  for done, other in others {
    invariant every point: Point {
      are_nonzero(found, point)
        == (are_nonzero(first, point) and are_nonzero(others[..done], point))
    }

    found.push_unique(other)
  }

  found
}

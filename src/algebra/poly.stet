// Polynomials in any number of symbols, with integer coefficients of any size.
//
// The claims describe each operation by its value at every *point*, which lists a fraction for each
// symbol.
part poly_lemmas

import big { Integer }
import ./rational {
  Rational, distributes, exponents_add, products_interchange, products_regroup, sums_regroup, whole,
}

pub type Symbol = Size

// `symbols` is in ascending order, and repeats a symbol for a power, so x²y is [x, x, y].
pub data Term { coefficient: Integer, symbols: List<Symbol> }

// The terms are in the order of `Term.rank`, with like terms collected and none that's zero. So
// `==` tells whether two polynomials are the same.
pub type Poly { pub readonly terms: List<Term> }
  claim is_collected(@terms)

spec fn is_collected(terms: [Term]) -> Bool {
  (every term in terms { term.coefficient.value() != 0 })
    and every at in 1..terms.size { terms[at - 1].symbols != terms[at].symbols }
}

pub type Point = List<Rational>

pub spec fn symbol_at(symbol: Int, point: Point) -> Rational { point.get(symbol) else whole(0) }

pub spec fn product_at(symbols: [Symbol], point: Point) -> Rational {
  last = symbols.last() else return whole(1)
  product_at(symbols[..symbols.size - 1], point).mul(symbol_at(last, point))
}

pub spec fn Term.at(self, point: Point) -> Rational {
  whole(@coefficient.value()).mul(product_at(@symbols, point))
}

pub spec fn sum_at(terms: [Term], point: Point) -> Rational {
  last = terms.last() else return whole(0)
  sum_at(terms[..terms.size - 1], point).add(last.at(point))
}

pub spec fn Poly.at(self, point: Point) -> Rational { sum_at(@terms, point) }

// The claims that constants stay constant show that the -1/2 of x^(-1/2) is seen to be a number.
pub spec fn are_constant(terms: [Term]) -> Bool {
  every term in terms { term.symbols.is_empty() }
}

pub spec fn have_symbols_below(terms: [Term], limit: Int) -> Bool {
  every term in terms {
    every symbol in term.symbols { symbol < limit }
  }
}

pub spec fn are_nonzero(polys: [Poly], point: Point) -> Bool {
  every poly in polys { not poly.at(point).is_zero() }
}

// Higher degrees come first. Multiplying two terms by a third keeps their order, which division
// relies on.
fn Term.rank(self) -> (Int, [Symbol]) { (-@symbols.size, @symbols[..]) }

fn merge(left: [Symbol], right: [Symbol]) -> List<Symbol> {
  claim result.size == left.size + right.size
  claim every point: Point {
    product_at(result, point) == product_at(left, point).mul(product_at(right, point))
  }

  var merged = List<Symbol>(), i = 0, j = 0
  while i < left.size or j < right.size {
    invariant 0 <= i <= left.size and 0 <= j <= right.size and merged.size == i + j
    invariant every point: Point {
      product_at(merged, point) == product_at(left[..i], point).mul(product_at(right[..j], point))
    }

    if j == right.size or (i < left.size and left[i] <= right[j]) {
      proof either_factor_grows(left[..i], right[..j], left[i])
      merged.push(left[i])
      i += 1
    } else {
      proof either_factor_grows(left[..i], right[..j], right[j])
      merged.push(right[j])
      j += 1
    }
  }

  merged
}

fn Term.mul(self, other: Term) -> Term {
  claim every point: Point { result.at(point) == @at(point).mul(other.at(point)) } by {
    products_interchange(
      whole(@coefficient.value()),
      product_at(@symbols, point),
      whole(other.coefficient.value()),
      product_at(other.symbols, point),
    )
  }

  Term { coefficient: @coefficient.mul(other.coefficient), symbols: merge(@symbols, other.symbols) }
}

// Adds a term to the last one if they're alike, and otherwise puts it after that one.
fn collect(edit terms: List<Term>, take term: Term) {
  claim if is_collected(old terms) { is_collected(terms) }
  claim every point: Point {
    sum_at(terms, point) == sum_at(old terms, point).add((old term).at(point))
  }

  if terms.last() is some(last) and last.symbols == term.symbols {
    proof like_terms_collect(terms, term)
    term.coefficient = term.coefficient.add(last.coefficient)
    terms.pop()
  }

  if not term.coefficient.is_zero() { terms.push(term) }
}

// Returns the sum of some terms, which may be in any order.
pub fn Poly.of(take terms: List<Term>) -> Poly {
  claim if are_constant(terms) { are_constant(result.terms) }
  claim every point: Point { result.at(point) == sum_at(old terms, point) }

  terms.sort_by(term => term.rank())
  spec sorted = terms
  prove every point: Point { sum_at(sorted, point) == sum_at(old terms, point) } by {
    order_is_ignored(sorted, old terms, point)
  }

  var collected = List<Term>()
  for done, term in take terms {
    invariant if are_constant(sorted) { are_constant(collected) }
    invariant every point: Point { sum_at(collected, point) == sum_at(sorted[..done], point) }

    collect(edit collected, term)
  }

  Poly { terms: collected }
}

pub fn Poly.constant(number: Integer) -> Poly {
  claim every point: Point { result.at(point) == whole(number.value()) }

  Poly.of([Term { coefficient: number, symbols: [] }])
}

pub fn Poly.zero() -> Poly {
  claim every point: Point { result.at(point) == whole(0) }

  Poly { terms: [] }
}

pub fn Poly.one() -> Poly {
  claim every point: Point { result.at(point) == whole(1) }

  Poly.constant(Integer.from_int(1))
}

pub fn Poly.symbol(symbol: Symbol) -> Poly {
  claim every point: Point { result.at(point) == symbol_at(symbol, point) }

  Poly.of([Term { coefficient: Integer.from_int(1), symbols: [symbol] }])
}

pub fn Poly.is_zero(self) -> Bool { @terms.is_empty() }

pub fn Poly.add(take self, other: Poly) -> Poly {
  claim if @is_constant() and other.is_constant() { result.is_constant() }
  claim every point: Point {
    result.at(point) == (old self).at(point).add(other.at(point))
  } by {
    sums_join((old self).terms, other.terms, point)
  }

  Poly { terms } = take self
  Poly.of(terms + other.terms)
}

// Appends the product of `factor` with each of `terms`.
fn push_products(edit products: List<Term>, factor: Term, terms: [Term]) {
  claim if are_constant(old products) and factor.symbols.is_empty() and are_constant(terms) {
    are_constant(products)
  }

  claim every point: Point {
    sum_at(products, point)
      == sum_at(old products, point).add(factor.at(point).mul(sum_at(terms, point)))
  }

  for done, term in terms {
    invariant every point: Point {
      sum_at(products, point)
        == sum_at(old products, point).add(factor.at(point).mul(sum_at(terms[..done], point)))
    }

    prove every point: Point {
      sum_at(products, point).add(factor.at(point).mul(term.at(point)))
        == sum_at(old products, point).add(factor.at(point).mul(sum_at(terms[..=done], point)))
    } by {
      distributes(factor.at(point), sum_at(terms[..done], point), term.at(point))
      sums_regroup(
        sum_at(old products, point),
        factor.at(point).mul(sum_at(terms[..done], point)),
        factor.at(point).mul(term.at(point)),
      )
    }

    products.push(factor.mul(term))
  }
}

pub fn Poly.mul(self, other: Poly) -> Poly {
  claim if @is_constant() and other.is_constant() { result.is_constant() }
  claim every point: Point { result.at(point) == @at(point).mul(other.at(point)) }

  var products = List<Term>()
  for done, term in @terms {
    invariant every point: Point {
      sum_at(products, point) == sum_at(@terms[..done], point).mul(other.at(point))
    }

    prove every point: Point {
      sum_at(products, point).add(term.at(point).mul(other.at(point)))
        == sum_at(@terms[..=done], point).mul(other.at(point))
    } by {
      distributes(other.at(point), sum_at(@terms[..done], point), term.at(point))
    }

    push_products(edit products, term, other.terms)
  }

  Poly.of(products)
}

pub fn Poly.neg(self) -> Poly {
  claim every point: Point { result.at(point) == @at(point).neg() }

  Poly.constant(Integer.from_int(-1)).mul(self)
}

pub fn Poly.sub(take self, other: Poly) -> Poly {
  claim if @is_constant() and other.is_constant() { result.is_constant() }
  claim every point: Point {
    result.at(point) == (old self).at(point).sub(other.at(point))
  }

  @add(other.neg())
}

pub fn Poly.pow(self, exponent: Int) -> Poly {
  require exponent >= 0
  claim if @is_constant() { result.is_constant() }
  claim every point: Point { result.at(point) == @at(point).pow(exponent) } by {
    exponents_add(@at(point), exponent / 2, exponent / 2)
  }

  if exponent == 0 { return Poly.one() }
  root = @pow(exponent / 2)
  square = root.mul(root)
  if exponent % 2 == 0 { square } else { square.mul(self) }
}

pub fn Poly.is_constant(self) -> Bool {
  claim if result and not @is_zero() {
    @terms.size == 1 and every point: Point { @at(point) == whole(@terms[0].coefficient.value()) }
  }

  @terms.all(term => term.symbols.is_empty())
}

// Returns each symbol once, in ascending order.
pub fn Poly.symbols(self) -> List<Symbol> {
  claim if @is_constant() { result.is_empty() }

  var symbols = @terms.flat_map(term => term.symbols).sorted()
  symbols.dedup()
  symbols
}

pub fn Poly.has_symbols_below(self, limit: Int) -> Bool {
  claim result == have_symbols_below(@terms, limit)

  @terms.all(term => term.symbols.all(symbol => symbol < limit))
}

pub fn Poly.has_symbol(self, symbol: Symbol) -> Bool {
  @terms.any(term => term.symbols.has(symbol))
}

pub fn Term.degree_in(self, symbol: Symbol) -> Int { @symbols.count(each => each == symbol) }

pub fn Poly.degree_in(self, symbol: Symbol) -> Int {
  var degree = 0
  for term in @terms { degree = max(degree, term.degree_in(symbol)) }
  degree
}

// Returns what multiplies the highest power of `symbol`, so for x in 2ax² + bx it's 2a.
pub fn Poly.leading_in(self, symbol: Symbol) -> Poly {
  degree = @degree_in(symbol)
  highest = @terms.filter(term => term.degree_in(symbol) == degree)
  Poly.of(highest.map(term => Term {
    ..term,
    symbols: term.symbols.filter(each => each != symbol),
  }))
}

// Returns the polynomial's value, or none if it has a symbol.
pub fn Poly.number(self) -> Integer? {
  claim (result is not none) == @is_constant()
  claim if result is some(number) {
    every point: Point { @at(point) == whole(number.value()) }
  }

  if not @is_constant() { return none }
  @terms.first()?.coefficient else Integer.from_int(0)
}

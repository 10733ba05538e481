// Proofs that some facts can't all be true, and the check that decides whether one is right.
//
// Every question about a step is put this way. A line follows if it can't be false while the cited
// lines are true, and a divisor is safe if it can't be zero. This module is all that has to be
// trusted for those answers, however the proof was found.
import /src/algebra/poly { Point, Poly, Symbol, Term, product_at, sum_at, symbol_at }

pub type Sign = Int where -1 <= it <= 1

pub data Facts {
  zeros: List<Poly> = [],
  nonzeros: List<Poly> = [],
  positives: List<Symbol> = [],
  negatives: List<Symbol> = [],
}

pub spec fn Facts.hold_at(self, point: Point) -> Bool {
  (every zero in @zeros { zero.at(point).is_zero() })
    and (every nonzero in @nonzeros { not nonzero.at(point).is_zero() })
    and (every symbol in @positives { symbol_at(symbol, point).is_positive() })
    and (every symbol in @negatives { symbol_at(symbol, point).is_negative() })
}

pub fn Facts.with_zero(self, poly: Poly) -> Facts { Facts { ..self, zeros: [poly] + @zeros } }

pub fn Facts.with_nonzero(self, poly: Poly) -> Facts {
  Facts { ..self, nonzeros: @nonzeros + [poly] }
}

pub fn Facts.has_equation_in(self, symbol: Symbol) -> Bool {
  @zeros.any(zero => zero.has_symbol(symbol))
}

pub data Multiple { times: Poly, zero: Poly }

// An identity: the product of `nonzeros` equals the sum of `multiples`.
pub data Clash { nonzeros: List<Poly>, multiples: List<Multiple> }

pub type Refutation =
  | clash(Clash)
  | one_signed(Poly)  // This is said to be zero, but its terms are all positive, or all negative.
  | split(on: Poly, if_zero: Refutation, if_nonzero: Refutation)

pub fn Facts.lists_nonzero(self, poly: Poly) -> Bool {
  claim if result {
    every point: Point {
      if @hold_at(point) { not poly.at(point).is_zero() }
    }
  }

  if poly.terms is [term] and term.symbols.is_empty() { return not term.coefficient.is_zero() }
  @nonzeros.has(poly)
}

pub fn Facts.sign_of(self, symbol: Symbol) -> Sign? {
  if @positives.has(symbol) { 1 } else if @negatives.has(symbol) { -1 } else { none }
}

pub fn Facts.term_has_sign(self, term: Term, sign: Int) -> Bool {
  claim if result {
    every point: Point {
      if @hold_at(point) { term.at(point).sign() == sign }
    }
  }

  var product: Sign = 1
  for done, symbol in term.symbols {
    invariant every point: Point {
      if @hold_at(point) { product_at(term.symbols[..done], point).sign() == product }
    }

    product *= @sign_of(symbol) else return false
  }

  term.coefficient.sign() * product == sign
}

// Returns true if the signs of its symbols give every term this sign, which is 1 or -1.
pub fn Facts.has_sign(self, poly: Poly, sign: Int) -> Bool {
  require sign == 1 or sign == -1
  claim if result {
    every point: Point {
      if @hold_at(point) { poly.at(point).sign() == sign }
    }
  }

  for done, term in poly.terms {
    invariant every point: Point {
      if @hold_at(point) and done > 0 { sum_at(poly.terms[..done], point).sign() == sign }
    }

    if not @term_has_sign(term, sign) { return false }
  }

  not poly.is_zero()
}

pub fn Facts.is_one_signed(self, poly: Poly) -> Bool { @has_sign(poly, 1) or @has_sign(poly, -1) }

fn Facts.is_refuted_by_clash(self, clash: Clash) -> Bool {
  claim if result {
    every point: Point { not @hold_at(point) }
  }

  var product = Poly.one()
  for nonzero in clash.nonzeros {
    invariant every point: Point {
      if @hold_at(point) { not product.at(point).is_zero() }
    }

    if not @lists_nonzero(nonzero) { return false }
    product = product.mul(nonzero)
  }

  var sum = Poly.zero()
  for multiple in clash.multiples {
    invariant every point: Point {
      if @hold_at(point) { sum.at(point).is_zero() }
    }

    if not @zeros.has(multiple.zero) { return false }
    sum = sum.add(multiple.times.mul(multiple.zero))
  }

  product == sum
}

pub fn Facts.is_refuted_by(self, refutation: Refutation) -> Bool {
  claim if result {
    every point: Point { not @hold_at(point) }
  }

  match refutation {
    :clash(clash) => @is_refuted_by_clash(clash)
    :one_signed(poly) => @zeros.has(poly) and @is_one_signed(poly)
    :split(on, if_zero, if_nonzero) => {
      @with_zero(on).is_refuted_by(if_zero) and @with_nonzero(on).is_refuted_by(if_nonzero)
    }
  }
}

fn Refutation.add_mentions(self, edit found: Set<Poly>) {
  match self {
    :clash(clash) => {
      found.extend(clash.nonzeros)
      for multiple in clash.multiples { found.add(multiple.zero) }
    }
    :one_signed(poly) => {
      found.add(poly)
      for symbol in poly.symbols() { found.add(Poly.symbol(symbol)) }
    }
    :split(_, if_zero, if_nonzero) => {
      if_zero.add_mentions(edit found)
      if_nonzero.add_mentions(edit found)
    }
  }
}

// Returns each polynomial that the refutation takes to be zero, nonzero, positive or negative.
pub fn Refutation.mentions(self) -> Set<Poly> {
  var found = Set<Poly>()
  @add_mentions(edit found)
  found
}

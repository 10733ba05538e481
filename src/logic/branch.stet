// One case of a search: facts that are being simplified, with the reason for each change.
import /src/algebra/division { cofactor, pseudo_divide }
import /src/algebra/factoring { gcd, primitive }
import /src/algebra/poly { Poly, Symbol }
import ./refutation { Clash, Facts, Multiple, Refutation }

// A derived fact. `clash` refutes its opposite.
data Lemma { poly: Poly, is_zero: Bool, clash: Clash }

// Each symbol in `solved` is a root of an equation, and is in no unsolved one.
pub type Branch {
  pub readonly facts: Facts,
  pub readonly solved: List<Symbol>,
  lemmas: List<Lemma> = [],
}

// An equation that has been solved is still simplified, but it's never a pivot again.
pub fn is_solved(zero: Poly, solved: [Symbol]) -> Bool {
  solved.any(symbol => zero.has_symbol(symbol))
}

// An equation, and the symbol that it's used to remove from the other facts.
pub data Pivot { zero: Poly, symbol: Symbol }

pub fn Pivot.degree(self) -> Int { @zero.degree_in(@symbol) }

pub fn Pivot.leading(self) -> Poly { @zero.leading_in(@symbol) }

pub fn Pivot.put_into(self, poly: Poly) -> Poly { pseudo_divide(poly, @zero, @symbol).remainder }

// What's left of a polynomial without the factors that it shares with nonzero ones. The product of
// `rest` and `nonzeros` is the polynomial multiplied by all of `extras`.
data Stripped { rest: Poly, nonzeros: List<Poly>, extras: List<Poly> }

fn strip(poly: Poly, nonzeros: [Poly]) -> Stripped {
  require not poly.is_zero()

  rest = primitive(poly)
  var stripped = Stripped { rest, nonzeros: [cofactor(poly, rest)], extras: [] }
  for nonzero in nonzeros {
    loop {
      if stripped.rest.is_constant() { return stripped }
      common = gcd(stripped.rest, nonzero)
      if common.is_constant() { break }
      stripped.rest = cofactor(stripped.rest, common)
      stripped.nonzeros.push(nonzero)
      stripped.extras.push(cofactor(nonzero, common))
    }
  }

  stripped
}

// If this is true, `simplify` refutes any branch in which `poly` is zero.
pub fn is_plainly_nonzero(poly: Poly, facts: Facts) -> Bool {
  facts.is_one_signed(strip(poly, facts.nonzeros).rest)
}

pub fn Branch.new(take facts: Facts, take solved: List<Symbol>) -> Branch {
  Branch { facts, solved }
}

fn Branch.derive_zero(edit self, poly: Poly, take clash: Clash) {
  @lemmas.push(Lemma { poly, is_zero: true, clash })
}

// Cancels the nonzero factors of an equation.
fn Branch.cancel(edit self, zero: Poly) -> Poly {
  Stripped { rest, nonzeros, extras } = strip(zero, @facts.nonzeros)
  if rest == zero { return rest }

  var times = Poly.one()
  for extra in extras { times = times.mul(extra) }
  @derive_zero(rest, Clash { nonzeros: nonzeros + [rest], multiples: [Multiple { times, zero }] })
  rest
}

// Cancels what it can in each equation, and returns a refutation if the facts plainly conflict.
pub fn Branch.simplify(edit self) -> Refutation? {
  if @facts.nonzeros.has(Poly.zero()) {
    return :clash(Clash { nonzeros: [Poly.zero()], multiples: [] })
  }

  for zero in replace(edit @facts.zeros, []) {
    if zero.is_zero() { continue }
    if @facts.is_one_signed(zero) { return :one_signed(zero) }
    rest = @cancel(zero)
    if @facts.is_one_signed(rest) { return :one_signed(rest) }
    @facts.zeros.push_unique(rest)
  }

  none
}

fn Branch.reduce_zero(edit self, zero: Poly, pivot: Pivot) -> Poly {
  division = pseudo_divide(zero, pivot.zero, pivot.symbol)
  if division.scalings == 0 { return zero }

  multiples: List<Multiple> = [
    Multiple { times: pivot.leading().pow(division.scalings), zero },
    Multiple { times: division.quotient.neg(), zero: pivot.zero },
  ]
  @derive_zero(division.remainder, Clash { nonzeros: [division.remainder], multiples })
  division.remainder
}

// Lists the remainder of `nonzero` by the pivot, less any factors that are listed already.
fn Branch.reduce_nonzero(edit self, nonzero: Poly, pivot: Pivot) {
  division = pseudo_divide(nonzero, pivot.zero, pivot.symbol)
  var rest = division.remainder, multiples = List<Multiple>()
  if not rest.is_zero() {
    rest = strip(rest, @facts.nonzeros.filter(each => not each.is_zero())).rest
    if rest.is_constant() { return }
    multiples.push(Multiple { times: cofactor(division.remainder, rest), zero: rest })
  }

  multiples.push(Multiple { times: division.quotient, zero: pivot.zero })
  nonzeros = List.filled(division.scalings, pivot.leading()) + [nonzero]
  @lemmas.push(Lemma { poly: rest, is_zero: false, clash: Clash { nonzeros, multiples } })
  @facts.nonzeros.push(rest)
}

// Replaces every other fact with its remainder by the pivot, whose leading coefficient has to be
// listed as nonzero. If no unsolved equation then has the symbol, the pivot fixes its value. It's
// dropped unless a nonzero fact still has the symbol too, since the other equations may yet rule
// out its roots: a² = c⁴ - 4 leaves a nothing but 0 once c⁴ = 4.
pub fn Branch.eliminate(edit self, pivot: Pivot) {
  others = @facts.zeros.filter(zero => zero != pivot.zero)
  @facts.zeros = others.map(zero => @reduce_zero(zero, pivot))

  degree = pivot.degree()
  reducible = @facts.nonzeros.filter(nonzero => nonzero.degree_in(pivot.symbol) >= degree)
  @facts.nonzeros.retain(nonzero => nonzero.degree_in(pivot.symbol) < degree)
  for nonzero in reducible { @reduce_nonzero(nonzero, pivot) }

  if @facts.zeros.any(zero => zero.has_symbol(pivot.symbol) and not is_solved(zero, @solved)) {
    @facts.zeros.push(pivot.zero)
  } else if @facts.nonzeros.any(nonzero => nonzero.has_symbol(pivot.symbol)) {
    @facts.zeros.push(pivot.zero)
    @solved.push(pivot.symbol)
  }
}

// Drops the pivot's highest power. Its leading coefficient has to be listed as zero.
pub fn Branch.drop_leading(edit self, pivot: Pivot) {
  highest = Poly.symbol(pivot.symbol).pow(pivot.degree())
  rest = pivot.zero.sub(highest.mul(pivot.leading()))
  multiples: List<Multiple> = [
    Multiple { times: Poly.one(), zero: pivot.zero },
    Multiple { times: highest.neg(), zero: pivot.leading() },
  ]
  @derive_zero(rest, Clash { nonzeros: [rest], multiples })
  @facts.zeros.retain(zero => zero != pivot.zero)
  @facts.zeros.push(rest)
}

// Turns a refutation of the current facts into one of the facts that the branch began with. It
// leaves out the lemmas that weren't needed.
pub fn Branch.justify(take self, take refutation: Refutation) -> Refutation {
  var needed = refutation.mentions()
  for lemma in reverse @lemmas {
    if not needed.has(lemma.poly) { continue }
    opposite: Refutation = :clash(lemma.clash)
    needed.add_all(opposite.mentions())
    refutation = if lemma.is_zero {
      :split(lemma.poly, refutation, opposite)
    } else {
      :split(lemma.poly, opposite, refutation)
    }
  }

  refutation
}

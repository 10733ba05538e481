// Facts about the values of terms, which the proofs in poly.stet use.
part of poly

proof fn either_factor_grows(left: [Symbol], right: [Symbol], symbol: Symbol) {
  claim every point: Point {
    (l, r, x) = (product_at(left, point), product_at(right, point), symbol_at(symbol, point))
    l.mul(r).mul(x) == l.mul(x).mul(r) and l.mul(r).mul(x) == l.mul(r.mul(x))
  } by {
    products_regroup(product_at(left, point), product_at(right, point), symbol_at(symbol, point))
  }
}

proof fn like_terms_collect(terms: [Term], term: Term) {
  require terms.size > 0, terms[terms.size - 1].symbols == term.symbols

  spec last = terms[terms.size - 1]
  claim every point: Point {
    sum_at(terms, point).add(term.at(point)) == sum_at(terms[..terms.size - 1], point).add(
      whole(term.coefficient.value() + last.coefficient.value())
        .mul(product_at(term.symbols, point))
    )
  } by {
    sums_regroup(sum_at(terms[..terms.size - 1], point), last.at(point), term.at(point))
    distributes(
      product_at(term.symbols, point),
      whole(term.coefficient.value()),
      whole(last.coefficient.value()),
    )
  }
}

proof fn sums_join(left: [Term], right: [Term], point: Point) {
  claim sum_at(left + right, point) == sum_at(left, point).add(sum_at(right, point))

  if right.last() is some(last) {
    sums_join(left, right[..right.size - 1], point)
    sums_regroup(sum_at(left, point), sum_at(right[..right.size - 1], point), last.at(point))
  }
}

proof fn any_term_can_be_last(terms: [Term], at: Int, point: Point) {
  require 0 <= at < terms.size
  claim sum_at(terms, point)
    == sum_at(terms[..at] + terms[at + 1..], point).add(terms[at].at(point))

  (before, after) = (sum_at(terms[..at], point), sum_at(terms[at + 1..], point))
  sums_join(terms[..=at], terms[at + 1..], point)
  sums_join(terms[..at], terms[at + 1..], point)
  sums_regroup(before, terms[at].at(point), after)
}

proof fn order_is_ignored(terms: [Term], others: [Term], point: Point) {
  require is_permutation(terms, others)
  decreases terms.size
  claim sum_at(terms, point) == sum_at(others, point)

  if terms.last() is some(last) {
    if others.find(last) is some(at) {
      any_term_can_be_last(others, at, point)
      order_is_ignored(terms[..terms.size - 1], others[..at] + others[at + 1..], point)
    }
  }
}

proof fn products_ignore_later_symbols(symbols: [Symbol], point: Point, later: Point) {
  require every symbol in symbols { symbol < point.size }
  claim product_at(symbols, point + later) == product_at(symbols, point)

  if symbols.size > 0 {
    products_ignore_later_symbols(symbols[..symbols.size - 1], point, later)
  }
}

pub proof fn sums_ignore_later_symbols(terms: [Term], point: Point, later: Point) {
  require have_symbols_below(terms, point.size)
  claim sum_at(terms, point + later) == sum_at(terms, point)

  if terms.last() is some(last) {
    sums_ignore_later_symbols(terms[..terms.size - 1], point, later)
    products_ignore_later_symbols(last.symbols, point, later)
  }
}

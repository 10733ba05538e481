// The common slips, each as a small edit that would undo it. Nothing here knows which edit is
// right.
import /src/syntax/expr { Addend, Equation, Expr, Factor, sum_of, whole_number }

// They're tried in this order.
pub type SlipKind = sign | inversion | symbol | factor | term

// `slip` says what was wrong, and `mended` is what should have been written.
pub data Edit<T> { slip: Text, mended: T }

// What the cited lines have, and so what may have been lost or mixed up on the way from them.
pub data Vocabulary { leaves: List<Expr>, factors: List<Expr>, terms: List<Expr> }

// A term's factors, sorted by which side of the fraction bar they're on.
data Fraction { above: List<Expr> = [], below: List<Expr> = [] }

fn Fraction.flipped(self) -> Fraction { Fraction { above: @below, below: @above } }

fn Fraction.multiply(edit self, other: Fraction) {
  @above.extend(other.above)
  @below.extend(other.below)
}

fn Fraction.of(term: Expr) -> Fraction {
  if term == whole_number(1) { return Fraction {} }
  :product(factors) = term else return Fraction { above: [term] }
  var fraction = Fraction {}
  for factor in factors {
    part = Fraction.of(factor.expr)
    fraction.multiply(if factor.divides { part.flipped() } else { part })
  }

  fraction
}

fn product_of(factors: [Expr]) -> Expr {
  match factors {
    [] => whole_number(1)
    [only] => only
    else => :product(factors.map(expr => Factor { divides: false, expr }))
  }
}

fn Fraction.expr(self) -> Expr {
  if @below.is_empty() { return product_of(@above) }
  above: List<Expr> = if @above.is_empty() { [whole_number(1)] } else { @above }
  divisor = Factor { divides: true, expr: product_of(@below) }
  :product(above.map(expr => Factor { divides: false, expr }) + [divisor])
}

pub fn Vocabulary.of(cited: [Equation]) -> Vocabulary {
  nodes = cited.flat_map(equation => equation.nodes())
  sums = nodes.filter(node => node is :sum(_)) + cited.flat_map(each => [each.left, each.right])
  terms = sums.flat_map(sum => sum.addends().map(addend => addend.expr))
  factors = terms.map(term => Fraction.of(term)).flat_map(each => each.above + each.below)
  Vocabulary {
    leaves: Set.of(nodes.filter(node => node is :name(_) | :number(_))).keys(),
    factors: Set.of(factors + [whole_number(2)]).keys().filter(factor => factor != whole_number(0)),
    terms: Set.of(terms).keys(),
  }
}

fn without<T: Copy>(items: [T], at: Size) -> List<T> { copy items[..at] + items[at + 1..] }

// A number is written first.
fn including(factors: [Expr], factor: Expr) -> List<Expr> {
  if factor is :number(_) { [factor] + copy factors } else { copy factors + [factor] }
}

fn negated(addend: Addend) -> Addend { Addend { ..addend, is_negative: not addend.is_negative } }

fn sign_edits(addends: [Addend]) -> List<Edit<Expr>> {
  var edits = List<Edit<Expr>>()
  for at, addend in addends {
    var changed = copy addends
    changed[at] = negated(addend)
    edits.push(Edit { slip: "a flipped sign on {addend.expr.text()}", mended: sum_of(changed) })
  }

  if addends.size > 1 {
    opposite = addends.map(addend => negated(addend)).sorted_by(addend => addend.is_negative)
    edits.push(Edit { slip: "flipped signs in {sum_of(addends).text()}", mended: sum_of(opposite) })
  }

  edits
}

fn term_edits(addends: [Addend], vocabulary: Vocabulary) -> List<Edit<Expr>> {
  var edits = List<Edit<Expr>>()
  for at, addend in addends {
    slip = "an extra term {addend.expr.text()}"
    edits.push(Edit { slip, mended: sum_of(without(addends, at)) })
  }

  for expr in vocabulary.terms {
    for is_negative in [false, true] {
      mended = sum_of(copy addends + [Addend { is_negative, expr }])
      edits.push(Edit { slip: "a dropped term {expr.text()}", mended })
    }
  }

  edits
}

fn inversion_edits(term: Expr) -> List<Edit<Fraction>> {
  Fraction { above, below } = Fraction.of(term)
  var edits = List<Edit<Fraction>>()
  if not below.is_empty() {
    edits.push(Edit {
      slip: "{term.text()} is upside down",
      mended: Fraction { above: below, below: above },
    })
  }

  for at, factor in above {
    mended = Fraction { above: without(above, at), below: below + [factor] }
    edits.push(Edit { slip: "multiplying by {factor.text()} instead of dividing", mended })
  }

  for at, factor in below {
    mended = Fraction { above: above + [factor], below: without(below, at) }
    edits.push(Edit { slip: "dividing by {factor.text()} instead of multiplying", mended })
    for other_at, other in above {
      var swapped = Fraction { above, below }
      swap(edit swapped.above[other_at], edit swapped.below[at])
      edits.push(Edit {
        slip: "{other.text()} and {factor.text()} have changed places",
        mended: swapped,
      })
    }
  }

  edits
}

fn factor_edits(term: Expr, vocabulary: Vocabulary) -> List<Edit<Fraction>> {
  Fraction { above, below } = Fraction.of(term)
  var edits = List<Edit<Fraction>>()
  for at, factor in above {
    mended = Fraction { above: without(above, at), below }
    edits.push(Edit { slip: "an extra factor {factor.text()}", mended })
  }

  for at, factor in below {
    mended = Fraction { above, below: without(below, at) }
    edits.push(Edit { slip: "an extra divisor {factor.text()}", mended })
  }

  for factor in vocabulary.factors {
    edits.push(Edit {
      slip: "a dropped factor {factor.text()}",
      mended: Fraction { above: including(above, factor), below },
    })

    edits.push(Edit {
      slip: "a dropped divisor {factor.text()}",
      mended: Fraction { above, below: including(below, factor) },
    })
  }

  edits
}

// Edits each term of a sum in turn.
fn in_each_term(addends: [Addend], edits_of: fn(Expr) -> List<Edit<Fraction>>) -> List<Edit<Expr>> {
  var edits = List<Edit<Expr>>()
  for at, addend in addends {
    for each in edits_of(addend.expr) {
      var changed = copy addends
      changed[at].expr = each.mended.expr()
      edits.push(Edit { slip: each.slip, mended: sum_of(changed) })
    }
  }

  edits
}

// Puts another name for a name, or another number for a number.
fn symbol_edits(expr: Expr, vocabulary: Vocabulary) -> List<Edit<Expr>> {
  if expr is not :name(_) | :number(_) { return [] }
  others =
    vocabulary.leaves.filter(other => other != expr and (other is :name(_)) == (expr is :name(_)))
  others.map(other => Edit { slip: "{expr.text()} in place of {other.text()}", mended: other })
}

// A side, an argument or a part of a power stands alone, and is read as a sum even if it has only
// one term. A factor or a term is edited as part of its sum.
fn edits_of(
  expr: Expr,
  stands_alone: Bool,
  kind: SlipKind,
  vocabulary: Vocabulary,
) -> List<Edit<Expr>> {
  var edits: List<Edit<Expr>> = match kind {
    :symbol => symbol_edits(expr, vocabulary)
    _ if not stands_alone and expr is not :sum(_) => []
    :sign => sign_edits(expr.addends())
    :inversion => in_each_term(expr.addends(), term => inversion_edits(term))
    :factor => in_each_term(expr.addends(), term => factor_edits(term, vocabulary))
    :term => term_edits(expr.addends(), vocabulary)
  }

  for at, part in expr.parts() {
    for inner in edits_of(part, expr is :call(_, _) | :power(_, _), kind, vocabulary) {
      edits.push(Edit { slip: inner.slip, mended: expr.with_part(at, inner.mended) })
    }
  }

  edits
}

fn side_edits(side: Expr, kind: SlipKind, vocabulary: Vocabulary) -> List<Edit<Expr>> {
  edits_of(side, true, kind, vocabulary).sorted_by(each => each.mended.text().size)
}

// Returns the edits of one kind. The right side comes first, since the left is usually what the
// student was solving for, and on each side the tidiest result does.
pub fn edits(equation: Equation, kind: SlipKind, vocabulary: Vocabulary) -> List<Edit<Equation>> {
  rights = side_edits(equation.right, kind, vocabulary)
  lefts = side_edits(equation.left, kind, vocabulary)
  rights.map(each => Edit { slip: each.slip, mended: Equation { ..equation, right: each.mended } })
    + lefts.map(each => Edit {
      slip: each.slip,
      mended: Equation { ..equation, left: each.mended },
    })
}

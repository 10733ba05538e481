// Words a review for the student.
import printf
import ./review { Review }
import ./checking/step { Doubt }
import ./slips/advice { Advice }
import ./syntax/derivation { Assumption, Line }
import ./syntax/expr { Expr }

// Returns "a", "a and b" or "a, b and c".
fn listed(items: [Text]) -> Text {
  last = items.size - 1
  if last < 1 { items.join("") } else { "{items[..last].join(", ")} and {items[last]}" }
}

fn name_lines(positions: [Size], lines: [Line]) -> Text {
  labels = positions.sorted().map(at => "{lines[at].label}")
  "{if labels.size == 1 { "line" } else { "lines" }} {listed(labels)}"
}

// Assumptions that were recorded with the same reason share one mention of it.
fn using_text(uses: [Size], assumptions: [Assumption]) -> Text {
  if uses.is_empty() { return "" }

  groups = uses.map(at => assumptions[at]).chunks_by(each => each.reason).map(group => {
    facts = group.map(each => each.text()).join(", ")
    if group[0].reason is some(reason) {
      "{facts} ({printf.replace_control_chars(reason)})"
    } else {
      facts
    }
  })

  ", using {groups.join(", ")}"
}

fn nonzero_text(nonzeros: [Expr]) -> Text { nonzeros.map(expr => "{expr.text()} != 0").join(", ") }

fn doubt_text(doubt: Doubt, cited: Str) -> Text {
  match doubt {
    :does_not_follow => "it wasn't found to follow from {cited}"
    :divides_by_zero(divisor) => "it divides by {divisor.text()}, which is zero here"
    :impossible_given => "it's false in itself, or contradicts the assumptions"
    :too_costly =>
      "checking it ran out of time or memory: take smaller steps, or raise --time-limit"
  }
}

fn verdict_text(review: Review, at: Size) -> Text {
  lines = review.derivation.lines
  cited = name_lines(lines[at].cites, lines)
  finding = review.findings[at]

  if review.marks[at] is :inherits(origins) {
    caveat = if finding is :sound(_) { "" } else { ", and can't be checked until that's mended" }
    return "inherits the fault in {name_lines(origins, lines)}{caveat}"
  }

  match finding {
    :sound(uses) => {
      word = if review.marks[at] is :given { "given" } else { "valid" }
      "{word}{using_text(uses, review.derivation.assumptions)}"
    }
    :needs(nonzeros) => "NEEDS AN ASSUMPTION: {nonzero_text(nonzeros)}"
    :doubtful(doubt) => "UNPROVEN: {doubt_text(doubt, cited)}"
    :unusable_citations => "UNPROVEN: no values satisfy {cited} and the assumptions"
  }
}

fn advice_rows(advice: Advice) -> List<Text> {
  match advice {
    :slip(slip) => {
      proviso = if slip.needs.is_empty() { "" } else { ", assuming {nonzero_text(slip.needs)}" }
      ["likely slip: {slip.description}", "this would follow: {slip.mended.text()}{proviso}"]
    }
    :opaque(calls) => [
      "nothing is known about {listed(calls.map(call => call.text()))}",
      "if the step uses a rule about a function, write that rule as a given and cite it",
    ]
    :read_as_call(name) => ["{name}(...) is read as a function: to multiply, write {name}*(...)"]
    :unfinished => ["the search for an explanation ran out of time or memory"]
    :zero_by_givens(divisor) => [
      "but the givens make {divisor.text()} zero, so this step divides by zero",
    ]
  }
}

fn summary_text(review: Review) -> Text {
  lines = review.derivation.lines
  var blamed = List<Size>()
  for at, mark in review.marks {
    if mark.is_to_blame() { blamed.push(at) }
  }

  [first, ..] = blamed else return "Every step is valid."
  others = if blamed.size > 1 { " Also see {name_lines(blamed[1..], lines)}." } else { "" }
  "The first step that fails is line {lines[first].label}.{others}"
}

pub fn report(review: Review) -> Text {
  var text = ""
  for at, line in review.derivation.lines {
    label = "{line.label}. "
    text.add("{label}{line.equation.text()}\n")
    var rows: List<Text> = [verdict_text(review, at)]
    if review.advice[at] is some(advice) { rows.append(advice_rows(advice)) }
    for row in rows { text.add("{" ".repeat(label.size)}{row}\n") }
  }

  "{text}\n{summary_text(review)}\n"
}

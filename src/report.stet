// Words a review for the student.
import printf
import ./review { Review }
import ./checking/marks { Mark }
import ./checking/reading { Reading, Rounding }
import ./checking/step { Doubt }
import ./slips/advice { Advice }
import ./syntax/derivation { Assumption, Condition, Line, conditions_text }

// Returns "a", "a and b" or "a, b and c".
fn listed(items: [Text]) -> Text {
  last = items.size - 1
  if last < 1 { items.join("") } else { "{items[..last].join(", ")} and {items[last]}" }
}

fn name_lines(positions: [Size], lines: [Line]) -> Text {
  labels = Set.of(positions.sorted()).map(at => "{lines[at].label}")
  "{if labels.size == 1 { "line" } else { "lines" }} {listed(labels)}"
}

// Assumptions that were recorded with the same reason share one mention of it.
fn using_text(sources: [Size], assumptions: [Assumption]) -> Text {
  if sources.is_empty() { return "" }

  groups = sources.map(at => assumptions[at]).chunks_by(each => each.reason).map(group => {
    facts = group.map(each => each.text()).join(", ")
    if group[0].reason is some(reason) {
      "{facts} ({printf.replace_control_chars(reason)})"
    } else {
      facts
    }
  })

  ", using {groups.join(", ")}"
}

fn doubt_text(doubt: Doubt, cited: Str, lines: [Line]) -> Text {
  match doubt {
    :does_not_follow => "it wasn't found to follow from {cited}"
    :divides_by_zero(divisor) => "it divides by {divisor.text()}, which is zero here"
    :breaks_condition(at, condition) =>
      "line {lines[at].label} only holds where {conditions_text([condition])}"
    :impossible_given => "it's false in itself, or contradicts the assumptions"
    :too_costly =>
      "checking it ran out of time or memory: take smaller steps, or raise --time-limit"
  }
}

table mark_word(mark: Mark) -> Str {
  :given            => "given"
  :valid            => "valid"
  :rounded          => "rounded"
  :close            => "close"
  :needs_assumption => "NEEDS AN ASSUMPTION"
  :unproven         => "UNPROVEN"
  :inherits(_)      => "inherits"
}

fn exact_text(rounding: Rounding?) -> Text {
  some(Rounding { exact, accuracy, .. }) = rounding else return ""
  match accuracy {
    :rounded => " from {exact.text()}"
    :close => " to {exact.text()}, after earlier rounding"
  }
}

// Returns what follows the mark's word.
fn details_text(review: Review, at: Size) -> Text {
  lines = review.derivation.lines
  cited = name_lines(lines[at].cites.map(each => each.at), lines)
  Reading { judgment, rounding } = review.results[at].reading

  if review.marks[at] is :inherits(origins) {
    caveat = if judgment.finding.is_correct() {
      ""
    } else {
      ", and can't be checked until that's mended"
    }

    return " the fault in {name_lines(origins, lines)}{caveat}"
  }

  match judgment.finding {
    :sound(sources) => exact_text(rounding) + using_text(sources, review.derivation.assumptions)
    :needs(needs) => ": {conditions_text(needs)}"
    :doubtful(doubt) => ": {doubt_text(doubt, cited, lines)}"
    :unusable_citations => ": no values satisfy {cited} and the assumptions"
  }
}

fn verdict_text(review: Review, at: Size) -> Text {
  require at < review.marks.size
  claim match review.marks[at] {
    :given => result.starts_with("given")
    :valid => result.starts_with("valid")
    :rounded => review.results[at].reading.rounding is some(rounding)
      and result.starts_with("rounded from {rounding.exact.text()}")
    :close => review.results[at].reading.rounding is some(rounding)
      and result.starts_with("close to {rounding.exact.text()}, after earlier rounding")
    :needs_assumption => result.starts_with("NEEDS AN ASSUMPTION")
    :unproven => result.starts_with("UNPROVEN")
    :inherits(origins) =>
      result.starts_with("inherits the fault in {name_lines(origins, review.derivation.lines)}")
  }

  "{mark_word(review.marks[at])}{details_text(review, at)}"
}

fn advice_rows(advice: Advice, lines: [Line]) -> List<Text> {
  match advice {
    :rounded_early(cited) => ["likely slip: rounding too early, in {name_lines(cited, lines)}"]
    :one_value(name, at) => ["the {name} in line {lines[at].label} is one value, not every value"]
    :slip(slip) => {
      proviso = if slip.needs.is_empty() { "" } else { ", assuming {conditions_text(slip.needs)}" }
      ["likely slip: {slip.description}", "this would follow: {slip.mended.text()}{proviso}"]
    }
    :no_value(name, at) => {
      label = lines[at].label
      ["line {label} holds for all {name}: give it a value, as in {label}[{name} = 0]"]
    }
    :opaque(calls) => [
      "nothing is known about {listed(calls.map(call => call.text()))}",
      "if the step uses a rule about a function, write that rule as a given and cite it",
    ]
    :read_as_call(name) => ["{name}(...) is read as a function: to multiply, write {name}*(...)"]
    :unfinished => ["the search for an explanation ran out of time or memory"]
    :zero_by_givens(divisor) => [
      "but the givens make {divisor.text()} zero, so this step divides by zero",
    ]
  }
}

// Returns the assumptions that are offered for a line, or for its correction.
fn offers_for(review: Review, at: Size) -> List<Condition> {
  if review.results[at].finding() is :needs(needs) { return needs }
  if review.results[at].advice is some(:slip(slip)) { slip.needs } else { [] }
}

fn summary_text(review: Review) -> Text {
  claim (result == "Every step is valid.") == every mark in review.marks { mark is :given | :valid }
  claim result.starts_with("Every step is valid")
    == every mark in review.marks { mark.is_trusted() }
  claim if review.marks.find_where(mark => not mark.is_trusted()) is some(at) {
    result.starts_with("The first step that fails is line {review.derivation.lines[at].label}.")
  }

  lines = review.derivation.lines
  var blamed = List<Size>(), rounded = List<Size>()
  for at, mark in review.marks {
    // An inherited fault comes after its origin, so the first line that isn't trusted is to blame.
    invariant every done in 0..(blamed.first() else at) { review.marks[done].is_trusted() }
    invariant if blamed.first() is some(first) { first < at and review.marks[first].is_to_blame() }

    if mark.is_to_blame() { blamed.push(at) }
    if mark is :rounded | :close { rounded.push(at) }
  }

  if blamed.is_empty() and not rounded.is_empty() {
    return "Every step is valid, apart from rounding in {name_lines(rounded, lines)}."
  }

  [first, ..] = blamed else return "Every step is valid."
  others = if blamed.size > 1 { " Also see {name_lines(blamed[1..], lines)}." } else { "" }
  "The first step that fails is line {lines[first].label}.{others}"
}

// Returns a line of the derivation, with its verdict and any advice below it.
fn entry_text(review: Review, at: Size) -> Text {
  require at < review.marks.size
  spec written = review.derivation.lines[at]
  claim result.starts_with(
    "{written.label}. {written.text()}\n{indent(written)}{verdict_text(review, at)}\n"
  )

  line = review.derivation.lines[at]
  var text = "{line.label}. {line.text()}\n{indent(line)}{verdict_text(review, at)}\n"
  if review.results[at].advice is some(advice) {
    for row in advice_rows(advice, review.derivation.lines) { text.add("{indent(line)}{row}\n") }
  }

  own = offers_for(review, at).filter(offer => offer.has_own_names())
  if not own.is_empty() {
    text.add("{indent(line)}add to this line's conditions: {conditions_text(own)}\n")
  }

  text
}

fn indent(line: Line) -> Text { " ".repeat("{line.label}. ".size) }

pub fn report(review: Review) -> Text {
  claim result
    == range_list(0, review.marks.size).flat_map(at => entry_text(review, Size(at)).bytes)
      + "\n{summary_text(review)}\n"

  var text = ""
  for at in 0..review.marks.size { text.add(entry_text(review, at)) }
  "{text}\n{summary_text(review)}\n"
}

// Holds each thing that's said about a page of ordinary steps against the model.
import /src/model { Known, Statement, Value, World, value_of, worlds, worlds_where }
import /src/printed { report_on }
import /src/syntax/derivation { Unreadable }
import ./entries { Entry, entries_in, items_in, rows_in, statements }
import ./pages { Move, Page, PageLine, any_page, label_of }

fn lines_named(positions: [Size]) -> Text {
  labels = positions.map(at => "{label_of(at)}")
  if labels.size == 1 { return "line {labels[0]}" }
  "lines {labels[..labels.size - 1].join(", ")} and {labels[labels.size - 1]}"
}

// Returns the first blamed line on each path back through the citations.
fn faults_behind(page: Page, entries: [Entry], at: Size) -> List<Size> {
  faults = page.lines[at].cites.flat_map(cited => {
    if entries[cited].is_blamed() {
      List.filled(1, cited)
    } else {
      faults_behind(page, entries, cited)
    }
  })

  Set.of(faults).keys().sorted()
}

fn givens_behind(page: Page, at: Size) -> List<Text> {
  line = page.lines[at]
  if line.cites.is_empty() { return [line.equation()] }
  line.cites.flat_map(cited => givens_behind(page, cited))
}

pub fn cited_by(page: Page, at: Size) -> List<Text> {
  page.lines[at].cites.map(cited => page.lines[cited].equation())
}

// Wherever the cited lines and `assumed` are true, a given has a value, and another line is true.
fn expect_to_follow(page: Page, equation: Str, cited: List<Text>, assumed: List<Text>) {
  (statement, known) = (Statement(equation), Known.from(statements(page.assumed + cited)))
  for world in worlds_where(statements(assumed + cited)) {
    expect statement.order(world, known) is some(order) and (cited.is_empty() or order == 0)
  }
}

// A student who takes an offer, by writing this equation and assuming `needs`, has mended the step.
// What follows is `exact`, which only differs from the equation if that's a rounded answer.
fn expect_offer_to_work(page: Page, at: Size, equation: Str, exact: Str, needs: Str) {
  (cited, needed) = (cited_by(page, at), items_in(needs))
  expect_to_follow(page, exact, cited, page.assumed + needed)

  // An assumption is only true where it has a value, so one that lacked it would be a trap.
  known = Known.from(statements(page.assumed + cited))
  for world in worlds_where(statements(page.assumed + cited)) {
    unmet = statements(needed).first_where(each => not each.holds(world, known)) else continue
    expect unmet.order(world, known) == 0
  }

  (left, some(right)) = equation.cut('=') else panic("it's an equation")
  var mended = Page { assumed: page.assumed + needed, lines: copy page.lines[..=at] }
  mended.lines[at] = PageLine { left, right, cites: page.lines[at].cites }
  expect not entries_in(report_on(mended.text()))[at].is_blamed()
}

fn expect_true_doubt(page: Page, at: Size, doubt: Str) {
  line = page.lines[at]
  statement = Statement(line.equation())
  possible = worlds_where(statements(page.assumed + cited_by(page, at)))
  if doubt.strip_prefix("it divides by ") is some(rest) {
    // The divisor may be one that the step canceled, and so isn't written in the line.
    is_zero = Statement("{rest.trim_suffix(", which is zero here")} = 0")
    for world in possible.filter(each => not is_zero.holds(each)) {
      expect is_zero.order(world) is none and statement.order(world) is none
    }
  } else if doubt == "it's false in itself, or contradicts the assumptions" {
    expect line.cites.is_empty() and not possible.any(world => statement.holds(world))
  } else if doubt.starts_with("no values satisfy ") {
    expect possible.is_empty()
  } else {
    expect doubt == "it wasn't found to follow from {lines_named(line.cites)}" and not line.is_right
  }
}

// Returns the side whose value is rounded on the other, if there is one.
fn side_rounded_from(exact: Value, equation: Str) -> Text? {
  (left, some(right)) = equation.cut_text(" = ") else panic("it's an equation")
  if exact.rounds_to(right) { left } else if exact.rounds_to(left) { right } else { none }
}

// Returns the equation that a line is rounded from, if the cited lines give it one in some world.
fn unrounded(equation: Str, possible: [World]) -> Text? {
  world = try possible.first()
  (left, some(right)) = equation.cut_text(" = ") else panic("it's an equation")
  for (side, number) in [(left, right), (right, left)] {
    exact = Statement("{side} = 0").left.evaluate(world, Known {}) else continue
    if exact.rounds_to(number) { return "{side} = {exact.text()}" }
  }

  none
}

fn expect_true_rounding(page: Page, at: Size, equation: Str, details: Str) {
  (shown, using) = details.cut_text(", using ")
  exact = value_of(shown)
  side = side_rounded_from(exact, equation) else panic("{equation} isn't rounded from {shown}")
  (cited, used) = (cited_by(page, at), items_in(using else ""))
  expect not cited.is_empty() and used.all(each => page.assumed.has(each))
  expect_to_follow(page, "{side} = {shown}", cited, used)
  expect not worlds_where(statements(page.assumed + cited))
    .any(world => Statement(equation).holds(world))
}

fn expect_true_verdict(page: Page, entries: [Entry], at: Size) {
  (equation, verdict) = (page.lines[at].equation(), entries[at].verdict)
  (cited, faults) = (cited_by(page, at), faults_behind(page, entries, at))
  if verdict.strip_prefix("NEEDS AN ASSUMPTION: ") is some(needs) {
    expect not needs.is_empty()
    possible = worlds_where(statements(page.assumed + cited + items_in(needs)))
    exact = unrounded(entries[at].equation, possible) else equation
    expect_offer_to_work(page, at, equation, exact, needs)
  } else if verdict.strip_prefix("UNPROVEN: ") is some(doubt) {
    expect_true_doubt(page, at, doubt)
  } else if verdict.strip_prefix("rounded from ") is some(details) {
    expect faults.is_empty()
    expect_true_rounding(page, at, entries[at].equation, details)
  } else if faults.is_empty() {
    // The assumptions that are named have to be enough, without the others.
    (word, using) = verdict.cut_text(", using ")
    used = items_in(using else "")
    expect word == if cited.is_empty() { "given" } else { "valid" }
    expect used.all(each => page.assumed.has(each))
    expect_to_follow(page, equation, cited, used)
  } else if verdict == "inherits the fault in {lines_named(faults)}" {
    possible = worlds_where(statements(page.assumed + cited))
    exact = unrounded(entries[at].equation, possible) else equation
    expect_to_follow(page, exact, cited, page.assumed)
  } else {
    expect verdict
      == "inherits the fault in {lines_named(faults)}, and can't be checked until that's mended"
    expect worlds_where(statements(page.assumed + cited)).is_empty()
  }
}

fn expect_true_advice(page: Page, at: Size, row: Str) {
  if row.strip_prefix("this would follow: ") is some(offer) {
    (equation, needs) = offer.cut_text(", assuming ")
    expect_offer_to_work(page, at, equation, equation, needs else "")
  } else if row.strip_prefix("but the givens make ") is some(rest) {
    is_zero = Statement("{rest.cut_text(" zero, so").0} = 0")
    for world in worlds_where(statements(page.assumed + givens_behind(page, at))) {
      expect is_zero.order(world) is none | some(0)
    }
  }
}

// A page may only be refused if no values meet its assumptions.
fn printed_unless_refused(page: Page) -> Text? {
  report_on(page.text()) catch Unreadable(_) {
    expect worlds_where(statements(page.assumed)).is_empty()
    return none
  }
}

pub fn expect_true_report(page: Page) {
  text = printed_unless_refused(page) else return
  Console.print(text)  // This is only shown if the test fails.
  entries = entries_in(text)
  expect entries.size == page.lines.size

  var blamed = List<Size>(), rounded = List<Size>()
  for at, entry in entries {
    (written, shown) = (Statement(page.lines[at].equation()), Statement(entry.equation))
    expect written == shown or worlds().all(world => written.order(world) == shown.order(world))
    expect_true_verdict(page, entries, at)
    for row in entry.advice { expect_true_advice(page, at, row) }
    if entry.is_blamed() { blamed.push(at) }
    if entry.verdict.starts_with("rounded") { rounded.push(at) }
  }

  summary = match blamed {
    [] if rounded.is_empty() => "Every step is valid."
    [] => "Every step is valid, apart from rounding in {lines_named(rounded)}."
    [only] => "The first step that fails is {lines_named([only])}."
    else => "The first step that fails is {lines_named(blamed[..1])}. Also see {lines_named(blamed[1..])}."
  }

  expect text.ends_with("\n\n{summary}\n")
}

test "all that's said about one step is true" (seed: u32, move: Move) {
  set_time_limit(120s)
  expect_true_report(any_page(seed, [move]))
}

test "all that's said about a longer page is true" (
  seed: u32,
  first: Move,
  second: Move,
  third: Move,
) {
  set_time_limit(120s)
  expect_true_report(any_page(seed, [first, second, third]))
}

test "an exponent that's assumed positive needs no mention after using" {
  expect_true_report(Page { assumed: ["a > 0"], lines: [PageLine { left: "b", right: "c^a" }] })
  expect_true_report(any_page(4163232841, [:slip]))
}

test "any two assumptions get a true report, or are refused because no values meet them" {
  set_time_limit(120s)
  sides: List<Text> = ["a", "a*b", "0", "1", "-1", "b - b"]
  comparisons = sides.flat_map(left => sides.map(right => "{left} > {right}"))
    + sides.map(side => "{side} != 0")
  lines: List<PageLine> = [PageLine { left: "c", right: "1/a" }]
  for first in comparisons {
    for second in comparisons { expect_true_report(Page { assumed: [first, second], lines }) }
  }
}

// Without this, a program that doubted every line, or gave no advice, could pass the tests above.
test "the random pages reach each thing that a report can say" {
  set_time_limit(120s)
  var entries = List<Entry>()
  for seed in 0..150 {
    for move in [Move.divide, :cancel, :slip] {
      page = any_page(seed, [move, Move.all[seed % Move.all.size]])
      entries.append(entries_in(printed_unless_refused(page) else continue))
    }
  }

  rows = rows_in(entries)
  for (words, least) in [
    ("given, using", 20),
    ("valid, using", 20),
    ("NEEDS AN ASSUMPTION", 100),
    ("inherits", 100),
    ("can't be checked", 5),
    ("wasn't found to follow", 50),
    ("it divides by", 5),
    ("false in itself", 5),
    ("no values satisfy", 1),
    ("this would follow", 50),
    (", assuming", 5),
    ("but the givens make", 1),
  ] {
    expect rows.count(row => row.contains(words)) >= least
  }
}

// Checks random pages, reads the printed report as a student would, and holds each thing that it
// says against the model.
import random
import ./model { Known, Statement, Value, World, worlds, worlds_where }
import ./pages {
  GeneralLine, GeneralPage, Move, Page, PageLine, any_general_page, any_numeric_page, any_page,
  label_of,
}
import ./printed { report_on }
import ./syntax/derivation { Unreadable }

fn printed(page: Page) -> Text { report_on(page.text()) }

// What's printed about one line.
data Entry { equation: Text, verdict: Text = "", advice: List<Text> = [] }

fn Entry.is_trusted(self) -> Bool {
  ["given", "valid", "rounded", "close"].any(word => @verdict.starts_with(word))
}

fn Entry.is_blamed(self) -> Bool { not @is_trusted() and not @verdict.starts_with("inherits") }

fn entries_in(text: Str) -> List<Entry> {
  var entries = List<Entry>()
  for row in text.cut_text("\n\n").0.lines() {
    if row.strip_prefix("{label_of(entries.size)}. ") is some(equation) {
      entries.push(Entry { equation })
      continue
    }

    edit entry = entries[entries.size - 1]
    if entry.verdict.is_empty() {
      entry.verdict = row.trim()
    } else {
      entry.advice.push(row.trim())
    }
  }

  entries
}

// Splits a list at the commas that aren't inside a call.
fn items_in(list: Str) -> List<Text> {
  var items = List<Text>(), item = ""
  for piece in list.split(',') {
    item = if item.is_empty() { copy piece.trim() } else { "{item},{piece}" }
    if item.count("(") == item.count(")") { items.push(replace(edit item, "")) }
  }

  items.filter(each => not each.is_empty())
}

fn statements(texts: [Text]) -> List<Statement> { texts.map(text => Statement(text)) }

fn lines_named(positions: [Size]) -> Text {
  labels = positions.map(at => "{label_of(at)}")
  if labels.size == 1 { return "line {labels[0]}" }
  "lines {labels[..labels.size - 1].join(", ")} and {labels[labels.size - 1]}"
}

// Returns the first blamed line on each path back through the citations.
fn faults_behind(page: Page, entries: [Entry], at: Size) -> List<Size> {
  faults = page.lines[at].cites.flat_map(cited => {
    if entries[cited].is_blamed() {
      List.filled(1, cited)
    } else {
      faults_behind(page, entries, cited)
    }
  })

  Set.of(faults).keys().sorted()
}

fn givens_behind(page: Page, at: Size) -> List<Text> {
  line = page.lines[at]
  if line.cites.is_empty() { return [line.equation()] }
  line.cites.flat_map(cited => givens_behind(page, cited))
}

fn cited_by(page: Page, at: Size) -> List<Text> {
  page.lines[at].cites.map(cited => page.lines[cited].equation())
}

// Wherever the cited lines and `assumed` are true, a given has a value, and another line is true.
fn expect_to_follow(page: Page, equation: Str, cited: List<Text>, assumed: List<Text>) {
  (statement, known) = (Statement(equation), Known.from(statements(page.assumed + cited)))
  for world in worlds_where(statements(assumed + cited)) {
    expect statement.order(world, known) is some(order) and (cited.is_empty() or order == 0)
  }
}

// A student who takes an offer, by writing this equation and assuming `needs`, has mended the step.
// What follows is `exact`, which only differs from the equation if that's a rounded answer.
fn expect_offer_to_work(page: Page, at: Size, equation: Str, exact: Str, needs: Str) {
  (cited, needed) = (cited_by(page, at), items_in(needs))
  expect_to_follow(page, exact, cited, page.assumed + needed)

  // An assumption is only true where it has a value, so one that lacked it would be a trap.
  known = Known.from(statements(page.assumed + cited))
  for world in worlds_where(statements(page.assumed + cited)) {
    unmet = statements(needed).first_where(each => not each.holds(world, known)) else continue
    expect unmet.order(world, known) == 0
  }

  (left, some(right)) = equation.cut('=') else panic("it's an equation")
  var mended = Page { assumed: page.assumed + needed, lines: copy page.lines[..=at] }
  mended.lines[at] = PageLine { left, right, cites: page.lines[at].cites }
  expect not entries_in(printed(mended))[at].is_blamed()
}

fn expect_true_doubt(page: Page, at: Size, doubt: Str) {
  line = page.lines[at]
  statement = Statement(line.equation())
  possible = worlds_where(statements(page.assumed + cited_by(page, at)))
  if doubt.strip_prefix("it divides by ") is some(rest) {
    // The divisor may be one that the step canceled, and so isn't written in the line.
    is_zero = Statement("{rest.trim_suffix(", which is zero here")} = 0")
    for world in possible.filter(each => not is_zero.holds(each)) {
      expect is_zero.order(world) is none and statement.order(world) is none
    }
  } else if doubt == "it's false in itself, or contradicts the assumptions" {
    expect line.cites.is_empty() and not possible.any(world => statement.holds(world))
  } else if doubt.starts_with("no values satisfy ") {
    expect possible.is_empty()
  } else {
    expect doubt == "it wasn't found to follow from {lines_named(line.cites)}" and not line.is_right
  }
}

// Returns the side whose value is rounded on the other, if there is one.
fn side_rounded_from(exact: Value, equation: Str) -> Text? {
  (left, some(right)) = equation.cut_text(" = ") else panic("it's an equation")
  if exact.rounds_to(right) { left } else if exact.rounds_to(left) { right } else { none }
}

// Returns the equation that a line is rounded from, if the cited lines give it one in some world.
fn unrounded(equation: Str, possible: [World]) -> Text? {
  world = try possible.first()
  (left, some(right)) = equation.cut_text(" = ") else panic("it's an equation")
  for (side, number) in [(left, right), (right, left)] {
    exact = Statement("{side} = 0").left.evaluate(world, Known {}) else continue
    if exact.rounds_to(number) { return "{side} = {exact.text()}" }
  }

  none
}

fn expect_true_rounding(page: Page, at: Size, equation: Str, details: Str) {
  (shown, using) = details.cut_text(", using ")
  exact = value_of(shown)
  side = side_rounded_from(exact, equation) else panic("{equation} isn't rounded from {shown}")
  (cited, used) = (cited_by(page, at), items_in(using else ""))
  expect not cited.is_empty() and used.all(each => page.assumed.has(each))
  expect_to_follow(page, "{side} = {shown}", cited, used)
  expect not worlds_where(statements(page.assumed + cited))
    .any(world => Statement(equation).holds(world))
}

fn expect_true_verdict(page: Page, entries: [Entry], at: Size) {
  (equation, verdict) = (page.lines[at].equation(), entries[at].verdict)
  (cited, faults) = (cited_by(page, at), faults_behind(page, entries, at))
  if verdict.strip_prefix("NEEDS AN ASSUMPTION: ") is some(needs) {
    expect not needs.is_empty()
    possible = worlds_where(statements(page.assumed + cited + items_in(needs)))
    exact = unrounded(entries[at].equation, possible) else equation
    expect_offer_to_work(page, at, equation, exact, needs)
  } else if verdict.strip_prefix("UNPROVEN: ") is some(doubt) {
    expect_true_doubt(page, at, doubt)
  } else if verdict.strip_prefix("rounded from ") is some(details) {
    expect faults.is_empty()
    expect_true_rounding(page, at, entries[at].equation, details)
  } else if faults.is_empty() {
    // The assumptions that are named have to be enough, without the others.
    (word, using) = verdict.cut_text(", using ")
    used = items_in(using else "")
    expect word == if cited.is_empty() { "given" } else { "valid" }
    expect used.all(each => page.assumed.has(each))
    expect_to_follow(page, equation, cited, used)
  } else if verdict == "inherits the fault in {lines_named(faults)}" {
    possible = worlds_where(statements(page.assumed + cited))
    exact = unrounded(entries[at].equation, possible) else equation
    expect_to_follow(page, exact, cited, page.assumed)
  } else {
    expect verdict
      == "inherits the fault in {lines_named(faults)}, and can't be checked until that's mended"
    expect worlds_where(statements(page.assumed + cited)).is_empty()
  }
}

fn expect_true_advice(page: Page, at: Size, row: Str) {
  if row.strip_prefix("this would follow: ") is some(offer) {
    (equation, needs) = offer.cut_text(", assuming ")
    expect_offer_to_work(page, at, equation, equation, needs else "")
  } else if row.strip_prefix("but the givens make ") is some(rest) {
    is_zero = Statement("{rest.cut_text(" zero, so").0} = 0")
    for world in worlds_where(statements(page.assumed + givens_behind(page, at))) {
      expect is_zero.order(world) is none | some(0)
    }
  }
}

// A page may only be refused if no values meet its assumptions.
fn printed_unless_refused(page: Page) -> Text? {
  printed(page) catch Unreadable(_) {
    expect worlds_where(statements(page.assumed)).is_empty()
    return none
  }
}

fn expect_true_report(page: Page) {
  text = printed_unless_refused(page) else return
  Console.print(text)  // This is only shown if the test fails.
  entries = entries_in(text)
  expect entries.size == page.lines.size

  var blamed = List<Size>(), rounded = List<Size>()
  for at, entry in entries {
    (written, shown) = (Statement(page.lines[at].equation()), Statement(entry.equation))
    expect written == shown or worlds().all(world => written.order(world) == shown.order(world))
    expect_true_verdict(page, entries, at)
    for row in entry.advice { expect_true_advice(page, at, row) }
    if entry.is_blamed() { blamed.push(at) }
    if entry.verdict.starts_with("rounded") { rounded.push(at) }
  }

  summary = match blamed {
    [] if rounded.is_empty() => "Every step is valid."
    [] => "Every step is valid, apart from rounding in {lines_named(rounded)}."
    [only] => "The first step that fails is {lines_named([only])}."
    else => "The first step that fails is {lines_named(blamed[..1])}. Also see {lines_named(blamed[1..])}."
  }

  expect text.ends_with("\n\n{summary}\n")
}

test "all that's said about one step is true" (seed: u32, move: Move) {
  set_time_limit(120s)
  expect_true_report(any_page(seed, [move]))
}

test "all that's said about a longer page is true" (
  seed: u32,
  first: Move,
  second: Move,
  third: Move,
) {
  set_time_limit(120s)
  expect_true_report(any_page(seed, [first, second, third]))
}

test "an exponent that's assumed positive needs no mention after using" {
  expect_true_report(Page { assumed: ["a > 0"], lines: [PageLine { left: "b", right: "c^a" }] })
  expect_true_report(any_page(4163232841, [:slip]))
}

test "any two assumptions get a true report, or are refused because no values meet them" {
  set_time_limit(120s)
  sides: List<Text> = ["a", "a*b", "0", "1", "-1", "b - b"]
  comparisons = sides.flat_map(left => sides.map(right => "{left} > {right}"))
    + sides.map(side => "{side} != 0")
  lines: List<PageLine> = [PageLine { left: "c", right: "1/a" }]
  for first in comparisons {
    for second in comparisons { expect_true_report(Page { assumed: [first, second], lines }) }
  }
}

// Returns the first word of each verdict, or none if the page is refused.
fn marks_on(page: Page) -> List<Text>? {
  text = printed(page) catch Unreadable(_) { return none }
  entries_in(text).map(entry => copy entry.verdict.cut(' ').0.trim_suffix(","))
}

const comparable: List<Text> = [
  "a", "b", "c", "a", "b", "c", "0", "1", "-1", "a + 1", "a + b", "b + a", "a*c", "-b", "c - c",
  "a/b", "f(a)", "f(c)", "2^0.5",
]

test "a chain gets the same marks however it's split into rows and turned round" (seed: u32) {
  set_time_limit(120s)
  var rng = random.new(seed)
  sides = List.filled_by(3 + rng.below(3), _ => copy comparable[rng.below(comparable.size)])
  var rows = List<Text>(), lines = any_page(seed, [:divide]).lines
  for at in 1..sides.size {
    (larger, smaller) = (sides[at - 1], sides[at])
    rows.push(if rng.below(2) == 0 { "{larger} > {smaller}" } else { "{smaller} < {larger}" })
    for earlier in sides[..at] {
      lines.push(PageLine { left: earlier, right: smaller })
      lines.push(PageLine { left: "g(1)", right: "1/({earlier} - ({smaller}))" })
    }
  }

  // Two sides may differ by something that lacks some of their names, as a*c and c do by a - 1.
  for side in comparable { lines.push(PageLine { left: "a", right: side }) }

  rng.shuffle(edit rows)
  split = Page { assumed: rows, lines }
  expect marks_on(split) == marks_on(Page { assumed: [sides.join(" > ")], lines })
  expect marks_on(split) == marks_on(Page { assumed: [sides.reversed().join(" < ")], lines })
  expect_true_report(split)
}

// Without this, a program that doubted every line, or gave no advice, could pass the tests above.
test "the random pages reach each thing that a report can say" {
  set_time_limit(120s)
  var entries = List<Entry>()
  for seed in 0..150 {
    for move in [Move.divide, :cancel, :slip] {
      page = any_page(seed, [move, Move.all[seed % Move.all.size]])
      entries.append(entries_in(printed_unless_refused(page) else continue))
    }
  }

  rows = entries.flat_map(entry => [entry.verdict] + entry.advice)
  for (words, least) in [
    ("given, using", 20),
    ("valid, using", 20),
    ("NEEDS AN ASSUMPTION", 100),
    ("inherits", 100),
    ("can't be checked", 5),
    ("wasn't found to follow", 50),
    ("it divides by", 5),
    ("false in itself", 5),
    ("no values satisfy", 1),
    ("this would follow", 50),
    (", assuming", 5),
    ("but the givens make", 1),
  ] {
    expect rows.count(row => row.contains(words)) >= least
  }
}

// Ends a page in a number that's at or next to the model's rounding of the other side, and returns
// the verdict. It has to be accepted just if it's right and the exact value would be.
fn expect_true_answer(seed: Int) -> Text? {
  var page = any_numeric_page(seed), rng = random.new(seed + 1)
  last = page.lines.size - 1
  side = copy page.lines[last].left
  possible = worlds_where(statements(page.assumed + cited_by(page, last)))
  exact = try Statement("{side} = 0").left.evaluate(try possible.first(), none)
  page.lines[last].right = exact.text()
  if_exact = copy entries_in(printed(page))[last].verdict

  places = Size(1 + rng.below(4))
  units = exact.units(places).add_int([-1, 0, 0, 0, 1][rng.below(5)]).abs()
  is_negative = (exact.top.negative != exact.bottom.negative) != (rng.below(10) == 0)
  number = "{if is_negative { "-" } else { "" }}{units}e-{places}"
  is_exact = Statement("{number} = {page.lines[last].right}").holds(possible[0])
  page.lines[last].right = number
  if rng.below(2) == 0 {
    page.lines[last] = PageLine { ..page.lines[last], left: number, right: side }
  }

  expect_true_report(page)
  verdict = copy entries_in(printed(page))[last].verdict
  if if_exact.strip_prefix("valid") is some(using) and exact.rounds_to(number) and not is_exact {
    expect verdict.starts_with("rounded from ") and verdict.ends_with(using)
  } else {
    expect not verdict.starts_with("rounded")
  }

  if if_exact.starts_with("NEEDS") and exact.rounds_to(number) { expect verdict == if_exact }

  verdict
}

test "an answer is accepted just if it's the exact value, correctly rounded" (seed: u32) {
  set_time_limit(120s)
  _ = expect_true_answer(seed)
}

test "the random answers reach each thing that can be said of one" {
  set_time_limit(120s)
  verdicts = List.filled_by(400, seed => expect_true_answer(seed)).filter_map(each => each)
  for words in [
    "rounded from -",
    "rounded from 0.",
    "/",
    "valid",
    "NEEDS",
    "wasn't found to follow",
  ] {
    expect verdicts.count(verdict => verdict.contains(words)) >= 5
  }
}

fn value_of(numbers: Str) -> Value {
  Statement("{numbers} = 0").left.evaluate(worlds()[0], none) else panic("it has a value")
}

// A line that gives a name a `number`. The givens make that `exact`, and the number on the line
// that it cites makes it `carried`.
data Answer { name: Text, number: Text, exact: Value, carried: Value }

fn are_equal(numbers: Str, value: Value) -> Bool {
  value_of("{numbers} - {value.text()}").top.is_zero()
}

// Works out a, b from a, and c from b, each by a given and then an answer. That may be exact or
// rounded, and come from the exact value before it, or the written one, or a wrong one.
fn any_carried_page(seed: Int) -> (Page, List<Answer>) {
  formulas: List<Text> = ["2.5*#", "#/7", "#^2", "# - 33", "3*# - 100", "-0.3*# + 1/3", "100.4 - #"]
  var rng = random.new(seed), lines = List<PageLine>(), answers = List<Answer>()
  var last_exact = "{98 + rng.below(5)}/3", last_written = copy last_exact
  for name in ["a", "b", "c"] {
    formula = formulas[rng.below(formulas.size)]
    sources = [copy last_exact, copy last_written, copy last_written, "1.002*({last_written})"]
    workings = sources.map(source => formula.replace("#", "({source})"))
    working = workings[rng.below(if rng.below(3) == 0 { 4 } else { 3 })]
    number = if rng.below(3) == 0 {
      copy working
    } else {
      value_of(working).rounded_text(Size(rng.below(4)))
    }

    given = lines.size
    lines.push(PageLine {
      left: name,
      right: formula.replace("#", "({answers.last()?.name else last_exact})"),
    })

    cites: List<Size> = if given == 0 { [given] } else { [given - 1, given] }
    var line = PageLine { left: name, right: number, cites, is_right: false }
    if rng.below(3) == 0 { swap(edit line.left, edit line.right) }
    lines.push(line)
    answers.push(Answer {
      name,
      number,
      exact: value_of(workings[0]),
      carried: value_of(workings[1]),
    })

    last_exact = value_of(workings[0]).text()
    last_written = number
  }

  (Page { assumed: [], lines }, answers)
}

fn Answer.passes_for(self, value: Value) -> Bool {
  are_equal(@number, value) or value.rounds_to(@number)
}

fn Answer.is_within_a_percent(self) -> Bool {
  exact = "({@exact.text()})"
  not Statement("({@number} - {exact})^2 > (0.01*{exact})^2").holds(worlds()[0])
}

// Returns what's said of the answers, as far as the first that fails.
fn expect_true_carrying(seed: Int) -> List<Entry> {
  (page, answers) = any_carried_page(seed)
  entries = entries_in(printed(page)).filter(entry => entry.verdict != "given")
  for at, answer in answers {
    Entry { verdict, advice, .. } = entries[at]
    if are_equal(answer.number, answer.exact) {
      expect verdict == "valid"
    } else if answer.passes_for(answer.exact) {
      expect verdict.strip_prefix("rounded from ") is some(shown) and are_equal(shown, answer.exact)
    } else if answer.passes_for(answer.carried) and answer.is_within_a_percent() {
      shown = verdict.strip_prefix("close to ")?.strip_suffix(", after earlier rounding")
      expect shown is some(value) and are_equal(value, answer.exact)
    } else {
      expect verdict.starts_with("UNPROVEN: it wasn't found to follow")
      too_early = "likely slip: rounding too early, in line {label_of(2 * at - 1)}"
      expect (advice == [too_early]) == answer.passes_for(answer.carried)
      return entries[..=at]
    }
  }

  entries
}

test "whatever was rounded on the way, an answer is marked by the value that the givens make true" (
  seed: u32,
) {
  set_time_limit(120s)
  _ = expect_true_carrying(seed)
}

test "the random carried answers reach each thing that can be said of one" {
  set_time_limit(120s)
  entries = List.filled_by(300, seed => expect_true_carrying(seed)).flat_map(each => each)
  rows = entries.flat_map(entry => [entry.verdict] + entry.advice)
  for words in ["valid", "rounded from", "close to", "UNPROVEN", "rounding too early"] {
    expect rows.count(row => row.contains(words)) >= 5
  }
}

test "a rounding error is never a reason to divide or cancel, and never meets a condition" (
  seed: u32,
) {
  set_time_limit(120s)
  (page, answers) = any_carried_page(seed)
  (rule, step) = (label_of(page.lines.size), label_of(page.lines.size + 1))
  for at, answer in answers {
    zero = "({answer.name} - {answer.exact.text()})"
    attempts: List<(Text, Text, Text)> = [
      ("y = 1", "y/{zero} = 1/{zero}", ""),
      ("y*{zero} = 0", "y = 0", ""),
      ("y = 1 for all u", "y = 1", "[u = 1/{zero}]"),
      ("y = 1 for all u where u != 0", "y = 1", "[u = {zero}]"),
      ("y = 1 for all u where u > 0", "y = 1", "[u = {zero}^2]"),
    ]
    for (given, line, values) in attempts {
      rows =
        "{rule}. {given} given\n{step}. {line} by combining {label_of(2 * at + 1)}, {rule}{values}"
      entries = entries_in(report_on(page.text() + rows))
      expect not entries[entries.size - 1].is_trusted()
    }
  }
}

// Returns what's printed about the step, or none if the page is refused.
fn step_entry(page: GeneralPage) -> Entry? {
  text = report_on(page.text()) catch Unreadable(_) { return none }
  Console.print("{page.text()}{text}")  // This is only shown if the test fails.
  entries_in(text)[2]
}

// Values for the page's names and the step's, and whether each use may be made there.
data Case { own: World, is_allowed: Bool }

// Returns the cases in which the assumptions, the step's conditions and the ordinary given are
// true, and so is the rule for each use that it allows. Nothing is written out: the rule is
// evaluated with its names set to the values.
fn cases_of(page: GeneralPage, assumed: List<Text>) -> List<Case> {
  (rule, limits) = (Statement(page.rule.equation), statements(page.rule.conditions))
  conditions = statements(page.step.conditions)
  uses = page.step.uses.map(values => values.map(value => Statement("{value} = 0").left))
  var cases = List<Case>()
  for world in worlds_where(statements(assumed + [page.fact else "0 = 0"])) {
    for own in world.choices(page.step.names) {
      if not conditions.all(each => each.holds(own)) { continue }
      var is_allowed = true, is_granted = true
      for values in uses {
        numbers = values.filter_map(value => value.evaluate(own, Known {}))
        var there = copy world
        for at, number in numbers { there = there.setting(page.rule.names[at], number) }
        if numbers.size < values.size or not limits.all(each => each.holds(there, Known {})) {
          is_allowed = false
        } else if not rule.holds(there) or values.any(value => value.evaluate(own, none) is none) {
          is_granted = false
        }
      }

      if is_granted { cases.push(Case { own, is_allowed }) }
    }
  }

  cases
}

fn expect_general_step_to_follow(page: GeneralPage, assumed: List<Text>) {
  step = Statement(page.step.equation)
  for case in cases_of(page, assumed) { expect case.is_allowed and step.holds(case.own, Known {}) }
}

// Adds each offer where the report says to. The step then has to pass, and to follow.
fn expect_general_offer_to_work(take page: GeneralPage, entry: Entry, needs: Str) {
  own = items_in(entry.advice.last()?.strip_prefix("add to this line's conditions: ") else "")
  page.step.conditions.extend(own)
  page.assumed.extend(items_in(needs).filter(each => not own.has(each)))
  expect step_entry(page) is some(mended) and not mended.is_blamed()
  expect_general_step_to_follow(page, page.assumed)
}

fn expect_true_general_report(page: GeneralPage) {
  entry = step_entry(page) else return
  if entry.verdict.starts_with("valid") {
    expect_general_step_to_follow(page, items_in(entry.verdict.cut_text(", using ").1 else ""))
  } else if entry.verdict.strip_prefix("NEEDS AN ASSUMPTION: ") is some(needs) {
    expect_general_offer_to_work(page, entry, needs)
  } else if entry.verdict.contains("wasn't found to follow") {
    expect not page.is_right
  } else if entry.is_blamed() or entry.verdict.contains("can't be checked") {
    step = Statement(page.step.equation)
    for case in cases_of(page, page.assumed) {
      expect not case.is_allowed or step.order(case.own) is none
    }
  } else {
    expect_general_step_to_follow(page, page.assumed)
  }

  for row in entry.advice {
    (equation, needs) =
      (row.strip_prefix("this would follow: ") else continue).cut_text(", assuming ")
    var mended = copy page
    mended.step.equation = equation
    expect_general_offer_to_work(mended, entry, needs else "")
  }
}

test "all that's said about a step from a general line is true" (seed: u32) {
  set_time_limit(120s)
  expect_true_general_report(any_general_page(seed))
}

test "the random general pages reach each thing that can be said of a use" {
  set_time_limit(120s)
  entries = List.filled_by(600, seed => step_entry(any_general_page(seed))).filter_map(each => each)
  rows = entries.flat_map(entry => [entry.verdict] + entry.advice)
  for words in [
    "valid, using",
    "inherits",
    "NEEDS AN ASSUMPTION",
    "only holds where",
    "it divides by",
    "is one value",
    "this would follow",
    "add to this line's conditions",
  ] {
    expect rows.count(row => row.contains(words)) >= 5
  }
}

test "a chain settles the condition on each of its gaps, however it's split and turned" (
  seed: u32,
) {
  set_time_limit(120s)
  var rng = random.new(seed)
  sides = List.filled_by(3 + rng.below(2), _ => copy comparable[rng.below(comparable.size)])
  var rows = List<Text>()
  for at in 1..sides.size {
    (larger, smaller) = (sides[at - 1], sides[at])
    rows.push(if rng.below(2) == 0 { "{larger} > {smaller}" } else { "{smaller} < {larger}" })
  }

  rng.shuffle(edit rows)
  if worlds_where(statements(rows)).is_empty() { return }
  rule = GeneralLine { equation: "g(a) = a", names: ["a"], conditions: ["a > 0"] }
  for first, left in sides {
    for second, right in sides {
      gap = "{left} - ({right})"
      step = GeneralLine { equation: "g({gap}) = {gap}", uses: [[gap]] }
      for assumed in [rows, [sides.join(" > ")]] {
        page = GeneralPage { assumed: assumed + ["b != 0"], rule, fact: none, step, is_right: true }
        verdict = (step_entry(page) else panic("some values meet the chain")).verdict
        if first < second {
          expect verdict.starts_with("valid")
        } else {
          expect verdict == "UNPROVEN: line {label_of(0)} only holds where a > 0"
        }
      }
    }
  }
}

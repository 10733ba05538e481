// Random pages, as a student might write them.
import random { Rng }
import /src/model { Value, value_of }

pub data PageLine { left: Text, right: Text, cites: List<Size> = [], is_right: Bool = true }
pub data Page { assumed: List<Text>, lines: List<PageLine> }

// Labels run backward, so that one can't pass for a position.
pub fn label_of(at: Int) -> Int { 90 - at }

pub fn PageLine.equation(self) -> Text { "{@left} = {@right}" }

pub fn Page.text(self) -> Text {
  var text = @assumed.map(each => "assume {each}\n").join("")
  for at, line in @lines {
    method = match line.cites.map(cited => label_of(cited)) {
      [] => "given"
      [only] => "by rearranging {only}"
      [first, second] if at % 2 == 0 => "by substituting {second} into {first}"
      labels => "by combining {labels.map(label => "{label}").join(", ")}"
    }

    text.add("{label_of(at)}. {line.equation()} {method}\n")
  }

  text
}

fn pick(edit rng: Rng, choices: [Str]) -> Text { choices[rng.below(choices.size)] }

fn any_expr(edit rng: Rng, depth: Int) -> Text {
  if depth == 0 or rng.below(3) == 0 {
    if rng.below(4) > 0 { return pick(edit rng, ["a", "b", "c"]) }
    return pick(edit rng, ["1", "2", "1", "2", "0.5", "1.50", "20e-1"])
  }

  left = any_expr(edit rng, depth - 1)
  match rng.below(16) {
    0 | 1 => "{pick(edit rng, ["f", "g"])}({left})"
    2 => "{pick(edit rng, ["f", "g"])}({left}, {any_expr(edit rng, depth - 1)})"
    3 | 4 => "({left}^{pick(edit rng, ["0", "2", "-1", "-2", "0.5", "-0.5", "(-1/2)"])})"
    5 => "({left}^{pick(edit rng, ["a", "b", "-a", "(a - 1)"])})"
    else => {
      operator = pick(edit rng, [" + ", " - ", "*", "*", "/"])
      "({left}{operator}{any_expr(edit rng, depth - 1)})"
    }
  }
}

// The last three aren't always right.
pub type Move =
  | add
  | multiply
  | divide
  | square
  | apply
  | combine
  | substitute
  | compare
  | divide_by_either
  | raise
  | cancel
  | cancel_zero
  | slip

// Adds a line that's derived from the one at `from`, after any other line that the move needs.
fn Page.extend(edit self, edit rng: Rng, from: Size, move: Move, depth: Int) {
  (l, r) = ("({@lines[from].left})", "({@lines[from].right})")
  (x, y) = (any_expr(edit rng, depth), any_expr(edit rng, 1))
  var cites: List<Size> = [from]
  if move is :combine | :substitute {
    cites.push(@lines.size)
    @lines.push(PageLine { left: if move is :combine { x } else { "a" }, right: y })
  } else if move is :compare {
    cites.push(@lines.size)
    @lines.push(PageLine { left: l, right: "{r} + {y}" })
  } else if move is :divide_by_either {
    cites.push(@lines.size)
    @lines.push(PageLine { left: "{x}*{y}", right: "0" })
  } else if move is :raise {
    cites.push(@lines.size)
    @lines.push(PageLine { left: "b", right: pick(edit rng, ["1", "2", "1/2", "-1"]) })
  } else if move is :cancel_zero {
    cites = [@lines.size]
    @lines.push(PageLine { left: "({l} - {r})*{x}", right: "({l} - {r})*{y}", cites: [from] })
  } else if move is :cancel {
    cites = [@lines.size]
    @lines.push(PageLine {
      left: "{l}*{x}",
      right: "{r}*{x}",
      cites: if rng.below(2) == 0 { [from] } else { [] },
    })
  }

  (left, right) = match move {
    :add => ("{l} + {x}", "{x} + {r}")
    :multiply => ("{l}*{x}", "{x}*{r}")
    :divide => ("{l}/{x}", "{r}{pick(edit rng, ["/{x}", "*{x}^-1"])}")
    :square => ("{l}^2", "{r}^2")
    :apply => if rng.below(2) == 0 { ("f({l})", "f({r})") } else { ("g({y}, {l})", "g({y}, {r})") }
    :combine => ("{l}*{x} - {y}", "{r}*{y} - {x}")
    :substitute => (l.replace("a", y), r)
    :compare => (y, "0")
    :divide_by_either => ("{l}/{x}/{y}", "{r}/{y}/{x}")
    :raise => {
      power = "{y}^{pick(edit rng, ["-a", "c", "(c/a)", "-b", "(b - 1)"])}"
      ("{l} + {power}", "{power} + {r}")
    }
    :cancel => (l, r)
    :cancel_zero => (x, y)
    :slip => ("{l}*{y}", "{r}{pick(edit rng, [" + ", " - ", "/", "*-"])}{y}")
  }

  @lines.push(PageLine { left, right, cites, is_right: move is not :cancel | :cancel_zero | :slip })
}

// Each is written as the report prints it.
const assumable: List<Text> = [
  "a > 0", "b > 0", "c != 0", "a > b", "c < 0", "a + c != 0", "f(b) != 0", "a/c > 0",
  "0.5 < b", "g(a, c) != 0", "c^a != 0",
]

// Returns some assumptions and a given, and then a step for each move, from any line above it.
pub fn any_page(seed: Int, moves: [Move]) -> Page {
  var rng = random.new(seed)
  assumed = assumable.filter(_ => rng.below(4) == 0)

  // A longer page has smaller expressions, since each step builds on the last.
  depth = if moves.size == 1 { 2 } else { 1 }
  given = PageLine { left: any_expr(edit rng, depth), right: any_expr(edit rng, depth) }
  var page = Page { assumed, lines: [given] }
  for move in moves {
    from = if rng.below(2) == 0 { page.lines.size - 1 } else { rng.below(page.lines.size) }
    page.extend(edit rng, from, move, depth)
  }

  page
}

// Returns givens that fix some of the names, and a step that has one side yet to be worked out.
pub fn any_numeric_page(seed: Int) -> Page {
  var rng = random.new(seed)
  var assumed = assumable.filter(_ => rng.below(12) == 0)
  if rng.below(4) > 0 { assumed.push("a != 0") }
  var lines = List<PageLine>(), cites = List<Size>()
  for name in ["a", "b", "c"] {
    if name != "a" and rng.below(5) == 0 { continue }
    factor = if name == "a" { "2" } else { pick(edit rng, ["1", "3", "a", "f(3)"]) }
    value = pick(edit rng, ["2", "1", "0.5", "-1"])
    cites.push(lines.size)
    lines.push(PageLine { left: "{factor}*{name}", right: "{factor}*{value}" })
  }

  depth = 1 + rng.below(2)
  side = "{any_expr(edit rng, depth)}/{pick(edit rng, ["3", "7", "8", "16", "0.23", "-0.32"])}"
  lines.push(PageLine { left: side, right: "", cites, is_right: false })
  Page { assumed, lines }
}

// A line that gives a name a `number`. The givens make that `exact`, and the number on the line
// that it cites makes it `carried`.
pub data CarriedAnswer { name: Text, number: Text, exact: Value, carried: Value }

// Works out a, b from a, and c from b, each by a given and then an answer. That may be exact or
// rounded, and come from the exact value before it, or the written one, or a wrong one.
pub fn any_carried_page(seed: Int) -> (Page, List<CarriedAnswer>) {
  formulas: List<Text> = ["2.5*#", "#/7", "#^2", "# - 33", "3*# - 100", "-0.3*# + 1/3", "100.4 - #"]
  var rng = random.new(seed), lines = List<PageLine>(), answers = List<CarriedAnswer>()
  var last_exact = "{98 + rng.below(5)}/3", last_written = copy last_exact
  for name in ["a", "b", "c"] {
    formula = formulas[rng.below(formulas.size)]
    sources = [copy last_exact, copy last_written, copy last_written, "1.002*({last_written})"]
    workings = sources.map(source => formula.replace("#", "({source})"))
    working = workings[rng.below(if rng.below(3) == 0 { 4 } else { 3 })]
    number = if rng.below(3) == 0 {
      copy working
    } else {
      value_of(working).rounded_text(Size(rng.below(4)))
    }

    given = lines.size
    lines.push(PageLine {
      left: name,
      right: formula.replace("#", "({answers.last()?.name else last_exact})"),
    })

    cites: List<Size> = if given == 0 { [given] } else { [given - 1, given] }
    var line = PageLine { left: name, right: number, cites, is_right: false }
    if rng.below(3) == 0 { swap(edit line.left, edit line.right) }
    lines.push(line)
    answers.push(CarriedAnswer {
      name,
      number,
      exact: value_of(workings[0]),
      carried: value_of(workings[1]),
    })

    last_exact = value_of(workings[0]).text()
    last_written = number
  }

  (Page { assumed: [], lines }, answers)
}

// A line's own names and conditions, and the values that each of its uses gives the rule's names.
pub data GeneralLine {
  equation: Text,
  names: List<Text> = [],
  conditions: List<Text> = [],
  uses: List<List<Text>> = [],
}

// A general rule, perhaps an ordinary given, and a step that cites them.
pub data GeneralPage {
  assumed: List<Text>,
  rule: GeneralLine,
  fact: Text?,
  step: GeneralLine,
  is_right: Bool,
}

fn GeneralLine.text(self) -> Text {
  names = if @names.is_empty() { "" } else { " for all {@names.join(", ")}" }
  conditions = if @conditions.is_empty() { "" } else { " where {@conditions.join(", ")}" }
  "{@equation}{names}{conditions}"
}

pub fn GeneralPage.text(self) -> Text {
  var cites = List<Text>()
  for values in @step.uses {
    var written = List<Text>()
    for at, name in @rule.names {
      if values[at] != name { written.push("{name} = {values[at]}") }
    }

    cites.push("{label_of(0)}{if written.is_empty() { "" } else { "[{written.join(", ")}]" }}")
  }

  if @fact is not none { cites.push("{label_of(1)}") }
  method = if cites.size == 1 { "rearranging" } else { "combining" }
  @assumed.map(each => "assume {each}\n").join("")
    + "{label_of(0)}. {@rule.text()} given\n{label_of(1)}. {@fact else "0 = 0"} given\n"
    + "{label_of(2)}. {@step.text()} by {method} {cites.join(", ")}\n"
}

fn with_values(text: Str, names: [Text], values: [Text]) -> Text {
  text.char_list()
    .map(char => {
      if names.find("{char}") is some(at) { "({values[at]})" } else { "{char}" }
    })
    .join("")
}

fn any_conditions(edit rng: Rng) -> List<Text> {
  List.filled_by(rng.below(3), _ => {
    "{pick(edit rng, ["a", "a", "b", "b", "c", "a - b", "a*c", "a/b", "f(a)"])} {pick(edit rng, [">", "!="])} 0"
  })
}

fn any_value(edit rng: Rng) -> Text {
  if rng.below(2) == 0 { return any_expr(edit rng, 1) }
  pick(edit rng, ["a", "b", "c", "0", "-1", "-c", "1/c", "0/b", "a - b"])
}

pub fn any_general_page(seed: Int) -> GeneralPage {
  var rng = random.new(seed)
  assumed = assumable.filter(_ => rng.below(4) == 0)
  names = pick(edit rng, ["a", "b", "a b"]).words().map(name => copy name)
  (l, r) = (any_expr(edit rng, 1), any_expr(edit rng, 1))
  rule = GeneralLine { equation: "{l} = {r}", names, conditions: any_conditions(edit rng) }

  var step = GeneralLine { equation: "" }, sides = List<(Text, Text)>()
  for _ in 0..=rng.below(2) {
    values = names.map(_ => any_value(edit rng))
    sides.push((with_values(l, names, values), with_values(r, names, values)))
    if not step.uses.any(each => each[0] == values[0]) {
      step.uses.push(values)
    } else {
      _ = sides.pop()
    }
  }

  (left, right) = (sides.map(each => each.0).join(" + "), sides.map(each => each.1).join(" + "))
  (x, is_slip) = (any_expr(edit rng, 0), rng.below(4) == 0)
  operator = pick(edit rng, [" + ", "*", "/"])
  step.equation = "({left}){operator}{x} = {if is_slip { "-" } else { "" }}({right}){operator}{x}"
  if rng.below(2) == 0 {
    step.names = [pick(edit rng, ["a", "b"])]
    step.conditions = any_conditions(edit rng)
  }

  fact: Text? = if rng.below(2) == 0 {
    none
  } else {
    "{any_expr(edit rng, 0)} = {any_value(edit rng)}"
  }

  // A name that's the step's own isn't the one in a cited line, though the step reads as if it
  // were.
  mixes_names = step.names.any(name => not names.has(name) or fact?.contains(name) == true)
  GeneralPage { assumed, rule, fact, step, is_right: not is_slip and not mixes_names }
}

pub const comparable: List<Text> = [
  "a", "b", "c", "a", "b", "c", "0", "1", "-1", "a + 1", "a + b", "b + a", "a*c", "-b", "c - c",
  "a/b", "f(a)", "f(c)", "2^0.5",
]

// Returns the sides of a chain, from the largest to the smallest.
pub fn any_sides(edit rng: Rng, most: Int) -> List<Text> {
  List.filled_by(3 + rng.below(most - 2), _ => copy comparable[rng.below(comparable.size)])
}

// Splits a chain into its links, in any order, and with each either way round.
pub fn any_links(edit rng: Rng, sides: [Text]) -> List<Text> {
  var links = List<Text>()
  for at in 1..sides.size {
    (larger, smaller) = (sides[at - 1], sides[at])
    links.push(if rng.below(2) == 0 { "{larger} > {smaller}" } else { "{smaller} < {larger}" })
  }

  rng.shuffle(edit links)
  links
}

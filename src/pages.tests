// Random pages, as a student might write them.
import random { Rng }

pub data PageLine { left: Text, right: Text, cites: List<Size> = [], is_right: Bool = true }
pub data Page { assumed: List<Text>, lines: List<PageLine> }

// Labels run backward, so that one can't pass for a position.
pub fn label_of(at: Int) -> Int { 90 - at }

pub fn PageLine.equation(self) -> Text { "{@left} = {@right}" }

pub fn Page.text(self) -> Text {
  var text = @assumed.map(each => "assume {each}\n").join("")
  for at, line in @lines {
    method = match line.cites.map(cited => label_of(cited)) {
      [] => "given"
      [only] => "by rearranging {only}"
      [first, second] if at % 2 == 0 => "by substituting {second} into {first}"
      labels => "by combining {labels.map(label => "{label}").join(", ")}"
    }

    text.add("{label_of(at)}. {line.equation()} {method}\n")
  }

  text
}

fn pick(edit rng: Rng, choices: [Str]) -> Text { choices[rng.below(choices.size)] }

fn any_expr(edit rng: Rng, depth: Int) -> Text {
  if depth == 0 or rng.below(3) == 0 {
    if rng.below(4) > 0 { return pick(edit rng, ["a", "b", "c"]) }
    return pick(edit rng, ["1", "2", "1", "2", "0.5", "1.50", "20e-1"])
  }

  left = any_expr(edit rng, depth - 1)
  match rng.below(16) {
    0 | 1 => "{pick(edit rng, ["f", "g"])}({left})"
    2 => "{pick(edit rng, ["f", "g"])}({left}, {any_expr(edit rng, depth - 1)})"
    3 | 4 => "({left}^{pick(edit rng, ["0", "2", "-1", "-2", "0.5", "-0.5", "(-1/2)"])})"
    5 => "({left}^{pick(edit rng, ["a", "b", "-a", "(a - 1)"])})"
    else => {
      operator = pick(edit rng, [" + ", " - ", "*", "*", "/"])
      "({left}{operator}{any_expr(edit rng, depth - 1)})"
    }
  }
}

// The last three aren't always right.
pub type Move =
  | add
  | multiply
  | divide
  | square
  | apply
  | combine
  | substitute
  | compare
  | divide_by_either
  | raise
  | cancel
  | cancel_zero
  | slip

// Adds a line that's derived from the one at `from`, after any other line that the move needs.
fn Page.extend(edit self, edit rng: Rng, from: Size, move: Move, depth: Int) {
  (l, r) = ("({@lines[from].left})", "({@lines[from].right})")
  (x, y) = (any_expr(edit rng, depth), any_expr(edit rng, 1))
  var cites: List<Size> = [from]
  if move is :combine | :substitute {
    cites.push(@lines.size)
    @lines.push(PageLine { left: if move is :combine { x } else { "a" }, right: y })
  } else if move is :compare {
    cites.push(@lines.size)
    @lines.push(PageLine { left: l, right: "{r} + {y}" })
  } else if move is :divide_by_either {
    cites.push(@lines.size)
    @lines.push(PageLine { left: "{x}*{y}", right: "0" })
  } else if move is :raise {
    cites.push(@lines.size)
    @lines.push(PageLine { left: "b", right: pick(edit rng, ["1", "2", "1/2", "-1"]) })
  } else if move is :cancel_zero {
    cites = [@lines.size]
    @lines.push(PageLine { left: "({l} - {r})*{x}", right: "({l} - {r})*{y}", cites: [from] })
  } else if move is :cancel {
    cites = [@lines.size]
    @lines.push(PageLine {
      left: "{l}*{x}",
      right: "{r}*{x}",
      cites: if rng.below(2) == 0 { [from] } else { [] },
    })
  }

  (left, right) = match move {
    :add => ("{l} + {x}", "{x} + {r}")
    :multiply => ("{l}*{x}", "{x}*{r}")
    :divide => ("{l}/{x}", "{r}{pick(edit rng, ["/{x}", "*{x}^-1"])}")
    :square => ("{l}^2", "{r}^2")
    :apply => if rng.below(2) == 0 { ("f({l})", "f({r})") } else { ("g({y}, {l})", "g({y}, {r})") }
    :combine => ("{l}*{x} - {y}", "{r}*{y} - {x}")
    :substitute => (l.replace("a", y), r)
    :compare => (y, "0")
    :divide_by_either => ("{l}/{x}/{y}", "{r}/{y}/{x}")
    :raise => {
      power = "{y}^{pick(edit rng, ["-a", "c", "(c/a)", "-b", "(b - 1)"])}"
      ("{l} + {power}", "{power} + {r}")
    }
    :cancel => (l, r)
    :cancel_zero => (x, y)
    :slip => ("{l}*{y}", "{r}{pick(edit rng, [" + ", " - ", "/", "*-"])}{y}")
  }

  @lines.push(PageLine { left, right, cites, is_right: move is not :cancel | :cancel_zero | :slip })
}

// Each is written as the report prints it.
const assumable: List<Text> = [
  "a > 0", "b > 0", "c != 0", "a > b", "c < 0", "a + c != 0", "f(b) != 0", "a/c > 0",
  "0.5 < b", "g(a, c) != 0", "c^a != 0",
]

// Returns some assumptions and a given, and then a step for each move, from any line above it.
pub fn any_page(seed: Int, moves: [Move]) -> Page {
  var rng = random.new(seed)
  assumed = assumable.filter(_ => rng.below(4) == 0)

  // A longer page has smaller expressions, since each step builds on the last.
  depth = if moves.size == 1 { 2 } else { 1 }
  given = PageLine { left: any_expr(edit rng, depth), right: any_expr(edit rng, depth) }
  var page = Page { assumed, lines: [given] }
  for move in moves {
    from = if rng.below(2) == 0 { page.lines.size - 1 } else { rng.below(page.lines.size) }
    page.extend(edit rng, from, move, depth)
  }

  page
}

import random { Rng }
import ./judged { judged }

test "a cited line can be the reason" {
  expect judged("R != 0", "R = a + b; q*R = dT; q = dT/(a + b)") == "sound R != 0"
  expect judged("", "x*y = 1; y = 1/x") == "sound"
}

test "every assumption that a step rests on is named, however far back it's used" {
  expect judged("r != 0", "n = -1; y = r^n; z = s^-1; y*r = 1") == "sound r != 0"
  expect judged("a*b > 0, a > 0, c > 0", "y = 1/(a + c)") == "sound a > 0, c > 0"
  expect judged("a, b > 0, c > a + 2*b", "y = 1/c") == "sound a > 0, b > 0, c > a + 2*b"
}

test "a long chain is a reason for whichever of its differences a step comes to need" {
  set_time_limit(120s)
  chain = List.filled_by(12, at => "T{at} > T{at + 1}").join(", ")
  total = "w = {List.filled_by(13, at => "T{at}").join(" + ")}"
  using = "sound T3 > T4, T4 > T5"
  expect judged(chain, "{total}; d = T3 - T5; d/d = 1") == using
  expect judged(chain, "{total}; d = T3 - T5; d*x = d*y; x = y") == using
  expect judged(chain, "{total}; T3^2 = T5^2; T3 = -T5") == using
  expect judged(chain, "{total}; d = T3; d = T5; x = y") == "unusable"
  expect judged("{chain}, T12, h, k > 0", "{total}; (h + k)*(T3 - T5) = 0; x = y") == "unusable"
  expect judged(chain, "{total}; d = T3 + T5; d/d = 1") == "needs d"
}

// A positive `value`, and the `lines` by which it's also `hidden`. `needed` gives it its sign, and
// the `spare` names only have to differ from zero. # keeps the names of one term from another's.
data Disguise { value: Text, hidden: Text, lines: Text, needed: Text, spare: List<Text> }

const disguises: List<Disguise> = [
  Disguise { value: "p#", hidden: "1 - a#", lines: "p# = 1 - a#", needed: "p# > 0", spare: ["a#"] },
  Disguise { value: "p#", hidden: "p#", lines: "a# = 1 - p#", needed: "p# > 0", spare: ["a#"] },
  Disguise {
    value: "-n#",
    hidden: "2 - a#",
    lines: "a# = 2 + n#",
    needed: "n# < 0",
    spare: ["a#"],
  },
  Disguise {
    value: "p#",
    hidden: "1/a# - 1",
    lines: "p# = (1 - a#)/a#",
    needed: "p# > 0",
    spare: ["a#"],
  },
  Disguise {
    value: "p#",
    hidden: "1 - a#^2",
    lines: "a#^2 + p# = 1",
    needed: "p# > 0",
    spare: ["a#"],
  },
  Disguise {
    value: "p#",
    hidden: "a# - b#",
    lines: "p# = a# - b#",
    needed: "p# > 0",
    spare: ["a#", "b#"],
  },
  Disguise {
    value: "p#",
    hidden: "1 - a#",
    lines: "p# = 1 - b#; b# = a#",
    needed: "p# > 0",
    spare: ["a#", "b#"],
  },
  Disguise {
    value: "p#",
    hidden: "(1 - a#)/(a#*b#)",
    lines: "p#*a#*b# = 1 - a#",
    needed: "p# > 0",
    spare: ["a#", "b#"],
  },
]

// Returns assumptions and cited lines in any order, and a positive sum with and without disguise.
fn any_disguised_sum(edit rng: Rng) -> (List<Text>, List<Text>, Text, Text) {
  var assumed: List<Text> = ["k > 0"], lines = List<Text>()
  var plain = List<Text>(), hidden = List<Text>()
  for at in 0..2 + rng.below(2) {
    disguise = disguises[rng.below(disguises.size)]
    weight = ["1", "3", "k"][rng.below(3)]
    plain.push("{weight}*({disguise.value})".replace("#", "{at}"))
    hidden.push("{weight}*({disguise.hidden})".replace("#", "{at}"))
    for line in disguise.lines.split(';') { lines.push(line.replace("#", "{at}")) }
    spare = disguise.spare.map(name => "{name} {if rng.below(4) == 0 { "!=" } else { ">" }} 0")
    for each in spare + [disguise.needed] { assumed.push(each.replace("#", "{at}")) }
  }

  last = ["0", "1", "k"][rng.below(3)]
  (assumed, lines, "({plain.join(" + ")} + {last})", "({hidden.join(" + ")} + {last})")
}

test "a positive sum is a reason in any disguise, whatever else is assumed and in any order" (
  seed: u32,
) {
  set_time_limit(120s)
  var rng = random.new(seed)
  var (assumed, cited, plain, hidden) = any_disguised_sum(edit rng)
  steps: List<(Text, Text)> = [
    ("q*{plain} = d", "q = d/{hidden}"),
    ("q = d", "q/{hidden} = d/{hidden}"),
    ("q*{hidden} = d*{hidden}", "q = d"),
    ("q*{hidden} = d*{plain}", "f(q) = f(d)"),
  ]
  (from, line) = steps[rng.below(steps.size)]
  cited.push(from)
  rng.shuffle(edit assumed)
  rng.shuffle(edit cited)
  step = "{cited.join("; ")}; {line}"
  Console.print("{assumed.join(", ")}: {step}")  // This is only shown if the test fails.
  expect judged(assumed.join(", "), step).starts_with("sound")

  // With a negative term, the sum may be zero.
  if from == "q = d" {
    expect judged(assumed.join(", "), step.replace(hidden, "({hidden} - 1.5)")).starts_with("needs")
  }
}

test "a cited sum is a reason even if it has every symbol of another cited line" {
  lines = "p = 1 - a; r = 1 - b; q*(p/a + 1 + r/b) = d; q = d/(1/a + 1/b - 1)"
  expect judged("a, b, p, r > 0", lines) == "sound a > 0, b > 0, p > 0, r > 0"
}

test "nothing is accepted from lines that make a disguised positive sum zero" {
  (assumed, lines, sum) = ("a, b, p, r > 0", "p = 1/a - 1; r = 1/b - 1", "(1/a + 1/b - 1)")
  expect judged(assumed, "{lines}; {sum} = 0; y = 7/{sum}") == "a*b - a - b is zero"
  expect judged(assumed, "{lines}; {sum}*(a - 1) = 0; y = 7") == "doesn't follow"
}

import random { Rng }
import /src/model { Statement, worlds_where }
import /src/syntax/derivation { Unreadable }
import /src/syntax/derivation_parser { parse_derivation }
import /src/syntax/written { equation_of }

// Judges the last of some equations against the others.
fn judged(assumed: Str, equations: Str) -> Text {
  assumptions =
    parse_derivation(if assumed.is_empty() { "" } else { "assume {assumed}" }).assumptions
  var cited = equations.split(';').map(text => equation_of(text))
  last = cited.pop() else panic("there's an equation")
  match judge(Reasons(assumptions), cited, last).finding {
    :sound(sources) => "sound {sources.map(at => assumptions[at].text()).join(", ")}".trim()
    :needs(needs) => "needs {needs.map(each => each.expr.text()).sorted().join(", ")}"
    :doubtful(:divides_by_zero(divisor)) => "{divisor.text()} is zero"
    :doubtful(:does_not_follow) => "doesn't follow"
    :doubtful(:impossible_given) => "impossible"
    :doubtful(:breaks_condition(_, _)) => "breaks a condition"
    :doubtful(:too_costly) => "too costly"
    :unusable_citations => "unusable"
  }
}

test "a rearrangement needs a reason for each new divisor" {
  step = "q*L = k*A*dT; dT = q*L/(k*A)"
  expect judged("k, A, q > 0", step) == "sound k > 0, A > 0"
  expect judged("k*A != 0", step) == "sound k*A != 0"
  expect judged("k > 0", step) == "needs A"
  expect judged("", step) == "needs A, k"
}

test "a given needs its reasons too, even for a divisor that cancels" {
  expect judged("", "y = x/x") == "needs x"
  expect judged("T1 > T2", "R = q/(T2 - T1)") == "sound T1 > T2"
  expect judged("a/b != 0", "y = 1/b") == "needs b"
}

test "a sum isn't zero if its terms are positive" {
  given = "U = 1/(1/h + L/k)"
  expect judged("h, L, k > 0", given) == "sound h > 0, L > 0, k > 0"
  expect judged("h, L, k != 0", given) == "needs h*L + k"
  expect judged("r2 > r1, 0 < r1", "y = 1/(r1 + r2)") == "sound r2 > r1, 0 < r1"
  expect judged("r2 > -1, r1 > 0", "y = 1/(r1 + r2)") == "needs r1 + r2"
  expect judged("a, b < 0, c > 0", "y = 1/(a + c)") == "needs a + c"
  expect judged("a/b > 0, c > 0", "y = 1/(a + c)") == "needs a + c"
}

test "whatever is above a positive number is positive, however that's written" {
  bound = each("10^3", "2 - 1", "(-2)^2/3")
  expect judged("Re > {bound}", "f = 64/Re") == "sound Re > {bound}"
  expect judged("Re > {bound}, Re < 0", "f = 1") fails Unreadable { .. }
  expect judged("Re < {bound}", "f = 64/Re") == "needs Re"
  expect judged("Re > {each("1 - 2", "-10^3", "2^0.5")}", "f = 64/Re") == "needs Re"
}

test "a cited line can be the reason" {
  expect judged("R != 0", "R = a + b; q*R = dT; q = dT/(a + b)") == "sound R != 0"
  expect judged("", "x*y = 1; y = 1/x") == "sound"
}

test "lines are substituted and combined" {
  expect judged("", "a = b + c; y = a^2; y = b^2 + 2*b*c + c^2") == "sound"
  expect judged("", "q*L1 = k1*(T1 - T2); q*L2 = k2*(T2 - T3); q*(L1*k2 + L2*k1) = k1*k2*(T1 - T3)")
    == "sound"
  expect judged("", "m^2 = h/k; y = m^4; y = h^2/k^2") == "sound"
}

test "agreeing at many values isn't enough" {
  roots = "x*(x^2 - 1)*(x^2 - 4)*(x^2 - 9)*(2*x - 1)"
  expect judged("", "y = x; y = x + {roots}") == "doesn't follow"
  expect judged("", "y = x; y = x + 1e-300") == "doesn't follow"
}

test "no assumption can excuse a division by zero" {
  expect judged("", "y = 1/(x - x)") == "x - x is zero"
  expect judged("", "a = b; 1 = (a - b)/(a - b)") == "a - b is zero"
  expect judged("", "a = b; y = 1/c + 1/(a - b)") == "a - b is zero"
}

test "nothing is accepted from lines that can't be true" {
  expect judged("k > 0", "k = 0") == "impossible"
  expect judged("", "x = 1; x = 2; y = 3") == "unusable"
  expect judged("", "x = 1/0; y = 3") == "unusable"
}

test "an assumption that's false in itself is refused" {
  expect judged(each("x != x", "1 > 2", "x + 1 < x", "1/0 != x"), "x = y") fails Unreadable { .. }
}

test "a canceled factor needs a reason, though it's no longer written" {
  expect judged("", "a*x = a*y; x = y") == "needs a"
  expect judged("a != 0", "a*x = a*y; x = y") == "sound a != 0"
  expect judged("", "x^2 = x; x = 1") == "needs x"
  expect judged("", "x^2 = y^2; x = y") == "needs x + y"
  expect judged("", "(a + b)*(a - b) = b*(a - b); a + b = b") == "needs a - b"
  expect judged("h != 0", "h*A*(T - S)*x = h*A*(T - S); x = 1") == "needs A, T - S"
}

test "a factor may be canceled between two lines" {
  lines = "q = h*A*(T1 - T2); q = k*A*(T2 - T3)/L; h*(T1 - T2) = k*(T2 - T3)/L"
  expect judged("", lines) == "needs A"
  expect judged("", "dT = q*R; dT = q*(a + b); R = a + b") == "needs q"
}

test "a factor may be canceled from a product that's zero" {
  expect judged("", "h*A*(T - S) = 0; h*(T - S) = 0") == "needs A"
  expect judged("", "q = h*A*(T - S); q = 0; h*(T - S) = 0") == "needs A"
}

test "canceling needs just the factor, whatever the shape of what's left" {
  sides: List<Text> = ["x", "x - y", "h*(x - y)", "(h + k)*(x - y)", "(x^2 - y)/L", "h*(f(x) + 1)"]
  (left, right) = (sides[each(0..sides.size)], each("0", "z", "z*(x - y)"))
  factor = each("a", "a - b", "g(a)")
  (larger_left, larger_right) = ("({factor})*({left})", "({factor})*({right})")
  for cited in ["{larger_left} = {larger_right}", "q = {larger_left}; q = {larger_right}"] {
    expect judged("", "{cited}; {left} = {right}") == "needs {factor}"
    expect judged("h, k > 0", "{cited}; {right} = {left}") == "needs {factor}"
  }
}

test "no assumption is offered for a step that's simply wrong" {
  expect judged("", "a*x = b; a*x = -b") == "doesn't follow"
  expect judged("", "q = a*d; q = b*d; q = -a*d") == "doesn't follow"
  expect judged("", "q*L = k*(T1 - T2); q*M = h*(T2 - T3); q*(L*h - M*k) = k*h*(T1 - T3)")
    == "doesn't follow"
}

test "no assumption is offered for a sign that's flipped inside parentheses" {
  expect judged("k > 0", "T1 - T2 = q*L/k; T1 - T2 = q*R; T2 = (k*T1 + q*L)/k") == "doesn't follow"
}

test "a flipped sign isn't excused, however its line is arranged" {
  (left, right) = [("T1 - T2", "-q*a"), ("T2", "T1 + q*a"), ("T1 + q*b", "T2")][each(0..3)]
  forms: List<Text> = ["#", "k*(#)", "(#)/k", "-(#)", "c + 2*(#)"]
  form = forms[each(0..forms.size)].replace("#", forms[each(0..forms.size)])
  for (one, other) in [(copy left, copy right), ("{left} - ({right})", "0")] {
    line = "{form.replace("#", one)} = {form.replace("#", other)}"
    expect judged("k > 0", "T1 - T2 = q*a; T1 - T2 = q*b; {line}") == "doesn't follow"
  }
}

test "a substitution reaches inside functions" {
  expect judged("", "m = a*b; y = exp(-m*x); y = exp(-a*b*x)") == "sound"
  expect judged("", "x = L; y = f(g(x), 2)^n; y = f(g(L), 2)^n") == "sound"
  expect judged("", "a = b; ln(a) = ln(b)") == "sound"
  expect judged("", "k*m = h; y = exp(m); y = exp(h/k)") == "needs k"
  expect judged("r > 0, ln(s/r) != 0", "s = 2*r; q*ln(s/r) = d; q = d/ln(2)")
    == "sound r > 0, ln(s/r) != 0"
}

test "nothing else is believed about functions" {
  expect judged("", "ln(a) = ln(b); a = b") == "doesn't follow"
  expect judged("", "a = -b; cosh(a) = cosh(b)") == "doesn't follow"
  expect judged("", "a = b; f(a) = g(b)") == "doesn't follow"
  expect judged("", "a = b; f(a, c) = f(b, d)") == "doesn't follow"
  expect judged("r2 > r1 > 0", "q = d/ln(r2/r1)") == "needs ln(r2/r1)"
}

// If 0/0 were taken to equal both 1 and 2, so would f(1) and f(2), and b = 0 would seem impossible.
test "an argument with no value can't help to justify its own divisor" {
  expect judged("f(1) != f(2)", "a = 0; b = 0; y = f(a/b)") == "b is zero"
}

test "no assumption is offered that a function's values contradict" {
  expect judged("f(m) != f(1)", "k*m = k; y = 1/k") == "k is zero"
}

test "a whole number can be substituted for an exponent" {
  expect judged("", "n = 2; A = c*r^n; A = c*r^2") == "sound"
  expect judged("", "n = 1; A = r^n + r^(n - 1); A = r + 1") == "sound"
  expect judged("", "n = -1; y = r^n; y = r^-1") == "needs r"
  expect judged("", "n = 3; A = r^n; A = r^2") == "doesn't follow"
  expect judged("", "n = -1; n = 2; y = 0^n; y = r^-1") == "unusable"
}

test "an exponent can be substituted though its value is never written as one" {
  expect judged("", "n = 2; y = 3^n; y = 9") == "sound"
  expect judged("r > 0", "n = 2; T = C*r^(1 - n); T = C/r") == "sound r > 0"
  expect judged("r > 0", "n = 2; q = C*r^(-n); q = C/r^2") == "sound r > 0"
  expect judged("", "n = 2; 3^n = 10; x^2 = 5") == "unusable"
}

test "a whole exponent is used, however it's arrived at and however the power is written" {
  value = each(-5..6)
  (fact, exponent) = [
    ("n = {value}", "n"),
    ("n = {1 - value}", "1 - n"),
    ("2*n = {value}", "2*n"),
    ("m = 3; n + m = {value}", "n + 3"),
    ("m*n = {value}", "n*m"),
    ("m = {value}*L", "m/L"),
  ][each(0..6)]
  operator = if value < 0 { "/" } else { "*" }
  for power in ["{operator}r".repeat(value.abs()), "{operator}r^{value.abs()}"] {
    lines = "{fact}; y = c*r^({exponent}); y = c{power}"
    expect judged("r, L > 0", lines).starts_with("sound")
    expect judged("r, L > 0", "{lines}*r") == "doesn't follow"
  }
}

test "a large exponent is expanded only if the step writes it" {
  expect judged("", "n = 9999; y = (a + b + c)^n; 2*y = 2*(a + b + c)^n") == "sound"
  expect judged("r > 0", "n = 40; y = r^(-n); y = 1/r^40") == "sound r > 0"
  expect judged("", "n = 32; y = 2^n; y = 4294967296") == "sound"
}

test "a power that a step leaves alone is cheap, however long its base" {
  base = List.filled_by(each(2, 3, 5, 8, 16), at => "a{at}").join(" + ")
  for value in [4, 8, 16, 30] {
    expect judged("", "n = {value}; y = ({base})^n; n*y = {value}*({base})^n") == "sound"
  }
}

test "one line can rule out the roots of another" {
  expect judged("", "c^4 = 4; a^2 = c^4 - 4; a = 0") == "sound"
  expect judged("", "x^3 = z^3; (a - b)^2 = x^3 - z^3; a = b") == "sound"
  expect judged("", "(0.5/a)^2 = (c^-2/a)^2; (0.5/a)^2 = (c^-2/a)^2 + c; c = 0") == "unusable"
}

// The claims cover fractions, so only this test stands up for the irrational numbers.
test "a line that no whole number satisfies is still possible" {
  line = each("2*x = 1", "x^2 = 2", "x^3 = x + 1")
  expect judged("x > 0", line) == "sound"
  expect judged("x > 0", "{line}; x = 1") == "doesn't follow"
}

test "every assumption that a step rests on is named, however far back it's used" {
  expect judged("r != 0", "n = -1; y = r^n; z = s^-1; y*r = 1") == "sound r != 0"
  expect judged("a*b > 0, a > 0, c > 0", "y = 1/(a + c)") == "sound a > 0, c > 0"
  expect judged("a, b > 0, c > a + 2*b", "y = 1/c") == "sound a > 0, b > 0, c > a + 2*b"
}

test "an assumption that some values meet isn't refused" {
  expect judged(each("-1/x > 0", "x - 1 != x", "x^2 < x"), "y = z") == "sound"
}

// Each gives `a` a sign, and all of them give `b` one.
const ways_to_sign: List<Text> = [
  "b > 0, a > 0",
  "b > 0, a < 0",
  "b < 0, 0 < a",
  "b < 0, 0 > a",
  "b > 1, a < -1",
  "b < -1/2, a > 1",
  "a > b, b > 0",
  "a < b, b < 0",
  "b > 0, a < -b",
  "b < 0, a > -b",
  "b < 0, a < b/2 - 1",
  "b < 0, a > b*b",
  "b < 1 - 2, a < -10^(-3)",
  "b > 2 - 1, 10^(-3) < a",
]

test "a sum of signed symbols can be divided by just if the model gives its terms one sign" {
  assumed = ways_to_sign[each(0..ways_to_sign.size)]
  world = worlds_where(assumed.split(',').map(text => Statement(text)))[0]
  for first in ["a", "-a", "a^2", "-a^3*b"].map(text => copy text) {
    for second in ["3", "-2", "b^2 + 1", "-b^3"].map(text => copy text) {
      sum = "{first} + ({second})"
      agree = Statement("({first})*({second}) > 0").holds(world)
      expect judged(assumed, "y = 1/({sum})").starts_with(if agree { "sound" } else { "needs" })
      expect judged(assumed, "{sum} = 0") == if agree { "impossible" } else { "sound" }
    }
  }
}

test "of two roots, the one with the right sign follows, and the other isn't excused" {
  assumed = ways_to_sign[each(0..ways_to_sign.size)]
  world = worlds_where(assumed.split(',').map(text => Statement(text)))[0]
  root = each("2*b", "-2*b", "2", "-2", "2*b^2", "-3/b")
  is_right = Statement("a*({root}) > 0").holds(world)
  for cited in ["a^2 = ({root})^2", "y = a^2; y = ({root})^2", "y = a; y^2 = ({root})^2"] {
    found = judged(assumed, "{cited}; a = {root}")
    expect found.starts_with(if is_right { "sound" } else { "doesn't follow" })
  }
}

test "assumptions that give something both signs are refused, in either order" {
  assumed = ways_to_sign[each(0..ways_to_sign.size)]
  world = worlds_where(assumed.split(',').map(text => Statement(text)))[0]
  extra = "{each("a", "-a", "a*b", "-2/b")} {each(">", "<")} 0"
  page = each("{assumed}, {extra}", "{extra}, {assumed}")
  if Statement(extra).holds(world) {
    expect judged(page, "y = z") == "sound"
  } else {
    expect judged(page, "y = z") fails Unreadable { .. }
  }
}

test "a long chain is a reason for whichever of its differences a step comes to need" {
  set_time_limit(120s)
  chain = List.filled_by(12, at => "T{at} > T{at + 1}").join(", ")
  total = "w = {List.filled_by(13, at => "T{at}").join(" + ")}"
  using = "sound T3 > T4, T4 > T5"
  expect judged(chain, "{total}; d = T3 - T5; d/d = 1") == using
  expect judged(chain, "{total}; d = T3 - T5; d*x = d*y; x = y") == using
  expect judged(chain, "{total}; T3^2 = T5^2; T3 = -T5") == using
  expect judged(chain, "{total}; d = T3; d = T5; x = y") == "unusable"
  expect judged("{chain}, T12, h, k > 0", "{total}; (h + k)*(T3 - T5) = 0; x = y") == "unusable"
  expect judged(chain, "{total}; d = T3 + T5; d/d = 1") == "needs d"
}

// Assumptions and cited lines, and an exponent that they make negative.
const negative_exponents: List<(Text, Text, Text)> = [
  ("n > 0", "", "-n"),
  ("n < 0", "", "n - 1"),
  ("n < m, m < -1", "", "-m*n"),
  ("m > 0, n < 0", "", "m/(n - m^2)"),
  ("f(n) > 0", "", "-f(n)/2"),
  ("m != 0", "n = 1; ", "-n"),
  ("m != 0", "2*n = 1; ", "n - 1"),
  ("m != 0", "n = 9999; ", "-n"),
  ("m != 0", "m*n = 3*m; ", "1 - n"),
  ("m != 0", "m = n; f(m) = -1; ", "f(n)"),
  ("n > 0", "n^2 = 4; ", "1 - n"),
]

test "a negative exponent is marked as -2 is, however it's known and wherever the power is" {
  set_time_limit(120s)
  (assumed, cited, exponent) = negative_exponents[each(0..negative_exponents.size)]
  bases: List<Text> = ["x", "r", "0", "x - x", "3", "x*(r - z)/w", "r + 1", "u - v"]
  places: List<Text> = ["#", "0*#", "g(#)/c", "1/c + 2^(#)"]
  for base in bases {
    for place in places {
      // The exponent is kept beside the -2, since it may have divisors of its own.
      line = "{cited}u = v; u + {place} = v + {place}"
      expect judged("{assumed}, r > 0", line.replace("#", "({base})^({exponent})"))
        == judged("{assumed}, r > 0", line.replace("#", "({base})^(-2 + 0*({exponent}))"))
    }
  }
}

test "an exponent whose sign isn't known asks for no reason" {
  expect judged("n > 0", "y = x^({each("n", "1 - n", "-n*z", "-z^2")})") == "sound"
  expect judged("n > 1", "y = x^(1 - n)") == "sound"
  expect judged("", "{each("n = 0", "n = -1", "n^2 = 1")}; x^(-n) = x^(-n)") == "sound"
}

test "a cited power that the signs make a division is a reason, as a cited fraction is" {
  expect judged("n > 0", "y = x^(-n); y/x = x^(-n)/x") == "sound"
  expect judged("n > 0", "y = 0^(-n); 2*y = 2*0^(-n)") == "unusable"
  expect judged("n > 0", "x = 0; y = x^(-n); y = 0^(-n)") == "unusable"
}

test "a base is asked for if another missing assumption would make its exponent negative" {
  expect judged("", "k*n = k; x^(-n)/k = x^(-n)/k") == "needs k, x"
  expect judged("", "k*n = k; n + x^(-n) = 1 + x^(-n)") == "needs k, x"
}

// Says what some assumptions make of y's sign.
fn sign_of_y(assumed: Str) -> Text {
  ["z = 1/y", "y = 1", "y = -1"]
      .map(line => copy judged(assumed, line).cut(' ').0)
      .join(", ") catch Unreadable(_) {
    "refused"
  }
}

test "a whole power in a comparison counts as the product or quotient that it stands for" {
  set_time_limit(120s)
  (exponent, count) = [
    ("0", 0),
    ("1", 1),
    ("2", 2),
    ("3.0", 3),
    ("-1", -1),
    ("(1 - 3)", -2),
    ("(-6/2)", -3),
  ][each(0..7)]
  bases: List<Text> = ["p", "n", "u", "10", "-2", "p - n", "p + n", "n/p", "n^3", "f(p)"]
  places: List<Text> = [
    "y > #", "y < #", "y > 2*#*p", "y < n/#", "# + p < y", "y < -#", "# < 0", "# > 0",
  ]
  for base in bases {
    product = "(1{"{if count < 0 { "/" } else { "*" }}({base})".repeat(count.abs())})"
    for place in places {
      assumed = "p, f(p) > 0, n < 0, {place}"
      expect sign_of_y(assumed.replace("#", "({base})^{exponent}"))
        == sign_of_y(assumed.replace("#", product))
    }
  }
}

test "a power that isn't whole has no sign" {
  expect judged("r, n > 0, y > r^{each("0.5", "n", "(-1/2)")}", "z = 1/y") == "needs y"
}

test "a number with a power in it needs no assumption for its sign" {
  bound = each("10^3", "2*10^3")
  expect judged("10 > x, 2 > x, x > 0, y > {bound}", "z = 1/y") == "sound y > {bound}"
}

// A positive `value`, and the `lines` by which it's also `hidden`. `needed` gives it its sign, and
// the `spare` names only have to differ from zero. # keeps the names of one term from another's.
data Disguise { value: Text, hidden: Text, lines: Text, needed: Text, spare: List<Text> }

const disguises: List<Disguise> = [
  Disguise { value: "p#", hidden: "1 - a#", lines: "p# = 1 - a#", needed: "p# > 0", spare: ["a#"] },
  Disguise { value: "p#", hidden: "p#", lines: "a# = 1 - p#", needed: "p# > 0", spare: ["a#"] },
  Disguise {
    value: "-n#",
    hidden: "2 - a#",
    lines: "a# = 2 + n#",
    needed: "n# < 0",
    spare: ["a#"],
  },
  Disguise {
    value: "p#",
    hidden: "1/a# - 1",
    lines: "p# = (1 - a#)/a#",
    needed: "p# > 0",
    spare: ["a#"],
  },
  Disguise {
    value: "p#",
    hidden: "1 - a#^2",
    lines: "a#^2 + p# = 1",
    needed: "p# > 0",
    spare: ["a#"],
  },
  Disguise {
    value: "p#",
    hidden: "a# - b#",
    lines: "p# = a# - b#",
    needed: "p# > 0",
    spare: ["a#", "b#"],
  },
  Disguise {
    value: "p#",
    hidden: "1 - a#",
    lines: "p# = 1 - b#; b# = a#",
    needed: "p# > 0",
    spare: ["a#", "b#"],
  },
  Disguise {
    value: "p#",
    hidden: "(1 - a#)/(a#*b#)",
    lines: "p#*a#*b# = 1 - a#",
    needed: "p# > 0",
    spare: ["a#", "b#"],
  },
]

// Returns assumptions and cited lines in any order, and a positive sum with and without disguise.
fn any_disguised_sum(edit rng: Rng) -> (List<Text>, List<Text>, Text, Text) {
  var assumed: List<Text> = ["k > 0"], lines = List<Text>()
  var plain = List<Text>(), hidden = List<Text>()
  for at in 0..2 + rng.below(2) {
    disguise = disguises[rng.below(disguises.size)]
    weight = ["1", "3", "k"][rng.below(3)]
    plain.push("{weight}*({disguise.value})".replace("#", "{at}"))
    hidden.push("{weight}*({disguise.hidden})".replace("#", "{at}"))
    for line in disguise.lines.split(';') { lines.push(line.replace("#", "{at}")) }
    spare = disguise.spare.map(name => "{name} {if rng.below(4) == 0 { "!=" } else { ">" }} 0")
    for each in spare + [disguise.needed] { assumed.push(each.replace("#", "{at}")) }
  }

  last = ["0", "1", "k"][rng.below(3)]
  (assumed, lines, "({plain.join(" + ")} + {last})", "({hidden.join(" + ")} + {last})")
}

test "a positive sum is a reason in any disguise, whatever else is assumed and in any order" (
  seed: u32,
) {
  set_time_limit(120s)
  var rng = random.new(seed)
  var (assumed, cited, plain, hidden) = any_disguised_sum(edit rng)
  steps: List<(Text, Text)> = [
    ("q*{plain} = d", "q = d/{hidden}"),
    ("q = d", "q/{hidden} = d/{hidden}"),
    ("q*{hidden} = d*{hidden}", "q = d"),
    ("q*{hidden} = d*{plain}", "f(q) = f(d)"),
  ]
  (from, line) = steps[rng.below(steps.size)]
  cited.push(from)
  rng.shuffle(edit assumed)
  rng.shuffle(edit cited)
  step = "{cited.join("; ")}; {line}"
  Console.print("{assumed.join(", ")}: {step}")  // This is only shown if the test fails.
  expect judged(assumed.join(", "), step).starts_with("sound")

  // With a negative term, the sum may be zero.
  if from == "q = d" {
    expect judged(assumed.join(", "), step.replace(hidden, "({hidden} - 1.5)")).starts_with("needs")
  }
}

test "a cited sum is a reason even if it has every symbol of another cited line" {
  lines = "p = 1 - a; r = 1 - b; q*(p/a + 1 + r/b) = d; q = d/(1/a + 1/b - 1)"
  expect judged("a, b, p, r > 0", lines) == "sound a > 0, b > 0, p > 0, r > 0"
}

test "nothing is accepted from lines that make a disguised positive sum zero" {
  (assumed, lines, sum) = ("a, b, p, r > 0", "p = 1/a - 1; r = 1/b - 1", "(1/a + 1/b - 1)")
  expect judged(assumed, "{lines}; {sum} = 0; y = 7/{sum}") == "a*b - a - b is zero"
  expect judged(assumed, "{lines}; {sum}*(a - 1) = 0; y = 7") == "doesn't follow"
}

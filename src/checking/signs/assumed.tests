import /src/checking/judged { judged }
import /src/model { Statement, worlds_where }
import /src/syntax/derivation { Unreadable }

test "a sum isn't zero if its terms are positive" {
  given = "U = 1/(1/h + L/k)"
  expect judged("h, L, k > 0", given) == "sound h > 0, L > 0, k > 0"
  expect judged("h, L, k != 0", given) == "needs h*L + k"
  expect judged("r2 > r1, 0 < r1", "y = 1/(r1 + r2)") == "sound r2 > r1, 0 < r1"
  expect judged("r2 > -1, r1 > 0", "y = 1/(r1 + r2)") == "needs r1 + r2"
  expect judged("a, b < 0, c > 0", "y = 1/(a + c)") == "needs a + c"
  expect judged("a/b > 0, c > 0", "y = 1/(a + c)") == "needs a + c"
}

test "whatever is above a positive number is positive, however that's written" {
  bound = each("10^3", "2 - 1", "(-2)^2/3")
  expect judged("Re > {bound}", "f = 64/Re") == "sound Re > {bound}"
  expect judged("Re > {bound}, Re < 0", "f = 1") fails Unreadable { .. }
  expect judged("Re < {bound}", "f = 64/Re") == "needs Re"
  expect judged("Re > {each("1 - 2", "-10^3", "2^0.5")}", "f = 64/Re") == "needs Re"
}

// Each gives `a` a sign, and all of them give `b` one.
pub const ways_to_sign: List<Text> = [
  "b > 0, a > 0",
  "b > 0, a < 0",
  "b < 0, 0 < a",
  "b < 0, 0 > a",
  "b > 1, a < -1",
  "b < -1/2, a > 1",
  "a > b, b > 0",
  "a < b, b < 0",
  "b > 0, a < -b",
  "b < 0, a > -b",
  "b < 0, a < b/2 - 1",
  "b < 0, a > b*b",
  "b < 1 - 2, a < -10^(-3)",
  "b > 2 - 1, 10^(-3) < a",
]

test "a sum of signed symbols can be divided by just if the model gives its terms one sign" {
  assumed = ways_to_sign[each(0..ways_to_sign.size)]
  world = worlds_where(assumed.split(',').map(text => Statement(text)))[0]
  for first in ["a", "-a", "a^2", "-a^3*b"].map(text => copy text) {
    for second in ["3", "-2", "b^2 + 1", "-b^3"].map(text => copy text) {
      sum = "{first} + ({second})"
      agree = Statement("({first})*({second}) > 0").holds(world)
      expect judged(assumed, "y = 1/({sum})").starts_with(if agree { "sound" } else { "needs" })
      expect judged(assumed, "{sum} = 0") == if agree { "impossible" } else { "sound" }
    }
  }
}

test "of two roots, the one with the right sign follows, and the other isn't excused" {
  assumed = ways_to_sign[each(0..ways_to_sign.size)]
  world = worlds_where(assumed.split(',').map(text => Statement(text)))[0]
  root = each("2*b", "-2*b", "2", "-2", "2*b^2", "-3/b")
  is_right = Statement("a*({root}) > 0").holds(world)
  for cited in ["a^2 = ({root})^2", "y = a^2; y = ({root})^2", "y = a; y^2 = ({root})^2"] {
    found = judged(assumed, "{cited}; a = {root}")
    expect found.starts_with(if is_right { "sound" } else { "doesn't follow" })
  }
}

// Says what some assumptions make of y's sign.
fn sign_of_y(assumed: Str) -> Text {
  ["z = 1/y", "y = 1", "y = -1"]
      .map(line => copy judged(assumed, line).cut(' ').0)
      .join(", ") catch Unreadable(_) {
    "refused"
  }
}

test "a whole power in a comparison counts as the product or quotient that it stands for" {
  set_time_limit(120s)
  (exponent, count) = [
    ("0", 0),
    ("1", 1),
    ("2", 2),
    ("3.0", 3),
    ("-1", -1),
    ("(1 - 3)", -2),
    ("(-6/2)", -3),
  ][each(0..7)]
  bases: List<Text> = ["p", "n", "u", "10", "-2", "p - n", "p + n", "n/p", "n^3", "f(p)"]
  places: List<Text> = [
    "y > #", "y < #", "y > 2*#*p", "y < n/#", "# + p < y", "y < -#", "# < 0", "# > 0",
  ]
  for base in bases {
    product = "(1{"{if count < 0 { "/" } else { "*" }}({base})".repeat(count.abs())})"
    for place in places {
      assumed = "p, f(p) > 0, n < 0, {place}"
      expect sign_of_y(assumed.replace("#", "({base})^{exponent}"))
        == sign_of_y(assumed.replace("#", product))
    }
  }
}

test "a power that isn't whole has no sign" {
  expect judged("r, n > 0, y > r^{each("0.5", "n", "(-1/2)")}", "z = 1/y") == "needs y"
}

test "a number with a power in it needs no assumption for its sign" {
  bound = each("10^3", "2*10^3")
  expect judged("10 > x, 2 > x, x > 0, y > {bound}", "z = 1/y") == "sound y > {bound}"
}

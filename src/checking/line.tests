import /src/report { report }
import /src/review { review }
import /src/syntax/derivation_parser { parse_derivation }

// Returns what's printed below the last line of a page whose rows are separated by semicolons.
fn said(rows: Str) -> Text {
  printed = report(review(parse_derivation(rows.replace("; ", "\n")), 1m))
  below = printed.cut_text("\n\n").0.lines().split_where(row => not row.starts_with(" "))
  below[below.size - 1].map(row => row.trim()).join("; ")
}

const root = "1. sqrt(a)^2 = a for all a where a > 0 given"
const broken = "UNPROVEN: line 1 only holds where a > 0"

fn root_of(assumed: Str, value: Str) -> Text {
  said("assume {assumed}; {root}; 2. sqrt({value})^2 = {value} by rearranging 1[a = {value}]")
}

test "a condition is met if it's assumed in that form, or shown as an exponent's sign is" {
  expect root_of("p - q > 0", "p - q") == "valid, using p - q > 0"
  expect root_of("0 < p - q", "-q + p") == "valid, using 0 < p - q"
  expect root_of("p - q > r, r > 1", "p - q") == "valid, using p - q > r, r > 1"
  expect root_of("p > 0, q < 0, r > 0", "p - q") == "valid, using p > 0, q < 0"
  expect root_of("p != 0", "p^2") == "NEEDS AN ASSUMPTION: p^2 > 0"
  expect root_of("p/q > 0", "p/q") == "NEEDS AN ASSUMPTION: q != 0"
  expect root_of(each("p - q < 0", "q - p > 0", "p < 0, q > 0"), "p - q") == broken
}

test "a comparison meets the condition on its gap, and breaks the opposite one" {
  for (assumed, used) in [
    ("p > q", "p > q"),
    ("q < p", "q < p"),
    ("p > r > q", "p > q"),
    ("q < r, z > 0, p > r", "q < r, p > r"),
    ("p > r, r > s, s > q, p + 1 > t, t > q + 1", "p + 1 > t, t > q + 1"),
  ] {
    expect root_of(assumed, "p - q") == "valid, using {used}"
    expect root_of(assumed, "-q + p") == "valid, using {used}"
    expect root_of(assumed, "q - p") == broken
  }

  expect root_of("p > r, r > 1", "p - 1") == "valid, using p > r, r > 1"
  for assumed in ["p != q", "p > r, q > r", "2*p > 2*q"] {
    expect root_of(assumed, "p - q") == "NEEDS AN ASSUMPTION: p - q > 0"
  }
}

test "a comparison is the last reason that's tried for a condition" {
  expect root_of("p > q, p > 0, q < 0", "p - q") == "valid, using p > 0, q < 0"
  expect root_of("p > q, p - q > 0", "p - q") == "valid, using p - q > 0"
}

test "a gap gives no sign to a symbol or an exponent, or to a line's own name" {
  assumed = each("p + k > k", "k < p + k", "p + k > r, r > k")
  expect said("assume {assumed}; 1. y = 1/(p + 1) given") == "NEEDS AN ASSUMPTION: p + 1 != 0"
  expect said("assume p > q; 1. y = x^(q - p) given") == "given"
  expect said(
    "assume p > q; {root}; 2. sqrt(p - q)^2 = p - q for all p by rearranging 1[a = p - q]"
  ).starts_with("NEEDS AN ASSUMPTION: p - q > 0")
}

test "a cited ordinary line can meet a condition or break it, and a general one can't" {
  step = "3. sqrt(z)^2 = z by combining 1[a = z], 2"
  expect said("assume k != 0; {root}; 2. k*z = 4*k given; {step}") == "valid, using k != 0"
  expect said("{root}; 2. z = {each("0", "-1/2")} given; {step}") == broken
  expect said("{root}; 2. z = 4 + 0*t for all t given; {step}") == "NEEDS AN ASSUMPTION: z > 0"
}

test "the first condition that's false is named, even after one that's only unmet" {
  rule = "1. f(a, b) = 1 for all a, b where a > 0, b != 0, a/b > 0 given"
  expect said("{rule}; 2. y = 7 by rearranging 1[a = z, b = 0]")
    == "UNPROVEN: line 1 only holds where b != 0"
  expect said("{rule}; 2. y = 7 by rearranging 1[a = -1, b = 0]") == broken
}

test "offers are made once each, and count toward the rest of the step" {
  expect said("{root}; 2. sqrt(z)^2/z = 1 by rearranging 1[a = z]") == "NEEDS AN ASSUMPTION: z > 0"
  expect said("{root}; 2. sqrt(z)^2/k = z/k by rearranging 1[a = z]")
    == "NEEDS AN ASSUMPTION: z > 0, k != 0"
  expect said("{root}; 2. sqrt(z)^2 = z by combining 1[a = z], 1[a = 1/z]")
    == "NEEDS AN ASSUMPTION: z > 0, 1/z > 0"
  expect said("{root}; 2. z^2 = 4 given; 3. z = 2 by combining 1[a = z], 2")
    == "NEEDS AN ASSUMPTION: z > 0"
}

test "no condition is offered that would get the page refused, or contradict the cited lines" {
  expect root_of("-z > 0", "z") == broken
  expect said("{root}; 2. sqrt(z)^2 = z by combining 1[a = z], 1[a = -z]") == broken
  expect said("assume k > 0; {root}; 2. z = -k given; 3. sqrt(z)^2 = z by combining 1[a = z], 2")
    == broken
}

test "a line's conditions count as assumptions do, and aren't listed after using" {
  expect said("assume k > 0; 1. y = 1/(x + k) for all x where x > 0 given") == "given, using k > 0"
  expect said("assume r > k; 1. y = x/r for all x where k > 0 given") == "given, using r > k"
  expect said("{root}; 2. sqrt(2*a)^2 = 2*a for all a where a > 0 by rearranging 1[a = 2*a]")
    == "valid"
}

test "the last row lists just the offers that have the line's own names, even for a correction" {
  expect said("1. y = 1/k + 1/(x - L) for all x given")
    == "NEEDS AN ASSUMPTION: k != 0, x - L != 0; add to this line's conditions: x - L != 0"
  expect said("{root}; 2. sqrt(z)^2 = -z for all z by rearranging 1[a = z]").ends_with(
    "this would follow: sqrt(z)^2 = z, assuming z > 0; add to this line's conditions: z > 0"
  )
}

test "no offer is made that couldn't tell the line's x from the page's" {
  unproven =
    "UNPROVEN: it wasn't found to follow from line 1; the x in line 1 is one value, not every value"
  expect said("1. (t - x)*f(t) = 0 for all t given; 2. f(x) = 0 for all x by rearranging 1[t = x]")
    == unproven
  expect said("1. x*p = x*q given; 2. p/x = q/x for all x by rearranging 1") == unproven
  expect said("1. x*p = x*q given; 2. p + x = q + x for all x by rearranging 1")
    == "NEEDS AN ASSUMPTION: x != 0"
}

test "a use that makes an exponent negative needs a reason for the base" {
  rules =
    "assume m, r > 0; 1. f(x, n) = x^n for all x, n given; 2. g(x, n) = x^n for all x, n given"
  exponent = each("-1", "-1/2", "-m", "t - (t + 2)")
  for (base, verdict) in [
    ("y", "NEEDS AN ASSUMPTION: y != 0"),
    ("r", "valid, using r > 0"),
    ("0", "UNPROVEN: it divides by 0, which is zero here"),
  ] {
    (call, values) = ("({base}, {exponent})", "[x = {base}, n = {exponent}]")
    expect said("{rules}; 3. f{call} = g{call} by combining 1{values}, 2{values}") == verdict
  }

  expect said("{rules}; 3. f(y, m) = y^m by rearranging 1[x = y, n = m]") == "valid"
}

test "a division that the general line lacked a reason for is its own fault" {
  rule = "assume n > 0; 1. f(x) = {each("1/x", "x^(-n)", "(1/x)^k")} for all x, k given"
  expect said("{rule}; 2. 0*f(y) = 0 by rearranging 1[x = y, k = -1]")
    == "inherits the fault in line 1"
  expect said("{rule}; 2. f(0) = 0 by rearranging 1[x = 0, k = -1]")
    == "inherits the fault in line 1, and can't be checked until that's mended"
}

test "a condition that makes a cited exponent negative doesn't make that line a reason" {
  expect said("1. y = x^(-n) given; 2. t*y/x = t*x^(-n)/x for all t where n > 0 by rearranging 1")
    == "NEEDS AN ASSUMPTION: x != 0"
}

test "a base is offered too if an offered condition makes its exponent negative" {
  rule = "1. f(a, b) = 1 for all a, b where a > 0 given"
  expect said("{rule}; 2. f(n, x^(-n)) = 1 by rearranging 1[a = n, b = x^(-n)]")
    == "NEEDS AN ASSUMPTION: n > 0, x != 0"
}

test "a step that doesn't follow gets the first advice that applies" {
  start = "1. F(a, b) = a - b + c for all a, b given; 2. G(s) = x for all s given; 3."
  expect said("{start} F(x, c) = x + c for all x, c by combining 1[a = x, b = c], 2")
    .ends_with("; the c in line 1 is one value, not every value")
  expect said("{start} F(a, b) = a + b + c by rearranging 1")
    .ends_with("; likely slip: a flipped sign on b; this would follow: F(a, b) = a - b + c")
  expect said("{start} F(7, 8) = G(9) by combining 1[a = 7], 2")
    .ends_with("lines 1 and 2; line 1 holds for all b: give it a value, as in 1[b = 0]")
  expect said("{start} F(7, 8) = t^9 for all t by rearranging 1[a = 7]")
    .contains("; nothing is known about F(7, b) and F(7, 8); ")
}

test "a general given makes a divisor zero only at values that it was rightly used at" {
  steps = "2. f(z)*p = f(z)*q by rearranging 1[x = z]; 3. p = q by rearranging 2"
  needs = "NEEDS AN ASSUMPTION: f(z) != 0"
  expect said("1. f(x) = 0 for all x given; {steps}")
    == "{needs}; but the givens make f(z) zero, so this step divides by zero"
  expect said("1. f(x) = 0 for all x where x > 0 given; {steps}") == needs
}

test "a line with conditions is given the assumptions that bear on it only through others" {
  line = "1. y = t/(x - s) for all t where t > 0 given"
  expect said("assume w > 0, x > p, p > q, z != 0, q > s; {line}")
    == "given, using x > p, p > q, q > s"
  expect said("assume x > 2, 2 > p, p > q, q > 1, 1 > s; {line}").starts_with("given, using x > 2")
}

test "a line that divides by zero is marked for that, whatever its uses lack" {
  rule = "1. f(t) = 1 for all t where t - x > 0 given"
  expect said("{rule}; 2. f(x) = 1/0 for all x by rearranging 1[t = x]")
    == "UNPROVEN: it divides by 0, which is zero here"
}

const third = "1. 3*y = 1 given"
const not_found = "UNPROVEN: it wasn't found to follow from line 1"

test "only a derived, ordinary line is rounded" {
  expect said("{third}; 2. y = 0.33 by rearranging 1") == "rounded from 1/3"
  expect said("{third}; 2. y = 0.33 for all t by rearranging 1") == not_found
  expect said("1. 1/3 = 0.33 given")
    == "UNPROVEN: it's false in itself, or contradicts the assumptions"
}

test "if both sides are numbers, either may be the rounded one" {
  expect said("{third}; 2. {each("0.125 = 0.13", "0.13 = 0.125")} by rearranging 1")
    == "rounded from 0.125"
  expect said("{third}; 2. y = 0.33 by rearranging 1; 3. 0.13 = 0.1299 by rearranging 2")
    == "rounded from 0.1299"
}

test "a side that may have another value isn't rounded" {
  given = each("3*y = 1 + 1e-9*k", "9*y^2 = 1", "(3*y - 1)*(1000*y - 331) = 0")
  expect said("1. {given} given; 2. y = 0.33 by rearranging 1") == not_found
  expect said("1. 3*y*k = k given; 2. y = 0.33 by rearranging 1") == "NEEDS AN ASSUMPTION: k != 0"
}

test "an exact value is found through calls, powers and roots that cancel" {
  expect said("1. 3*f(2) = 1 given; 2. x = 2 given; 3. f(x) = 0.33 by combining 1, 2")
    == "rounded from 1/3"
  expect said("1. r = 3 given; 2. n = 2 given; 3. r^(-n) = 0.11 by combining 1, 2")
    == "rounded from 1/9"
  expect said("1. x^2 = 2 given; 2. 3*y = x^2 given; 3. y = 0.67 by combining 1, 2")
    == "rounded from 2/3"
}

test "a rounded line needs a reason for each division, and has to meet each condition" {
  divided = "{third}; 2. y*k/k = 0.33 by rearranging 1"
  expect said("assume k > 0; {divided}") == "rounded from 1/3, using k > 0"
  expect said(divided) == "NEEDS AN ASSUMPTION: k != 0"

  used = "1. 3*f(a) = 1 for all a where a > 0 given; 2. f(z) = 0.33 by rearranging 1[a = z]"
  expect said("assume z > 0; {used}") == "rounded from 1/3, using z > 0"
  expect said("assume z < 0; {used}") == broken
  expect said(used) == "NEEDS AN ASSUMPTION: z > 0"
}

test "a correct rounding from a faulty line only inherits the fault" {
  start = "{third}; 2. 7*y = 1 by rearranging 1; 3. y = 0.14 by rearranging 2"
  expect said(start) == "inherits the fault in line 2"
  expect said("{start}; 4. 2*y = 0.29 by rearranging 3") == "inherits the fault in line 2"
}

test "a step from a rounded line is judged by the exact value" {
  start = "{third}; 2. {each("y = 0.33", "0.33 = y")} by rearranging 1; 3."
  expect said("{start} 3*y = 0.99 by rearranging 2") == "close to 1, after earlier rounding"
  expect said("{start} 6*y = 2 by rearranging 2") == "valid"
  expect said("{start} y/7 = 0.048 by rearranging 2") == "rounded from 1/21"
  expect said("{start} y = 0.333 by rearranging 2") == "rounded from 1/3"
  expect said("{start} y = 0.33 by combining 1, 2") == "rounded from 1/3"
  expect said("{start} 1 = 2 by combining 1, 2").starts_with("UNPROVEN")
  expect said("{start} 1/(y - 0.33) = 300 by rearranging 2") == "valid"
  expect said("{start} 6*y = -2 by rearranging 2").ends_with("this would follow: 6*y = 2")
  expect not said("{start} y = -0.33 by rearranging 2").contains("this would follow")
}

test "a rounded number contradicts neither an assumption nor its own line" {
  expect said(
    "assume y < 1; 1. y = 0.998 given; 2. y = 1.0 by rearranging 1; 3. 1 - y = 0.002 by rearranging 2"
  ) == "valid"
  expect said("{third}; 2. 1/3 = 0.33 by rearranging 1; 3. y = 0.33 by combining 1, 2")
    == "rounded from 1/3"
}

test "a correction has to follow exactly" {
  expect said("{third}; 2. y = -0.33 by rearranging 1") == not_found
}

test "a general given makes a divisor zero at the values that a rounded line used" {
  rounded =
    "1. f(x) = 0 for all x given; 2. 3*y = 1 + f(z) given; 3. y = 0.33 by combining 1[x = z], 2"
  expect said("{rounded}; 4. 3*y/f(z) = 1/f(z) by rearranging 3")
    == "NEEDS AN ASSUMPTION: f(z) != 0; but the givens make f(z) zero, so this step divides by zero"
}

test "a slip is named in a step that cancels a disguised positive sum" {
  sum = "(1/a + 1/b - 1)"
  givens =
    "assume a, b, p, r > 0; 1. p = 1/a - 1 given; 2. r = 1/b - 1 given; 3. x*{sum} = y*{sum} given"
  expect said("{givens}; 4. x = -y by combining 1, 2, 3").ends_with("this would follow: x = y")
}

test "citing a rounded line makes no false line valid" {
  start = "1. T1 = 100.4 given; 2. T2 = 100.2 given; 3. T1 = 100 by rearranging 1"
  expect said("{start}; 4. T1 - T2 = -0.2 by combining 2, 3").starts_with("UNPROVEN")
  expect said("{start}; 4. T1 - T2 = 0.2 by combining 2, 3") == "valid"

  product = "{third}; 2. y = 0.33 by rearranging 1; 3. z*(3*y - 1) = 0 given"
  expect said("{product}; 4. z = 0 by substituting 2 into 3").starts_with("UNPROVEN")
}

const thirds =
  "{third}; 2. y = 0.33 by rearranging 1; 3. 3*z = 2 given; 4. z = 0.67 by rearranging 3"

const too_early = "likely slip: rounding too early, in"

test "rounding too early is the only advice, and lists each rounded line that's cited" {
  expect said("{thirds}; 5. x = f(k)*y given; 6. x = 0.33*f(k) by combining 5, 4, 2")
    == "UNPROVEN: it wasn't found to follow from lines 2, 4 and 5; {too_early} lines 2 and 4"
  expect said("{thirds}; 5. t*y = 0.33*t for all t by rearranging 2")
    .ends_with("line 2; {too_early} line 2")
}

test "a line that wouldn't pass from the written numbers either wasn't rounded too early" {
  step = each(
    "k*y = 0.34*k by rearranging 2",
    "y/k = 0.33/k by rearranging 2",
    "k*y = 0.33*k by combining 1, 2",
  )
  verdict = said("{thirds}; 5. {step}")
  expect verdict.starts_with("UNPROVEN: it wasn't found") and not verdict.contains(too_early)
}

test "a close line is off by at most 1% of the exact value" {
  sign = each("", "-")
  for (exact, offset, is_close) in [
    ("100.4", "60.4", true),
    ("100.4", "60.5", false),
    ("99.6", "59.6", true),
    ("99.6", "59.7", false),
  ] {
    start = "1. y = {exact} given; 2. y = 100 by rearranging 1"
    verdict = said("{start}; 3. {sign}(y - {offset}) = {sign}(100 - {offset}) by rearranging 2")
    expect verdict.ends_with(
      if is_close { "close to {sign}40, after earlier rounding" } else { "{too_early} line 2" }
    )
  }
}

test "a close line is ordinary, has a side of numbers alone, and would pass as written" {
  start = "{third}; 2. y = 0.333 by rearranging 1; 3."
  expect said("{start} {each("y^2 = 0.333^2", "0.1109 = y^2")} by rearranging 2")
    == "close to 1/9, after earlier rounding"
  for line in ["3*y = 0.999 for all t", "3*y = 0.999 + k - k", "3*y = 0.999 + 0*f(1)"] {
    expect said("{start} {line} by rearranging 2").ends_with("{too_early} line 2")
  }

  for step in [
    "3*y = 0.998 by rearranging 2",
    "3*y = 0.999 by rearranging 1",
    "3*y = 0.999 by combining 1, 2",
  ] {
    expect said("{start} {step}").starts_with("UNPROVEN: it wasn't found")
  }
}

test "a close line counts as a rounded one in its reasons, its faults and when it's cited" {
  steps = "2. y = 0.333 by rearranging 1; 3. k*z = 3*k*y given; 4. z = 0.999 by combining 2, 3"
  expect said("assume k > 0; {third}; {steps}") == "close to 1, after earlier rounding, using k > 0"
  expect said("assume k > 0; 1. 3*y/c = 1/c given; {steps}") == "inherits the fault in line 1"
  expect said("assume k > 0; {third}; {steps}; 5. 1 - z = 0.001 by rearranging 4")
    .ends_with("{too_early} line 4")
}

// Two givens and a side that they make 1/3, if # isn't zero.
const ways_to_a_third: List<(Text, Text, Text)> = [
  ("3*y*# = #", "z = 1", "y"),
  ("q = 3*y*#", "q = #", "y"),
  ("x*# = 2*#", "6*y = x", "y"),
  ("x*k = 2*k", "6*y*# = x*#", "y"),
  ("3*q = #", "z = 1", "q/#"),
  ("x*# = z", "3*f(x) = 1", "f(z/#)"),
  ("3*y = #*#^(-n)", "n = 1", "y"),
]

test "a rounded answer is offered just what the exact one is, and then passes" {
  set_time_limit(120s)
  assumed = each("w > 0", "y > 0", "x, y, q > 0")
  factor = each("a", "(a*b)", "(a - b)", "(a + b + c)", "(a*(b^4 - c^4))", "g(a)")
  for (first, second, side) in ways_to_a_third {
    page = "assume {assumed}; 1. {first} given; 2. {second} given; 3. {side} = @ by combining 1, 2".replace(
      "#",
      factor,
    )
    exact = said(page.replace("@", "1/3"))
    expect said(page.replace("@", "0.34")).starts_with("UNPROVEN")
    expect said(page.replace("@", "0.33")) == exact.replace("valid", "rounded from 1/3")
    if exact.starts_with("valid") { continue }
    expect exact.strip_prefix("NEEDS AN ASSUMPTION: ") is some(needs)
      and said("assume {needs}; {page.replace("@", "0.33")}").starts_with("rounded from 1/3")
  }
}

test "a close answer is offered what it lacks, but only if it would then pass" {
  start = "{third}; 2. y = 0.333 by rearranging 1; 3. k*z = 3*k*y given"
  expect said("{start}; 4. z = 0.999 by combining 2, 3") == "NEEDS AN ASSUMPTION: k != 0"
  expect said("{start}; 4. z = 0.998 by combining 2, 3").starts_with("UNPROVEN")
}

test "a rounded answer that lacks an assumption also stands for its exact value" {
  start = "1. 3*y*k = k given; 2. y = 0.33 by rearranging 1; 3."
  expect said("{start} 3*y = {each("1", "0.99")} by rearranging 2")
    == "inherits the fault in line 2"
  expect said("{start} k*y = 0.33*k by rearranging 2").ends_with("{too_early} line 2")
}

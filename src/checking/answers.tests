import /src/printed { said }

const third = "1. 3*y = 1 given"
const not_found = "UNPROVEN: it wasn't found to follow from line 1"

test "only a derived, ordinary line is rounded" {
  expect said("{third}; 2. y = 0.33 by rearranging 1") == "rounded from 1/3"
  expect said("{third}; 2. y = 0.33 for all t by rearranging 1") == not_found
  expect said("1. 1/3 = 0.33 given")
    == "UNPROVEN: it's false in itself, or contradicts the assumptions"
}

test "if both sides are numbers, either may be the rounded one" {
  expect said("{third}; 2. {each("0.125 = 0.13", "0.13 = 0.125")} by rearranging 1")
    == "rounded from 0.125"
  expect said("{third}; 2. y = 0.33 by rearranging 1; 3. 0.13 = 0.1299 by rearranging 2")
    == "rounded from 0.1299"
}

test "a side that may have another value isn't rounded" {
  given = each("3*y = 1 + 1e-9*k", "9*y^2 = 1", "(3*y - 1)*(1000*y - 331) = 0")
  expect said("1. {given} given; 2. y = 0.33 by rearranging 1") == not_found
  expect said("1. 3*y*k = k given; 2. y = 0.33 by rearranging 1") == "NEEDS AN ASSUMPTION: k != 0"
}

test "an exact value is found through calls, powers and roots that cancel" {
  expect said("1. 3*f(2) = 1 given; 2. x = 2 given; 3. f(x) = 0.33 by combining 1, 2")
    == "rounded from 1/3"
  expect said("1. r = 3 given; 2. n = 2 given; 3. r^(-n) = 0.11 by combining 1, 2")
    == "rounded from 1/9"
  expect said("1. x^2 = 2 given; 2. 3*y = x^2 given; 3. y = 0.67 by combining 1, 2")
    == "rounded from 2/3"
}

test "a rounded line needs a reason for each division, and has to meet each condition" {
  divided = "{third}; 2. y*k/k = 0.33 by rearranging 1"
  expect said("assume k > 0; {divided}") == "rounded from 1/3, using k > 0"
  expect said(divided) == "NEEDS AN ASSUMPTION: k != 0"

  used = "1. 3*f(a) = 1 for all a where a > 0 given; 2. f(z) = 0.33 by rearranging 1[a = z]"
  expect said("assume z > 0; {used}") == "rounded from 1/3, using z > 0"
  expect said("assume z < 0; {used}") == "UNPROVEN: line 1 only holds where a > 0"
  expect said(used) == "NEEDS AN ASSUMPTION: z > 0"
}

test "a correct rounding from a faulty line only inherits the fault" {
  start = "{third}; 2. 7*y = 1 by rearranging 1; 3. y = 0.14 by rearranging 2"
  expect said(start) == "inherits the fault in line 2"
  expect said("{start}; 4. 2*y = 0.29 by rearranging 3") == "inherits the fault in line 2"
}

test "a step from a rounded line is judged by the exact value" {
  start = "{third}; 2. {each("y = 0.33", "0.33 = y")} by rearranging 1; 3."
  expect said("{start} 3*y = 0.99 by rearranging 2") == "close to 1, after earlier rounding"
  expect said("{start} 6*y = 2 by rearranging 2") == "valid"
  expect said("{start} y/7 = 0.048 by rearranging 2") == "rounded from 1/21"
  expect said("{start} y = 0.333 by rearranging 2") == "rounded from 1/3"
  expect said("{start} y = 0.33 by combining 1, 2") == "rounded from 1/3"
  expect said("{start} 1 = 2 by combining 1, 2").starts_with("UNPROVEN")
  expect said("{start} 1/(y - 0.33) = 300 by rearranging 2") == "valid"
  expect said("{start} 6*y = -2 by rearranging 2").ends_with("this would follow: 6*y = 2")
  expect not said("{start} y = -0.33 by rearranging 2").contains("this would follow")
}

test "a rounded number contradicts neither an assumption nor its own line" {
  expect said(
    "assume y < 1; 1. y = 0.998 given; 2. y = 1.0 by rearranging 1; 3. 1 - y = 0.002 by rearranging 2"
  ) == "valid"
  expect said("{third}; 2. 1/3 = 0.33 by rearranging 1; 3. y = 0.33 by combining 1, 2")
    == "rounded from 1/3"
}

test "a correction has to follow exactly" {
  expect said("{third}; 2. y = -0.33 by rearranging 1") == not_found
}

test "citing a rounded line makes no false line valid" {
  start = "1. T1 = 100.4 given; 2. T2 = 100.2 given; 3. T1 = 100 by rearranging 1"
  expect said("{start}; 4. T1 - T2 = -0.2 by combining 2, 3").starts_with("UNPROVEN")
  expect said("{start}; 4. T1 - T2 = 0.2 by combining 2, 3") == "valid"

  product = "{third}; 2. y = 0.33 by rearranging 1; 3. z*(3*y - 1) = 0 given"
  expect said("{product}; 4. z = 0 by substituting 2 into 3").starts_with("UNPROVEN")
}

const thirds =
  "{third}; 2. y = 0.33 by rearranging 1; 3. 3*z = 2 given; 4. z = 0.67 by rearranging 3"

const too_early = "likely slip: rounding too early, in"

test "rounding too early is the only advice, and lists each rounded line that's cited" {
  expect said("{thirds}; 5. x = f(k)*y given; 6. x = 0.33*f(k) by combining 5, 4, 2")
    == "UNPROVEN: it wasn't found to follow from lines 2, 4 and 5; {too_early} lines 2 and 4"
  expect said("{thirds}; 5. t*y = 0.33*t for all t by rearranging 2")
    .ends_with("line 2; {too_early} line 2")
}

test "a line that wouldn't pass from the written numbers either wasn't rounded too early" {
  step = each(
    "k*y = 0.34*k by rearranging 2",
    "y/k = 0.33/k by rearranging 2",
    "k*y = 0.33*k by combining 1, 2",
  )
  verdict = said("{thirds}; 5. {step}")
  expect verdict.starts_with("UNPROVEN: it wasn't found") and not verdict.contains(too_early)
}

test "a close line is off by at most 1% of the exact value" {
  sign = each("", "-")
  for (exact, offset, is_close) in [
    ("100.4", "60.4", true),
    ("100.4", "60.5", false),
    ("99.6", "59.6", true),
    ("99.6", "59.7", false),
  ] {
    start = "1. y = {exact} given; 2. y = 100 by rearranging 1"
    verdict = said("{start}; 3. {sign}(y - {offset}) = {sign}(100 - {offset}) by rearranging 2")
    expect verdict.ends_with(
      if is_close { "close to {sign}40, after earlier rounding" } else { "{too_early} line 2" }
    )
  }
}

test "a close line is ordinary, has a side of numbers alone, and would pass as written" {
  start = "{third}; 2. y = 0.333 by rearranging 1; 3."
  expect said("{start} {each("y^2 = 0.333^2", "0.1109 = y^2")} by rearranging 2")
    == "close to 1/9, after earlier rounding"
  for line in ["3*y = 0.999 for all t", "3*y = 0.999 + k - k", "3*y = 0.999 + 0*f(1)"] {
    expect said("{start} {line} by rearranging 2").ends_with("{too_early} line 2")
  }

  for step in [
    "3*y = 0.998 by rearranging 2",
    "3*y = 0.999 by rearranging 1",
    "3*y = 0.999 by combining 1, 2",
  ] {
    expect said("{start} {step}").starts_with("UNPROVEN: it wasn't found")
  }
}

test "a close line counts as a rounded one in its reasons, its faults and when it's cited" {
  steps = "2. y = 0.333 by rearranging 1; 3. k*z = 3*k*y given; 4. z = 0.999 by combining 2, 3"
  expect said("assume k > 0; {third}; {steps}") == "close to 1, after earlier rounding, using k > 0"
  expect said("assume k > 0; 1. 3*y/c = 1/c given; {steps}") == "inherits the fault in line 1"
  expect said("assume k > 0; {third}; {steps}; 5. 1 - z = 0.001 by rearranging 4")
    .ends_with("{too_early} line 4")
}

// Two givens and a side that they make 1/3, if # isn't zero.
const ways_to_a_third: List<(Text, Text, Text)> = [
  ("3*y*# = #", "z = 1", "y"),
  ("q = 3*y*#", "q = #", "y"),
  ("x*# = 2*#", "6*y = x", "y"),
  ("x*k = 2*k", "6*y*# = x*#", "y"),
  ("3*q = #", "z = 1", "q/#"),
  ("x*# = z", "3*f(x) = 1", "f(z/#)"),
  ("3*y = #*#^(-n)", "n = 1", "y"),
]

test "a rounded answer is offered just what the exact one is, and then passes" {
  set_time_limit(120s)
  assumed = each("w > 0", "y > 0", "x, y, q > 0")
  factor = each("a", "(a*b)", "(a - b)", "(a + b + c)", "(a*(b^4 - c^4))", "g(a)")
  for (first, second, side) in ways_to_a_third {
    page = "assume {assumed}; 1. {first} given; 2. {second} given; 3. {side} = @ by combining 1, 2".replace(
      "#",
      factor,
    )
    exact = said(page.replace("@", "1/3"))
    expect said(page.replace("@", "0.34")).starts_with("UNPROVEN")
    expect said(page.replace("@", "0.33")) == exact.replace("valid", "rounded from 1/3")
    if exact.starts_with("valid") { continue }
    expect exact.strip_prefix("NEEDS AN ASSUMPTION: ") is some(needs)
      and said("assume {needs}; {page.replace("@", "0.33")}").starts_with("rounded from 1/3")
  }
}

test "a close answer is offered what it lacks, but only if it would then pass" {
  start = "{third}; 2. y = 0.333 by rearranging 1; 3. k*z = 3*k*y given"
  expect said("{start}; 4. z = 0.999 by combining 2, 3") == "NEEDS AN ASSUMPTION: k != 0"
  expect said("{start}; 4. z = 0.998 by combining 2, 3").starts_with("UNPROVEN")
}

test "a rounded answer that lacks an assumption also stands for its exact value" {
  start = "1. 3*y*k = k given; 2. y = 0.33 by rearranging 1; 3."
  expect said("{start} 3*y = {each("1", "0.99")} by rearranging 2")
    == "inherits the fault in line 2"
  expect said("{start} k*y = 0.33*k by rearranging 2").ends_with("{too_early} line 2")
}

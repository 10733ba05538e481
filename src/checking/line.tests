import /src/printed { said }

const root = "1. sqrt(a)^2 = a for all a where a > 0 given"
const broken = "UNPROVEN: line 1 only holds where a > 0"

fn root_of(assumed: Str, value: Str) -> Text {
  said("assume {assumed}; {root}; 2. sqrt({value})^2 = {value} by rearranging 1[a = {value}]")
}

test "a condition is met if it's assumed in that form, or shown as an exponent's sign is" {
  expect root_of("p - q > 0", "p - q") == "valid, using p - q > 0"
  expect root_of("0 < p - q", "-q + p") == "valid, using 0 < p - q"
  expect root_of("p - q > r, r > 1", "p - q") == "valid, using p - q > r, r > 1"
  expect root_of("p > 0, q < 0, r > 0", "p - q") == "valid, using p > 0, q < 0"
  expect root_of("p != 0", "p^2") == "NEEDS AN ASSUMPTION: p^2 > 0"
  expect root_of("p/q > 0", "p/q") == "NEEDS AN ASSUMPTION: q != 0"
  expect root_of(each("p - q < 0", "q - p > 0", "p < 0, q > 0"), "p - q") == broken
}

test "a comparison meets the condition on its gap, and breaks the opposite one" {
  for (assumed, used) in [
    ("p > q", "p > q"),
    ("q < p", "q < p"),
    ("p > r > q", "p > q"),
    ("q < r, z > 0, p > r", "q < r, p > r"),
    ("p > r, r > s, s > q, p + 1 > t, t > q + 1", "p + 1 > t, t > q + 1"),
  ] {
    expect root_of(assumed, "p - q") == "valid, using {used}"
    expect root_of(assumed, "-q + p") == "valid, using {used}"
    expect root_of(assumed, "q - p") == broken
  }

  expect root_of("p > r, r > 1", "p - 1") == "valid, using p > r, r > 1"
  for assumed in ["p != q", "p > r, q > r", "2*p > 2*q"] {
    expect root_of(assumed, "p - q") == "NEEDS AN ASSUMPTION: p - q > 0"
  }
}

test "a comparison is the last reason that's tried for a condition" {
  expect root_of("p > q, p > 0, q < 0", "p - q") == "valid, using p > 0, q < 0"
  expect root_of("p > q, p - q > 0", "p - q") == "valid, using p - q > 0"
}

test "a gap gives no sign to a symbol or an exponent, or to a line's own name" {
  assumed = each("p + k > k", "k < p + k", "p + k > r, r > k")
  expect said("assume {assumed}; 1. y = 1/(p + 1) given") == "NEEDS AN ASSUMPTION: p + 1 != 0"
  expect said("assume p > q; 1. y = x^(q - p) given") == "given"
  expect said(
    "assume p > q; {root}; 2. sqrt(p - q)^2 = p - q for all p by rearranging 1[a = p - q]"
  ).starts_with("NEEDS AN ASSUMPTION: p - q > 0")
}

test "a cited ordinary line can meet a condition or break it, and a general one can't" {
  step = "3. sqrt(z)^2 = z by combining 1[a = z], 2"
  expect said("assume k != 0; {root}; 2. k*z = 4*k given; {step}") == "valid, using k != 0"
  expect said("{root}; 2. z = {each("0", "-1/2")} given; {step}") == broken
  expect said("{root}; 2. z = 4 + 0*t for all t given; {step}") == "NEEDS AN ASSUMPTION: z > 0"
}

test "the first condition that's false is named, even after one that's only unmet" {
  rule = "1. f(a, b) = 1 for all a, b where a > 0, b != 0, a/b > 0 given"
  expect said("{rule}; 2. y = 7 by rearranging 1[a = z, b = 0]")
    == "UNPROVEN: line 1 only holds where b != 0"
  expect said("{rule}; 2. y = 7 by rearranging 1[a = -1, b = 0]") == broken
}

test "offers are made once each, and count toward the rest of the step" {
  expect said("{root}; 2. sqrt(z)^2/z = 1 by rearranging 1[a = z]") == "NEEDS AN ASSUMPTION: z > 0"
  expect said("{root}; 2. sqrt(z)^2/k = z/k by rearranging 1[a = z]")
    == "NEEDS AN ASSUMPTION: z > 0, k != 0"
  expect said("{root}; 2. sqrt(z)^2 = z by combining 1[a = z], 1[a = 1/z]")
    == "NEEDS AN ASSUMPTION: z > 0, 1/z > 0"
  expect said("{root}; 2. z^2 = 4 given; 3. z = 2 by combining 1[a = z], 2")
    == "NEEDS AN ASSUMPTION: z > 0"
}

test "no condition is offered that would get the page refused, or contradict the cited lines" {
  expect root_of("-z > 0", "z") == broken
  expect said("{root}; 2. sqrt(z)^2 = z by combining 1[a = z], 1[a = -z]") == broken
  expect said("assume k > 0; {root}; 2. z = -k given; 3. sqrt(z)^2 = z by combining 1[a = z], 2")
    == broken
}

test "a line's conditions count as assumptions do, and aren't listed after using" {
  expect said("assume k > 0; 1. y = 1/(x + k) for all x where x > 0 given") == "given, using k > 0"
  expect said("assume r > k; 1. y = x/r for all x where k > 0 given") == "given, using r > k"
  expect said("{root}; 2. sqrt(2*a)^2 = 2*a for all a where a > 0 by rearranging 1[a = 2*a]")
    == "valid"
}

test "the last row lists just the offers that have the line's own names, even for a correction" {
  expect said("1. y = 1/k + 1/(x - L) for all x given")
    == "NEEDS AN ASSUMPTION: k != 0, x - L != 0; add to this line's conditions: x - L != 0"
  expect said("{root}; 2. sqrt(z)^2 = -z for all z by rearranging 1[a = z]").ends_with(
    "this would follow: sqrt(z)^2 = z, assuming z > 0; add to this line's conditions: z > 0"
  )
}

test "no offer is made that couldn't tell the line's x from the page's" {
  unproven =
    "UNPROVEN: it wasn't found to follow from line 1; the x in line 1 is one value, not every value"
  expect said("1. (t - x)*f(t) = 0 for all t given; 2. f(x) = 0 for all x by rearranging 1[t = x]")
    == unproven
  expect said("1. x*p = x*q given; 2. p/x = q/x for all x by rearranging 1") == unproven
  expect said("1. x*p = x*q given; 2. p + x = q + x for all x by rearranging 1")
    == "NEEDS AN ASSUMPTION: x != 0"
}

test "a use that makes an exponent negative needs a reason for the base" {
  rules =
    "assume m, r > 0; 1. f(x, n) = x^n for all x, n given; 2. g(x, n) = x^n for all x, n given"
  exponent = each("-1", "-1/2", "-m", "t - (t + 2)")
  for (base, verdict) in [
    ("y", "NEEDS AN ASSUMPTION: y != 0"),
    ("r", "valid, using r > 0"),
    ("0", "UNPROVEN: it divides by 0, which is zero here"),
  ] {
    (call, values) = ("({base}, {exponent})", "[x = {base}, n = {exponent}]")
    expect said("{rules}; 3. f{call} = g{call} by combining 1{values}, 2{values}") == verdict
  }

  expect said("{rules}; 3. f(y, m) = y^m by rearranging 1[x = y, n = m]") == "valid"
}

test "a division that the general line lacked a reason for is its own fault" {
  rule = "assume n > 0; 1. f(x) = {each("1/x", "x^(-n)", "(1/x)^k")} for all x, k given"
  expect said("{rule}; 2. 0*f(y) = 0 by rearranging 1[x = y, k = -1]")
    == "inherits the fault in line 1"
  expect said("{rule}; 2. f(0) = 0 by rearranging 1[x = 0, k = -1]")
    == "inherits the fault in line 1, and can't be checked until that's mended"
}

test "a condition that makes a cited exponent negative doesn't make that line a reason" {
  expect said("1. y = x^(-n) given; 2. t*y/x = t*x^(-n)/x for all t where n > 0 by rearranging 1")
    == "NEEDS AN ASSUMPTION: x != 0"
}

test "a base is offered too if an offered condition makes its exponent negative" {
  rule = "1. f(a, b) = 1 for all a, b where a > 0 given"
  expect said("{rule}; 2. f(n, x^(-n)) = 1 by rearranging 1[a = n, b = x^(-n)]")
    == "NEEDS AN ASSUMPTION: n > 0, x != 0"
}

test "a line with conditions is given the assumptions that bear on it only through others" {
  line = "1. y = t/(x - s) for all t where t > 0 given"
  expect said("assume w > 0, x > p, p > q, z != 0, q > s; {line}")
    == "given, using x > p, p > q, q > s"
  expect said("assume x > 2, 2 > p, p > q, q > 1, 1 > s; {line}").starts_with("given, using x > 2")
}

test "a line that divides by zero is marked for that, whatever its uses lack" {
  rule = "1. f(t) = 1 for all t where t - x > 0 given"
  expect said("{rule}; 2. f(x) = 1/0 for all x by rearranging 1[t = x]")
    == "UNPROVEN: it divides by 0, which is zero here"
}

// These tests run the real main on a simulated machine.
import server/scenarios { CommandResult, run_command, write_file }

fn with_tool(scene: fn()) { scenarios.run(main, autostart: false, scene) }

fn expect_report(input: Str, exit_code: u8, expected: Str) {
  with_tool(() => {
    expect run_command("", input: input) == CommandResult { exit_code, stdout: "{expected}\n" }
  })
}

test "a right derivation is valid, and says what it relies on" with scenarios {
  input = """
    assume k, A > 0 because they're sizes
    assume L != 0
    1. q = k*A*(T1-T2)/L   given
    2. R = L/(k*A)         given
    3. q = (T1-T2)/R       by substituting 2 into 1
    4. T2 = T1 - q*R       by rearranging 3
    """
  expected = """
    1. q = k*A*(T1 - T2)/L
       given, using L != 0
    2. R = L/(k*A)
       given, using k > 0, A > 0 (they're sizes)
    3. q = (T1 - T2)/R
       valid, using k > 0, A > 0 (they're sizes), L != 0
    4. T2 = T1 - q*R
       valid

    Every step is valid.
    """
  expect_report(input, 0, expected)
}

test "each fault is located, and right steps from it only inherit it" with scenarios {
  input = """
    1. q*R = dT         given
    2. q = dT/R         by rearranging 1
    3. q*R = dT^2 + 7   by rearranging 1
    10. 2*q = 2*dT/R    by rearranging 2
    11. dT = dT^2 + 7   by combining 10, 3
    12. 0 = dT - q*R    by rearranging 1
    """
  expected = """
    1. q*R = dT
       given
    2. q = dT/R
       NEEDS AN ASSUMPTION: R != 0
    3. q*R = dT^2 + 7
       UNPROVEN: it wasn't found to follow from line 1
    10. 2*q = 2*dT/R
        inherits the fault in line 2
    11. dT = dT^2 + 7
        inherits the fault in lines 2 and 3
    12. 0 = dT - q*R
        valid

    The first step that fails is line 2. Also see line 3.
    """
  expect_report(input, 1, expected)
}

test "lines that can't be true prove nothing" with scenarios {
  input = """
    1. x = 1      given
    2. x = 2      given
    3. y = 3      by combining 1, 2
    4. y = 1/0    given
    5. y = 4      by rearranging 4
    """
  expected = """
    1. x = 1
       given
    2. x = 2
       given
    3. y = 3
       UNPROVEN: no values satisfy lines 1 and 2 and the assumptions
    4. y = 1/0
       UNPROVEN: it divides by 0, which is zero here
    5. y = 4
       inherits the fault in line 4, and can't be checked until that's mended

    The first step that fails is line 3. Also see line 4.
    """
  expect_report(input, 1, expected)
}

fn refusal(message: Str) -> CommandResult {
  CommandResult { exit_code: 2, stderr: "stepcheck: {message}\n" }
}

test "input that can't be checked exits with 2" with scenarios {
  with_tool(() => {
    write_file("page", "\n1. y = 2x given\n")
    write_file("binary", [u8(255)])
    expect run_command("page") == refusal("page:2:9: expected an operator: write * to multiply")
    expect run_command("binary") == refusal("the input isn't UTF-8")
    expect run_command("missing") == refusal(`"missing": no such file or folder`)
    expect run_command("-", input: "# nothing") == refusal("there are no numbered lines to check")
    expect run_command("", input: "assume 0 > 1\n1. x = y given") == refusal("-:1: 0 > 1 is false")
  })
}

test "a slip comes with its correction, and a function with a reminder" with scenarios {
  input = """
    1. q*R = T1 - T2       given
    2. q = (T1 + T2)/R     by rearranging 1
    3. y = ln(a*b)         given
    4. y = ln(a) + ln(b)   by rearranging 3
    """
  expected = """
    1. q*R = T1 - T2
       given
    2. q = (T1 + T2)/R
       UNPROVEN: it wasn't found to follow from line 1
       likely slip: a flipped sign on T2
       this would follow: q = (T1 - T2)/R, assuming R != 0
    3. y = ln(a*b)
       given
    4. y = ln(a) + ln(b)
       UNPROVEN: it wasn't found to follow from line 3
       nothing is known about ln(a*b), ln(a) and ln(b)
       if the step uses a rule about a function, write that rule as a given and cite it

    The first step that fails is line 2. Also see line 4.
    """
  expect_report(input, 1, expected)
}

test "the old proof that 1 = 2 fails where it divides by zero" with scenarios {
  input = """
    assume b != 0
    1. a = b                        given
    2. (a + b)*(a - b) = b*(a - b)  by rearranging 1
    3. a + b = b                    by rearranging 2
    4. 2 = 1                        by substituting 1 into 3
    """
  expected = """
    1. a = b
       given
    2. (a + b)*(a - b) = b*(a - b)
       valid
    3. a + b = b
       NEEDS AN ASSUMPTION: a - b != 0
       but the givens make a - b zero, so this step divides by zero
    4. 2 = 1
       inherits the fault in line 3, and can't be checked until that's mended

    The first step that fails is line 3.
    """
  expect_report(input, 1, expected)
}

test "a product that was read as a function is pointed out" with scenarios {
  expected = """
    1. q = k(T1 - T2)
       given
    2. q = k*T1 - k*T2
       UNPROVEN: it wasn't found to follow from line 1
       k(...) is read as a function: to multiply, write k*(...)

    The first step that fails is line 2.
    """
  expect_report("1. q = k(T1 - T2) given\n2. q = k*T1 - k*T2 by rearranging 1", 1, expected)
}

test "a divisor is said to be zero by all the givens behind it, unless they conflict"
    with scenarios {
  steps = """
    3. (a - c)*x = (a - c)*y   by combining 1, 2
    4. x = y                   by rearranging 3
    """
  warning = "but the givens make a - c zero"
  with_tool(() => {
    expect run_command("", input: "1. a = b given\n2. b = c given\n{steps}").stdout
      .contains(warning)
    conflicting = run_command("", input: "1. a = 1 given\n2. a = 2 given\n{steps}").stdout
    expect conflicting.contains("NEEDS AN ASSUMPTION: a - c != 0")
      and not conflicting.contains(warning)
  })
}

test "assumptions that give something both signs are refused" with scenarios {
  with_tool(() => {
    expect run_command("", input: "assume q > 0\nassume q < 0\n1. y = z given")
      == refusal("-:2: these can't all be true: q > 0, q < 0")
  })
}

test "a divisor isn't called zero when it may be another that is" with scenarios {
  input = """
    1. a*b = 0               given
    2. y = 1/c + 1/a + 1/b   by rearranging 1
    """
  expected = """
    1. a*b = 0
       given
    2. y = 1/c + 1/a + 1/b
       UNPROVEN: it divides by a*b, which is zero here

    The first step that fails is line 2.
    """
  expect_report(input, 1, expected)
}

test "a comment doesn't hide the rows of a file whose lines end in CR" with scenarios {
  with_tool(() => {
    result = run_command("", input: "1. x = y given # a law\r2. y = -x by rearranging 1\r")
    expect result.exit_code == 1 and result.stdout.ends_with("fails is line 2.\n")
  })
}

test "a negative sign picks the root" with scenarios {
  input = """
    assume m > 0
    assume s < 0 because it decays
    1. s^2 = m^2 given
    2. s = m by rearranging 1
    3. s = -m by rearranging 1
    """
  expected = """
    1. s^2 = m^2
       given
    2. s = m
       UNPROVEN: it wasn't found to follow from line 1
       likely slip: a flipped sign on m
       this would follow: s = -m
    3. s = -m
       valid, using m > 0, s < 0 (it decays)

    The first step that fails is line 2.
    """
  expect_report(input, 1, expected)
}

test "no assumption lets the wrong root pass" with scenarios {
  input = """
    assume m > 0
    assume s < 0
    assume s + m != 0
    1. s^2 = m^2 given
    2. s = m by rearranging 1
    3. s = 2 given
    """
  expected = """
    1. s^2 = m^2
       UNPROVEN: it's false in itself, or contradicts the assumptions
    2. s = m
       inherits the fault in line 1, and can't be checked until that's mended
    3. s = 2
       UNPROVEN: it's false in itself, or contradicts the assumptions

    The first step that fails is line 1. Also see line 3.
    """
  expect_report(input, 1, expected)
}

test "a sum with a negative symbol isn't zero if its terms have one sign" with scenarios {
  input = """
    assume k, A > 0
    assume g < -1
    1. y = 1/(k - A*g) given
    2. w = 1/(k + g^2) given
    3. z = 1/(A*g + k) given
    """
  expected = """
    1. y = 1/(k - A*g)
       given, using k > 0, A > 0, g < -1
    2. w = 1/(k + g^2)
       given, using k > 0, g < -1
    3. z = 1/(A*g + k)
       NEEDS AN ASSUMPTION: A*g + k != 0

    The first step that fails is line 3.
    """
  expect_report(input, 1, expected)
}

test "comparisons on different rows link" with scenarios {
  input = """
    assume T1 > T2
    assume T3 < T2
    assume T1 > T4
    1. f = (T1 - T2)/(T1 - T3) given
    2. g = 1/(T2 - T4) given
    """
  expected = """
    1. f = (T1 - T2)/(T1 - T3)
       given, using T1 > T2, T3 < T2
    2. g = 1/(T2 - T4)
       NEEDS AN ASSUMPTION: T2 - T4 != 0

    The first step that fails is line 2.
    """
  expect_report(input, 1, expected)
}

test "comparisons that link into a circle or a false chain are refused" with scenarios {
  line = "1. y = 1/(T1 - T2) given\n"
  with_tool(() => {
    expect run_command("", input: "assume T1 > T2\nassume T2 > T1\n{line}")
      == refusal("-:2: these can't all be true: T1 > T2, T2 > T1")
    expect run_command("", input: "assume T1 > T2\nassume T2 > T3\nassume T1 < T3\n{line}")
      == refusal("-:3: these can't all be true: T1 > T2, T2 > T3, T1 < T3")
    expect run_command("", input: "assume z > a, c > a\nassume a > b, c < b\nassume b > y\n{line}")
      == refusal("-:2: these can't all be true: c > a, a > b, c < b")
    expect run_command("", input: "assume 2 < a\nassume a < 1\n{line}")
      == refusal("-:2: 2 < 1 is false, so these can't all be true: 2 < a, a < 1")
  })
}

test "a power is a division if the signs make its exponent negative" with scenarios {
  input = """
    assume n, m > 0
    assume r > 0 because it's a radius
    1. h = C*x^(-n) given
    2. y = 0^(-n) given
    3. w = C*r^(-n) given
    4. u = D*e^(-m*z) given
    5. v = x^(1 - n) given
    """
  expected = """
    1. h = C*x^(-n)
       NEEDS AN ASSUMPTION: x != 0
    2. y = 0^(-n)
       UNPROVEN: it divides by 0, which is zero here
    3. w = C*r^(-n)
       given, using r > 0 (it's a radius)
    4. u = D*e^(-m*z)
       given
    5. v = x^(1 - n)
       given

    The first step that fails is line 1. Also see line 2.
    """
  expect_report(input, 1, expected)
}

test "a power is a division if the cited lines make its exponent negative" with scenarios {
  input = """
    1. a*x = b given
    2. n = 1 given
    3. a = b*x^(-n) by combining 1, 2
    """
  expected = """
    1. a*x = b
       given
    2. n = 1
       given
    3. a = b*x^(-n)
       NEEDS AN ASSUMPTION: x != 0

    The first step that fails is line 3.
    """
  expect_report(input, 1, expected)
}

test "a power's division is blamed on the first step that makes it, and only on that"
    with scenarios {
  input = """
    1. a*x = b          given
    2. n = 1            given
    3. a = b*x^(-n)     by combining 1, 2
    4. a = b/x          by substituting 2 into 3
    5. c = d*x^(-n)     given
    6. c = d/x          by substituting 2 into 5
    7. c*x = d          by substituting 2 into 5
    8. c*x = -d         by substituting 2 into 5
    9. a = -b*x^(-n)    by combining 1, 2
    """
  expected = """
    1. a*x = b
       given
    2. n = 1
       given
    3. a = b*x^(-n)
       NEEDS AN ASSUMPTION: x != 0
    4. a = b/x
       inherits the fault in line 3
    5. c = d*x^(-n)
       given
    6. c = d/x
       NEEDS AN ASSUMPTION: x != 0
    7. c*x = d
       NEEDS AN ASSUMPTION: x != 0
    8. c*x = -d
       UNPROVEN: it wasn't found to follow from lines 2 and 5
       likely slip: a flipped sign on d
       this would follow: c*x = d, assuming x != 0
    9. a = -b*x^(-n)
       UNPROVEN: it wasn't found to follow from lines 1 and 2
       likely slip: a flipped sign on b*x^(-n)
       this would follow: a = b*x^(-n), assuming x != 0

    The first step that fails is line 3. Also see lines 6, 7, 8 and 9.
    """
  expect_report(input, 1, expected)
}

test "a general line's names are its own, and a citation's stand for the citing line's"
    with scenarios {
  input = """
    assume x, k > 0
    1. y = 3*x                 given
    2. y = 3*x for all x       by rearranging 1
    3. g(x) = k*x for all x    given
    4. g(x)/x = k              by rearranging 3
    5. g(x)/k = x for all x    by rearranging 3
    6. g(x) = k*x for all x,k  by rearranging 3
    """
  expected = """
    1. y = 3*x
       given
    2. y = 3*x for all x
       UNPROVEN: it wasn't found to follow from line 1
       the x in line 1 is one value, not every value
    3. g(x) = k*x for all x
       given
    4. g(x)/x = k
       valid, using x > 0
    5. g(x)/k = x for all x
       valid, using k > 0
    6. g(x) = k*x for all x, k
       UNPROVEN: it wasn't found to follow from line 3
       the k in line 3 is one value, not every value

    The first step that fails is line 2. Also see line 6.
    """
  expect_report(input, 1, expected)
}

test "a wall is solved from its boundary conditions" with scenarios {
  input = """
    assume L > 0
    1. T(x) = C1*x + C2 for all x given
    2. T(0) = T1 given
    3. T(L) = T2 given
    4. C2 = T1 by substituting 2 into 1[x = 0]
    5. C1 = (T2 - T1)/L by combining 1[x = L], 3, 4
    6. T(x) = T1 + (T2 - T1)*x/L for all x by substituting 4 and 5 into 1
    7. T(L/2) = (T1 + T2)/2 by rearranging 6[x = L/2]
    8. T(x) = T1 - (T2 - T1)*x/L for all x by substituting 4 and 5 into 1
    9. T(0) = T1 by rearranging 8[x = 0]
    """
  expected = """
    1. T(x) = C1*x + C2 for all x
       given
    2. T(0) = T1
       given
    3. T(L) = T2
       given
    4. C2 = T1
       valid
    5. C1 = (T2 - T1)/L
       valid, using L > 0
    6. T(x) = T1 + (T2 - T1)*x/L for all x
       valid, using L > 0
    7. T(L/2) = (T1 + T2)/2
       valid
    8. T(x) = T1 - (T2 - T1)*x/L for all x
       UNPROVEN: it wasn't found to follow from lines 1, 4 and 5
       likely slip: a flipped sign on (T2 - T1)*x/L
       this would follow: T(x) = T1 + (T2 - T1)*x/L
    9. T(0) = T1
       inherits the fault in line 8

    The first step that fails is line 8.
    """
  expect_report(input, 1, expected)
}

test "a value needs a reason for what it divides by, which no general line can be" with scenarios {
  input = """
    assume k > 0
    1. f(x) = 1 for all x     given
    2. z*f(t) = 1 for all t   given
    3. z*w = 1                given
    4. f(0) = 1               by rearranging 1[x = 0/k]
    5. f(0) = 1               by rearranging 1[x = 0/z]
    6. f(0) = 1               by combining 1[x = 0/z], 2[t = 0]
    7. f(0) = 1               by combining 1[x = 0/z], 3
    8. f(0) = 1               by rearranging 1[x = 1/(k - k)]
    9. f(0) = 1               by combining 2[t = 0], 2[t = 1/z], 3
    """
  expected = """
    1. f(x) = 1 for all x
       given
    2. z*f(t) = 1 for all t
       given
    3. z*w = 1
       given
    4. f(0) = 1
       valid, using k > 0
    5. f(0) = 1
       NEEDS AN ASSUMPTION: z != 0
    6. f(0) = 1
       NEEDS AN ASSUMPTION: z != 0
    7. f(0) = 1
       valid
    8. f(0) = 1
       UNPROVEN: it divides by k - k, which is zero here
    9. f(0) = 1
       UNPROVEN: it wasn't found to follow from lines 2 and 3
       likely slip: a dropped factor w
       this would follow: f(0) = w

    The first step that fails is line 5. Also see lines 6, 8 and 9.
    """
  expect_report(input, 1, expected)
}

test "a value for a name that isn't general stops the check" with scenarios {
  input = "1. T(x) = C1*x + y for all x given\n2. T(0) = 5 by rearranging 1[x = 0, y = 5]\n"
  with_tool(() => {
    expect run_command("", input: input) == refusal("-:2:37: line 1 isn't for all y")
  })
}

test "a cylinder's wall uses a rule about ln" with scenarios {
  input = """
    assume r1, r2 > 0 because they're radii
    1. T(r) = C1*ln(r) + C2 for all r where r > 0 given
    2. ln(a/b) = ln(a) - ln(b) for all a, b where a, b > 0 given
    3. T(r1) - T(r2) = C1*(ln(r1) - ln(r2)) by combining 1[r = r1], 1[r = r2]
    4. T(r1) - T(r2) = C1*ln(r1/r2) by substituting 2[a = r1, b = r2] into 3
    5. T(r1) - T(r2) = C1*ln(r2/r1) by substituting 2[a = r1, b = r2] into 3
    """
  expected = """
    1. T(r) = C1*ln(r) + C2 for all r where r > 0
       given
    2. ln(a/b) = ln(a) - ln(b) for all a, b where a > 0, b > 0
       given
    3. T(r1) - T(r2) = C1*(ln(r1) - ln(r2))
       valid, using r1 > 0, r2 > 0 (they're radii)
    4. T(r1) - T(r2) = C1*ln(r1/r2)
       valid, using r1 > 0, r2 > 0 (they're radii)
    5. T(r1) - T(r2) = C1*ln(r2/r1)
       UNPROVEN: it wasn't found to follow from lines 2 and 3
       likely slip: r2/r1 is upside down
       this would follow: T(r1) - T(r2) = C1*ln(r1/r2)

    The first step that fails is line 5.
    """
  expect_report(input, 1, expected)
}

test "a condition is met, offered or shown to be false" with scenarios {
  input = """
    assume h, P, k, A > 0
    assume s < 0
    1. sqrt(a)^2 = a for all a where a > 0 given
    2. m = sqrt(h*P/(k*A)) given
    3. m^2 = h*P/(k*A) by substituting 1[a = h*P/(k*A)] into 2
    4. sqrt(z)^2 = z by rearranging 1[a = z]
    5. sqrt(s)^2 = s by rearranging 1[a = s]
    6. sqrt(0)^2 = 0 by rearranging 1[a = 0]
    """
  expected = """
    1. sqrt(a)^2 = a for all a where a > 0
       given
    2. m = sqrt(h*P/(k*A))
       given, using k > 0, A > 0
    3. m^2 = h*P/(k*A)
       valid, using h > 0, P > 0, k > 0, A > 0
    4. sqrt(z)^2 = z
       NEEDS AN ASSUMPTION: z > 0
    5. sqrt(s)^2 = s
       UNPROVEN: line 1 only holds where a > 0
    6. sqrt(0)^2 = 0
       UNPROVEN: line 1 only holds where a > 0

    The first step that fails is line 4. Also see lines 5 and 6.
    """
  expect_report(input, 1, expected)
}

test "values go in all at once, and a cited line can meet a condition" with scenarios {
  input = """
    1. g(x) = 1/x for all x where x != 0 given
    2. y*g(y) = 1 by rearranging 1[x = y]
    3. F(a, b) = a - 2*b for all a, b given
    4. F(b, a) = b - 2*a by rearranging 3[a = b, b = a]
    5. F(0, 1) = -2 by rearranging 3[a = 0/z, b = 1]
    6. F(a, 1) = a - 2 for all a by rearranging 3[b = 1]
    7. y = 4 given
    8. g(4) = 0.25 by substituting 7 into 1[x = y]
    """
  expected = """
    1. g(x) = 1/x for all x where x != 0
       given
    2. y*g(y) = 1
       NEEDS AN ASSUMPTION: y != 0
    3. F(a, b) = a - 2*b for all a, b
       given
    4. F(b, a) = b - 2*a
       valid
    5. F(0, 1) = -2
       NEEDS AN ASSUMPTION: z != 0
    6. F(a, 1) = a - 2 for all a
       valid
    7. y = 4
       given
    8. g(4) = 0.25
       valid

    The first step that fails is line 2. Also see line 5.
    """
  expect_report(input, 1, expected)
}

test "a rule about exp is used at any values" with scenarios {
  input = """
    assume m > 0
    assume exp(m*L) > 0
    assume Re > 10^3
    1. exp(a)*exp(b) = exp(a + b) for all a, b given
    2. m*C1*exp(m*L) - m*C2*exp(-m*L) = 0 given
    3. C1 = C2*exp(-2*m*L) by combining 2, 1[a = m*L, b = -2*m*L]
    4. f = 64/Re given
    """
  expected = """
    1. exp(a)*exp(b) = exp(a + b) for all a, b
       given
    2. m*C1*exp(m*L) - m*C2*exp(-m*L) = 0
       given
    3. C1 = C2*exp(-2*m*L)
       valid, using m > 0, exp(m*L) > 0
    4. f = 64/Re
       given, using Re > 10^3

    Every step is valid.
    """
  expect_report(input, 0, expected)
}

test "conditions that conflict stop the check, but not with what's assumed of the page's x"
    with scenarios {
  input = """
    1. y = x for all x where x > 0, -x > 0   given
    2. y = x for all x where x > 0           given
    3. y = x for all x where k > 0           given
    4. y = x for all x where x - x != 0      given
    assume x, k < 0
    """
  expected = """
    stepcheck: -:1: these can't all be true: x > 0, -x > 0
    stepcheck: -:3: these can't all be true: k < 0, k > 0
    stepcheck: -:4: x - x != 0 is false
    """
  with_tool(() => {
    expect run_command("", input: input) == CommandResult { exit_code: 2, stderr: "{expected}\n" }
  })
}

test "an offer about a line's own names goes in its conditions" with scenarios {
  input = """
    assume x > 0
    1. f(x) = 3*x given
    2. f(x) = 3*x for all x by rearranging 1
    3. g(x) = 1/x for all x given
    4. g(2) = 0.5 by rearranging 3[x = 2]
    5. g(x) = 1/x for all x where x != 0 given
    6. x*g(x) = 1 by rearranging 5
    7. x*g(x) = 1 for all x by rearranging 5
    8. x*g(x) = 1 for all x where x > 0 by rearranging 5
    """
  expected = """
    1. f(x) = 3*x
       given
    2. f(x) = 3*x for all x
       UNPROVEN: it wasn't found to follow from line 1
       the x in line 1 is one value, not every value
    3. g(x) = 1/x for all x
       NEEDS AN ASSUMPTION: x != 0
       add to this line's conditions: x != 0
    4. g(2) = 0.5
       inherits the fault in line 3
    5. g(x) = 1/x for all x where x != 0
       given
    6. x*g(x) = 1
       valid, using x > 0
    7. x*g(x) = 1 for all x
       NEEDS AN ASSUMPTION: x != 0
       add to this line's conditions: x != 0
    8. x*g(x) = 1 for all x where x > 0
       valid

    The first step that fails is line 2. Also see lines 3 and 7.
    """
  expect_report(input, 1, expected)
}

test "a general line that was cited with no value is pointed out" with scenarios {
  input = """
    1. T(x) = C1*x + C2 for all x given
    2. T(0) = T1 given
    3. C2 = T1 by substituting 2 into 1
    """
  expected = """
    1. T(x) = C1*x + C2 for all x
       given
    2. T(0) = T1
       given
    3. C2 = T1
       UNPROVEN: it wasn't found to follow from lines 1 and 2
       line 1 holds for all x: give it a value, as in 1[x = 0]

    The first step that fails is line 3.
    """
  expect_report(input, 1, expected)
}

test "an order meets a condition on its difference, and breaks the opposite one" with scenarios {
  input = """
    assume T1 > T2
    1. sqrt(u^2) = u for all u where u > 0   given
    2. sqrt((T1 - T2)^2) = T1 - T2   by rearranging 1[u = T1 - T2]
    3. sqrt((T2 - T1)^2) = T2 - T1   by rearranging 1[u = T2 - T1]
    """
  expected = """
    1. sqrt(u^2) = u for all u where u > 0
       given
    2. sqrt((T1 - T2)^2) = T1 - T2
       valid, using T1 > T2
    3. sqrt((T2 - T1)^2) = T2 - T1
       UNPROVEN: line 1 only holds where u > 0

    The first step that fails is line 3.
    """
  expect_report(input, 1, expected)
}

test "a rounded answer passes, and says what it's rounded from" with scenarios {
  input = """
    1. q*R = T1 - T2   given
    2. T1 = 125   given
    3. T2 = 20   given
    4. R = 0.115   given
    5. q = 913.04   by substituting 2, 3 and 4 into 1
    """
  expected = """
    1. q*R = T1 - T2
       given
    2. T1 = 125
       given
    3. T2 = 20
       given
    4. R = 0.115
       given
    5. q = 913.04
       rounded from 21000/23

    Every step is valid, apart from rounding in line 5.
    """
  expect_report(input, 0, expected)
}

test "either side may be the rounded number, and the other may be any expression" with scenarios {
  input = """
    1. q*R = T1 - T2   given
    2. T1 = 125   given
    3. T2 = 20   given
    4. R = 0.115   given
    5. q = 913   by substituting 2, 3 and 4 into 1
    6. 9.1e2 = q   by substituting 2, 3 and 4 into 1
    7. q*R = 105   by substituting 2, 3 and 4 into 1
    8. q/1000 = 0.9130   by substituting 2, 3 and 4 into 1
    """
  expected = """
    1. q*R = T1 - T2
       given
    2. T1 = 125
       given
    3. T2 = 20
       given
    4. R = 0.115
       given
    5. q = 913
       rounded from 21000/23
    6. 9.1e2 = q
       rounded from 21000/23
    7. q*R = 105
       valid
    8. q/1000 = 0.9130
       rounded from 21/23

    Every step is valid, apart from rounding in lines 5, 6 and 8.
    """
  expect_report(input, 0, expected)
}

test "a wrong digit, a trailing zero or a single digit leaves an answer unproven" with scenarios {
  input = """
    1. q*R = T1 - T2   given
    2. T1 = 125   given
    3. T2 = 20   given
    4. R = 0.115   given
    5. q = 913.0   by substituting 2, 3 and 4 into 1
    6. q = 913.05   by substituting 2, 3 and 4 into 1
    7. q = 910   by substituting 2, 3 and 4 into 1
    8. q = 9e2   by substituting 2, 3 and 4 into 1
    """
  expected = """
    1. q*R = T1 - T2
       given
    2. T1 = 125
       given
    3. T2 = 20
       given
    4. R = 0.115
       given
    5. q = 913.0
       rounded from 21000/23
    6. q = 913.05
       UNPROVEN: it wasn't found to follow from lines 1, 2, 3 and 4
    7. q = 910
       UNPROVEN: it wasn't found to follow from lines 1, 2, 3 and 4
    8. q = 9e2
       UNPROVEN: it wasn't found to follow from lines 1, 2, 3 and 4

    The first step that fails is line 6. Also see lines 7 and 8.
    """
  expect_report(input, 1, expected)
}

test "a half rounds away from zero, and an exact answer is just valid" with scenarios {
  input = """
    1. 8*y = -1   given
    2. y = -0.1250   by rearranging 1
    3. y = -0.13   by rearranging 1
    4. y = -0.12   by rearranging 1
    5. y = -0.1   by rearranging 1
    """
  expected = """
    1. 8*y = -1
       given
    2. y = -0.1250
       valid
    3. y = -0.13
       rounded from -0.125
    4. y = -0.12
       UNPROVEN: it wasn't found to follow from line 1
    5. y = -0.1
       UNPROVEN: it wasn't found to follow from line 1

    The first step that fails is line 4. Also see line 5.
    """
  expect_report(input, 1, expected)
}

test "a rounded line says what it relies on" with scenarios {
  input = """
    assume A > 0
    1. E*A = 5.67e-8*A*T^4   given
    2. T = 300   given
    3. E = 459   by substituting 2 into 1
    """
  expected = """
    1. E*A = 5.67e-8*A*T^4
       given
    2. T = 300
       given
    3. E = 459
       rounded from 459.27, using A > 0

    Every step is valid, apart from rounding in line 3.
    """
  expect_report(input, 0, expected)
}

test "an answer may be rounded from a general line" with scenarios {
  input = """
    1. T(x) = 100 - 40*x/0.03 for all x   given
    2. T(0.01) = 86.7   by rearranging 1[x = 0.01]
    """
  expected = """
    1. T(x) = 100 - 40*x/0.03 for all x
       given
    2. T(0.01) = 86.7
       rounded from 260/3

    Every step is valid, apart from rounding in line 2.
    """
  expect_report(input, 0, expected)
}

test "a comma inside a number stops the check" with scenarios {
  message =
    "this comma splits a number: drop the comma, use a decimal point, or put a space after it"
  with_tool(() => {
    roots = "assume k > 0\n1. m = sqrt(4,000/k)   given\n2. m = sqrt(4,000*k)   by rearranging 1\n"
    expect run_command("", input: roots)
      == refusal("-:2:14: {message}\nstepcheck: -:3:14: {message}")
    expect run_command("", input: "assume -1,000 < q\n1. y = 1/q   given\n")
      == refusal("-:1:10: {message}")
    expect run_command("", input: "1. exp(-0,5*x) = exp(0,5*x) given")
      == refusal("-:1:10: {message}")
  })
}

test "whatever is above a positive power is positive" with scenarios {
  input = """
    assume pi, r, k > 0, A > pi*r^2, h > 10^3*k
    1. q = Q/A   given
    2. R = 1/h   given
    3. A = -1   given
    """
  expected = """
    1. q = Q/A
       given, using pi > 0, r > 0, A > pi*r^2
    2. R = 1/h
       given, using k > 0, h > 10^3*k
    3. A = -1
       UNPROVEN: it's false in itself, or contradicts the assumptions

    The first step that fails is line 3.
    """
  expect_report(input, 1, expected)
}

test "a slip is named beside a large number" with scenarios {
  input = """
    1. q = eps*s*(T^4 - Ts^4)   given
    2. T^4 = 8.1e9   given
    3. q = s*(8.1e9 - Ts^4)   by substituting 2 into 1
    4. p = s*(T^4 - Ts^4)   given
    5. p = 50000   given
    6. Ts = 300   given
    7. s = 5.67e-8   given
    8. T^4 = 50000/5.67e-8   by substituting 5, 6, 7 into 4
    """
  expected = """
    1. q = eps*s*(T^4 - Ts^4)
       given
    2. T^4 = 8.1e9
       given
    3. q = s*(8.1e9 - Ts^4)
       UNPROVEN: it wasn't found to follow from lines 1 and 2
       likely slip: a dropped factor eps
       this would follow: q = s*(8.1e9 - Ts^4)*eps
    4. p = s*(T^4 - Ts^4)
       given
    5. p = 50000
       given
    6. Ts = 300
       given
    7. s = 5.67e-8
       given
    8. T^4 = 50000/5.67e-8
       UNPROVEN: it wasn't found to follow from lines 4, 5, 6 and 7
       likely slip: a dropped term Ts^4
       this would follow: T^4 = 50000/5.67e-8 + Ts^4

    The first step that fails is line 3. Also see line 8.
    """
  expect_report(input, 1, expected)
}

test "a divisor that the cited lines make a sum of positive terms has its reason" with scenarios {
  input = """
    assume e1, e2, R1, R2 > 0
    assume c, z, r > 0, r > p > 0, y > 0
    1. R1 = (1 - e1)/e1   given
    2. R2 = (1 - e2)/e2   given
    3. q*(R1 + 1 + R2) = dE   given
    4. q = dE/(1/e1 + 1/e2 - 1)   by combining 1, 2, 3
    5. p = 1 - z   given
    6. r = 1 - c   given
    7. w*(p*y + r) = t   given
    8. w = t/((1 - z)*y + (1 - c))   by combining 5,6,7
    9. w = t/((1 - z)*y + (1 - c))   by combining 7,6,5
    """
  expected = """
    1. R1 = (1 - e1)/e1
       given, using e1 > 0
    2. R2 = (1 - e2)/e2
       given, using e2 > 0
    3. q*(R1 + 1 + R2) = dE
       given
    4. q = dE/(1/e1 + 1/e2 - 1)
       valid, using e1 > 0, e2 > 0, R1 > 0, R2 > 0
    5. p = 1 - z
       given
    6. r = 1 - c
       given
    7. w*(p*y + r) = t
       given
    8. w = t/((1 - z)*y + (1 - c))
       valid, using r > 0, p > 0, y > 0
    9. w = t/((1 - z)*y + (1 - c))
       valid, using r > 0, p > 0, y > 0

    Every step is valid.
    """
  expect_report(input, 0, expected)
}

test "a line that only follows from a rounded number was rounded too early" with scenarios {
  input = """
    1. T1 = 100.4   given
    2. T2 = 100.2   given
    3. T1 = 100   by rearranging 1
    4. T1 - T2 = -0.2   by combining 2, 3
    5. T1 - T2 = 0.2   by combining 2, 3
    6. z = 0.1449   given
    7. z = 0.145   by rearranging 6
    8. z = 0.15   by rearranging 7
    9. z = 0.14   by rearranging 7
    """
  expected = """
    1. T1 = 100.4
       given
    2. T2 = 100.2
       given
    3. T1 = 100
       rounded from 100.4
    4. T1 - T2 = -0.2
       UNPROVEN: it wasn't found to follow from lines 2 and 3
       likely slip: rounding too early, in line 3
    5. T1 - T2 = 0.2
       valid
    6. z = 0.1449
       given
    7. z = 0.145
       rounded from 0.1449
    8. z = 0.15
       UNPROVEN: it wasn't found to follow from line 7
       likely slip: rounding too early, in line 7
    9. z = 0.14
       rounded from 0.1449

    The first step that fails is line 4. Also see line 8.
    """
  expect_report(input, 1, expected)
}

test "a rounded number that's carried forward is close" with scenarios {
  input = """
    1. q*0.1 = 125 - T2   given
    2. q*0.015 = T2 - 20   given
    3. q = 913   by combining 1, 2
    4. T2 = 33.7   by combining 1, 2, 3
    5. Q = 2.5*q   given
    6. Q = 2.5*913   by substituting 3 into 5
    7. Q = 2282.5   by rearranging 6
    8. Q = 2283   by rearranging 7
    9. 23*Q = 52500   by rearranging 8
    """
  expected = """
    1. q*0.1 = 125 - T2
       given
    2. q*0.015 = T2 - 20
       given
    3. q = 913
       rounded from 21000/23
    4. T2 = 33.7
       rounded from 775/23
    5. Q = 2.5*q
       given
    6. Q = 2.5*913
       close to 52500/23, after earlier rounding
    7. Q = 2282.5
       close to 52500/23, after earlier rounding
    8. Q = 2283
       rounded from 52500/23
    9. 23*Q = 52500
       valid

    Every step is valid, apart from rounding in lines 3, 4, 6, 7 and 8.
    """
  expect_report(input, 0, expected)
}

test "a rounding error is no reason, and a rounded answer is offered what it lacks" with scenarios {
  input = """
    1. 3*x = 1   given
    2. x = 0.33   by rearranging 1
    3. 3*x = 0.99   by rearranging 2
    4. y*(3*x - 1) = 0   given
    5. y = 0   by substituting 2 into 4
    6. 1/(3*x - 1) = -100   by rearranging 3
    7. sqrt(u^2) = u for all u where u > 0   given
    8. sqrt((1 - 3*x)^2) = 1 - 3*x   by combining 2, 7[u = 1 - 3*x]
    9. E*A = 459.27*A   given
    10. E = 459   by rearranging 9
    """
  expected = """
    1. 3*x = 1
       given
    2. x = 0.33
       rounded from 1/3
    3. 3*x = 0.99
       close to 1, after earlier rounding
    4. y*(3*x - 1) = 0
       given
    5. y = 0
       UNPROVEN: it wasn't found to follow from lines 2 and 4
       likely slip: rounding too early, in line 2
    6. 1/(3*x - 1) = -100
       UNPROVEN: it divides by 3*x - 1, which is zero here
    7. sqrt(u^2) = u for all u where u > 0
       given
    8. sqrt((1 - 3*x)^2) = 1 - 3*x
       UNPROVEN: line 7 only holds where u > 0
    9. E*A = 459.27*A
       given
    10. E = 459
        NEEDS AN ASSUMPTION: A != 0

    The first step that fails is line 5. Also see lines 6, 8 and 10.
    """
  expect_report(input, 1, expected)
}

test "canceling a factor that the givens make zero is pointed out" with scenarios {
  input = """
    1. a = b   given
    2. a^2 - b^2 = a*b - b^2   by rearranging 1
    3. a + b = b   by rearranging 2
    """
  expected = """
    1. a = b
       given
    2. a^2 - b^2 = a*b - b^2
       valid
    3. a + b = b
       NEEDS AN ASSUMPTION: a - b != 0
       but the givens make a - b zero, so this step divides by zero

    The first step that fails is line 3.
    """
  expect_report(input, 1, expected)
}

test "a missing star and a missing rule each get their own advice" with scenarios {
  input = """
    1. q = h*(T1 - T2)   given
    2. 2*q = 2*h(T1 - T2)   by rearranging 1
    3. y = ln(a*b)   given
    4. y = ln(a) + ln(b)   by rearranging 3
    """
  expected = """
    1. q = h*(T1 - T2)
       given
    2. 2*q = 2*h(T1 - T2)
       UNPROVEN: it wasn't found to follow from line 1
       h(...) is read as a function: to multiply, write h*(...)
    3. y = ln(a*b)
       given
    4. y = ln(a) + ln(b)
       UNPROVEN: it wasn't found to follow from line 3
       nothing is known about ln(a*b), ln(a) and ln(b)
       if the step uses a rule about a function, write that rule as a given and cite it

    The first step that fails is line 2. Also see line 4.
    """
  expect_report(input, 1, expected)
}

test "a step from two slips inherits both" with scenarios {
  input = """
    assume k > 0
    1. R*k*A = L   given
    2. R = L*A/k   by rearranging 1
    3. y = k1*a + k2*b   given
    4. y - k1*a = k1*b   by rearranging 3
    5. R + y = L*A/k + k1*(a + b)   by combining 2, 4
    """
  expected = """
    1. R*k*A = L
       given
    2. R = L*A/k
       UNPROVEN: it wasn't found to follow from line 1
       likely slip: multiplying by A instead of dividing
       this would follow: R = L/(k*A), assuming A != 0
    3. y = k1*a + k2*b
       given
    4. y - k1*a = k1*b
       UNPROVEN: it wasn't found to follow from line 3
       likely slip: k1 in place of k2
       this would follow: y - k1*a = k2*b
    5. R + y = L*A/k + k1*(a + b)
       inherits the fault in lines 2 and 4

    The first step that fails is line 2. Also see line 4.
    """
  expect_report(input, 1, expected)
}

test "givens may contradict each other, unless a step cites both" with scenarios {
  input = """
    1. x = 0   given
    2. x = L   given
    3. L = 0   by combining 1, 2
    4. x/L = 1   by rearranging 2
    assume L > 0
    """
  expected = """
    1. x = 0
       given
    2. x = L
       given
    3. L = 0
       UNPROVEN: no values satisfy lines 1 and 2 and the assumptions
    4. x/L = 1
       valid, using L > 0

    The first step that fails is line 3.
    """
  expect_report(input, 1, expected)
}

test "two rounded numbers may be carried forward together" with scenarios {
  input = """
    assume A > 0
    1. 3*R1 = 1   given
    2. 7*R2 = 1   given
    3. R1 = 0.333   by rearranging 1
    4. R2 = 0.143   by rearranging 2
    5. R*A = (R1 + R2)*A   given
    6. R = 0.333 + 0.143   by substituting 3 and 4 into 5
    7. q*(R1 + R2) = 0.476*q   by combining 4, 3
    8. 21*R = 10   by rearranging 6
    """
  expected = """
    1. 3*R1 = 1
       given
    2. 7*R2 = 1
       given
    3. R1 = 0.333
       rounded from 1/3
    4. R2 = 0.143
       rounded from 1/7
    5. R*A = (R1 + R2)*A
       given
    6. R = 0.333 + 0.143
       close to 10/21, after earlier rounding, using A > 0
    7. q*(R1 + R2) = 0.476*q
       UNPROVEN: it wasn't found to follow from lines 3 and 4
       likely slip: rounding too early, in lines 3 and 4
    8. 21*R = 10
       valid

    The first step that fails is line 7.
    """
  expect_report(input, 1, expected)
}

test "a file may use a textbook's symbols, and number its lines in any order" with scenarios {
  input = """
    # Cooling at a surface.
    assume h ≠ 0 because the air moves

    (20) q'' = h·(T − T∞)   given  # Newton's law
    (5) θ = T - T∞   given
    (7) θ = q''/h   by substituting (5) into (20)
    """
  expected = """
    20. q'' = h*(T - T∞)
        given
    5. θ = T - T∞
       given
    7. θ = q''/h
       valid, using h != 0 (the air moves)

    Every step is valid.
    """
  with_tool(() => {
    write_file("film.txt", "{input}\n")
    expect run_command("film.txt") == CommandResult { exit_code: 0, stdout: "{expected}\n" }
  })
}

test "a comment counts as a row when a mistake is located" with scenarios {
  with_tool(() => {
    write_file("page.txt", "# A product needs its star.\n1. y = 2x   given\n")
    expect run_command("page.txt")
      == refusal("page.txt:2:9: expected an operator: write * to multiply")
  })
}

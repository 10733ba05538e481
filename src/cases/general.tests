// Whole pages that show general lines, and the values that citations give them.
import server/scenarios { run_command }
import /src/main { expect_report, refusal, with_tool }

test "a wall is solved from its boundary conditions" with scenarios {
  input = """
    assume L > 0
    1. T(x) = C1*x + C2 for all x given
    2. T(0) = T1 given
    3. T(L) = T2 given
    4. C2 = T1 by substituting 2 into 1[x = 0]
    5. C1 = (T2 - T1)/L by combining 1[x = L], 3, 4
    6. T(x) = T1 + (T2 - T1)*x/L for all x by substituting 4 and 5 into 1
    7. T(L/2) = (T1 + T2)/2 by rearranging 6[x = L/2]
    8. T(x) = T1 - (T2 - T1)*x/L for all x by substituting 4 and 5 into 1
    9. T(0) = T1 by rearranging 8[x = 0]
    """
  expected = """
    1. T(x) = C1*x + C2 for all x
       given
    2. T(0) = T1
       given
    3. T(L) = T2
       given
    4. C2 = T1
       valid
    5. C1 = (T2 - T1)/L
       valid, using L > 0
    6. T(x) = T1 + (T2 - T1)*x/L for all x
       valid, using L > 0
    7. T(L/2) = (T1 + T2)/2
       valid
    8. T(x) = T1 - (T2 - T1)*x/L for all x
       UNPROVEN: it wasn't found to follow from lines 1, 4 and 5
       likely slip: a flipped sign on (T2 - T1)*x/L
       this would follow: T(x) = T1 + (T2 - T1)*x/L
    9. T(0) = T1
       inherits the fault in line 8

    The first step that fails is line 8.
    """
  expect_report(input, 1, expected)
}

test "a cylinder's wall uses a rule about ln" with scenarios {
  input = """
    assume r1, r2 > 0 because they're radii
    1. T(r) = C1*ln(r) + C2 for all r where r > 0 given
    2. ln(a/b) = ln(a) - ln(b) for all a, b where a, b > 0 given
    3. T(r1) - T(r2) = C1*(ln(r1) - ln(r2)) by combining 1[r = r1], 1[r = r2]
    4. T(r1) - T(r2) = C1*ln(r1/r2) by substituting 2[a = r1, b = r2] into 3
    5. T(r1) - T(r2) = C1*ln(r2/r1) by substituting 2[a = r1, b = r2] into 3
    """
  expected = """
    1. T(r) = C1*ln(r) + C2 for all r where r > 0
       given
    2. ln(a/b) = ln(a) - ln(b) for all a, b where a > 0, b > 0
       given
    3. T(r1) - T(r2) = C1*(ln(r1) - ln(r2))
       valid, using r1 > 0, r2 > 0 (they're radii)
    4. T(r1) - T(r2) = C1*ln(r1/r2)
       valid, using r1 > 0, r2 > 0 (they're radii)
    5. T(r1) - T(r2) = C1*ln(r2/r1)
       UNPROVEN: it wasn't found to follow from lines 2 and 3
       likely slip: r2/r1 is upside down
       this would follow: T(r1) - T(r2) = C1*ln(r1/r2)

    The first step that fails is line 5.
    """
  expect_report(input, 1, expected)
}

test "a rule about exp is used at any values" with scenarios {
  input = """
    assume m > 0
    assume exp(m*L) > 0
    assume Re > 10^3
    1. exp(a)*exp(b) = exp(a + b) for all a, b given
    2. m*C1*exp(m*L) - m*C2*exp(-m*L) = 0 given
    3. C1 = C2*exp(-2*m*L) by combining 2, 1[a = m*L, b = -2*m*L]
    4. f = 64/Re given
    """
  expected = """
    1. exp(a)*exp(b) = exp(a + b) for all a, b
       given
    2. m*C1*exp(m*L) - m*C2*exp(-m*L) = 0
       given
    3. C1 = C2*exp(-2*m*L)
       valid, using m > 0, exp(m*L) > 0
    4. f = 64/Re
       given, using Re > 10^3

    Every step is valid.
    """
  expect_report(input, 0, expected)
}

test "a general line's names are its own, and a citation's stand for the citing line's"
    with scenarios {
  input = """
    assume x, k > 0
    1. y = 3*x                 given
    2. y = 3*x for all x       by rearranging 1
    3. g(x) = k*x for all x    given
    4. g(x)/x = k              by rearranging 3
    5. g(x)/k = x for all x    by rearranging 3
    6. g(x) = k*x for all x,k  by rearranging 3
    """
  expected = """
    1. y = 3*x
       given
    2. y = 3*x for all x
       UNPROVEN: it wasn't found to follow from line 1
       the x in line 1 is one value, not every value
    3. g(x) = k*x for all x
       given
    4. g(x)/x = k
       valid, using x > 0
    5. g(x)/k = x for all x
       valid, using k > 0
    6. g(x) = k*x for all x, k
       UNPROVEN: it wasn't found to follow from line 3
       the k in line 3 is one value, not every value

    The first step that fails is line 2. Also see line 6.
    """
  expect_report(input, 1, expected)
}

test "a general line that was cited with no value is pointed out" with scenarios {
  input = """
    1. T(x) = C1*x + C2 for all x given
    2. T(0) = T1 given
    3. C2 = T1 by substituting 2 into 1
    """
  expected = """
    1. T(x) = C1*x + C2 for all x
       given
    2. T(0) = T1
       given
    3. C2 = T1
       UNPROVEN: it wasn't found to follow from lines 1 and 2
       line 1 holds for all x: give it a value, as in 1[x = 0]

    The first step that fails is line 3.
    """
  expect_report(input, 1, expected)
}

test "a value needs a reason for what it divides by, which no general line can be" with scenarios {
  input = """
    assume k > 0
    1. f(x) = 1 for all x     given
    2. z*f(t) = 1 for all t   given
    3. z*w = 1                given
    4. f(0) = 1               by rearranging 1[x = 0/k]
    5. f(0) = 1               by rearranging 1[x = 0/z]
    6. f(0) = 1               by combining 1[x = 0/z], 2[t = 0]
    7. f(0) = 1               by combining 1[x = 0/z], 3
    8. f(0) = 1               by rearranging 1[x = 1/(k - k)]
    9. f(0) = 1               by combining 2[t = 0], 2[t = 1/z], 3
    """
  expected = """
    1. f(x) = 1 for all x
       given
    2. z*f(t) = 1 for all t
       given
    3. z*w = 1
       given
    4. f(0) = 1
       valid, using k > 0
    5. f(0) = 1
       NEEDS AN ASSUMPTION: z != 0
    6. f(0) = 1
       NEEDS AN ASSUMPTION: z != 0
    7. f(0) = 1
       valid
    8. f(0) = 1
       UNPROVEN: it divides by k - k, which is zero here
    9. f(0) = 1
       UNPROVEN: it wasn't found to follow from lines 2 and 3
       likely slip: a dropped factor w
       this would follow: f(0) = w

    The first step that fails is line 5. Also see lines 6, 8 and 9.
    """
  expect_report(input, 1, expected)
}

test "a value for a name that isn't general stops the check" with scenarios {
  input = "1. T(x) = C1*x + y for all x given\n2. T(0) = 5 by rearranging 1[x = 0, y = 5]\n"
  with_tool(() => {
    expect run_command("", input: input) == refusal("-:2:37: line 1 isn't for all y")
  })
}

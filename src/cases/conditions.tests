// Whole pages that show the conditions of general lines.
import server/scenarios { CommandResult, run_command }
import /src/main { expect_report, with_tool }

test "a condition is met, offered or shown to be false" with scenarios {
  input = """
    assume h, P, k, A > 0
    assume s < 0
    1. sqrt(a)^2 = a for all a where a > 0 given
    2. m = sqrt(h*P/(k*A)) given
    3. m^2 = h*P/(k*A) by substituting 1[a = h*P/(k*A)] into 2
    4. sqrt(z)^2 = z by rearranging 1[a = z]
    5. sqrt(s)^2 = s by rearranging 1[a = s]
    6. sqrt(0)^2 = 0 by rearranging 1[a = 0]
    """
  expected = """
    1. sqrt(a)^2 = a for all a where a > 0
       given
    2. m = sqrt(h*P/(k*A))
       given, using k > 0, A > 0
    3. m^2 = h*P/(k*A)
       valid, using h > 0, P > 0, k > 0, A > 0
    4. sqrt(z)^2 = z
       NEEDS AN ASSUMPTION: z > 0
    5. sqrt(s)^2 = s
       UNPROVEN: line 1 only holds where a > 0
    6. sqrt(0)^2 = 0
       UNPROVEN: line 1 only holds where a > 0

    The first step that fails is line 4. Also see lines 5 and 6.
    """
  expect_report(input, 1, expected)
}

test "values go in all at once, and a cited line can meet a condition" with scenarios {
  input = """
    1. g(x) = 1/x for all x where x != 0 given
    2. y*g(y) = 1 by rearranging 1[x = y]
    3. F(a, b) = a - 2*b for all a, b given
    4. F(b, a) = b - 2*a by rearranging 3[a = b, b = a]
    5. F(0, 1) = -2 by rearranging 3[a = 0/z, b = 1]
    6. F(a, 1) = a - 2 for all a by rearranging 3[b = 1]
    7. y = 4 given
    8. g(4) = 0.25 by substituting 7 into 1[x = y]
    """
  expected = """
    1. g(x) = 1/x for all x where x != 0
       given
    2. y*g(y) = 1
       NEEDS AN ASSUMPTION: y != 0
    3. F(a, b) = a - 2*b for all a, b
       given
    4. F(b, a) = b - 2*a
       valid
    5. F(0, 1) = -2
       NEEDS AN ASSUMPTION: z != 0
    6. F(a, 1) = a - 2 for all a
       valid
    7. y = 4
       given
    8. g(4) = 0.25
       valid

    The first step that fails is line 2. Also see line 5.
    """
  expect_report(input, 1, expected)
}

test "an order meets a condition on its difference, and breaks the opposite one" with scenarios {
  input = """
    assume T1 > T2
    1. sqrt(u^2) = u for all u where u > 0   given
    2. sqrt((T1 - T2)^2) = T1 - T2   by rearranging 1[u = T1 - T2]
    3. sqrt((T2 - T1)^2) = T2 - T1   by rearranging 1[u = T2 - T1]
    """
  expected = """
    1. sqrt(u^2) = u for all u where u > 0
       given
    2. sqrt((T1 - T2)^2) = T1 - T2
       valid, using T1 > T2
    3. sqrt((T2 - T1)^2) = T2 - T1
       UNPROVEN: line 1 only holds where u > 0

    The first step that fails is line 3.
    """
  expect_report(input, 1, expected)
}

test "an offer about a line's own names goes in its conditions" with scenarios {
  input = """
    assume x > 0
    1. f(x) = 3*x given
    2. f(x) = 3*x for all x by rearranging 1
    3. g(x) = 1/x for all x given
    4. g(2) = 0.5 by rearranging 3[x = 2]
    5. g(x) = 1/x for all x where x != 0 given
    6. x*g(x) = 1 by rearranging 5
    7. x*g(x) = 1 for all x by rearranging 5
    8. x*g(x) = 1 for all x where x > 0 by rearranging 5
    """
  expected = """
    1. f(x) = 3*x
       given
    2. f(x) = 3*x for all x
       UNPROVEN: it wasn't found to follow from line 1
       the x in line 1 is one value, not every value
    3. g(x) = 1/x for all x
       NEEDS AN ASSUMPTION: x != 0
       add to this line's conditions: x != 0
    4. g(2) = 0.5
       inherits the fault in line 3
    5. g(x) = 1/x for all x where x != 0
       given
    6. x*g(x) = 1
       valid, using x > 0
    7. x*g(x) = 1 for all x
       NEEDS AN ASSUMPTION: x != 0
       add to this line's conditions: x != 0
    8. x*g(x) = 1 for all x where x > 0
       valid

    The first step that fails is line 2. Also see lines 3 and 7.
    """
  expect_report(input, 1, expected)
}

test "conditions that conflict stop the check, but not with what's assumed of the page's x"
    with scenarios {
  input = """
    1. y = x for all x where x > 0, -x > 0   given
    2. y = x for all x where x > 0           given
    3. y = x for all x where k > 0           given
    4. y = x for all x where x - x != 0      given
    assume x, k < 0
    """
  expected = """
    stepcheck: -:1: these can't all be true: x > 0, -x > 0
    stepcheck: -:3: these can't all be true: k < 0, k > 0
    stepcheck: -:4: x - x != 0 is false
    """
  with_tool(() => {
    expect run_command("", input: input) == CommandResult { exit_code: 2, stderr: "{expected}\n" }
  })
}

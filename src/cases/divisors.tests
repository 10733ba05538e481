// Whole pages that show the reasons for dividing, and divisors that are zero.
import server/scenarios { run_command }
import /src/main { expect_report, with_tool }

test "the old proof that 1 = 2 fails where it divides by zero" with scenarios {
  input = """
    assume b != 0
    1. a = b                        given
    2. (a + b)*(a - b) = b*(a - b)  by rearranging 1
    3. a + b = b                    by rearranging 2
    4. 2 = 1                        by substituting 1 into 3
    """
  expected = """
    1. a = b
       given
    2. (a + b)*(a - b) = b*(a - b)
       valid
    3. a + b = b
       NEEDS AN ASSUMPTION: a - b != 0
       but the givens make a - b zero, so this step divides by zero
    4. 2 = 1
       inherits the fault in line 3, and can't be checked until that's mended

    The first step that fails is line 3.
    """
  expect_report(input, 1, expected)
}

test "canceling a factor that the givens make zero is pointed out" with scenarios {
  input = """
    1. a = b   given
    2. a^2 - b^2 = a*b - b^2   by rearranging 1
    3. a + b = b   by rearranging 2
    """
  expected = """
    1. a = b
       given
    2. a^2 - b^2 = a*b - b^2
       valid
    3. a + b = b
       NEEDS AN ASSUMPTION: a - b != 0
       but the givens make a - b zero, so this step divides by zero

    The first step that fails is line 3.
    """
  expect_report(input, 1, expected)
}

test "a divisor is said to be zero by all the givens behind it, unless they conflict"
    with scenarios {
  steps = """
    3. (a - c)*x = (a - c)*y   by combining 1, 2
    4. x = y                   by rearranging 3
    """
  warning = "but the givens make a - c zero"
  with_tool(() => {
    expect run_command("", input: "1. a = b given\n2. b = c given\n{steps}").stdout
      .contains(warning)
    conflicting = run_command("", input: "1. a = 1 given\n2. a = 2 given\n{steps}").stdout
    expect conflicting.contains("NEEDS AN ASSUMPTION: a - c != 0")
      and not conflicting.contains(warning)
  })
}

test "a divisor isn't called zero when it may be another that is" with scenarios {
  input = """
    1. a*b = 0               given
    2. y = 1/c + 1/a + 1/b   by rearranging 1
    """
  expected = """
    1. a*b = 0
       given
    2. y = 1/c + 1/a + 1/b
       UNPROVEN: it divides by a*b, which is zero here

    The first step that fails is line 2.
    """
  expect_report(input, 1, expected)
}

test "a divisor that the cited lines make a sum of positive terms has its reason" with scenarios {
  input = """
    assume e1, e2, R1, R2 > 0
    assume c, z, r > 0, r > p > 0, y > 0
    1. R1 = (1 - e1)/e1   given
    2. R2 = (1 - e2)/e2   given
    3. q*(R1 + 1 + R2) = dE   given
    4. q = dE/(1/e1 + 1/e2 - 1)   by combining 1, 2, 3
    5. p = 1 - z   given
    6. r = 1 - c   given
    7. w*(p*y + r) = t   given
    8. w = t/((1 - z)*y + (1 - c))   by combining 5,6,7
    9. w = t/((1 - z)*y + (1 - c))   by combining 7,6,5
    """
  expected = """
    1. R1 = (1 - e1)/e1
       given, using e1 > 0
    2. R2 = (1 - e2)/e2
       given, using e2 > 0
    3. q*(R1 + 1 + R2) = dE
       given
    4. q = dE/(1/e1 + 1/e2 - 1)
       valid, using e1 > 0, e2 > 0, R1 > 0, R2 > 0
    5. p = 1 - z
       given
    6. r = 1 - c
       given
    7. w*(p*y + r) = t
       given
    8. w = t/((1 - z)*y + (1 - c))
       valid, using r > 0, p > 0, y > 0
    9. w = t/((1 - z)*y + (1 - c))
       valid, using r > 0, p > 0, y > 0

    Every step is valid.
    """
  expect_report(input, 0, expected)
}

test "a power is a division if the signs make its exponent negative" with scenarios {
  input = """
    assume n, m > 0
    assume r > 0 because it's a radius
    1. h = C*x^(-n) given
    2. y = 0^(-n) given
    3. w = C*r^(-n) given
    4. u = D*e^(-m*z) given
    5. v = x^(1 - n) given
    """
  expected = """
    1. h = C*x^(-n)
       NEEDS AN ASSUMPTION: x != 0
    2. y = 0^(-n)
       UNPROVEN: it divides by 0, which is zero here
    3. w = C*r^(-n)
       given, using r > 0 (it's a radius)
    4. u = D*e^(-m*z)
       given
    5. v = x^(1 - n)
       given

    The first step that fails is line 1. Also see line 2.
    """
  expect_report(input, 1, expected)
}

test "a power is a division if the cited lines make its exponent negative" with scenarios {
  input = """
    1. a*x = b given
    2. n = 1 given
    3. a = b*x^(-n) by combining 1, 2
    """
  expected = """
    1. a*x = b
       given
    2. n = 1
       given
    3. a = b*x^(-n)
       NEEDS AN ASSUMPTION: x != 0

    The first step that fails is line 3.
    """
  expect_report(input, 1, expected)
}

test "a power's division is blamed on the first step that makes it, and only on that"
    with scenarios {
  input = """
    1. a*x = b          given
    2. n = 1            given
    3. a = b*x^(-n)     by combining 1, 2
    4. a = b/x          by substituting 2 into 3
    5. c = d*x^(-n)     given
    6. c = d/x          by substituting 2 into 5
    7. c*x = d          by substituting 2 into 5
    8. c*x = -d         by substituting 2 into 5
    9. a = -b*x^(-n)    by combining 1, 2
    """
  expected = """
    1. a*x = b
       given
    2. n = 1
       given
    3. a = b*x^(-n)
       NEEDS AN ASSUMPTION: x != 0
    4. a = b/x
       inherits the fault in line 3
    5. c = d*x^(-n)
       given
    6. c = d/x
       NEEDS AN ASSUMPTION: x != 0
    7. c*x = d
       NEEDS AN ASSUMPTION: x != 0
    8. c*x = -d
       UNPROVEN: it wasn't found to follow from lines 2 and 5
       likely slip: a flipped sign on d
       this would follow: c*x = d, assuming x != 0
    9. a = -b*x^(-n)
       UNPROVEN: it wasn't found to follow from lines 1 and 2
       likely slip: a flipped sign on b*x^(-n)
       this would follow: a = b*x^(-n), assuming x != 0

    The first step that fails is line 3. Also see lines 6, 7, 8 and 9.
    """
  expect_report(input, 1, expected)
}

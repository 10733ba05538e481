// Whole pages that show how lines are marked, and how a fault is passed on.
import server/scenarios
import /src/main { expect_report }

test "a right derivation is valid, and says what it relies on" with scenarios {
  input = """
    assume k, A > 0 because they're sizes
    assume L != 0
    1. q = k*A*(T1-T2)/L   given
    2. R = L/(k*A)         given
    3. q = (T1-T2)/R       by substituting 2 into 1
    4. T2 = T1 - q*R       by rearranging 3
    """
  expected = """
    1. q = k*A*(T1 - T2)/L
       given, using L != 0
    2. R = L/(k*A)
       given, using k > 0, A > 0 (they're sizes)
    3. q = (T1 - T2)/R
       valid, using k > 0, A > 0 (they're sizes), L != 0
    4. T2 = T1 - q*R
       valid

    Every step is valid.
    """
  expect_report(input, 0, expected)
}

test "each fault is located, and right steps from it only inherit it" with scenarios {
  input = """
    1. q*R = dT         given
    2. q = dT/R         by rearranging 1
    3. q*R = dT^2 + 7   by rearranging 1
    10. 2*q = 2*dT/R    by rearranging 2
    11. dT = dT^2 + 7   by combining 10, 3
    12. 0 = dT - q*R    by rearranging 1
    """
  expected = """
    1. q*R = dT
       given
    2. q = dT/R
       NEEDS AN ASSUMPTION: R != 0
    3. q*R = dT^2 + 7
       UNPROVEN: it wasn't found to follow from line 1
    10. 2*q = 2*dT/R
        inherits the fault in line 2
    11. dT = dT^2 + 7
        inherits the fault in lines 2 and 3
    12. 0 = dT - q*R
        valid

    The first step that fails is line 2. Also see line 3.
    """
  expect_report(input, 1, expected)
}

test "a step from two slips inherits both" with scenarios {
  input = """
    assume k > 0
    1. R*k*A = L   given
    2. R = L*A/k   by rearranging 1
    3. y = k1*a + k2*b   given
    4. y - k1*a = k1*b   by rearranging 3
    5. R + y = L*A/k + k1*(a + b)   by combining 2, 4
    """
  expected = """
    1. R*k*A = L
       given
    2. R = L*A/k
       UNPROVEN: it wasn't found to follow from line 1
       likely slip: multiplying by A instead of dividing
       this would follow: R = L/(k*A), assuming A != 0
    3. y = k1*a + k2*b
       given
    4. y - k1*a = k1*b
       UNPROVEN: it wasn't found to follow from line 3
       likely slip: k1 in place of k2
       this would follow: y - k1*a = k2*b
    5. R + y = L*A/k + k1*(a + b)
       inherits the fault in lines 2 and 4

    The first step that fails is line 2. Also see line 4.
    """
  expect_report(input, 1, expected)
}

test "lines that can't be true prove nothing" with scenarios {
  input = """
    1. x = 1      given
    2. x = 2      given
    3. y = 3      by combining 1, 2
    4. y = 1/0    given
    5. y = 4      by rearranging 4
    """
  expected = """
    1. x = 1
       given
    2. x = 2
       given
    3. y = 3
       UNPROVEN: no values satisfy lines 1 and 2 and the assumptions
    4. y = 1/0
       UNPROVEN: it divides by 0, which is zero here
    5. y = 4
       inherits the fault in line 4, and can't be checked until that's mended

    The first step that fails is line 3. Also see line 4.
    """
  expect_report(input, 1, expected)
}

test "givens may contradict each other, unless a step cites both" with scenarios {
  input = """
    1. x = 0   given
    2. x = L   given
    3. L = 0   by combining 1, 2
    4. x/L = 1   by rearranging 2
    assume L > 0
    """
  expected = """
    1. x = 0
       given
    2. x = L
       given
    3. L = 0
       UNPROVEN: no values satisfy lines 1 and 2 and the assumptions
    4. x/L = 1
       valid, using L > 0

    The first step that fails is line 3.
    """
  expect_report(input, 1, expected)
}

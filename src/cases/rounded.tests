// Whole pages that show answers that are rounded.
import server/scenarios
import /src/main { expect_report }

test "a rounded answer passes, and says what it's rounded from" with scenarios {
  input = """
    1. q*R = T1 - T2   given
    2. T1 = 125   given
    3. T2 = 20   given
    4. R = 0.115   given
    5. q = 913.04   by substituting 2, 3 and 4 into 1
    """
  expected = """
    1. q*R = T1 - T2
       given
    2. T1 = 125
       given
    3. T2 = 20
       given
    4. R = 0.115
       given
    5. q = 913.04
       rounded from 21000/23

    Every step is valid, apart from rounding in line 5.
    """
  expect_report(input, 0, expected)
}

test "either side may be the rounded number, and the other may be any expression" with scenarios {
  input = """
    1. q*R = T1 - T2   given
    2. T1 = 125   given
    3. T2 = 20   given
    4. R = 0.115   given
    5. q = 913   by substituting 2, 3 and 4 into 1
    6. 9.1e2 = q   by substituting 2, 3 and 4 into 1
    7. q*R = 105   by substituting 2, 3 and 4 into 1
    8. q/1000 = 0.9130   by substituting 2, 3 and 4 into 1
    """
  expected = """
    1. q*R = T1 - T2
       given
    2. T1 = 125
       given
    3. T2 = 20
       given
    4. R = 0.115
       given
    5. q = 913
       rounded from 21000/23
    6. 9.1e2 = q
       rounded from 21000/23
    7. q*R = 105
       valid
    8. q/1000 = 0.9130
       rounded from 21/23

    Every step is valid, apart from rounding in lines 5, 6 and 8.
    """
  expect_report(input, 0, expected)
}

test "a wrong digit, a trailing zero or a single digit leaves an answer unproven" with scenarios {
  input = """
    1. q*R = T1 - T2   given
    2. T1 = 125   given
    3. T2 = 20   given
    4. R = 0.115   given
    5. q = 913.0   by substituting 2, 3 and 4 into 1
    6. q = 913.05   by substituting 2, 3 and 4 into 1
    7. q = 910   by substituting 2, 3 and 4 into 1
    8. q = 9e2   by substituting 2, 3 and 4 into 1
    """
  expected = """
    1. q*R = T1 - T2
       given
    2. T1 = 125
       given
    3. T2 = 20
       given
    4. R = 0.115
       given
    5. q = 913.0
       rounded from 21000/23
    6. q = 913.05
       UNPROVEN: it wasn't found to follow from lines 1, 2, 3 and 4
    7. q = 910
       UNPROVEN: it wasn't found to follow from lines 1, 2, 3 and 4
    8. q = 9e2
       UNPROVEN: it wasn't found to follow from lines 1, 2, 3 and 4

    The first step that fails is line 6. Also see lines 7 and 8.
    """
  expect_report(input, 1, expected)
}

test "a half rounds away from zero, and an exact answer is just valid" with scenarios {
  input = """
    1. 8*y = -1   given
    2. y = -0.1250   by rearranging 1
    3. y = -0.13   by rearranging 1
    4. y = -0.12   by rearranging 1
    5. y = -0.1   by rearranging 1
    """
  expected = """
    1. 8*y = -1
       given
    2. y = -0.1250
       valid
    3. y = -0.13
       rounded from -0.125
    4. y = -0.12
       UNPROVEN: it wasn't found to follow from line 1
    5. y = -0.1
       UNPROVEN: it wasn't found to follow from line 1

    The first step that fails is line 4. Also see line 5.
    """
  expect_report(input, 1, expected)
}

test "a rounded line says what it relies on" with scenarios {
  input = """
    assume A > 0
    1. E*A = 5.67e-8*A*T^4   given
    2. T = 300   given
    3. E = 459   by substituting 2 into 1
    """
  expected = """
    1. E*A = 5.67e-8*A*T^4
       given
    2. T = 300
       given
    3. E = 459
       rounded from 459.27, using A > 0

    Every step is valid, apart from rounding in line 3.
    """
  expect_report(input, 0, expected)
}

test "an answer may be rounded from a general line" with scenarios {
  input = """
    1. T(x) = 100 - 40*x/0.03 for all x   given
    2. T(0.01) = 86.7   by rearranging 1[x = 0.01]
    """
  expected = """
    1. T(x) = 100 - 40*x/0.03 for all x
       given
    2. T(0.01) = 86.7
       rounded from 260/3

    Every step is valid, apart from rounding in line 2.
    """
  expect_report(input, 0, expected)
}

// Whole pages that show steps that cite a rounded line.
import server/scenarios
import /src/main { expect_report }

test "a rounded number that's carried forward is close" with scenarios {
  input = """
    1. q*0.1 = 125 - T2   given
    2. q*0.015 = T2 - 20   given
    3. q = 913   by combining 1, 2
    4. T2 = 33.7   by combining 1, 2, 3
    5. Q = 2.5*q   given
    6. Q = 2.5*913   by substituting 3 into 5
    7. Q = 2282.5   by rearranging 6
    8. Q = 2283   by rearranging 7
    9. 23*Q = 52500   by rearranging 8
    """
  expected = """
    1. q*0.1 = 125 - T2
       given
    2. q*0.015 = T2 - 20
       given
    3. q = 913
       rounded from 21000/23
    4. T2 = 33.7
       rounded from 775/23
    5. Q = 2.5*q
       given
    6. Q = 2.5*913
       close to 52500/23, after earlier rounding
    7. Q = 2282.5
       close to 52500/23, after earlier rounding
    8. Q = 2283
       rounded from 52500/23
    9. 23*Q = 52500
       valid

    Every step is valid, apart from rounding in lines 3, 4, 6, 7 and 8.
    """
  expect_report(input, 0, expected)
}

test "two rounded numbers may be carried forward together" with scenarios {
  input = """
    assume A > 0
    1. 3*R1 = 1   given
    2. 7*R2 = 1   given
    3. R1 = 0.333   by rearranging 1
    4. R2 = 0.143   by rearranging 2
    5. R*A = (R1 + R2)*A   given
    6. R = 0.333 + 0.143   by substituting 3 and 4 into 5
    7. q*(R1 + R2) = 0.476*q   by combining 4, 3
    8. 21*R = 10   by rearranging 6
    """
  expected = """
    1. 3*R1 = 1
       given
    2. 7*R2 = 1
       given
    3. R1 = 0.333
       rounded from 1/3
    4. R2 = 0.143
       rounded from 1/7
    5. R*A = (R1 + R2)*A
       given
    6. R = 0.333 + 0.143
       close to 10/21, after earlier rounding, using A > 0
    7. q*(R1 + R2) = 0.476*q
       UNPROVEN: it wasn't found to follow from lines 3 and 4
       likely slip: rounding too early, in lines 3 and 4
    8. 21*R = 10
       valid

    The first step that fails is line 7.
    """
  expect_report(input, 1, expected)
}

test "a line that only follows from a rounded number was rounded too early" with scenarios {
  input = """
    1. T1 = 100.4   given
    2. T2 = 100.2   given
    3. T1 = 100   by rearranging 1
    4. T1 - T2 = -0.2   by combining 2, 3
    5. T1 - T2 = 0.2   by combining 2, 3
    6. z = 0.1449   given
    7. z = 0.145   by rearranging 6
    8. z = 0.15   by rearranging 7
    9. z = 0.14   by rearranging 7
    """
  expected = """
    1. T1 = 100.4
       given
    2. T2 = 100.2
       given
    3. T1 = 100
       rounded from 100.4
    4. T1 - T2 = -0.2
       UNPROVEN: it wasn't found to follow from lines 2 and 3
       likely slip: rounding too early, in line 3
    5. T1 - T2 = 0.2
       valid
    6. z = 0.1449
       given
    7. z = 0.145
       rounded from 0.1449
    8. z = 0.15
       UNPROVEN: it wasn't found to follow from line 7
       likely slip: rounding too early, in line 7
    9. z = 0.14
       rounded from 0.1449

    The first step that fails is line 4. Also see line 8.
    """
  expect_report(input, 1, expected)
}

test "a rounding error is no reason, and a rounded answer is offered what it lacks" with scenarios {
  input = """
    1. 3*x = 1   given
    2. x = 0.33   by rearranging 1
    3. 3*x = 0.99   by rearranging 2
    4. y*(3*x - 1) = 0   given
    5. y = 0   by substituting 2 into 4
    6. 1/(3*x - 1) = -100   by rearranging 3
    7. sqrt(u^2) = u for all u where u > 0   given
    8. sqrt((1 - 3*x)^2) = 1 - 3*x   by combining 2, 7[u = 1 - 3*x]
    9. E*A = 459.27*A   given
    10. E = 459   by rearranging 9
    """
  expected = """
    1. 3*x = 1
       given
    2. x = 0.33
       rounded from 1/3
    3. 3*x = 0.99
       close to 1, after earlier rounding
    4. y*(3*x - 1) = 0
       given
    5. y = 0
       UNPROVEN: it wasn't found to follow from lines 2 and 4
       likely slip: rounding too early, in line 2
    6. 1/(3*x - 1) = -100
       UNPROVEN: it divides by 3*x - 1, which is zero here
    7. sqrt(u^2) = u for all u where u > 0
       given
    8. sqrt((1 - 3*x)^2) = 1 - 3*x
       UNPROVEN: line 7 only holds where u > 0
    9. E*A = 459.27*A
       given
    10. E = 459
        NEEDS AN ASSUMPTION: A != 0

    The first step that fails is line 5. Also see lines 6, 8 and 10.
    """
  expect_report(input, 1, expected)
}

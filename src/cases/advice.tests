// Whole pages that show the advice below a step that doesn't follow.
import server/scenarios
import /src/main { expect_report }

test "a slip comes with its correction, and a function with a reminder" with scenarios {
  input = """
    1. q*R = T1 - T2       given
    2. q = (T1 + T2)/R     by rearranging 1
    3. y = ln(a*b)         given
    4. y = ln(a) + ln(b)   by rearranging 3
    """
  expected = """
    1. q*R = T1 - T2
       given
    2. q = (T1 + T2)/R
       UNPROVEN: it wasn't found to follow from line 1
       likely slip: a flipped sign on T2
       this would follow: q = (T1 - T2)/R, assuming R != 0
    3. y = ln(a*b)
       given
    4. y = ln(a) + ln(b)
       UNPROVEN: it wasn't found to follow from line 3
       nothing is known about ln(a*b), ln(a) and ln(b)
       if the step uses a rule about a function, write that rule as a given and cite it

    The first step that fails is line 2. Also see line 4.
    """
  expect_report(input, 1, expected)
}

test "a slip is named beside a large number" with scenarios {
  input = """
    1. q = eps*s*(T^4 - Ts^4)   given
    2. T^4 = 8.1e9   given
    3. q = s*(8.1e9 - Ts^4)   by substituting 2 into 1
    4. p = s*(T^4 - Ts^4)   given
    5. p = 50000   given
    6. Ts = 300   given
    7. s = 5.67e-8   given
    8. T^4 = 50000/5.67e-8   by substituting 5, 6, 7 into 4
    """
  expected = """
    1. q = eps*s*(T^4 - Ts^4)
       given
    2. T^4 = 8.1e9
       given
    3. q = s*(8.1e9 - Ts^4)
       UNPROVEN: it wasn't found to follow from lines 1 and 2
       likely slip: a dropped factor eps
       this would follow: q = s*(8.1e9 - Ts^4)*eps
    4. p = s*(T^4 - Ts^4)
       given
    5. p = 50000
       given
    6. Ts = 300
       given
    7. s = 5.67e-8
       given
    8. T^4 = 50000/5.67e-8
       UNPROVEN: it wasn't found to follow from lines 4, 5, 6 and 7
       likely slip: a dropped term Ts^4
       this would follow: T^4 = 50000/5.67e-8 + Ts^4

    The first step that fails is line 3. Also see line 8.
    """
  expect_report(input, 1, expected)
}

test "a product that was read as a function is pointed out" with scenarios {
  expected = """
    1. q = k(T1 - T2)
       given
    2. q = k*T1 - k*T2
       UNPROVEN: it wasn't found to follow from line 1
       k(...) is read as a function: to multiply, write k*(...)

    The first step that fails is line 2.
    """
  expect_report("1. q = k(T1 - T2) given\n2. q = k*T1 - k*T2 by rearranging 1", 1, expected)
}

test "a missing star and a missing rule each get their own advice" with scenarios {
  input = """
    1. q = h*(T1 - T2)   given
    2. 2*q = 2*h(T1 - T2)   by rearranging 1
    3. y = ln(a*b)   given
    4. y = ln(a) + ln(b)   by rearranging 3
    """
  expected = """
    1. q = h*(T1 - T2)
       given
    2. 2*q = 2*h(T1 - T2)
       UNPROVEN: it wasn't found to follow from line 1
       h(...) is read as a function: to multiply, write h*(...)
    3. y = ln(a*b)
       given
    4. y = ln(a) + ln(b)
       UNPROVEN: it wasn't found to follow from line 3
       nothing is known about ln(a*b), ln(a) and ln(b)
       if the step uses a rule about a function, write that rule as a given and cite it

    The first step that fails is line 2. Also see line 4.
    """
  expect_report(input, 1, expected)
}

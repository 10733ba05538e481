// Whole pages that show the signs and chains that comparisons give, and their conflicts.
import server/scenarios { run_command }
import /src/main { expect_report, refusal, with_tool }

test "a negative sign picks the root" with scenarios {
  input = """
    assume m > 0
    assume s < 0 because it decays
    1. s^2 = m^2 given
    2. s = m by rearranging 1
    3. s = -m by rearranging 1
    """
  expected = """
    1. s^2 = m^2
       given
    2. s = m
       UNPROVEN: it wasn't found to follow from line 1
       likely slip: a flipped sign on m
       this would follow: s = -m
    3. s = -m
       valid, using m > 0, s < 0 (it decays)

    The first step that fails is line 2.
    """
  expect_report(input, 1, expected)
}

test "no assumption lets the wrong root pass" with scenarios {
  input = """
    assume m > 0
    assume s < 0
    assume s + m != 0
    1. s^2 = m^2 given
    2. s = m by rearranging 1
    3. s = 2 given
    """
  expected = """
    1. s^2 = m^2
       UNPROVEN: it's false in itself, or contradicts the assumptions
    2. s = m
       inherits the fault in line 1, and can't be checked until that's mended
    3. s = 2
       UNPROVEN: it's false in itself, or contradicts the assumptions

    The first step that fails is line 1. Also see line 3.
    """
  expect_report(input, 1, expected)
}

test "a sum with a negative symbol isn't zero if its terms have one sign" with scenarios {
  input = """
    assume k, A > 0
    assume g < -1
    1. y = 1/(k - A*g) given
    2. w = 1/(k + g^2) given
    3. z = 1/(A*g + k) given
    """
  expected = """
    1. y = 1/(k - A*g)
       given, using k > 0, A > 0, g < -1
    2. w = 1/(k + g^2)
       given, using k > 0, g < -1
    3. z = 1/(A*g + k)
       NEEDS AN ASSUMPTION: A*g + k != 0

    The first step that fails is line 3.
    """
  expect_report(input, 1, expected)
}

test "whatever is above a positive power is positive" with scenarios {
  input = """
    assume pi, r, k > 0, A > pi*r^2, h > 10^3*k
    1. q = Q/A   given
    2. R = 1/h   given
    3. A = -1   given
    """
  expected = """
    1. q = Q/A
       given, using pi > 0, r > 0, A > pi*r^2
    2. R = 1/h
       given, using k > 0, h > 10^3*k
    3. A = -1
       UNPROVEN: it's false in itself, or contradicts the assumptions

    The first step that fails is line 3.
    """
  expect_report(input, 1, expected)
}

test "comparisons on different rows link" with scenarios {
  input = """
    assume T1 > T2
    assume T3 < T2
    assume T1 > T4
    1. f = (T1 - T2)/(T1 - T3) given
    2. g = 1/(T2 - T4) given
    """
  expected = """
    1. f = (T1 - T2)/(T1 - T3)
       given, using T1 > T2, T3 < T2
    2. g = 1/(T2 - T4)
       NEEDS AN ASSUMPTION: T2 - T4 != 0

    The first step that fails is line 2.
    """
  expect_report(input, 1, expected)
}

test "assumptions that give something both signs are refused" with scenarios {
  with_tool(() => {
    expect run_command("", input: "assume q > 0\nassume q < 0\n1. y = z given")
      == refusal("-:2: these can't all be true: q > 0, q < 0")
  })
}

test "comparisons that link into a circle or a false chain are refused" with scenarios {
  line = "1. y = 1/(T1 - T2) given\n"
  with_tool(() => {
    expect run_command("", input: "assume T1 > T2\nassume T2 > T1\n{line}")
      == refusal("-:2: these can't all be true: T1 > T2, T2 > T1")
    expect run_command("", input: "assume T1 > T2\nassume T2 > T3\nassume T1 < T3\n{line}")
      == refusal("-:3: these can't all be true: T1 > T2, T2 > T3, T1 < T3")
    expect run_command("", input: "assume z > a, c > a\nassume a > b, c < b\nassume b > y\n{line}")
      == refusal("-:2: these can't all be true: c > a, a > b, c < b")
    expect run_command("", input: "assume 2 < a\nassume a < 1\n{line}")
      == refusal("-:2: 2 < 1 is false, so these can't all be true: 2 < a, a < 1")
  })
}

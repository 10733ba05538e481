import /src/checking/judged { judged }

// Assumptions and cited lines, and an exponent that they make negative.
const negative_exponents: List<(Text, Text, Text)> = [
  ("n > 0", "", "-n"),
  ("n < 0", "", "n - 1"),
  ("n < m, m < -1", "", "-m*n"),
  ("m > 0, n < 0", "", "m/(n - m^2)"),
  ("f(n) > 0", "", "-f(n)/2"),
  ("m != 0", "n = 1; ", "-n"),
  ("m != 0", "2*n = 1; ", "n - 1"),
  ("m != 0", "n = 9999; ", "-n"),
  ("m != 0", "m*n = 3*m; ", "1 - n"),
  ("m != 0", "m = n; f(m) = -1; ", "f(n)"),
  ("n > 0", "n^2 = 4; ", "1 - n"),
]

test "a negative exponent is marked as -2 is, however it's known and wherever the power is" {
  set_time_limit(120s)
  (assumed, cited, exponent) = negative_exponents[each(0..negative_exponents.size)]
  bases: List<Text> = ["x", "r", "0", "x - x", "3", "x*(r - z)/w", "r + 1", "u - v"]
  places: List<Text> = ["#", "0*#", "g(#)/c", "1/c + 2^(#)"]
  for base in bases {
    for place in places {
      // The exponent is kept beside the -2, since it may have divisors of its own.
      line = "{cited}u = v; u + {place} = v + {place}"
      expect judged("{assumed}, r > 0", line.replace("#", "({base})^({exponent})"))
        == judged("{assumed}, r > 0", line.replace("#", "({base})^(-2 + 0*({exponent}))"))
    }
  }
}

test "an exponent whose sign isn't known asks for no reason" {
  expect judged("n > 0", "y = x^({each("n", "1 - n", "-n*z", "-z^2")})") == "sound"
  expect judged("n > 1", "y = x^(1 - n)") == "sound"
  expect judged("", "{each("n = 0", "n = -1", "n^2 = 1")}; x^(-n) = x^(-n)") == "sound"
}

test "a cited power that the signs make a division is a reason, as a cited fraction is" {
  expect judged("n > 0", "y = x^(-n); y/x = x^(-n)/x") == "sound"
  expect judged("n > 0", "y = 0^(-n); 2*y = 2*0^(-n)") == "unusable"
  expect judged("n > 0", "x = 0; y = x^(-n); y = 0^(-n)") == "unusable"
}

test "a base is asked for if another missing assumption would make its exponent negative" {
  expect judged("", "k*n = k; x^(-n)/k = x^(-n)/k") == "needs k, x"
  expect judged("", "k*n = k; n + x^(-n) = 1 + x^(-n)") == "needs k, x"
}

import ./judged { judged }

test "a substitution reaches inside functions" {
  expect judged("", "m = a*b; y = exp(-m*x); y = exp(-a*b*x)") == "sound"
  expect judged("", "x = L; y = f(g(x), 2)^n; y = f(g(L), 2)^n") == "sound"
  expect judged("", "a = b; ln(a) = ln(b)") == "sound"
  expect judged("", "k*m = h; y = exp(m); y = exp(h/k)") == "needs k"
  expect judged("r > 0, ln(s/r) != 0", "s = 2*r; q*ln(s/r) = d; q = d/ln(2)")
    == "sound r > 0, ln(s/r) != 0"
}

test "nothing else is believed about functions" {
  expect judged("", "ln(a) = ln(b); a = b") == "doesn't follow"
  expect judged("", "a = -b; cosh(a) = cosh(b)") == "doesn't follow"
  expect judged("", "a = b; f(a) = g(b)") == "doesn't follow"
  expect judged("", "a = b; f(a, c) = f(b, d)") == "doesn't follow"
  expect judged("r2 > r1 > 0", "q = d/ln(r2/r1)") == "needs ln(r2/r1)"
}

// If 0/0 were taken to equal both 1 and 2, so would f(1) and f(2), and b = 0 would seem impossible.
test "an argument with no value can't help to justify its own divisor" {
  expect judged("f(1) != f(2)", "a = 0; b = 0; y = f(a/b)") == "b is zero"
}

test "no assumption is offered that a function's values contradict" {
  expect judged("f(m) != f(1)", "k*m = k; y = 1/k") == "k is zero"
}

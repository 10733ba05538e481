import ./judged { judged }

test "a rearrangement needs a reason for each new divisor" {
  step = "q*L = k*A*dT; dT = q*L/(k*A)"
  expect judged("k, A, q > 0", step) == "sound k > 0, A > 0"
  expect judged("k*A != 0", step) == "sound k*A != 0"
  expect judged("k > 0", step) == "needs A"
  expect judged("", step) == "needs A, k"
}

test "a given needs its reasons too, even for a divisor that cancels" {
  expect judged("", "y = x/x") == "needs x"
  expect judged("T1 > T2", "R = q/(T2 - T1)") == "sound T1 > T2"
  expect judged("a/b != 0", "y = 1/b") == "needs b"
}

test "lines are substituted and combined" {
  expect judged("", "a = b + c; y = a^2; y = b^2 + 2*b*c + c^2") == "sound"
  expect judged("", "q*L1 = k1*(T1 - T2); q*L2 = k2*(T2 - T3); q*(L1*k2 + L2*k1) = k1*k2*(T1 - T3)")
    == "sound"
  expect judged("", "m^2 = h/k; y = m^4; y = h^2/k^2") == "sound"
}

test "agreeing at many values isn't enough" {
  roots = "x*(x^2 - 1)*(x^2 - 4)*(x^2 - 9)*(2*x - 1)"
  expect judged("", "y = x; y = x + {roots}") == "doesn't follow"
  expect judged("", "y = x; y = x + 1e-300") == "doesn't follow"
}

test "no assumption can excuse a division by zero" {
  expect judged("", "y = 1/(x - x)") == "x - x is zero"
  expect judged("", "a = b; 1 = (a - b)/(a - b)") == "a - b is zero"
  expect judged("", "a = b; y = 1/c + 1/(a - b)") == "a - b is zero"
}

test "nothing is accepted from lines that can't be true" {
  expect judged("k > 0", "k = 0") == "impossible"
  expect judged("", "x = 1; x = 2; y = 3") == "unusable"
  expect judged("", "x = 1/0; y = 3") == "unusable"
}

test "a canceled factor needs a reason, though it's no longer written" {
  expect judged("", "a*x = a*y; x = y") == "needs a"
  expect judged("a != 0", "a*x = a*y; x = y") == "sound a != 0"
  expect judged("", "x^2 = x; x = 1") == "needs x"
  expect judged("", "x^2 = y^2; x = y") == "needs x + y"
  expect judged("", "(a + b)*(a - b) = b*(a - b); a + b = b") == "needs a - b"
  expect judged("h != 0", "h*A*(T - S)*x = h*A*(T - S); x = 1") == "needs A, T - S"
}

test "a factor may be canceled between two lines" {
  lines = "q = h*A*(T1 - T2); q = k*A*(T2 - T3)/L; h*(T1 - T2) = k*(T2 - T3)/L"
  expect judged("", lines) == "needs A"
  expect judged("", "dT = q*R; dT = q*(a + b); R = a + b") == "needs q"
}

test "a factor may be canceled from a product that's zero" {
  expect judged("", "h*A*(T - S) = 0; h*(T - S) = 0") == "needs A"
  expect judged("", "q = h*A*(T - S); q = 0; h*(T - S) = 0") == "needs A"
}

test "canceling needs just the factor, whatever the shape of what's left" {
  sides: List<Text> = ["x", "x - y", "h*(x - y)", "(h + k)*(x - y)", "(x^2 - y)/L", "h*(f(x) + 1)"]
  (left, right) = (sides[each(0..sides.size)], each("0", "z", "z*(x - y)"))
  factor = each("a", "a - b", "g(a)")
  (larger_left, larger_right) = ("({factor})*({left})", "({factor})*({right})")
  for cited in ["{larger_left} = {larger_right}", "q = {larger_left}; q = {larger_right}"] {
    expect judged("", "{cited}; {left} = {right}") == "needs {factor}"
    expect judged("h, k > 0", "{cited}; {right} = {left}") == "needs {factor}"
  }
}

test "no assumption is offered for a step that's simply wrong" {
  expect judged("", "a*x = b; a*x = -b") == "doesn't follow"
  expect judged("", "q = a*d; q = b*d; q = -a*d") == "doesn't follow"
  expect judged("", "q*L = k*(T1 - T2); q*M = h*(T2 - T3); q*(L*h - M*k) = k*h*(T1 - T3)")
    == "doesn't follow"
}

test "no assumption is offered for a sign that's flipped inside parentheses" {
  expect judged("k > 0", "T1 - T2 = q*L/k; T1 - T2 = q*R; T2 = (k*T1 + q*L)/k") == "doesn't follow"
}

test "a flipped sign isn't excused, however its line is arranged" {
  (left, right) = [("T1 - T2", "-q*a"), ("T2", "T1 + q*a"), ("T1 + q*b", "T2")][each(0..3)]
  forms: List<Text> = ["#", "k*(#)", "(#)/k", "-(#)", "c + 2*(#)"]
  form = forms[each(0..forms.size)].replace("#", forms[each(0..forms.size)])
  for (one, other) in [(copy left, copy right), ("{left} - ({right})", "0")] {
    line = "{form.replace("#", one)} = {form.replace("#", other)}"
    expect judged("k > 0", "T1 - T2 = q*a; T1 - T2 = q*b; {line}") == "doesn't follow"
  }
}

test "one line can rule out the roots of another" {
  expect judged("", "c^4 = 4; a^2 = c^4 - 4; a = 0") == "sound"
  expect judged("", "x^3 = z^3; (a - b)^2 = x^3 - z^3; a = b") == "sound"
  expect judged("", "(0.5/a)^2 = (c^-2/a)^2; (0.5/a)^2 = (c^-2/a)^2 + c; c = 0") == "unusable"
}

// The claims cover fractions, so only this test stands up for the irrational numbers.
test "a line that no whole number satisfies is still possible" {
  line = each("2*x = 1", "x^2 = 2", "x^3 = x + 1")
  expect judged("x > 0", line) == "sound"
  expect judged("x > 0", "{line}; x = 1") == "doesn't follow"
}

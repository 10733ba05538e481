import ./written { equation_of, expr_of }

test "what's printed is what was read" {
  text = each(
    "q = k*A*(T1 - T2)/L",
    "-q'' = -(a + b)^2/(c*d)/e",
    "θ/θ_b = cosh(m*(L - x))/cosh(m*L)",
    "Nu = 0.023*Re^0.8*Pr^(1/3)",
    "E = 5.67e-8*(T₁^4 - T∞^4)",
    "(a^b)^c = a^(b^c) - (-T(x, 0))",
  )
  expect equation_of(text).text() == text
}

test "operators bind as they do on paper" {
  expect expr_of("-x^2") == expr_of("-(x^2)")
  expect expr_of("a^b^c") == expr_of("a^(b^c)")
  expect expr_of("e^-m*x") == expr_of("(e^(-m))*x")
  expect expr_of("+a − b·c × -d") == expr_of("a - (b*c*(-d))")
}

test "a decimal is read exactly" {
  expect expr_of("5.67e-8") is :number(number) and "{number.digits} {number.exponent}" == "567 -10"
  expect expr_of(".50") is :number(half) and "{half.digits} {half.exponent}" == "50 -2"
}

fn complaint(text: Str) -> Text {
  _ = expr_of(text) catch scan.ParseError(e) { return "{e.column}: {e.message}" }
  "accepted"
}

test "a mistake is located" {
  expect complaint("2x") == "2: expected an operator: write * to multiply"
  expect complaint("k (a - b)") == "3: expected an operator: write * to multiply"
  expect complaint("a + * b") == "5: expected a number, a name or ("
  expect complaint("1e99999999999") == "3: this power of ten is too large"
  expect expr_of("(".repeat(300)) fails TooDeep {}
}

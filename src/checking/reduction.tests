import /src/model { Statement }
import /src/syntax/written { equation_of, expr_of }

fn is_identity(text: Str) -> Bool {
  var symbols = Symbols()
  symbols.reduce_equation(equation_of(text)).value.numerator.is_zero()
}

fn reduced(text: Str) -> Text {
  var symbols = Symbols()
  found = symbols.reduce(expr_of(text))
  (top, bottom) = (symbols.write(found.value.numerator), symbols.write(found.value.denominator))
  divisors = found.divisors.map(each => symbols.write(each.poly).text())
  "{top.text()} over {bottom.text()}, dividing by {divisors.join(", ")}"
}

test "an expression becomes a ratio in lowest terms" {
  expect reduced("1/(1/h + L/k)") == "h*k over h*L + k, dividing by h, k, h*L + k"
  expect reduced("(a^2 - b^2)/(2*b - 2*a)") == "-a - b over 2, dividing by -2*a + 2*b"
}

test "a divisor is noted even if it cancels, or is hidden in a power or a function" {
  expect reduced("x/x") == "1 over 1, dividing by x"
  expect reduced("0*ln(a/b)") == "0 over 1, dividing by b"
  expect reduced("x^-2") == "1 over x^2, dividing by x"
  expect reduced("x^-0.5") == "x^(-0.5) over 1, dividing by x"
  expect reduced("1/(a - a)") fails DividesByZero { .. }
}

test "coefficients are exact fractions" {
  expect is_identity("0.1 + 0.2 = 0.3")
  expect is_identity("5.67e-8*1e10 = 567")
  expect not is_identity("1/3 = 0.33333333333333333333333333")
}

test "functions and fractional powers are opaque" {
  expect is_identity("ln(2*r2/(2*r1)) = ln(r2/r1)")
  expect is_identity("Re^0.8 = Re^(4/5)")
  expect is_identity("x^(4/2) = x*x")
  expect not is_identity(
    each(
      "ln(a*b) = ln(a) + ln(b)",
      "sqrt(x)^2 = x",
      "(x^2)^0.5 = x",
      "f(a, b) = f(b, a)",
      "f(a) = g(a)",
      "T(x) = T",
    )
  )
}

test "any three operators bind as the model says that they do" {
  operators: List<Text> = ["+", "-", "*", "/", "^", "+-", "--", "*-", "/-", "^-"]
  sign = each("", "-")
  for first in operators {
    for second in operators {
      for third in operators {
        text = "{sign}a{first}b{second}c{third}f(a, b)"
        expect is_identity("{text} = {Statement("{text} = 0").left.bracketed()}")
      }
    }
  }
}

test "a number is worth what its digits say" (whole: u32, fraction: u64, zeros: u8, power: i8) {
  decimals = "{"0".repeat(zeros % 8)}{fraction}"
  worth = "({whole} + {fraction}/10^{decimals.size})"
  expect is_identity("{whole}.{decimals} = {worth}")
  expect is_identity("{whole}.{decimals}e{power} = {worth}*10^{power}")
  expect is_identity("{whole}E+{zeros} = {whole}*10^{zeros}")
}

import ./judged { judged }

test "a whole number can be substituted for an exponent" {
  expect judged("", "n = 2; A = c*r^n; A = c*r^2") == "sound"
  expect judged("", "n = 1; A = r^n + r^(n - 1); A = r + 1") == "sound"
  expect judged("", "n = -1; y = r^n; y = r^-1") == "needs r"
  expect judged("", "n = 3; A = r^n; A = r^2") == "doesn't follow"
  expect judged("", "n = -1; n = 2; y = 0^n; y = r^-1") == "unusable"
}

test "an exponent can be substituted though its value is never written as one" {
  expect judged("", "n = 2; y = 3^n; y = 9") == "sound"
  expect judged("r > 0", "n = 2; T = C*r^(1 - n); T = C/r") == "sound r > 0"
  expect judged("r > 0", "n = 2; q = C*r^(-n); q = C/r^2") == "sound r > 0"
  expect judged("", "n = 2; 3^n = 10; x^2 = 5") == "unusable"
}

test "a whole exponent is used, however it's arrived at and however the power is written" {
  value = each(-5..6)
  (fact, exponent) = [
    ("n = {value}", "n"),
    ("n = {1 - value}", "1 - n"),
    ("2*n = {value}", "2*n"),
    ("m = 3; n + m = {value}", "n + 3"),
    ("m*n = {value}", "n*m"),
    ("m = {value}*L", "m/L"),
  ][each(0..6)]
  operator = if value < 0 { "/" } else { "*" }
  for power in ["{operator}r".repeat(value.abs()), "{operator}r^{value.abs()}"] {
    lines = "{fact}; y = c*r^({exponent}); y = c{power}"
    expect judged("r, L > 0", lines).starts_with("sound")
    expect judged("r, L > 0", "{lines}*r") == "doesn't follow"
  }
}

test "a large exponent is expanded only if the step writes it" {
  expect judged("", "n = 9999; y = (a + b + c)^n; 2*y = 2*(a + b + c)^n") == "sound"
  expect judged("r > 0", "n = 40; y = r^(-n); y = 1/r^40") == "sound r > 0"
  expect judged("", "n = 32; y = 2^n; y = 4294967296") == "sound"
}

test "a power that a step leaves alone is cheap, however long its base" {
  base = List.filled_by(each(2, 3, 5, 8, 16), at => "a{at}").join(" + ")
  for value in [4, 8, 16, 30] {
    expect judged("", "n = {value}; y = ({base})^n; n*y = {value}*({base})^n") == "sound"
  }
}

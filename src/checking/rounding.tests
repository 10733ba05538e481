import /src/syntax/written { expr_of }
import ./reduction { Symbols }

fn value_of(text: Str) -> Ratio {
  var symbols = Symbols()
  symbols.reduce(expr_of(text)).value
}

fn will_do(written: Str, exact: Str) -> Bool {
  answer = Answer.of(expr_of(written)) else return false
  answer.is_rounded_from(Constant.of(expr_of(exact)) else panic("it's a fraction"))
}

fn shown(exact: Str) -> Text { written_exactly(value_of(exact)).text() }

test "a value is rounded to the last digit that's written" {
  expect will_do(each("913.04", "913", "913.", "913.0", "9.1e2", "91e1", "0.0913e4"), "21000/23")
  expect not will_do(each("913.05", "913.040", "910", "9.10e2", "-913"), "21000/23")
  expect will_do(each("10", "10.0", "1.0e1"), "9.96") and not will_do("9.9", "9.96")
}

test "an answer is just a number, and has two significant digits" {
  expect will_do(each("0.090", "9.0e-2", "(0.090)"), "0.0901")
  expect not will_do(each("0.09", "00.09", "9e-2", "0.00", "0.090*1", "--0.090"), "0.0901")
  expect not will_do(each("0", "0.00", "-0.00"), "0.0001")
}

test "halves round away from zero" {
  expect will_do("0.13", "1/8") and not will_do("0.12", "1/8")
  expect will_do("-0.13", "-1/8") and not will_do(each("-0.12", "0.13"), "-1/8")
  expect will_do("0.12", "1/8 - 1e-40") and not will_do("0.13", "1/8 - 1e-40")
}

test "a value is shown as a decimal if that ends, and otherwise in lowest terms" {
  expect shown("-1/8") == "-0.125" and shown("1/1024") == "0.0009765625"
  expect shown("1.23e4") == "12300" and shown("10.050") == "10.05"
  expect shown("5.67e-8") == "0.0000000567"
  expect shown("105/0.115") == "21000/23" and shown("2/(-12)") == "-1/6"
}

test "what's shown reads back as the value" (top: i32, twos: u8, fives: u8, rest: u8) {
  exact = "{top}/(2^{twos}*5^{fives}*({rest} + 1))"
  expect value_of(shown(exact)) == value_of(exact)
  expect expr_of(shown(exact)).text() == shown(exact)
  expect not shown("{top}/(2^{twos}*5^{fives})").contains("/")
}

import /src/syntax/written { expr_of }

test "numbers alone are worked out" {
  expr = expr_of(each("1 - 9", "-2^3", "-0.8e1", "-2/4^(-2/2)"))
  expect Constant.of(expr)?.to_int() == -8 and Constant.of_numbers(expr)?.to_int() == -8
}

test "symbols that cancel leave a constant, but not one of numbers alone" {
  expr = expr_of(each("2*n/n", "2 + f(1) - f(1)", "2 + 0*2^0.5"))
  expect Constant.of(expr)?.to_int() == 2 and Constant.of_numbers(expr) is none
}

test "there's no constant if a symbol is left, or if it divides by zero" {
  expr = expr_of(each("n", "1/n", "ln(2)", "2^0.5", "0/(1 - 1)"))
  expect Constant.of(expr) is none and Constant.of_numbers(expr) is none
}

// Lets a test spell its expressions as text.
import scan
import ./expr { Equation, Expr }
import ./expr_parser { parse_equation, parse_expr }

pub fn expr_of(text: Str) -> Expr {
  var input = scan.new(text)
  expr = parse_expr(edit input)
  input.expect_end()
  expr
}

pub fn equation_of(text: Str) -> Equation {
  var input = scan.new(text)
  equation = parse_equation(edit input)
  input.expect_end()
  equation
}

// Reads expressions and equations.
import big { Integer }
import scan { Scanner }
import unicode
import ./expr { Addend, Equation, Expr, Factor, Number, Variable, negation, sum_of }

pub const digits = ascii_set("0123456789")
pub const letters = ascii_set_where(c => c is 'a'..='z' | 'A'..='Z')

// These end an expression, so they can't be mistaken for a factor that lacks its `*`.
const closing_words: List<Text> = ["given", "by", "because", "for"]

fn continues_name(c: Char) -> Bool {
  unicode.is_letter(c) or c is '0'..='9' | '_' | '\'' | '′' | '\u{2033}' | '∞' | '₀'..='₉'
}

pub fn eat_name(edit input: Scanner) -> Str? {
  _ = input.skip_to_token()
  if not unicode.is_letter(try input.peek()) { return none }
  input.eat_chars_while(continues_name)
}

fn eat_minus(edit input: Scanner) -> Bool { input.eat_token("-") or input.eat_token("−") }

fn eat_times(edit input: Scanner) -> Bool {
  input.eat_token("*") or input.eat_token("·") or input.eat_token("×")
}

// Reads the e-8 of 5.67e-8, and returns 0 if the number has no such part.
fn parse_power_of_ten(edit input: Scanner) -> i32 {
  var ahead = input
  if not (ahead.eat("e") or ahead.eat("E")) { return 0 }
  start = ahead.offset()
  _ = ahead.eat("-") or ahead.eat("+")
  if ahead.eat_while(digits).is_empty() { return 0 }

  input = ahead
  if input.text_since(start).to_int() is some(wide) and i32.of(wide) is some(power) { return power }
  fail input.error_at(start, "this power of ten is too large")
}

// This comes straight after a number. In a list, 4,000 or 0,5 would otherwise be read as two.
pub fn refuse_splitting_comma(input: Scanner) {
  if input.rest.bytes is [',', '0'..='9', ..] {
    fail input.error(
      "this comma splits a number: drop the comma, use a decimal point, or put a space after it"
    )
  }
}

fn parse_number(edit input: Scanner) -> Number {
  start = input.offset()
  whole = input.eat_while(digits)
  fraction = if input.eat(".") { input.eat_while(digits) } else { "" }
  written = "{whole}{fraction}"
  value = Integer.parse_decimal(written, written.size)
    else fail input.error_at(start, "expected a number, a name or (")
  power = parse_power_of_ten(edit input)
  refuse_splitting_comma(input)
  Number { spelling: input.text_since(start), digits: value, exponent: Int(power) - fraction.size }
}

fn parse_atom(edit input: Scanner) -> Expr {
  if input.eat_token("(") {
    inner = parse_expr(edit input)
    input.expect_token(")")
    return inner
  }

  name = eat_name(edit input) else return :number(parse_number(edit input))
  if not input.eat("(") { return :name(Variable { name }) }

  var arguments: List<Expr> = [parse_expr(edit input)]
  while input.eat_token(",") { arguments.push(parse_expr(edit input)) }
  input.expect_token(")")
  :call(name, arguments)
}

fn parse_factor(edit input: Scanner) -> Expr {
  max_depth 200  // This keeps every walk over an expression within the stack.

  if eat_minus(edit input) { return negation(parse_factor(edit input)) }
  base = parse_atom(edit input)
  if input.eat_token("^") { :power(base, parse_factor(edit input)) } else { base }
}

fn starts_factor(take input: Scanner) -> Bool {
  if eat_name(edit input) is some(name) { return not closing_words.any(word => word == name) }
  input.peek() is some('(' | '0'..='9')
}

fn parse_product(edit input: Scanner) -> Expr {
  var factors: List<Factor> = [Factor { divides: false, expr: parse_factor(edit input) }]
  loop {
    divides = input.eat_token("/")
    if not divides and not eat_times(edit input) { break }
    factors.push(Factor { divides, expr: parse_factor(edit input) })
  }

  if starts_factor(input) {
    fail input.error("expected an operator: write * to multiply")
  }

  if factors.size == 1 { factors.remove(0).expr } else { :product(factors) }
}

pub fn parse_expr(edit input: Scanner) -> Expr {
  var addends = List<Addend>()
  loop {
    is_negative = eat_minus(edit input)
    if not is_negative and not input.eat_token("+") and not addends.is_empty() { break }
    addends.push(Addend { is_negative, expr: parse_product(edit input) })
  }

  sum_of(addends)
}

pub fn parse_equation(edit input: Scanner) -> Equation {
  left = parse_expr(edit input)
  input.expect_token("=")
  Equation { left, right: parse_expr(edit input) }
}

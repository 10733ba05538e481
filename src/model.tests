// Evaluates written formulas in a small world of actual numbers. It has a reader of its own, and
// knows nothing of polynomials, so it shares no code with the program.
import big { Integer }

pub data Value { top: Integer, bottom: Integer }

fn value(top: Int, bottom: Int = 1) -> Value {
  Value { top: Integer.from_int(top), bottom: Integer.from_int(bottom) }
}

fn plus(x: Value, y: Value) -> Value {
  Value { top: x.top.mul(y.bottom).add(y.top.mul(x.bottom)), bottom: x.bottom.mul(y.bottom) }
}

fn minus(x: Value, y: Value) -> Value { plus(x, times(value(-1), y)) }

fn times(x: Value, y: Value) -> Value {
  Value { top: x.top.mul(y.top), bottom: x.bottom.mul(y.bottom) }
}

fn over(x: Value, y: Value) -> Value? {
  if y.top.is_zero() { none } else { times(x, Value { top: y.bottom, bottom: y.top }) }
}

fn sign(x: Value) -> Int { x.top.sign() * x.bottom.sign() }

// Returns none unless the exponent is whole and the power has a value.
fn whole_power(base: Value, exponent: Value) -> Value? {
  division = try exponent.top.div_rem_floor(exponent.bottom)
  if not division.remainder.is_zero() { return none }
  count = division.quotient.to_int() else panic("the tests' exponents are small")
  raised = Value { top: base.top.pow(count.abs()), bottom: base.bottom.pow(count.abs()) }
  if count < 0 { over(value(1), raised) } else { raised }
}

// An operator is applied as a function is.
pub type Formula = number(Value) | name(Text) | apply(Text, List<Formula>)

type Reader { rest: Str }

fn Reader.eat(edit self, token: Str) -> Bool {
  @rest = @rest.trim_start().strip_prefix(token) else return false
  true
}

fn Reader.run_of(edit self, set: AsciiSet) -> Text {
  @rest = @rest.trim_start()
  end = @rest.skip(0, set)
  run = copy @rest[..end]
  @rest = @rest[end..]
  run
}

const digits = ascii_set("0123456789")
const letters = ascii_set("abcfg")

fn Reader.number(edit self) -> Formula {
  whole = @run_of(digits)
  fraction = if @eat(".") { @run_of(digits) } else { "" }
  shift = if @eat("e-") { @run_of(digits).to_int() else panic("it has digits") } else { 0 }
  top = Integer.parse_decimal(whole + fraction) else panic("no number before {@rest}")
  :number(Value { top, bottom: Integer.from_int(10).pow(fraction.size + shift) })
}

fn Reader.atom(edit self) -> Formula {
  name = @run_of(letters)
  if not @eat("(") {
    return if name.is_empty() { @number() } else { :name(name) }
  }

  var inside: List<Formula> = [@sum()]
  while @eat(",") { inside.push(@sum()) }
  expect @eat(")")
  if name.is_empty() { inside[0] } else { :apply(name, inside) }
}

fn Reader.factor(edit self) -> Formula {
  if @eat("-") { return :apply("-", [:number(value(0)), @factor()]) }
  base = @atom()
  if @eat("^") { :apply("^", [base, @factor()]) } else { base }
}

fn Reader.product(edit self) -> Formula {
  var left = @factor()
  while ["*", "/"].first_where(each => @rest.trim_start().starts_with(each)) is some(operator)
      and @eat(operator) {
    left = :apply(operator, [left, @factor()])
  }

  left
}

fn Reader.sum(edit self) -> Formula {
  var left = @product()
  while ["+", "-"].first_where(each => @rest.trim_start().starts_with(each)) is some(operator)
      and @eat(operator) {
    left = :apply(operator, [left, @product()])
  }

  left
}

// Writes it with every operation in parentheses, so that there's only one way to read it.
pub fn Formula.bracketed(self) -> Text {
  match self {
    :number(number) => "({number.top}/{number.bottom})"
    :name(name) => name
    :apply(operator, parts) => {
      texts = parts.map(part => part.bracketed())
      if "+-*/^".contains(operator) {
        "({texts.join(operator)})"
      } else {
        "{operator}({texts.join(", ")})"
      }
    }
  }
}

pub data World { a: Value, b: Value, c: Value }

fn small_values() -> List<Value> {
  [value(-2), value(-1), value(0), value(1, 2), value(1), value(2)]
}

pub fn worlds() -> List<World> {
  values = small_values()
  values.flat_map(a => values.flat_map(b => values.map(c => World { a, b, c })))
}

pub fn World.setting(take self, name: Str, to: Value) -> World {
  if name == "a" { @a = to } else if name == "b" { @b = to } else { @c = to }
  self
}

// Returns this world with every choice of values for some names.
pub fn World.choices(self, names: [Text]) -> List<World> {
  [name, ..] = names else return [self]
  small_values().flat_map(each => @setting(name, each).choices(names[1..]))
}

// The signs that assumptions give to names, and the values that cited lines give them.
pub data Known { signs: Map<Text, Int> = Map(), fixed: Set<Text> = Set() }

pub fn Known.from(statements: [Statement]) -> Known {
  var known = Known {}
  for statement in statements {
    :name(name) = statement.left else continue
    [order] = statement.signs else continue
    if order == 0 {
      if statement.right.is_fixed(known) { known.fixed.add(name) }
    } else if statement.right.known_sign(known) is some(bound) and bound != -order {
      known.signs[name] = order
    }
  }

  known
}

fn Formula.is_fixed(self, known: Known) -> Bool {
  match self {
    :number(_) => true
    :name(name) => known.fixed.has(name)
    :apply(operator, parts) => "+-*/".contains(operator) and parts.all(part => part.is_fixed(known))
  }
}

fn Formula.known_sign(self, known: Known) -> Int? {
  match self {
    :number(number) => sign(number)
    :name(name) => known.signs.get(name)
    :apply(operator, [left, right]) if "+-*/".contains(operator) => {
      (x, y) = (try left.known_sign(known), try right.known_sign(known))
      if "*/".contains(operator) { return x * y }
      added = if operator == "-" { -y } else { y }
      if x * added < 0 { none } else { (x + added).sign() }
    }
    :apply(_, _) => none
  }
}

fn Formula.is_symbolic(self) -> Bool {
  match self {
    :number(_) => false
    :name(_) => true
    :apply(_, parts) => parts.any(part => part.is_symbolic())
  }
}

// NOTES.md asks no reason for the base of a power whose exponent isn't known to be negative.
fn Known.excuses(self, exponent: Formula) -> Bool {
  exponent.is_symbolic() and not exponent.is_fixed(self) and exponent.known_sign(self) != -1
}

// Returns none after a division by zero. A negative power of zero is one, unless `known` excuses
// it.
pub fn Formula.evaluate(self, world: World, known: Known?) -> Value? {
  (operator, parts) = match self {
    :number(number) => return number
    :name(name) => return if name == "a" {
      world.a
    } else if name == "b" {
      world.b
    } else {
      world.c
    }
    :apply(operator, parts) => (operator, parts)
  }

  var values = List<Value>()
  for part in parts { values.push(try part.evaluate(world, known)) }

  // The opaque ones all differ, have zeros, aren't one-to-one and obey none of the usual rules.
  match (operator[..], values) {
    ("+", [x, y]) => plus(x, y)
    ("-", [x, y]) => minus(x, y)
    ("*", [x, y]) => times(x, y)
    ("/", [x, y]) => over(x, y)
    ("^", [x, y]) => {
      if sign(x) == 0 and sign(y) < 0 and known?.excuses(parts[1]) != true { return none }

      whole_power(x, y) else minus(times(x, x), times(value(2), y))
    }
    ("f", [x]) => minus(times(x, x), value(1))
    ("f", [x, y]) => minus(x, times(y, y))
    ("g", [x]) => times(x, minus(x, value(1)))
    ("g", [x, y]) => plus(times(x, y), x)
    else => panic("the tests don't write {operator}")
  }
}

// An equation or an assumption. It's true where left - right has one of `signs`.
pub data Statement { left: Formula, right: Formula, signs: List<Int> }

pub fn Statement.new(text: Str) -> Statement {
  var reader = Reader { rest: text }
  left = reader.sum()
  signs: List<Int> = if reader.eat("=") {
    [0]
  } else if reader.eat("!=") {
    [-1, 1]
  } else if reader.eat(">") {
    [1]
  } else {
    expect reader.eat("<")
    [-1]
  }

  right = reader.sum()
  expect reader.rest.is_blank()
  Statement { left, right, signs }
}

// Returns the sign of left - right, or none if a side divides by zero.
pub fn Statement.order(self, world: World, known: Known? = none) -> Int? {
  sign(minus(try @left.evaluate(world, known), try @right.evaluate(world, known)))
}

pub fn Statement.holds(self, world: World, known: Known? = none) -> Bool {
  @order(world, known) is some(order) and @signs.has(order)
}

// Returns how many units of 10^-places a value rounds to, without its sign. A half goes up.
pub fn Value.units(self, places: Size) -> Integer {
  scaled = times(
    value(sign(self)),
    times(self, Value { ..value(1), top: Integer.from_int(10).pow(places) }),
  )
  raised = plus(scaled, value(1, 2))
  (raised.top.div_rem_floor(raised.bottom) else panic("it has a value")).quotient
}

pub fn Value.text(self) -> Text { "({@top})/({@bottom})" }

pub fn Value.rounded_text(self, places: Size) -> Text {
  "{if sign(self) < 0 { "-" } else { "" }}{@units(places)}e-{places}"
}

// Returns true if the text is just a number with two significant digits or more, and is this value
// rounded to the last of them.
pub fn Value.rounds_to(self, text: Str) -> Bool {
  unsigned = text.trim_prefix("-")
  (written, shift) = unsigned.cut_text("e-")
  (whole, fraction) = written.cut('.')
  figures = Integer.parse_decimal("{whole}{fraction else ""}") else return false
  places = (fraction else "").size + ((shift else "0").to_int() else return false)
  figures.decimal().size >= 2
    and (unsigned != text) == (sign(self) < 0)
    and @units(places) == figures
}

// Returns the value of a formula that has no names.
pub fn value_of(numbers: Str) -> Value {
  Statement("{numbers} = 0").left.evaluate(worlds()[0], none) else panic("it has a value")
}

// Returns the worlds in which all of these are true.
pub fn worlds_where(statements: [Statement]) -> List<World> {
  worlds().filter(world => statements.all(each => each.holds(world)))
}

test "the model reads formulas as they're read on paper" {
  world = World { a: value(2), b: value(-1), c: value(0) }
  truths = [
    "-a^2 = 0 - 4", "a^b^a = 2", "8/a/a*3 = 6", "a - b - 1 = 20e-1", "a^-2*a = 0.5", "c^0 > b",
  ]
  expect truths.all(text => Statement(text).holds(world))
  expect ["a/c = 1", "c^-0.5 = 1", "0*f(a, 1/c) = 0"].all(
    text => Statement(text).order(world, Known {}) is none
  )
  expect Statement("c^b = c^b").holds(world, Known {}) and not Statement("c^b = c^b").holds(world)
  known = Known.from([Statement(each("b < 0", "b < -0.5", "b = -1"))])
  expect Statement("c^(2*b - 1) = 1").order(world, known) is none
}

test "the model rounds as it's done on paper" {
  expect value(21000, 23).rounds_to(each("913.04", "913", "9130e-1"))
  expect not value(21000, 23).rounds_to(each("913.05", "910", "-913", "913*1"))
  expect value(1, -8).rounds_to("-0.13") and not value(1, -8).rounds_to(each("-0.12", "-0.1"))
}

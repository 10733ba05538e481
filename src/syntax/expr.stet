// Expressions as the student wrote them, and how they're printed.
import big { Integer }

// The value is exactly digits * 10^exponent.
pub data Number { spelling: Text, digits: Integer, exponent: Int } where not digits.negative

// A name that its line is for all values of has a `position` in that line's clause. That makes it
// another quantity than the page's of the same name.
pub data Variable { name: Text, position: Size? = none }

pub data Addend { is_negative: Bool, expr: Expr }
pub data Factor { divides: Bool, expr: Expr }

// A negation is a sum with one addend. A product's first factor never divides.
pub type Expr =
  | number(Number)
  | name(Variable)
  | call(function: Text, arguments: List<Expr>)
  | sum(List<Addend>)
  | product(List<Factor>)
  | power(base: Expr, exponent: Expr)

pub data Equation { left: Expr, right: Expr }

pub fn whole_number(value: Int) -> Expr {
  require value >= 0

  :number(Number { spelling: "{value}", digits: Integer.from_int(value), exponent: 0 })
}

pub fn negation(take expr: Expr) -> Expr { :sum([Addend { is_negative: true, expr }]) }

// How tightly an expression holds together when it's printed.
type Binding = sum | product | power | atom

table binding_of(expr: Expr) -> Binding {
  :sum(_)                               => :sum
  :product(_)                           => :product
  :power(_, _)                          => :power
  :number(_) or :name(_) or :call(_, _) => :atom
}

fn Expr.text_binding(self, least: Binding) -> Text {
  if Int(binding_of(self)) < Int(least) { "({@text()})" } else { @text() }
}

fn sum_text(addends: [Addend]) -> Text {
  var text = ""
  for at, addend in addends {
    if at > 0 {
      text.add(if addend.is_negative { " - " } else { " + " })
    } else if addend.is_negative {
      text.add("-")
    }

    text.add(addend.expr.text_binding(:product))
  }

  text
}

fn product_text(factors: [Factor]) -> Text {
  var text = ""
  for at, factor in factors {
    if at > 0 {
      text.add(if factor.divides { "/" } else { "*" })
    }

    text.add(factor.expr.text_binding(:power))
  }

  text
}

pub fn Expr.text(self) -> Text {
  match self {
    :number(number) => number.spelling
    :name(variable) => variable.name
    :call(function, arguments) => "{function}({arguments.map(each => each.text()).join(", ")})"
    :sum(addends) => sum_text(addends)
    :product(factors) => product_text(factors)
    :power(base, exponent) => "{base.text_binding(:atom)}^{exponent.text_binding(:atom)}"
  }
}

pub fn Equation.text(self) -> Text { "{@left.text()} = {@right.text()}" }

pub fn difference(take left: Expr, take right: Expr) -> Expr {
  :sum([Addend { is_negative: false, expr: left }, Addend { is_negative: true, expr: right }])
}

// Returns the expressions that are directly inside this one.
pub fn Expr.parts(self) -> List<Expr> {
  match self {
    :number(_) | :name(_) => []
    :call(_, arguments) => arguments
    :sum(addends) => addends.map(addend => addend.expr)
    :product(factors) => factors.map(factor => factor.expr)
    :power(base, exponent) => [base, exponent]
  }
}

// Replaces one of the expression's `parts`.
pub fn Expr.with_part(take self, at: Size, take part: Expr) -> Expr {
  match edit self {
    :number(_) | :name(_) => panic("it has no parts")
    :call(_, arguments) => arguments[at] = part
    :sum(addends) => addends[at].expr = part
    :product(factors) => factors[at].expr = part
    :power(base, exponent) => if at == 0 { base = part } else { exponent = part }
  }

  self
}

// Makes each variable that has one of these names its line's own.
pub fn Expr.for_all(take self, names: [Text]) -> Expr {
  if self is :name(variable) {
    return :name(Variable { ..variable, position: names.find(variable.name) })
  }

  if names.is_empty() { return self }
  for at, part in @parts() { self = @with_part(at, part.for_all(names)) }
  self
}

// Returns this expression and all that are inside it, from left to right.
pub fn Expr.nodes(self) -> List<Expr> { [self] + @parts().flat_map(part => part.nodes()) }

pub fn Equation.nodes(self) -> List<Expr> { @left.nodes() + @right.nodes() }

// Returns the names of the variables and functions among some nodes.
pub fn names_in(nodes: [Expr]) -> Set<Text> {
  var names = Set<Text>()
  for node in nodes {
    if node is :name(Variable { name, .. }) | :call(name, _) { names.add(name) }
  }

  names
}

// Returns the page's variable of this name.
pub fn page_variable(name: Text) -> Expr { :name(Variable { name }) }

// Returns the terms of a sum, or else the expression as the only term.
pub fn Expr.addends(self) -> List<Addend> {
  if self is :sum(addends) { addends } else { [Addend { is_negative: false, expr: self }] }
}

// Returns each different term of the two sides, and of any sum inside them.
pub fn Equation.terms(self) -> List<Expr> {
  sums = @nodes().filter(node => node is :sum(_)) + [@left, @right]
  Set.of(sums.flat_map(sum => sum.addends().map(addend => addend.expr))).keys()
}

// This is the reverse of `addends`.
pub fn sum_of(take addends: List<Addend>) -> Expr {
  if addends.is_empty() { return whole_number(0) }
  if addends.size == 1 and not addends[0].is_negative {
    addends.remove(0).expr
  } else {
    :sum(addends)
  }
}

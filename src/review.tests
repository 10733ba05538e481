// Reviews random derivations, and tests what's said about them in a small world of actual numbers.
// The model evaluates what's written, and knows nothing of polynomials.
import big { Integer }
import random { Rng }
import ./syntax/derivation { Assumption }
import ./syntax/derivation_parser { parse_derivation }
import ./syntax/expr { Equation, Expr, whole_number }

data Value { top: Integer, bottom: Integer }

fn value(top: Int, bottom: Int = 1) -> Value {
  Value { top: Integer.from_int(top), bottom: Integer.from_int(bottom) }
}

fn plus(x: Value, y: Value) -> Value {
  Value { top: x.top.mul(y.bottom).add(y.top.mul(x.bottom)), bottom: x.bottom.mul(y.bottom) }
}

fn minus(x: Value, y: Value) -> Value { plus(x, times(value(-1), y)) }

fn times(x: Value, y: Value) -> Value {
  Value { top: x.top.mul(y.top), bottom: x.bottom.mul(y.bottom) }
}

fn over(x: Value, y: Value) -> Value? {
  if y.top.is_zero() { none } else { times(x, Value { top: y.bottom, bottom: y.top }) }
}

fn sign(x: Value) -> Int { x.top.sign() * x.bottom.sign() }

data World { a: Value, b: Value, c: Value }

fn worlds() -> List<World> {
  values = [value(-2), value(-1), value(0), value(1, 2), value(1), value(2)]
  values.flat_map(a => values.flat_map(b => values.map(c => World { a, b, c })))
}

// Every function is x² - 1 here, which is neither one-to-one nor free of zeros. This returns none
// after a division by zero, and for a power that isn't whole.
fn evaluate(expr: Expr, world: World) -> Value? {
  match expr {
    :number(number) => value(try number.spelling.to_int())
    :name(name) => if name == "a" { world.a } else if name == "b" { world.b } else { world.c }
    :call(_, arguments) => {
      x = try evaluate(arguments[0], world)
      minus(times(x, x), value(1))
    }
    :sum(addends) => {
      var sum = value(0)
      for addend in addends {
        x = try evaluate(addend.expr, world)
        sum = if addend.is_negative { minus(sum, x) } else { plus(sum, x) }
      }

      sum
    }
    :product(factors) => {
      var product = value(1)
      for factor in factors {
        x = try evaluate(factor.expr, world)
        product = if factor.divides { try over(product, x) } else { times(product, x) }
      }

      product
    }
    :power(base, exponent) => {
      x = try evaluate(base, world)
      n = try evaluate(exponent, world)
      count =
        try List.filled_by(41, i => i - 20).first_where(whole => sign(minus(n, value(whole))) == 0)
      raised = Value { top: x.top.pow(count.abs()), bottom: x.bottom.pow(count.abs()) }
      if count < 0 { over(value(1), raised) } else { raised }
    }
  }
}

fn compare(left: Expr, right: Expr, world: World) -> Int? {
  sign(minus(try evaluate(left, world), try evaluate(right, world)))
}

fn holds(equation: Equation, world: World) -> Bool {
  compare(equation.left, equation.right, world) == 0
}

fn is_met(assumption: Assumption, world: World) -> Bool {
  order = compare(assumption.left, assumption.right, world) else return false
  match assumption.relation {
    :differs => order != 0
    :above => order > 0
    :below => order < 0
  }
}

fn pick(edit rng: Rng, choices: [Str]) -> Text { choices[rng.below(choices.size)] }

fn any_expr(edit rng: Rng, depth: Int) -> Text {
  if depth == 0 or rng.below(3) == 0 {
    return pick(edit rng, ["a", "b", "c", "a", "b", "c", "1", "2"])
  }

  left = any_expr(edit rng, depth - 1)
  if rng.below(8) == 0 { return "f({left})" }
  operator = pick(edit rng, [" + ", " - ", "*", "*", "/"])
  "({left}{operator}{any_expr(edit rng, depth - 1)})"
}

// The last two aren't always right.
type Move = add | multiply | divide | square | apply | combine | substitute | cancel | slip

// Returns some assumptions, some givens and a last line that cites them all.
fn any_page(edit rng: Rng, move: Move) -> Text {
  assumed = ["a > 0", "b > 0", "c != 0", "a > b", "c < 0", "a + c != 0", "f(b) != 0", "a/c > 0"]
  head = assumed.filter(_ => rng.below(4) == 0).map(each => "assume {each}\n").join("")
  (l, r, x, y) =
    (any_expr(edit rng, 2), any_expr(edit rng, 2), any_expr(edit rng, 2), any_expr(edit rng, 1))
  given = "{head}1. {l} = {r} given\n"
  match move {
    :add => "{given}2. {l} + {x} = {x} + {r} by rearranging 1"
    :multiply => "{given}2. {l}*{x} = {x}*{r} by rearranging 1"
    :divide => "{given}2. {l}/{x} = {r}/{x} by rearranging 1"
    :square => "{given}2. {l}^2 = {r}^2 by rearranging 1"
    :apply => "{given}2. f({l}) = f({r}) by rearranging 1"
    :combine => "{given}2. {x} = {y} given\n3. {l}*{x} - {y} = {r}*{y} - {x} by combining 1, 2"
    :substitute => "{given}2. a = {y} given\n3. {l.replace("a", y)} = {r} by substituting 2 into 1"
    :cancel => "{head}1. {l}*{x} = {r}*{x} given\n2. {l} = {r} by rearranging 1"
    :slip =>
      "{given}2. {l}*{y} = {r}{pick(edit rng, [" + ", " - ", "/", "*-"])}{y} by rearranging 1"
  }
}

fn review_page(seed: Int, move: Move) -> Review {
  var rng = random.new(seed)
  review(parse_derivation(any_page(edit rng, move)), 1m)
}

// Expects an equation to be defined and true in each world that meets the given assumptions, the
// cited lines and the further `needs`.
fn expect_to_follow(
  equation: Equation,
  cited: [Equation],
  assumptions: [Assumption],
  needs: [Expr],
) {
  for world in worlds() {
    if not cited.all(each => holds(each, world))
        or not assumptions.all(each => is_met(each, world)) {
      continue
    }

    if needs.any(need => evaluate(need, world) is some(x) and sign(x) == 0) { continue }
    expect holds(equation, world)
  }
}

test "what's said to follow is true wherever its grounds are" (seed: u32, move: Move) {
  set_time_limit(120s)
  Review { derivation, findings, advice, .. } = review_page(seed, move)
  last = derivation.lines.size - 1
  (equation, cited) = (derivation.lines[last].equation, derivation.cited_by(last))

  match findings[last] {
    // The assumptions that are named have to be enough, without the others.
    :sound(uses) =>
      expect_to_follow(equation, cited, uses.map(at => derivation.assumptions[at]), [])
    :needs(nonzeros) => expect_to_follow(equation, cited, derivation.assumptions, nonzeros)
    :doubtful(doubt) => expect move is :cancel | :slip or doubt is :divides_by_zero(_)
    :unusable_citations => expect_to_follow(
      Equation { left: whole_number(1), right: whole_number(0) },
      cited,
      derivation.assumptions,
      [],
    )
  }

  if advice[last] is some(:slip(slip)) {
    expect_to_follow(slip.mended, cited, derivation.assumptions, slip.needs)
  }
}

test "the random pages reach each kind of answer" {
  reviews = List
    .filled_by(60, i => i)
    .flat_map(seed => [Move.divide, :cancel, :slip].map(move => review_page(seed, move)))
  expect reviews.count(each => each.findings.last() is some(:sound(_))) >= 20
  expect reviews.count(each => each.findings.last() is some(:needs(_))) >= 20
  expect reviews.count(each => each.advice.last() is some(some(:slip(_)))) >= 10
}

// Reduces written expressions to ratios of polynomials, and notes what they divide by.
part reduction_lemmas

import big { Integer }
import /src/algebra/factoring
import /src/algebra/poly {
  Point, Poly, Symbol, Term, are_nonzero, have_symbols_below, product_at, sum_at,
  sums_ignore_later_symbols, symbol_at,
}
import /src/algebra/ratio { Ratio }
import /src/algebra/rational {
  Rational, powers_of_one, products_regroup, quotients_raise, subtraction_undoes_addition, whole,
}
import /src/syntax/expr { Addend, Equation, Expr, Factor, Number, Variable, whole_number }
import /src/syntax/truth { Exponents, World, is_numeric, whole_power }

// What a symbol stands for. A variable has no arguments. A function's value is opaque, so two calls
// share a symbol only if their arguments reduce to the same ratios.
pub data Meaning {
  name: Text,
  arguments: List<Ratio> = [],
  position: Size? = none,  // as in a Variable
}

fn Meaning.of(variable: Variable) -> Meaning {
  Meaning { name: variable.name, position: variable.position }
}

// A power whose exponent isn't a whole number is a call of this function.
pub const power_function = "^"

// `meanings` and `spellings` are indexed by symbol. A call comes after every symbol in its
// arguments.
pub type Symbols {
  pub readonly meanings: List<Meaning> = [],
  pub readonly spellings: List<Expr> = [],
  pub readonly whole_exponents: List<Int> = [0, 1],  // and any others that have been written
  numbers: Map<Meaning, Symbol> = Map(),
}
  claim every meaning, symbol in @numbers { @meanings.get(symbol) == meaning }
  claim every symbol, meaning in @meanings { meaning.is_built_below(symbol) }
  claim @spellings.size == @meanings.size and are_spelled_by(@meanings, @spellings)

spec fn Meaning.is_built_below(self, limit: Int) -> Bool {
  every argument in @arguments {
    have_symbols_below(argument.numerator.terms, limit)
      and have_symbols_below(argument.denominator.terms, limit)
  }
}

pub spec fn Meaning.value(self, world: World, point: Point) -> Rational {
  if @arguments.is_empty() and @position is some(at) { return world.choice(at) }
  world.apply(@name, @arguments.map(argument => argument.at(point)))
}

// Says that the point gives each symbol the value that its meaning has in this world.
spec fn meanings_fit(meanings: [Meaning], world: World, point: Point) -> Bool {
  every symbol, meaning in meanings { symbol_at(symbol, point) == meaning.value(world, point) }
}

pub spec fn Symbols.fit(self, world: World, point: Point) -> Bool {
  meanings_fit(@meanings, world, point)
}

// Every world has a point that fits, so what's true at all such points is true in all worlds.
pub spec fn Symbols.point_in(self, world: World) -> Point {
  opaque

  claim @fit(world, result)

  point_of(@meanings, world)
}

// A spelling may divide by zero where its symbol has a value, as f(x/x) does for f(1).
spec fn are_spelled_by(meanings: [Meaning], spellings: [Expr]) -> Bool {
  opaque

  every world: World, point: Point {
    if meanings_fit(meanings, world, point) {
      every symbol, spelling in spellings {
        if world.defines(spelling, :all) { world.value(spelling) == symbol_at(symbol, point) }
      }
    }
  }
}

// Something that's divided by. If it's the base of a `power`, that's only so where the exponent is
// negative.
pub data Divisor { poly: Poly, power: Power? = none }

pub data Power { written: Expr, exponent: Ratio }

pub spec fn Divisor.is_safe(self, counted: Exponents, point: Point) -> Bool {
  not @poly.at(point).is_zero()
    or (@power is some(power)
      and not (counted.include(power.written) and power.exponent.at(point).is_negative()))
}

pub spec fn are_safe(divisors: [Divisor], counted: Exponents, point: Point) -> Bool {
  every divisor in divisors { divisor.is_safe(counted, point) }
}

pub fn Divisor.factors(self) -> List<Poly> {
  claim every point: Point { are_nonzero(result, point) == not @poly.at(point).is_zero() }

  if @poly.is_zero() { [@poly] } else { factoring.factors(@poly) }
}

// Says that `value` is right for an expression, and that `after` adds its divisors to `before`: if
// those are all safe, nothing that's written divides by zero, and the other way around.
spec fn is_reduction(
  value: Ratio,
  expr: Expr,
  before: [Divisor],
  after: [Divisor],
  world: World,
  point: Point,
) -> Bool {
  is_right = value.has_value(world.value(expr), point)
  (every counted: Exponents {
    if are_safe(after, counted, point) {
      are_safe(before, counted, point) and world.defines(expr, counted) and is_right
    }
  })
    and (if world.defines(expr, :all) {
      is_right and are_safe(after, :all, point) == are_safe(before, :all, point)
    })
}

// The expression has `value` wherever its divisors are safe. Inner divisors come before outer ones.
pub data Reduced { value: Ratio, divisors: List<Divisor> }

pub spec fn Reduced.stands_for(self, expr: Expr, world: World, point: Point) -> Bool {
  is_reduction(@value, expr, [], @divisors, world, point)
}

pub spec fn Reduced.is_zero_at(self, point: Point) -> Bool {
  are_safe(@divisors, :all, point) and @value.numerator.at(point).is_zero()
}

// Says that the divisors are the equation's, and that the numerator is zero just where it holds.
pub spec fn Reduced.decides(self, equation: Equation, world: World, point: Point) -> Bool {
  (every counted: Exponents {
    if are_safe(@divisors, counted, point) {
      world.defines_sides(equation, counted)
        and @value.numerator.at(point).is_zero() == world.balances(equation)
    }
  }) and if world.defines_sides(equation, :all) { are_safe(@divisors, :all, point) }
}

// The divisor is zero whatever its symbols stand for.
pub data DividesByZero { divisor: Expr }

pub fn Symbols.new() -> Symbols { Symbols {} }

// allow(slow-guard): looking the meaning up goes through its arguments anyway
fn Symbols.intern(edit self, meaning: Meaning, spelling: Expr) -> Ratio {
  require every argument in meaning.arguments {
    argument.numerator.has_symbols_below(@meanings.size)
      and argument.denominator.has_symbols_below(@meanings.size)
  }

  proved require every world: World, point: Point {
    if @fit(world, point) and world.defines(spelling, :all) {
      meaning.value(world, point) == world.value(spelling)
    }
  }

  claim every world: World, point: Point {
    if @fit(world, point) {
      (old self).fit(world, point) and result.has_value(meaning.value(world, point), point)
    }
  }

  symbol = @numbers.get_or_insert(meaning, @meanings.size)
  if symbol == @meanings.size {
    @meanings.push(meaning)
    @spellings.push(spelling)
  }

  Ratio.whole(Poly.symbol(symbol))
}

// Numbers an equation's variables first, so that `write` puts them in the order that they have
// there.
pub fn Symbols.ordered_like(equation: Equation) -> Symbols {
  var symbols = Symbols()
  for node in equation.nodes() {
    if node is :name(variable) { _ = symbols.intern(Meaning.of(variable), node) }
  }

  symbols
}

// Returns digits * 10^exponent.
pub fn decimal_value(digits: Integer, exponent: Int) -> Ratio {
  claim result.is_constant()
  claim every point: Point {
    result.has_value(whole(digits.value()).mul(whole_power(whole(10), exponent)), point)
  } by {
    quotients_raise(whole(1), whole(10), -exponent)
    powers_of_one(-exponent)
  }

  top = Poly.constant(digits)
  scale = Poly.constant(Integer.from_int(10)).pow(exponent.abs())
  if exponent < 0 { Ratio(top, scale) } else { Ratio.whole(top.mul(scale)) }
}

// Every sure division comes through here, so none escapes the list, even if its divisor later
// cancels.
fn invert(value: Ratio, written: Expr, edit divisors: List<Divisor>) -> Ratio {
  claim fails == value.numerator.is_zero()
  claim if succeeds and value.is_constant() { result.is_constant() }
  claim if succeeds {
    every counted: Exponents, point: Point {
      are_safe(divisors, counted, point)
          == (are_safe(old divisors, counted, point) and not value.numerator.at(point).is_zero())
        and if not value.at(point).is_zero() { result.has_value(value.at(point).inverse(), point) }
    }
  }

  if value.numerator.is_zero() { fail DividesByZero { divisor: written } }
  divisors.push_unique(Divisor { poly: value.numerator })
  value.reciprocal()
}

fn Symbols.power_value(
  edit self,
  base: Expr,
  exponent: Expr,
  edit divisors: List<Divisor>,
) -> Ratio {
  claim every world: World, point: Point {
    if @fit(world, point) {
      (old self).fit(world, point)
        and if succeeds {
          is_reduction(result, :power(base, exponent), old divisors, divisors, world, point)
        } else {
          not world.defines(:power(base, exponent), :all)
        }
    }
  }

  base_value = @value_of(base, edit divisors)
  exponent_value = @value_of(exponent, edit divisors)

  divides = exponent_value.is_negative_number()
  raised = if divides { invert(base_value, base, edit divisors) } else { base_value }
  if exponent_value.to_int() is some(times) {
    @whole_exponents.push_unique(times)
    return raised.pow(times.abs())
  }

  written: Expr = :power(base, exponent)
  if not divides {
    power = Power { written, exponent: exponent_value }
    divisors.push_unique(Divisor { poly: base_value.numerator, power })
  }

  @intern(Meaning { name: power_function, arguments: [base_value, exponent_value] }, written)
}

fn Symbols.call_value(
  edit self,
  name: Text,
  written: List<Expr>,
  edit divisors: List<Divisor>,
) -> Ratio {
  claim every world: World, point: Point {
    if @fit(world, point) {
      (old self).fit(world, point)
        and if succeeds {
          is_reduction(result, :call(name, written), old divisors, divisors, world, point)
        } else {
          not world.defines(:call(name, written), :all)
        }
    }
  }

  var arguments = List<Ratio>()
  for done, argument in written {
    invariant arguments.size == done
    invariant every world: World, point: Point {
      if @fit(world, point) {
        is_right = every at in 0..done { arguments[at].at(point) == world.value(written[at]) }
        (old self).fit(world, point)
          and (every counted: Exponents {
            if are_safe(divisors, counted, point) {
              are_safe(old divisors, counted, point)
                and is_right
                and every at in 0..done { world.defines(written[at], counted) }
            }
          })
          and (if world.defines(:call(name, written), :all) {
            is_right and are_safe(divisors, :all, point) == are_safe(old divisors, :all, point)
          })
      }
    }

    arguments.push(@value_of(argument, edit divisors))
  }

  @intern(Meaning { name, arguments }, :call(name, written))
}

fn Symbols.sum_value(edit self, addends: List<Addend>, edit divisors: List<Divisor>) -> Ratio {
  claim if succeeds and is_numeric(:sum(addends)) { result.is_constant() }
  claim every world: World, point: Point {
    if @fit(world, point) {
      (old self).fit(world, point)
        and if succeeds {
          is_reduction(result, :sum(addends), old divisors, divisors, world, point)
        } else {
          not world.defines(:sum(addends), :all)
        }
    }
  }

  var sum = Ratio.whole(Poly.zero())
  for done, addend in addends {
    invariant if is_numeric(:sum(addends)) { sum.is_constant() }
    invariant every world: World, point: Point {
      if @fit(world, point) {
        is_right = sum.has_value(world.sum(addends, done), point)
        (old self).fit(world, point)
          and (every counted: Exponents {
            if are_safe(divisors, counted, point) {
              are_safe(old divisors, counted, point)
                and is_right
                and every at in 0..done { world.defines(addends[at].expr, counted) }
            }
          })
          and (if world.defines(:sum(addends), :all) {
            is_right and are_safe(divisors, :all, point) == are_safe(old divisors, :all, point)
          })
      }
    }

    value = @value_of(addend.expr, edit divisors)
    sum = if addend.is_negative { sum.sub(value) } else { sum.add(value) }
  }

  sum
}

fn Symbols.product_value(edit self, factors: List<Factor>, edit divisors: List<Divisor>) -> Ratio {
  claim if succeeds and is_numeric(:product(factors)) { result.is_constant() }
  claim every world: World, point: Point {
    if @fit(world, point) {
      (old self).fit(world, point)
        and if succeeds {
          is_reduction(result, :product(factors), old divisors, divisors, world, point)
        } else {
          not world.defines(:product(factors), :all)
        }
    }
  }

  var product = Ratio.whole(Poly.one())
  for done, factor in factors {
    invariant every world: World, point: Point {
      if @fit(world, point) {
        is_right = product.has_value(world.product(factors, done), point)
        (old self).fit(world, point)
          and (every counted: Exponents {
            if are_safe(divisors, counted, point) {
              are_safe(old divisors, counted, point) and is_right and every at in 0..done {
                world.defines(factors[at].expr, counted)
                  and not (factors[at].divides and world.value(factors[at].expr).is_zero())
              }
            }
          })
          and (if world.defines(:product(factors), :all) {
            is_right and are_safe(divisors, :all, point) == are_safe(old divisors, :all, point)
          })
      }
    }

    value = @value_of(factor.expr, edit divisors)
    product =
      product.mul(if factor.divides { invert(value, factor.expr, edit divisors) } else { value })
  }

  product
}

fn Symbols.value_of(edit self, expr: Expr, edit divisors: List<Divisor>) -> Ratio {
  claim if succeeds and is_numeric(expr) { result.is_constant() }
  claim every world: World, point: Point {
    if @fit(world, point) {
      (old self).fit(world, point)
        and if succeeds {
          is_reduction(result, expr, old divisors, divisors, world, point)
        } else {
          not world.defines(expr, :all)
        }
    }
  }

  match expr {
    :number(number) => decimal_value(number.digits, number.exponent)
    :name(variable) => @intern(Meaning.of(variable), expr)
    :call(name, arguments) => @call_value(name, arguments, edit divisors)
    :sum(addends) => @sum_value(addends, edit divisors)
    :product(factors) => @product_value(factors, edit divisors)
    :power(base, exponent) => @power_value(base, exponent, edit divisors)
  }
}

pub fn Symbols.reduce(edit self, expr: Expr) -> Reduced {
  claim if succeeds and is_numeric(expr) { result.value.is_constant() }
  claim every world: World {
    if fails { not world.defines(expr, :all) }
  } by {
    prove @fit(world, @point_in(world))
  }

  claim if succeeds {
    every world: World, point: Point {
      if @fit(world, point) {
        (old self).fit(world, point) and result.stands_for(expr, world, point)
      }
    }
  }

  var divisors = List<Divisor>()
  value = @value_of(expr, edit divisors)
  Reduced { value, divisors }
}

// Reduces the left side minus the right, so the equation holds where the value is zero.
pub fn Symbols.reduce_equation(edit self, equation: Equation) -> Reduced {
  claim every world: World {
    if fails { not world.defines_sides(equation, :all) }
  } by {
    prove @fit(world, @point_in(world))
  }

  claim if succeeds {
    every world: World, point: Point {
      if @fit(world, point) {
        (old self).fit(world, point) and result.decides(equation, world, point)
      }
    }
  }

  var divisors = List<Divisor>()
  left = @value_of(equation.left, edit divisors)
  right = @value_of(equation.right, edit divisors)
  prove every point: Point {
    left.at(point).sub(right.at(point)).is_zero() == (left.at(point) == right.at(point))
  } by {
    subtraction_undoes_addition(left.at(point), right.at(point))
  }

  Reduced { value: left.sub(right), divisors }
}

fn Symbols.write_power(self, symbol: Symbol, exponent: Int) -> Factor {
  require exponent > 0
  claim not result.divides
  claim every world: World, point: Point {
    if @fit(world, point) and world.defines(result.expr, :all) {
      world.value(result.expr) == symbol_at(symbol, point).pow(exponent)
    }
  }

  base = @spellings[symbol]
  Factor {
    divides: false,
    expr: if exponent == 1 { base } else { :power(base, whole_number(exponent)) },
  }
}

fn Symbols.write_term(self, term: Term) -> Addend {
  claim every world: World, point: Point {
    if @fit(world, point) and world.defines(result.expr, :all) {
      value = world.value(result.expr)
      term.at(point) == if result.is_negative { value.neg() } else { value }
    }
  } by {
    products_regroup(
      whole(-1),
      whole(term.coefficient.magnitude.value()),
      product_at(term.symbols, point),
    )
  }

  var factors = List<Factor>()
  size = term.coefficient.abs()
  if size.to_int() != 1 or term.symbols.is_empty() {
    number = Number { spelling: size.decimal(), digits: size, exponent: 0 }
    factors.push(Factor { divides: false, expr: :number(number) })
  }

  // This counts the uses of the current symbol that haven't been written yet.
  var repeats = 0
  for at, symbol in term.symbols {
    invariant repeats >= 0 and (repeats == 0 or at < term.symbols.size)
    invariant every world: World, point: Point {
      if @fit(world, point) and world.defines(:product(factors), :all) {
        pending = if repeats == 0 {
          whole(1)
        } else {
          symbol_at(term.symbols[at], point).pow(repeats)
        }

        world.product(factors, factors.size).mul(pending)
          == whole(term.coefficient.magnitude.value()).mul(product_at(term.symbols[..at], point))
      }
    }

    prove every world: World, point: Point {
      if @fit(world, point) and world.defines(:product(factors), :all) {
        world.product(factors, factors.size).mul(symbol_at(symbol, point).pow(repeats + 1))
          == whole(term.coefficient.magnitude.value()).mul(product_at(term.symbols[..=at], point))
      }
    } by {
      products_regroup(
        world.product(factors, factors.size),
        symbol_at(symbol, point).pow(repeats),
        symbol_at(symbol, point),
      )
      products_regroup(
        whole(term.coefficient.magnitude.value()),
        product_at(term.symbols[..at], point),
        symbol_at(symbol, point),
      )
    }

    repeats += 1
    if term.symbols.get(at + 1) != symbol {
      factor = @write_power(symbol, replace(edit repeats, 0))
      proof products_ignore_later_factors(factors, factor, factors.size)
      factors.push(factor)
    }
  }

  Addend { is_negative: term.coefficient.negative, expr: :product(factors) }
}

// Writes a polynomial in the student's own symbols.
pub fn Symbols.write(self, poly: Poly) -> Expr {
  claim every world: World, point: Point {
    if @fit(world, point) and world.defines(result, :all) { world.value(result) == poly.at(point) }
  }

  if poly.is_zero() { return whole_number(0) }
  addends = poly.terms.map(term => @write_term(term))
  prove every world: World, point: Point {
    if @fit(world, point) and world.defines(:sum(addends), :all) {
      world.sum(addends, addends.size) == poly.at(point)
    }
  } by {
    addends_add_up(addends, poly.terms, addends.size, world, point)
  }

  :sum(addends)
}

// What written expressions mean, in the words that the claims use. None of this runs, and it calls
// none of the program's code, so it's what a reader has to agree with to believe those claims.
import /src/algebra/rational { Rational, whole }
import ./derivation { Assumption, Condition, Use }
import ./expr { Addend, Equation, Expr, Factor, Number }

pub spec data Entry { name: Text, arguments: List<Rational>, value: Rational }

// A value for each variable, and for each function at any arguments. Those that aren't listed are
// 0. A claim about every world can believe nothing of a function, except that it is one.
// `chosen` has values for the own names of whichever general line is being read.
pub spec data World { entries: List<Entry>, chosen: List<Rational> }

pub spec fn World.choosing(self, chosen: List<Rational>) -> World {
  World { entries: @entries, chosen }
}

pub spec fn World.choice(self, position: Size) -> Rational { @chosen.get(position) else whole(0) }

spec fn look_up(entries: [Entry], name: Str, arguments: [Rational]) -> Rational {
  opaque

  entry = entries.first_where(each => each.name == name and each.arguments == arguments)
  entry?.value else whole(0)
}

pub spec fn whole_power(base: Rational, exponent: Int) -> Rational {
  if exponent < 0 { base.inverse().pow(-exponent) } else { base.pow(exponent) }
}

// A variable is a function of no arguments. A power is the function "^", of which one thing is
// known: a whole exponent means repeated multiplication or division.
pub spec fn World.apply(self, name: Str, arguments: [Rational]) -> Rational {
  if name == "^"
      and arguments is [base, exponent]
      and exponent.bottom == 1
      and not (base.is_zero() and exponent.is_negative()) {
    whole_power(base, exponent.top)
  } else {
    look_up(@entries, name, arguments)
  }
}

pub spec fn World.value(self, expr: Expr) -> Rational {
  match expr {
    :number(number) => whole(number.digits.value()).mul(whole_power(whole(10), number.exponent))
    :name(variable) => if variable.position is some(at) {
      @choice(at)
    } else {
      @apply(variable.name, [])
    }
    :call(name, arguments) => @apply(name, arguments.map(argument => @value(argument)))
    :sum(addends) => @sum(addends, addends.size)
    :product(factors) => @product(factors, factors.size)
    :power(base, exponent) => @apply("^", [@value(base), @value(exponent)])
  }
}

// The sum of the first `count` addends.
pub spec fn World.sum(self, addends: [Addend], count: Int) -> Rational {
  if not (0 < count <= addends.size) { return whole(0) }
  (rest, last) = (@sum(addends, count - 1), @value(addends[count - 1].expr))
  if addends[count - 1].is_negative { rest.sub(last) } else { rest.add(last) }
}

pub spec fn World.product(self, factors: [Factor], count: Int) -> Rational {
  if not (0 < count <= factors.size) { return whole(1) }
  (rest, last) = (@product(factors, count - 1), @value(factors[count - 1].expr))
  if factors[count - 1].divides { rest.over(last) } else { rest.mul(last) }
}

// Says that it's made of numbers and + - * / alone, as -2 and -1/3 are.
pub spec fn is_numeric(expr: Expr) -> Bool {
  match expr {
    :number(_) => true
    :sum(addends) => every addend in addends { is_numeric(addend.expr) }
    :product(factors) => every factor in factors { is_numeric(factor.expr) }
    :name(_) | :call(_, _) | :power(_, _) => false
  }
}

// Which negative exponents count as a division: all of them, or just those that are numeric or in
// one of some powers. NOTES.md asks no reason for the one in e^(-m*x), unless it's known to be
// negative.
pub spec type Exponents = all | numeric | numeric_or_in(powers: List<Expr>)

pub spec fn Exponents.include(self, power: Expr) -> Bool {
  self is :all or (self is :numeric_or_in(powers) and powers.has(power))
}

// Says that nothing in the expression is a division by zero, however deep it is, and even if it
// would cancel.
pub spec fn World.defines(self, expr: Expr, counted: Exponents) -> Bool {
  match expr {
    :number(_) | :name(_) => true
    :call(_, arguments) => every argument in arguments { @defines(argument, counted) }
    :sum(addends) => every addend in addends { @defines(addend.expr, counted) }
    :product(factors) => every factor in factors {
      @defines(factor.expr, counted) and not (factor.divides and @value(factor.expr).is_zero())
    }
    :power(base, exponent) => {
      divides = @value(exponent).is_negative() and (counted.include(expr) or is_numeric(exponent))
      @defines(base, counted)
        and @defines(exponent, counted)
        and not (divides and @value(base).is_zero())
    }
  }
}

pub spec fn World.defines_each(self, exprs: [Expr], counted: Exponents) -> Bool {
  every expr in exprs { @defines(expr, counted) }
}

pub spec fn World.defines_sides(self, equation: Equation, counted: Exponents) -> Bool {
  @defines(equation.left, counted) and @defines(equation.right, counted)
}

pub spec fn World.balances(self, equation: Equation) -> Bool {
  @value(equation.left) == @value(equation.right)
}

// Says that the number has at least two significant digits, and that the value is within half of
// its last digit. A value that's halfway between two numbers belongs to the larger.
pub spec fn rounds_to(value: Rational, number: Number) -> Bool {
  (digits, tenth) = (number.digits.value(), whole_power(whole(10), number.exponent - 1))
  digits >= 10
    and not value.sub(whole(10 * digits - 5).mul(tenth)).is_negative()
    and value.sub(whole(10 * digits + 5).mul(tenth)).is_negative()
}

// Says that a side is just a number, perhaps with a minus, and is this value correctly rounded.
pub spec fn is_rounding(side: Expr, value: Rational) -> Bool {
  match side {
    :number(number) => rounds_to(value, number)
    :sum([Addend { is_negative: true, expr: :number(number) }]) => rounds_to(value.neg(), number)
    else => false
  }
}

// Says that one side has the `exact` value, and that the other is its rounding.
pub spec fn World.rounds(self, equation: Equation, exact: Rational) -> Bool {
  (@value(equation.left) == exact and is_rounding(equation.right, exact))
    or (@value(equation.right) == exact and is_rounding(equation.left, exact))
}

// Says that the value is off by at most 1% of the exact one.
pub spec fn is_close(value: Rational, exact: Rational) -> Bool {
  not exact.abs().sub(whole(100).mul(value.sub(exact).abs())).is_negative()
}

// Says that one side has the `exact` value, and that the other is close to it.
pub spec fn World.comes_close(self, equation: Equation, exact: Rational) -> Bool {
  (left, right) = (@value(equation.left), @value(equation.right))
  (left == exact and is_close(right, exact)) or (right == exact and is_close(left, exact))
}

pub spec fn World.satisfies(self, equation: Equation) -> Bool {
  @defines_sides(equation, :all) and @balances(equation)
}

pub spec fn World.satisfies_all(self, equations: [Equation]) -> Bool {
  every equation in equations { @satisfies(equation) }
}

pub spec fn World.is_nonzero(self, expr: Expr) -> Bool {
  @defines(expr, :all) and not @value(expr).is_zero()
}

pub spec fn World.meets(self, assumption: Assumption) -> Bool {
  (left, right) = (@value(assumption.left), @value(assumption.right))
  @defines(assumption.left, :all)
    and @defines(assumption.right, :all)
    and match assumption.relation {
      :differs => left != right
      :above => left.sub(right).is_positive()
      :below => right.sub(left).is_positive()
    }
}

pub spec fn World.meets_all(self, assumptions: [Assumption]) -> Bool {
  every assumption in assumptions { @meets(assumption) }
}

pub spec fn World.fulfills(self, condition: Condition, counted: Exponents) -> Bool {
  value = @value(condition.expr)
  @defines(condition.expr, counted)
    and if condition.is_positive { value.is_positive() } else { not value.is_zero() }
}

pub spec fn World.fulfills_all(self, conditions: [Condition], counted: Exponents) -> Bool {
  every condition in conditions { @fulfills(condition, counted) }
}

// The world in which a cited line is read, if the citation gives its names these values.
pub spec fn World.at_values(self, values: [Expr]) -> World {
  @choosing(values.map(value => @value(value)))
}

// Says that the cited lines give an equation, in this world, if it has what that `needs`. It
// divides by nothing that's zero, and it's true, unless it cites nothing and so is a given.
pub spec fn World.supports(
  self,
  equation: Equation,
  cited: [Equation],
  needs: [Condition],
) -> Bool {
  if @satisfies_all(cited) and @fulfills_all(needs, :all) {
    @defines_sides(equation, :numeric) and (cited.is_empty() or @balances(equation))
  }
}

// Says that the citation's values divide by nothing that's zero, and meet the line's conditions.
pub spec fn World.allows(self, use: Use) -> Bool {
  @defines_each(use.citation.values, :numeric)
    and @at_values(use.citation.values).fulfills_all(use.clause.conditions, :numeric)
}

// Says that the cited line is true at the citation's values.
pub spec fn World.bears_out(self, use: Use) -> Bool {
  @defines_each(use.citation.values, :all)
    and @at_values(use.citation.values).satisfies(use.equation)
}

// Says that each cited line is true at its values if they're allowed. Of any that aren't, it says
// nothing.
pub spec fn World.grants(self, cited: [Use]) -> Bool {
  every use in cited {
    if @allows(use) { @bears_out(use) }
  }
}

// This is `supports` for cited lines that may be general. It adds that each use is allowed.
pub spec fn World.justifies(self, equation: Equation, cited: [Use], needs: [Condition]) -> Bool {
  if @grants(cited) and @fulfills_all(needs, :all) {
    (every use in cited { @allows(use) })
      and @defines_sides(equation, :numeric)
      and (cited.is_empty() or @balances(equation))
  }
}

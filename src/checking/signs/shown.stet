// The signs that a step can show, from those that are assumed and from the lines that it cites.
// They settle conditions, and which powers are divisions.
part of knowledge

// `value` is what the reason's expression reduces to. A symbol only gets a sign if it's all of
// that.
fn Knowledge.add_sign(edit self, reason: Reason, value: Ratio) {
  if reason.sign is some(sign)
      and not reason.is_gap
      and value.denominator == Poly.one()
      and value.numerator.symbols() is [symbol]
      and value.numerator == Poly.symbol(symbol) {
    if sign > 0 {
      @facts.positives.push_unique(symbol)
    } else {
      @facts.negatives.push_unique(symbol)
    }

    @sources[value.numerator] = reason.sources
  }
}

pub fn Knowledge.is_negative_by_signs(self, ratio: Ratio) -> Bool {
  claim if result {
    every point: Point {
      if @facts.hold_at(point) { ratio.at(point).is_negative() }
    }
  }

  (@facts.has_sign(ratio.numerator, -1) and @facts.has_sign(ratio.denominator, 1))
    or (@facts.has_sign(ratio.numerator, 1) and @facts.has_sign(ratio.denominator, -1))
}

// Returns the assumptions by which the equations make a ratio a negative number, if they do. Where
// substituting them doesn't give a number, as with n^2 = 4, this tries the exponents that are
// written.
fn Knowledge.why_negative_number(self, ratio: Ratio) -> List<Size>? {
  claim if result is not none {
    every point: Point {
      if @facts.hold_at(point) { ratio.at(point).is_negative() }
    }
  }

  if not ratio.symbols().any(symbol => @facts.has_equation_in(symbol)) { return none }

  values: List<Ratio> = if guess_value(ratio, @facts) is some(guess)
      and guess.symbols().is_empty() {
    [guess]
  } else {
    Set.of(@symbols.whole_exponents.map(whole => -whole.abs())).map(whole => Ratio.of_int(whole))
  }

  for value in values {
    if value.is_negative_number() and @why_equal(ratio, value) is some(sources) { return sources }
  }

  none
}

// Returns true if the reason gives that very ratio a negative sign, or its opposite a positive one.
fn Knowledge.says_negative(self, reason: Reason, ratio: Ratio) -> Bool {
  claim if result {
    every world: World, point: Point {
      if @symbols.fit(world, point) and reason.holds_in(world) { ratio.at(point).is_negative() }
    }
  }

  sign = reason.sign else return false
  var symbols = copy @symbols
  value = symbols.reduce(reason.expr).value catch _ { panic("it has been reduced") }
  symbols.meanings == @symbols.meanings and ratio == if sign < 0 { value } else { value.neg() }
}

// Returns the fewest links by which a ratio is a smaller side minus a larger one.
fn Knowledge.why_negative_gap(self, ratio: Ratio, reasons: [Reason]) -> List<Size>? {
  claim if result is not none {
    every world: World, point: Point {
      if @symbols.fit(world, point) and every reason in reasons { reason.holds_in(world) } {
        ratio.at(point).is_negative()
      }
    }
  }

  gaps = reasons.filter(reason => reason.is_gap and @says_negative(reason, ratio))
  gaps.min_by(gap => gap.sources.size)?.sources
}

// Returns the assumptions that make a ratio negative, if they say so of that very ratio, or show it
// as they would for an exponent, or else order two sides that differ by it.
pub fn Knowledge.why_negative(self, ratio: Ratio, reasons: [Reason]) -> List<Size>? {
  claim if result is not none {
    every world: World, point: Point {
      if @is_true_at(world, point) and every reason in reasons { reason.holds_in(world) } {
        ratio.at(point).is_negative()
      }
    }
  }

  for reason in reasons {
    if not reason.is_gap and @says_negative(reason, ratio) { return reason.sources }
  }

  if not @is_negative_by_signs(ratio) {
    return @why_negative_number(ratio) else @why_negative_gap(ratio, reasons)
  }

  ratio.symbols().flat_map(symbol => @sources.get(Poly.symbol(symbol)) else panic("it has a sign"))
}

// Returns false for the base of a power whose exponent isn't known to be negative.
pub fn Knowledge.divides_by(self, divisor: Divisor) -> Bool {
  claim result or divisor.power is not none
  claim if result {
    every point: Point {
      if @facts.hold_at(point) and divisor.is_safe(:all, point) {
        not divisor.poly.at(point).is_zero()
      }
    }
  }

  power = divisor.power else return true
  @is_negative_by_signs(power.exponent) or @why_negative_number(power.exponent) is not none
}

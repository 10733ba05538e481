// Multiplies out a power once its exponent is shown to be a whole number.
part of knowledge

// A step may cite n = 9999 and leave (a + b)^n as it is, and expanding that would only waste time.
// So this limits an exponent that isn't written, times the number of terms in its base.
const largest_unwritten_power = 32

pub fn is_small_power(base: Ratio, exponent: Int) -> Bool {
  terms = max(base.numerator.terms.size, base.denominator.terms.size)
  exponent.abs() <= largest_unwritten_power / terms
}

// Returns the whole numbers that an exponent may turn out to be.
fn Knowledge.likely_values(self, base: Ratio, exponent: Ratio) -> List<Int> {
  var values = copy @symbols.whole_exponents
  if exponent.numerator.is_constant() and exponent.denominator.is_constant() { return values }

  if guess_value(exponent, @facts)?.to_int() is some(guess)
      and (is_small_power(base, guess) or values.has(-guess)) {
    values.push_unique(guess)
  }

  values
}

// r^n is opaque only until n turns out to be a whole number.
fn Knowledge.expand_power(edit self, power: Symbol) {
  require power < @symbols.meanings.size and @symbols.meanings[power].name == power_function
  claim identical(@symbols, old @symbols)
  claim every world: World, point: Point {
    if (old self).is_true_at(world, point) { @facts.hold_at(point) }
  }

  parts = copy @symbols.meanings[power].arguments
  [base, exponent] = parts else panic("a power has two parts")
  for whole in @likely_values(base, exponent) {
    invariant identical(@symbols, old @symbols)
    invariant every world: World, point: Point {
      if (old self).is_true_at(world, point) { @facts.hold_at(point) }
    }

    sources = @why_equal(exponent, Ratio.of_int(whole)) else continue
    divisor = if whole < 0 { base.numerator.mul(base.denominator) } else { base.denominator }
    if divisor.is_zero() { continue }
    defined = @why_nonzero(divisor) else continue
    value = if whole < 0 { base.reciprocal().pow(-whole) } else { base.pow(whole) }
    @add_equality(power, value, sources + defined)
  }
}

# Notes

## Open questions about the spec
- **May a close line cite both a rounded line and the lines that it came from?** Here it may not. Taken
  as written they contradict each other, so the line wouldn't pass from them. It's unproven, and isn't
  said to be rounded too early. A valid or rounded line may cite both.

## Rules that must always hold
1. A step that's marked valid really follows from the lines it cites and my assumptions, for all
   values. Agreeing at some values, or nearly agreeing, isn't enough.
2. Nothing is divided by or canceled without a recorded reason that it isn't zero, even by an
   exponent that the known signs or the cited lines make negative.
3. A correct step from a faulty line is marked only as inheriting that fault: it's never called
   valid, and never blamed. The line that I'm sent to is one whose own step failed.
4. Nothing is believed about a function, except that equal arguments give equal values.
5. A correction or an assumption that I'm offered, added where I'm told, really makes the line follow.
   A rounded answer is then rounded or close.
6. Splitting a chain of comparisons into separate rows, or turning a comparison round, changes no mark
   and no exit code.
7. A valid general line follows for every value that its conditions allow, never from what's known of
   just one.
8. A step that uses a general line is valid only if it really follows, with the conditions met and a
   recorded reason for every division.
9. A line is marked as rounded only if its number is the exact value, correctly rounded.
10. A valid line is true wherever its givens are, whatever was rounded on the way.
11. A rounding error is never the reason that something isn't zero, or that a condition is met.

## Other rules
- A recorded reason is an `assume` line, or what follows from those and the cited lines. Words after
  `because` are optional, and are repeated but not judged.
- A given needs a reason for what it divides by, like any other line.
- A step needn't use the method that it names. The method decides how many lines may be cited, and the
  step is judged by whether it follows from them.
- An assumption covers the whole page, wherever it's written.
- An assumption that's false in itself, such as `x != x` or `1 > 2`, stops the check with exit code 2,
  as a page with no numbered lines does. So do assumptions that give something both signs, such as
  `q > 0` with `q < 0` or with `-q > 0`.
- What an assumption divides by isn't thereby assumed: `assume a/b != 0` is no reason to divide by b.
- Whatever is above zero or something positive is positive, and whatever is below zero or something
  negative is negative. That something may be a product, a quotient, a whole power or a one-signed sum
  of numbers and things with signs, as in `s < -2*m` or `A > pi*r^2`. `x^2` has no sign unless x has
  one, just as `x*x` hasn't. As a whole side, any number that can be worked out will do, even `1 - 2`,
  but not `2^0.5`.
- A symbol only gets a sign as a whole side of a comparison, so `-s > 0` gives s none.
- A sum needs no assumption of its own if each of its symbols has a sign and all its terms then have
  one sign. So `1 + x^2` needs one unless x has a sign.
- A divisor that the cited lines make such a sum needs no assumption either. That may be missed if the
  sum isn't in a cited line and a symbol has to be replaced in just some places, as when `p = 1 - a`
  makes `a - a^2 + 1` into `a*p + 1`.
- Comparisons link wherever a side of one is written just as a side of another, apart from spaces and
  outer parentheses, and then count as one chain. `a + b` doesn't link with `b + a`, nor `1` with `1.0`.
- "using" shows the fewest links that do the job, in page order. A chain on one row counts as a link
  between any two of its sides, so `a > b > c` may be shown as `a > c`.
- Links that lead round in a circle, or whose ends make a false comparison, stop the check with exit
  code 2. One such chain is listed.
- A cited line can be the reason for a division, but a line that isn't cited can't.
- A power is a division by its base if its exponent works out to a negative fraction, by itself or by
  the cited lines, or if the rule for sums gives the exponent's top and bottom opposite signs. "using"
  shows the reason for the base alone. No other power is, so `x^(1 - n)` isn't with `n > 1`, and nor is
  `x^(-2^0.5)`. `x^0` is 1.
- If it takes a root to work out an exponent, as from `n^2 = 4` and `n > 0`, its value is only found if
  it's -1, or is written as an exponent in the step, with either sign.
- If a power was a division in its own line's step, citing that line is a reason for its base, wherever
  the exponent is still known to be negative. If it wasn't, the reason is asked of the step that uses
  the exponent's value, as in putting `n = 1` into the given `a = b*x^(-n)`.
- A power such as `r^n` is multiplied out once the cited lines make its exponent a whole number. If
  that times the number of terms in the base is beyond ±32, one of the step's lines has to write it
  as an exponent, with either sign.
- A general line's names belong to it alone, and never stand for a function. Its conditions count as
  assumptions within it, and "using" omits them.
- A name that a citation gives no value stands for that name in the citing line. Two uses are the same
  if their values are written alike, so `1` is the same as `1[x = x]`.
- A use has to meet its line's conditions, and needs a reason for what its values and those conditions
  divide by. Only assumptions, the citing line's conditions and cited ordinary lines count for that.
- If a use makes an exponent negative by its value or its signs, as `n = -1` does in `x^n`, it needs a
  reason for the base.
- A condition `> 0` is met if something that reduces to the same ratio has been given that sign, or by
  the means that find an exponent's sign. Failing those, it's met if it reduces to a larger side of a
  chain minus a smaller one. It's shown false in the same ways. So `T1 > T2` meets `T1 - T2 > 0` and
  breaks `T2 - T1 > 0`, but does neither for `2*(T1 - T2) > 0`, and gives no exponent a sign.
- A condition that's unmet is offered whole, as in `2*y != 0`. One that the cited lines meet but the
  assumptions show false is broken.
- Where a mark or advice names the first line of some kind, that's the first that the step cites, as
  written. A name or a condition is the first in its clause.
- A condition that would conflict with the assumptions, the cited lines or another offer isn't offered.
  The line is said to hold only where it's met, as for one that's shown false. So it is if the
  condition itself divides by zero at the values.
- A step is unproven, with no offer, if the offer couldn't tell the line's x from the page's.
- A general given isn't tried at any values, so `x = 1 for all x` is taken on trust.
- A repeated name in a clause or a bracket, a condition that isn't `> 0` or `!= 0`, a value for a name
  that isn't general, and conditions that conflict with each other or the assumptions all stop the
  check with exit code 2. Conflicts are found just as they are among assumptions.
- "The givens make it zero" counts a general given only at the values that a sound ordinary line used,
  which may be a rounded one.
- A line is rounded only if it would be valid with the exact value in place of its number, and "using"
  is what that line would show. So it needs the same reasons, and has to meet the same conditions.
- An answer that would be rounded or close with the assumption that it's offered already stands for its
  exact value when it's cited, and counts as a rounded line for "rounding too early".
- A rounded or close step from a faulty line only inherits that fault.
- A correction only has an exponent beyond the ±32 above if that's at most the sum of two whole
  exponents that the step writes or works out, or is the product of two. Their signs are ignored.
- A correction always follows exactly, so a slip in a rounded answer isn't named.
- If both sides are numbers, either may be the rounded one. Parentheses round a number don't matter.
- An exact value that's shown as a decimal is written out in full, with no power of ten.
- Looking for an exact value has a time limit of its own. If that runs out, the line isn't rounded or
  close.
- `pi` and `e` are ordinary symbols, and nothing checks that a function's argument is in its domain.
- Givens may contradict each other, as `x = 0` and `x = L` do. A step that cites contradictory lines
  is unproven, unless one of them is faulty. Then it inherits that fault, and is said to be unchecked.
- A line with a fault of its own is marked for that, even if it also cites a faulty line.
- No assumption is offered that would only rescue a line by making one of its terms zero, even one in
  parentheses, unless the line is just what's left of the cited ones after a factor is canceled, or
  reduces to one term.
- If a step cancels a factor with no reason, and also has a slip or puts the result into a function,
  it's just unproven, and neither the assumption nor the slip is named.
- The assumptions shown after "using" are enough for the step, but may be more than it needs.
- Lines can be numbered in any order, and can only cite lines above them. A mistake in how a row is
  written is reported as FILE:ROW:COLUMN, and then nothing is checked.
- A row ends at any of Unicode's line breaks, including a bare CR.
- An expression can be nested 200 deep, and a line's check can use 2 GiB of memory.
- When a line reaches a limit, the runtime also prints where it was stopped on standard error.

# Notes

## Rules that must always hold
1. A step that's marked valid really follows from the lines it cites and my assumptions, for all
   values. Agreeing at some values, or nearly agreeing, isn't enough. So a valid line is true wherever
   its givens are, whatever was rounded on the way.
2. A valid general line follows for every value that its conditions allow, never from what's known of
   just one. A step that uses a general line is valid only if it meets those conditions.
3. Nothing is divided by or canceled without a recorded reason that it isn't zero, even in a use of a
   general line, or by an exponent that the known signs or the cited lines make negative.
4. Nothing is believed about a function, except that equal arguments give equal values.
5. A correct step from a faulty line is marked only as inheriting that fault: it's never called valid,
   rounded or close, and never blamed. The line that I'm sent to is one whose own step failed.
6. A correction or an assumption that I'm offered, added where I'm told, really makes the line follow.
   A rounded answer is then rounded or close.
7. Splitting a chain of comparisons into separate rows, or turning a comparison round, changes no mark
   and no exit code.
8. A line is marked as rounded only if its number is the exact value, correctly rounded.
9. A rounding error is never the reason that something isn't zero, or that a condition is met.

## Other rules

### Reading a page
- A row ends at any of Unicode's line breaks, including a bare CR.
- Cited lines may be listed as `1,2`. Any other comma straight between a number and a digit is refused.
- An expression can be nested 200 deep.
- These stop the check with exit code 2: a page with no numbered lines, a repeated name in a clause or a
  bracket, a condition that isn't `> 0` or `!= 0`, and a value for a name that isn't general.

### Steps and marks
- A step needn't use the method that it names. The method decides how many lines may be cited, and the
  step is judged by whether it follows from them.
- Givens may contradict each other, as `x = 0` and `x = L` do. A step that cites contradictory lines
  is unproven, unless one of them is faulty.
- The assumptions shown after "using" are enough for the step, but may be more than it needs. Of a
  chain, they're the fewest links that do the job, in page order. A chain on one row counts as a link
  between any two of its sides, so `a > b > c` may be shown as `a > c`.
- Where a mark or advice names the first line of some kind, that's the first that the step cites, as
  written. A name or a condition is the first in its clause.

### Comparisons and signs
Order is used only in these ways, and to meet a general line's conditions.
- Comparisons link wherever a side of one is written just as a side of another, apart from spaces and
  outer parentheses, and then count as one chain. `a + b` doesn't link with `b + a`, nor `1` with `1.0`.
  The sides of a chain differ from each other.
- Whatever is above zero or something positive is positive, and whatever is below zero or something
  negative is negative. That something may be a product, a quotient, a whole power or a one-signed sum
  of numbers and things with signs, as in `s < -2*m` or `A > pi*r^2`. A whole power counts as the
  product or quotient that it stands for, so `x^2` has no sign unless x has one. As a whole side, any
  number that can be worked out will do, even `1 - 2`, but not `2^0.5`.
- A symbol only gets a sign as a whole side of a comparison, so `-s > 0` gives s none.
- A sum is one-signed, and so isn't zero, if each of its symbols has a sign and all its terms then have
  the same one. So with `m > 0` and `s < 0`, `s^2 = m^2` gives `s = -m`, but `1 + x^2` needs an
  assumption unless x has a sign.
- Assumptions conflict if one is false in itself, as `x != x` and `1 > 2` are, or if they give something
  both signs, as `q > 0` does with `q < 0` or `-q > 0`. They also conflict if links lead round in a
  circle or their ends make a false comparison, and then one such chain is listed. A conflict stops the
  check with exit code 2, even one that involves a line's conditions.

### Reasons for dividing
- A recorded reason is an `assume` line, or what follows from those and the cited lines. A line that
  isn't cited can't be one. Words after `because` are repeated but not judged.
- What an assumption divides by isn't thereby assumed: `assume a/b != 0` is no reason to divide by b.
- A divisor that the cited lines make a one-signed sum needs no assumption of its own.

### Powers
- A power is a division by its base if its exponent works out to a negative fraction, by itself or by
  the cited lines, or if the exponent's top and bottom are one-signed sums with opposite signs. No other
  power is, not even `x^(-2^0.5)`. "using" shows the reason for the base alone. `x^0` is 1.
- If a power was a division in its own line's step, citing that line is a reason for its base, wherever
  the exponent is still known to be negative. If it wasn't, the reason is asked of the step that uses
  the exponent's value, as in putting `n = 1` into the given `a = b*x^(-n)`. It's also asked of a use
  that makes a general line's exponent negative by its value or its signs, as `n = -1` does in `x^n`.
- A power such as `r^n` is multiplied out once the cited lines make its exponent a whole number. If
  that times the number of terms in the base is beyond ±32, one of the step's lines has to write it
  as an exponent, with either sign.

### General lines
- A general line's names never stand for a function. Its conditions count as assumptions within it, and
  "using" omits them.
- A citation's values are any expressions, and go in all at once. A name with no value stands for that
  name in the citing line. Each different use counts as a cited line. Two uses are the same if their
  values are written alike, so `1` is the same as `1[x = x]`.
- A use needs a reason for what its values and its line's conditions divide by. Only assumptions, the
  citing line's conditions and cited ordinary lines count for that, or for meeting the conditions.
- A condition `!= 0` is met as for a divisor. A condition `> 0` is met if something that reduces to the
  same ratio has been given that sign, or by the means that find an exponent's sign. Failing those, it's
  met if it reduces to a larger side of a chain minus a smaller one. It's shown false in the same ways.
  So `T1 > T2` meets `T1 - T2 > 0` and breaks `T2 - T1 > 0`, but does neither for `2*(T1 - T2) > 0`, and
  gives no exponent a sign.
- A condition that's unmet is offered whole, as in `2*y != 0`, unless it's broken. Then its line is said
  to hold only where it's met. It's broken if it's shown false, even where the cited lines meet it, if it
  divides by zero at the values, or if it would conflict with the assumptions, the cited lines or
  another offer.
- If an offer has the line's own names, a last row says to add it to that line's conditions. A step is
  unproven, with no offer, if the offer couldn't tell the line's x from the page's.

### Rounded and close lines
- Only a derived line with no `for all` can be rounded or close. It's rounded only if it isn't valid,
  and close only if it's neither.
- The cited lines have to give one side a single exact value, and the line has to be valid with that as
  its other side. So it needs the same reasons and meets the same conditions as that line would, is
  offered the same assumptions, and shows the same after "using".
- A rounded side is just a number, perhaps with a minus or in parentheses. Leading zeros aren't
  significant digits, and trailing ones are. Halves round away from zero. If both sides are numbers,
  either may be the rounded one.
- A close side is made of numbers alone, and has to work out to a fraction, so `913^2` will do, but not
  `913^0.5` or `ln(913)`. Errors that build up over several steps all count toward its 1%.
- A line is close only if it would be valid or rounded with the cited numbers taken as written. Any other
  line that would pass in that way, but isn't found to follow, gets just the advice that it was rounded
  too early, which lists each rounded line that it cites. A line that cites both a rounded line and
  sources that contradict its written number is neither close nor said to be rounded too early, though
  it may be valid or rounded.
- A cited line's exact value also counts for reasons, conditions and corrections. When it's cited, a
  close line counts as a rounded one, and so does an answer that would be rounded or close with the
  assumption that it's offered. The summary lists close lines among the rounded ones.
- An exact value that's shown as a decimal is written out in full, with no power of ten.

### Offers and advice
- No assumption is offered that would only rescue a line by making one of its terms zero, even one in
  parentheses, unless the line is just what's left of the cited ones after a factor is canceled, or
  reduces to one term.
- A correction only has an exponent beyond the ±32 above if that's at most the sum of two whole
  exponents that the step writes or works out, or is the product of two. Their signs are ignored.
- "The givens make it zero" counts a general given only at the values that an ordinary line used in a
  correct step, which may be a rounded one.

### Time and memory
- Looking for an exact value gets the time limit again. If that runs out, the line isn't rounded or
  close.
- When a line reaches a limit, the runtime also prints where it was stopped on standard error.

# stepcheck

Checks a written algebraic derivation line by line, and says where it went wrong. It was made for
heat transfer: layered walls, fins and the like.

    stet build
    tmp/main examples/wall.txt     # with no file, it reads standard input
    tmp/main examples/fin.txt      # a right one, with functions in it
    tmp/main examples/boundaries.txt
    tmp/main examples/answer.txt

It exits with 0 if every step is valid, rounded or close, 1 if one fails, 2 if the input can't be
checked, and 3 if the report couldn't be written. The first example is this page:

```text
# Heat flow through a wall of two layers. A sign is lost on the way.
assume k1, k2, L1, L2, A > 0 because they're sizes

1. q = k1*A*(T1 - T2)/L1                   given
2. q = -k2*A*(T3 - T2)/L2                  given
3. T1 - T2 = q*L1/(k1*A)                   by rearranging 1
4. T2 - T3 = -q*L2/(k2*A)                  by rearranging 2
5. T1 - T3 = q*(L1/(k1*A) - L2/(k2*A))     by combining 3, 4
6. (T1 - T2)/q = L1/(k1*A)                 by rearranging 3
```

```output
1. q = k1*A*(T1 - T2)/L1
   given, using L1 > 0 (they're sizes)
2. q = -k2*A*(T3 - T2)/L2
   given, using L2 > 0 (they're sizes)
3. T1 - T2 = q*L1/(k1*A)
   valid, using k1 > 0, A > 0 (they're sizes)
4. T2 - T3 = -q*L2/(k2*A)
   UNPROVEN: it wasn't found to follow from line 2
   likely slip: a flipped sign on q*L2/(k2*A)
   this would follow: T2 - T3 = q*L2/(k2*A)
5. T1 - T3 = q*(L1/(k1*A) - L2/(k2*A))
   inherits the fault in line 4
6. (T1 - T2)/q = L1/(k1*A)
   NEEDS AN ASSUMPTION: q != 0

The first step that fails is line 4. Also see line 6.
```

## Writing a derivation
Each row is an assumption or a numbered equation, and `#` starts a comment.

| Write | To |
|-|-|
| `assume k, A > 0, q != 0` | record what isn't zero. `because ...` may follow |
| `assume r2 > r1 > 0` | order several things, all with `>` or all with `<` |
| `1. q = h*A*dT  given` | state a law, a definition or a condition. `(1)` works too |
| `by rearranging 1` | justify a line by one earlier line |
| `by substituting 1 and 2 into 3` | justify it by two or more |
| `by combining 1, 2, 3` | do the same |
| `2. g(x) = 1/x for all x where x != 0  given` | state a line for all values. `where ...` is optional |
| `by combining 2[x = L], 2[x = 2*L]` | use such a line at some values |

Comparisons link across rows wherever a side of one is written just as a side of another, so `T1 > T2`
and `T3 < T2` count as `T1 > T2 > T3`. Links that lead round in a circle are refused.

Order is used in just these ways:
- The sides of a chain differ from each other, and a larger minus a smaller meets a condition `> 0`.
- Whatever is above zero or something positive is positive, and whatever is below zero or something
  negative is negative. A whole power counts as the product or quotient that it stands for.
- A sum isn't zero if each of its symbols has a known sign, and all its terms then have one sign. So
  with `m > 0` and `s < 0`, `s^2 = m^2` gives `s = -m`. Nor is a divisor that the cited lines make
  such a sum.

Beyond that limit, conflicting assumptions may be accepted, and **an assumption that you're offered
may be impossible to meet.** With `x < 1` and `x^2 = 4`, the step to `x = 2` is said to need
`x + 2 != 0`.

Expressions have `+ - * / ^` and parentheses, and every product needs its `*`. Names may be like `T1`,
`θ_b`, `T∞` or `q''`. Numbers such as `0.023` and `5.67e-8` are exact fractions. A comma
straight between a number and a digit is refused, so write `4000`, `0.5` or `F(1, 2)`. Only cited lines
may be listed as `1,2`.

Functions such as `ln(r2/r1)`, and powers that aren't whole, such as `Re^0.8`, are opaque: equal
arguments give equal values, and nothing else is known. To use a rule about one, write it as a given
and cite it, as examples/fin.txt does.

A power divides by its base if the known signs make its exponent negative, by the rule for sums, or if
the cited lines make it a negative number. So with `n > 0`, `x^(-n)` needs `x != 0`, as `x^(-2)` does.
`e` is an ordinary symbol, so with `m, L > 0`, `e^(-m*L)` needs `e != 0`.

## Lines that hold for all values
State a profile or a rule once, and use it at any values. This is examples/boundaries.txt:

```text
# The temperature in a plane wall, from its boundary conditions.
assume L > 0 because it's a thickness

1. T(x) = C1*x + C2 for all x            given
2. T(0) = T1                             given
3. T(L) = T2                             given
4. C2 = T1                               by substituting 2 into 1[x = 0]
5. C1 = (T2 - T1)/L                      by combining 1[x = L], 3, 4
6. T(x) = T1 + (T2 - T1)*x/L for all x   by substituting 4 and 5 into 1
7. T(L/2) = (T1 + T2)/2                  by rearranging 6[x = L/2]
```

```output
1. T(x) = C1*x + C2 for all x
   given
2. T(0) = T1
   given
3. T(L) = T2
   given
4. C2 = T1
   valid
5. C1 = (T2 - T1)/L
   valid, using L > 0 (it's a thickness)
6. T(x) = T1 + (T2 - T1)*x/L for all x
   valid, using L > 0 (it's a thickness)
7. T(L/2) = (T1 + T2)/2
   valid

Every step is valid.
```

Any equation, given or derived, may be followed by `for all` and names, and then by `where` and
conditions, each `> 0` or `!= 0`:

    1. ln(a/b) = ln(a) - ln(b) for all a, b where a, b > 0   given
    2. ln(r2/r1) = ln(r2) - ln(r1)                           by rearranging 1[a = r2, b = r1]

- The names belong to that line alone, so an `a` elsewhere, even in an assumption, is another quantity.
  Within the line, its conditions count as assumptions.
- Values are any expressions, and go in all at once. A name with no value stands for that name in the
  citing line. Each different use counts as a cited line.
- Each use has to meet the conditions, and needs a reason for what its values divide by. Only the
  assumptions, the citing line's conditions and cited ordinary lines count for that.
- `!= 0` is met as for a divisor. `> 0` is met if it's assumed in that form, or shown as an exponent's
  sign is. `r2 > r1`, written so or linked, also meets `r2 - r1 > 0`, and shows `r1 - r2 > 0` false.
- A condition that's unmet is offered as an assumption. If an offer has the line's own names, a last row
  says to add it to that line's conditions.

## Rounded answers
A page may end in a rounded number, as examples/answer.txt does:

```text
# Heat flow through a wall, in numbers.
1. q*R = T1 - T2   given
2. T1 = 125        given
3. T2 = 20         given
4. R = 0.115       given
5. q = 913.04      by substituting 2, 3 and 4 into 1
```

```output
1. q*R = T1 - T2
   given
2. T1 = 125
   given
3. T2 = 20
   given
4. R = 0.115
   given
5. q = 913.04
   rounded from 21000/23

Every step is valid, apart from rounding in line 5.
```

A derived line with no `for all` that doesn't follow exactly is rounded if:
- One side is just a number, perhaps with a minus, that has at least two significant digits. Leading
  zeros don't count, and trailing ones do.
- The cited lines give the other side one exact value. If that takes a root, it may not be found.
- That value, rounded to the last digit written, is the number. Halves round away from zero.

So `913` and `9.1e2` would do too, but not `913.05`, `910` or `9e2`. A rounded answer that only lacks
an assumption is offered it, as the exact answer is.

**A cited rounded line stands for its exact value,** also for reasons, conditions and corrections. So
`23*q = 21000` is valid from line 5, and 0.1449 can't become `0.145` and then `0.15`.

You may still carry a rounded number forward. From `q = 913` and `Q = 2.5*q`, the line `Q = 2.5*913` is
marked `close to 52500/23, after earlier rounding`. A derived line with no `for all` that's neither
valid nor rounded is close if:
- One side is made of numbers alone, such as `2282.5` or `2.5*913`. It has to work out to a fraction,
  so `913^2` will do, but not `913^0.5` or `ln(913)`.
- The cited lines give the other side one exact value, which the mark shows.
- The first side is off by at most 1% of that value. Errors that build up over several steps all count
  toward that, and a close line's last digits may be wrong.
- It would be valid or rounded if the cited numbers were taken as written. So don't also cite the lines
  that a rounded number came from, which contradict it as it's written.

In all else a close line counts as a rounded one: in its reasons, "using", the summary, and when cited.

Any other line that isn't found to follow, but would pass from the numbers as written, gets just the
advice `likely slip: rounding too early, in line 5`. That lists each rounded line that it cites.

## The marks
| Mark | Meaning |
|-|-|
| given | It's taken on trust, and there's a reason for all that it divides by. |
| valid | It follows from the cited lines, using the assumptions that are shown. |
| rounded from | Its number is the exact value that's shown, correctly rounded. That isn't a failure. |
| close to | It carries a rounded number forward, and is within 1% of the exact value that's shown. That isn't a failure. |
| NEEDS AN ASSUMPTION | It divides by or cancels something that may be zero, or a condition is unmet, and it's otherwise right. |
| UNPROVEN | It wasn't found to follow, or it divides by zero, breaks a condition or rests on a contradiction. |
| inherits | The step is right, but it rests on a line with one of those two faults. |

For an unproven line, it looks for one small edit that would mend it: a flipped sign, an inverted
fraction, a wrong symbol or number, or a dropped or extra factor or term.

A line is given up on after 10 seconds, or what `--time-limit 1m` says. Most take a few milliseconds,
and one step that combines a wall of 30 layers takes about half a second. Many calls of one function
cost more, since each pair is compared: 15 layers that each use one `Q(k, L, a, b)` take 3 seconds.
A rounded answer costs a few times what an exact one does, and looking for its exact value gets the
time limit again. In one step from the numbers for 20 layers, it takes under 3 seconds.

## What's proved, and what's tested
The proofs begin with the page as it has been read. src/syntax/truth.stet says what its lines mean,
and src/promises.stet has the main results.

**Proved about a step,** for all exact fractions that meet the page's assumptions, and whatever the
functions stand for. A cited line that's rounded or close is read with its exact value.
- A valid line is true wherever the lines that it cites are. A valid general line is true in that way
  at every value that its conditions allow.
- So a valid line is true wherever the givens that it rests on are, whatever was rounded on the way
  and whatever the page's other givens say. All that follows about a valid, rounded or close line holds
  there too, so a rounding error is never why a divisor isn't zero or a condition is met. Lines that
  rest on some general ones are exceptions: see below.
- Wherever the lines that a rounded line cites are true, one of its sides has the exact value that was
  found. The other is just a number, with two significant digits or more, and is that value correctly
  rounded. So it has the value's sign, and no other last digit would do. Spelling the value out is
  only tested.
- One side of a close line has its exact value in the same way. The other is within 1% of that, and so
  has its sign.
- In a valid, rounded or close step, each use of a general line meets that line's conditions, and its
  values don't divide by zero. The step relies on the general line at just those values.
- Such a line, or a given, doesn't divide by zero wherever the lines that it cites are true. That
  covers a division inside a function, one that would cancel, and an exponent such as `-2` or `-1/2`.
  It covers an exponent such as `-n` if that was found to be negative. Finding those is only tested.
- The assumptions that a line is said to need are enough for its uses' conditions, and to make it
  true, correctly rounded or within 1%. A correction follows exactly from the cited lines and what it
  says that it assumes.
- When cited lines are said to contradict each other at the values that they were given, or a given is
  said to be false, no values satisfy them.

**Proved about the marks and the report:**
- Each mark follows from what was found for the line's own step, and from the marks of the lines that
  it cites. A step that's found to follow, or to be rounded or close, is never blamed. Finding that is
  only tested.
- A step that's found to fail is never excused by an earlier fault. But if its cited lines contradict
  each other and one is faulty, it inherits that fault, right or wrong, and is said to be unchecked.
- An inherited fault names exactly the nearest failed line on each path back through the citations.
- Each line is printed in order, with its mark's word below it.
- The summary says that every step is valid, and the exit code is 0, only if each line is given, valid,
  rounded or close. Otherwise the summary names the first line that isn't. It's the bare
  `Every step is valid.` only if no line is rounded or close.

**Where the proofs stop:**
- They say that what's accepted is right. A program that called every line unproven would keep them.
- They don't cover irrational values, such as `ln(2)` or the x of `x^2 = 2`. The program uses only
  identities, signs and case splits, which hold for those too, but that isn't machine-proved.
- They say nothing of a line if its assumptions, its conditions and the lines that it rests on can't all
  be true. Such a page may pass, as one with `T1 > T2`, `T1 = 20` and `T2 = 125` does. Nor do they say
  that an offered assumption can be met.
- They don't cover 0 raised to a negative exponent that the program didn't find to be negative, as in
  `x^(1 - n)` with `n > 1` and `x = 0`.
- After two kinds of general line, each step is proved, but not the whole chain from the givens. One is
  a given that defines a function, such as `T(x) = C1*x + C2 for all x`. The other allows 0 to a
  negative exponent, as `x^n` for all x and n does.
- They don't rule out a panic, and they rely on the claims of Stet's own libraries.

**Checked at run time,** where a failure would stop the program before it prints a report: each proof
that the search finds goes through the proved check, each common factor has to divide exactly, each
link of a chain has to start where the last one ended, and a function's arguments can only have
earlier symbols. Sample values are only ever used to discard guesses at a slip.

**Only tested:**
- Reading the page, and printing formulas, line numbers and the rest of the report's words. Reading
  includes telling a line's own x from the page's, so that nothing known of one is used for the other.
- That an offer is put in the right place, among the assumptions or the line's conditions, that a
  condition can't be met when it's said to be broken, and that a use which makes an exponent negative
  is asked for a reason for the base.
- That right steps are found to be valid. With nonlinear lines, the search may miss one, such as
  `y = 2*x` from `x^2 = 2` and `y^2 = 8` where both are positive.
- That right roundings are found, that a general line is never marked as rounded, and which lines the
  summary lists as rounded.
- That a close line has a side of numbers alone and would pass from the numbers as written, that such
  lines are found, and which lines are said to be rounded too early.
- That every sign, link, circle and negative exponent is found, and so that splitting a chain or
  turning a comparison round changes no mark and no exit code.
- That a reason is found where the cited lines make a divisor a sum with terms of one sign.
- Whether a failed step is put down to a missing assumption or to a slip.
- That the assumptions shown after "using" are enough without the others, and that those that are
  refused can't be met.
- That a divisor is zero when it's said to be, which slip is named, and the limits on time and memory.

The main test writes random pages of several steps, with decimals, powers and functions. It reads each
printed report back, and holds every mark, assumption and correction against a model that evaluates
the text at actual numbers. It also takes each offer, and expects the step to pass. Another does
the same for steps from a general line, which the model evaluates at each use's values. A third ends
a page in a number at or next to the model's rounding, and expects it to pass just if it's right. A fourth
carries such numbers through three steps, and expects the mark that the exact values call for.

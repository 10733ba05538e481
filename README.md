# stepcheck

One lost sign spoils a page of algebra. stepcheck reads your derivation, checks each line against the
lines that it cites, and tells you which step went wrong. It was made for heat transfer students, who
derive formulas for layered walls and fins. It works in exact fractions, and wants a reason that each
divisor isn't zero.

## Check a page
Write your assumptions and your numbered equations in a text file. This one is examples/wall.txt:

```text
# Heat flow through a wall of two layers. A sign is lost on the way.
assume k1, k2, L1, L2, A > 0 because they're sizes

1. q = k1*A*(T1 - T2)/L1                   given
2. q = -k2*A*(T3 - T2)/L2                  given
3. T1 - T2 = q*L1/(k1*A)                   by rearranging 1
4. T2 - T3 = -q*L2/(k2*A)                  by rearranging 2
5. T1 - T3 = q*(L1/(k1*A) - L2/(k2*A))     by combining 3, 4
6. (T1 - T2)/q = L1/(k1*A)                 by rearranging 3
```

Build the program once, and then give it the file. With no file, it reads standard input.

```sh
stet build
tmp/main examples/wall.txt
```

It prints each line with a mark below it. Here line 4 has lost a sign, line 5 only inherits that fault,
and line 6 divides by something that may be zero.

```output
1. q = k1*A*(T1 - T2)/L1
   given, using L1 > 0 (they're sizes)
2. q = -k2*A*(T3 - T2)/L2
   given, using L2 > 0 (they're sizes)
3. T1 - T2 = q*L1/(k1*A)
   valid, using k1 > 0, A > 0 (they're sizes)
4. T2 - T3 = -q*L2/(k2*A)
   UNPROVEN: it wasn't found to follow from line 2
   likely slip: a flipped sign on q*L2/(k2*A)
   this would follow: T2 - T3 = q*L2/(k2*A)
5. T1 - T3 = q*(L1/(k1*A) - L2/(k2*A))
   inherits the fault in line 4
6. (T1 - T2)/q = L1/(k1*A)
   NEEDS AN ASSUMPTION: q != 0

The first step that fails is line 4. Also see line 6.
```

| Mark | Meaning |
|-|-|
| given | The line is taken on trust, and there's a reason for all that it divides by. |
| valid | It follows from the cited lines, using the assumptions that are shown. |
| rounded from | Its number is the exact value that's shown, correctly rounded. |
| close to | It carries a rounded number forward, and is within 1% of the exact value that's shown. |
| NEEDS AN ASSUMPTION | It divides by or cancels something that may be zero, or a condition is unmet, and it's otherwise right. |
| UNPROVEN | It wasn't found to follow, or it divides by zero, breaks a condition or rests on a contradiction. |
| inherits | The step is right, but it rests on a line with one of those two faults. |

For an unproven line, the program looks for one small edit that would mend it: a flipped sign, an
inverted fraction, a wrong symbol or number, or a dropped or extra factor or term.

It exits with 0 if every step is valid, rounded or close, 1 if one fails, 2 if the input can't be
checked, and 3 if the report couldn't be written. A row that it can't read is reported as
FILE:ROW:COLUMN, and then nothing is checked.

## Write your own
Each row is an assumption or a numbered equation, and `#` starts a comment. An assumption covers the
whole page. You can number the lines in any order, but a line can only cite those above it.

| Write | To |
|-|-|
| `assume k, A > 0, q != 0` | record what isn't zero. `because ...` may follow |
| `assume r2 > r1 > 0` | order several things, all with `>` or all with `<` |
| `1. q = h*A*dT  given` | state a law, a definition or a condition. `(1)` works too |
| `by rearranging 1` | justify a line by one earlier line |
| `by substituting 1 and 2 into 3`, or `by combining 1, 2, 3` | justify it by two or more |
| `2. g(x) = 1/x for all x where x != 0  given` | state a line for all values. `where ...` is optional |
| `by combining 2[x = L], 2[x = 2*L]` | use such a line at some values |

Expressions have `+ - * / ^` and parentheses, and every product needs its `*`. Names may be like `T1`,
`θ_b`, `T∞` or `q''`. Write numbers without commas, as in `4000`, `0.023` and `5.67e-8`.

All that's known about a function such as `ln(r2/r1)`, or a power that isn't whole such as `Re^0.8`, is
that equal arguments give equal values. To use a rule about one, write it as a given and cite it, as
examples/fin.txt does.

**A general line** states a profile or a rule once, for use at any values. Its names belong to that line
alone, and each use has to meet its conditions, which are `> 0` or `!= 0`. examples/boundaries.txt finds
a wall's temperature in this way, and this is a rule about `ln`:

    assume r2 > r1 > 0
    1. ln(a/b) = ln(a) - ln(b) for all a, b where a, b > 0   given
    2. ln(r2/r1) = ln(r2) - ln(r1)                           by rearranging 1[a = r2, b = r1]

**An answer may be rounded** to two significant digits or more. In examples/answer.txt, `q = 913.04` is
marked `rounded from 21000/23`. `913` and `9.1e2` would do too, but not `913.05`, `910` or `9e2`. When
you cite a rounded line, it stands for its exact value. You may still carry the rounded number forward:
from `q = 913` and `Q = 2.5*q`, the line `Q = 2.5*913` is marked `close to 52500/23`.

NOTES.md has the finer rules about signs, powers, conditions and rounding.

## What's proved, and what's only tested
Stet's compiler proves the following of every page that has been read. src/syntax/truth.stet says what a
line means, and src/promises.stet has the main results.

**These are proved about a step,** for all exact fractions that meet the page's assumptions and make the
cited lines true, whatever the functions stand for. A cited line that's rounded or close is read with its
exact value.
- A valid line is true. A valid general line is true at every value that its conditions allow.
- One side of a rounded line has the exact value that was found, and the other is that value correctly
  rounded, to two significant digits or more. It has the value's sign, and no other last digit would do.
- One side of a close line has its exact value. The other is within 1% of that, and so has its sign.
- In those three kinds of step, each use of a general line meets that line's conditions, and its values
  don't divide by zero. The step relies on the general line at just those values.
- Neither such a line nor a given divides by zero, even inside a function, where it would cancel, or by
  an exponent such as `-1/2`. That covers an exponent such as `-n` if it was found to be negative.
- All of the above also holds wherever the givens that a line rests on are true, whatever was rounded on
  the way and whatever the page's other givens say. Two kinds of general line are exceptions: see below.
- The assumptions that a line is said to need are enough for its uses' conditions, and to make it true,
  correctly rounded or within 1%. A correction follows exactly, given what it says that it assumes.
- When cited lines are said to contradict each other at the values that they were given, or a given is
  said to be false, no values satisfy them.

**These are proved about the marks and the report.**
- Each mark follows from what was found for the line's own step, and from the marks of the lines that it
  cites. A step that's found to follow, or to be rounded or close, is never blamed.
- A step that's found to fail is never excused by an earlier fault. But if its cited lines contradict
  each other and one is faulty, it inherits that fault, right or wrong, and is said to be unchecked.
- An inherited fault names exactly the nearest failed line on each path back through the citations.
- Each line is printed in order, with its mark's word below it.
- The summary says that every step is valid, and the exit code is 0, only if each line is given, valid,
  rounded or close. Otherwise the summary names the first line that isn't. It's the bare
  `Every step is valid.` only if no line is rounded or close.

**The proofs leave some things out.** They don't cover irrational values, such as `ln(2)`, though the
program uses only identities, signs and case splits, which hold for those too. After a given that defines
a function, as `T(x) = C1*x + C2 for all x` does, or a line that allows 0 to a negative exponent, as `x^n`
for all x and n does, each step is proved, but not the whole chain from the givens. They don't rule out a
crash, and they rely on the claims of Stet's own libraries.

**Four things are checked on every run,** and a failure would stop the program before it prints a report.
Each proof that the search finds goes through the proved check, each common factor has to divide exactly,
each link of a chain has to start where the last one ended, and a function's arguments can only have
earlier symbols.

**The rest is only tested.** The proofs say that what's accepted is right, so a program that called every
line unproven would keep them. The tests show, on examples and on random pages, that:
- A page is read correctly, with a line's own x kept apart from the page's, and the report's formulas,
  exact values, line numbers and other words are right.
- Right steps, roundings and close lines are found, as are signs, links, circles, negative exponents and
  sums with terms of one sign. Splitting a chain or turning a comparison round changes no mark.
- A general line is never rounded, a close line has a side of numbers alone and would pass from the
  numbers as written, and a use that makes an exponent negative is asked for a reason for the base.
- A failed step gets the right explanation and advice, and an offer is put in the right place. A divisor
  is zero, or a condition is broken, when the report says so, apart from the limits below.
- The assumptions shown after "using" are enough, those that are refused can't be met, and the limits on
  time and memory are kept.

The tests on random pages read each report back, and hold it against a separate model that evaluates the
text at actual numbers. They also take each offer, and expect the step to pass.

## Known limits
**A wrong page can pass in these ways.**
- Givens are taken on trust, and a general one isn't tried at any values, so `x = 1 for all x` is accepted.
- Not every conflict among assumptions, conditions and givens is noticed. `T1 > T2` is accepted with
  `T1 = 20` and `T2 = 125`, and the proofs say nothing of a line that rests on such a conflict.
- An assumption that you're offered may be impossible to meet. With `x < 1` and `x^2 = 4`, the step to
  `x = 2` is said to need `x + 2 != 0`.
- Nothing checks that a function's argument is in its domain, so `ln(0)` is accepted. So is 0 to an
  exponent that isn't found to be negative, as in `x^(1 - n)` with `n > 1` and `x = 0`.

**A name may not mean what you expect.**
- `eˣ` is one name, so write `e^x` or `exp(x)`. The micro sign `µ` isn't the Greek `μ`.
- `pi` and `e` are ordinary symbols. So with `m, L > 0`, `e^(-m*L)` needs `e != 0`.

**A right step can fail.**
- With nonlinear lines, the search may miss a step, such as `y = 2*x` from `x^2 = 2` and `y^2 = 8` where
  both are positive. It may also miss a rounded answer's exact value if that takes a root.
- If it takes a root to work out an exponent, as from `n^2 = 4` and `n > 0`, its value is only found if
  it's -1, or is written as an exponent in the step, with either sign.
- That a divisor is a sum with terms of one sign may be missed if the sum isn't in a cited line and a
  symbol has to be replaced in just some places, as when `p = 1 - a` makes `a - a^2 + 1` into `a*p + 1`.
- A line is given up on at 2 GiB of memory, or after 10 seconds, which `--time-limit 1m` raises. Most
  take a few milliseconds, and one step that combines 30 layers takes about half a second. Rounding costs
  a few times as much. So do many calls of one function: 15 layers that each use `Q(k, L, a, b)` take 3
  seconds.
- Some right steps run out of time, such as one through three gaps with radiation, or a rounded answer for
  20 layers with ordered temperatures. Try smaller steps.

**An explanation can be wrong or missing.**
- "The givens make it zero" may be said when only a faulty line does, by meeting a general given's
  condition.
- A general line that's used outside its conditions may be said to contradict the other cited lines.
- A correction always follows exactly, so a slip in a rounded answer isn't named.
- If a step cancels a factor with no reason, and also has a slip or puts the result into a function, it's
  just unproven, and neither the assumption nor the slip is named.

# stepcheck

Checks a written algebraic derivation line by line, and says where it went wrong. It was made for
heat transfer: layered walls, fins and the like.

    stet build
    tmp/main examples/wall.txt     # with no file, it reads standard input
    tmp/main examples/fin.txt      # a right one, with functions in it

It exits with 0 if every step is valid, 1 if one isn't, 2 if the input can't be checked, and 3 if the
report couldn't be written. The first example is this page:

```text
# Heat flow through a wall of two layers. A sign is lost on the way.
assume k1, k2, L1, L2, A > 0 because they're sizes

1. q = k1*A*(T1 - T2)/L1                   given
2. q = -k2*A*(T3 - T2)/L2                  given
3. T1 - T2 = q*L1/(k1*A)                   by rearranging 1
4. T2 - T3 = -q*L2/(k2*A)                  by rearranging 2
5. T1 - T3 = q*(L1/(k1*A) - L2/(k2*A))     by combining 3, 4
6. (T1 - T2)/q = L1/(k1*A)                 by rearranging 3
```

```output
1. q = k1*A*(T1 - T2)/L1
   given, using L1 > 0 (they're sizes)
2. q = -k2*A*(T3 - T2)/L2
   given, using L2 > 0 (they're sizes)
3. T1 - T2 = q*L1/(k1*A)
   valid, using k1 > 0, A > 0 (they're sizes)
4. T2 - T3 = -q*L2/(k2*A)
   UNPROVEN: it wasn't found to follow from line 2
   likely slip: a flipped sign on q*L2/(k2*A)
   this would follow: T2 - T3 = q*L2/(k2*A)
5. T1 - T3 = q*(L1/(k1*A) - L2/(k2*A))
   inherits the fault in line 4
6. (T1 - T2)/q = L1/(k1*A)
   NEEDS AN ASSUMPTION: q != 0

The first step that fails is line 4. Also see line 6.
```

## Writing a derivation
Each row is an assumption or a numbered equation, and `#` starts a comment.

| Write | To |
|-|-|
| `assume k, A > 0, q != 0` | record what isn't zero. `because ...` may follow |
| `assume r2 > r1 > 0` | order several things, all with `>` or all with `<` |
| `1. q = h*A*dT  given` | state a law, a definition or a condition. `(1)` works too |
| `by rearranging 1` | justify a line by one earlier line |
| `by substituting 1 and 2 into 3` | justify it by two or more |
| `by combining 1, 2, 3` | do the same |

Comparisons link across rows wherever a side of one is written just as a side of another, so `T1 > T2`
and `T3 < T2` count as `T1 > T2 > T3`. Links that lead round in a circle are refused.

Order is used in just these ways:
- The sides of a chain differ from each other.
- Whatever is above zero or something positive is positive, and whatever is below zero or something
  negative is negative.
- A sum isn't zero if each of its symbols has a known sign, and all its terms then have one sign. So
  with `m > 0` and `s < 0`, `s^2 = m^2` gives `s = -m`.

Beyond that limit, conflicting assumptions may be accepted, and **an assumption that you're offered
may be impossible to meet.** With `x < 1` and `x^2 = 4`, the step to `x = 2` is said to need
`x + 2 != 0`.

Expressions have `+ - * / ^` and parentheses, and every product needs its `*`. Names may be like `T1`,
`θ_b`, `T∞` or `q''`. Numbers such as `0.023` and `5.67e-8` are exact fractions.

Functions such as `ln(r2/r1)`, and powers that aren't whole, such as `Re^0.8`, are opaque: equal
arguments give equal values, and nothing else is known. To use a rule about one, write it as a given
and cite it, as examples/fin.txt does.

A power divides by its base if the known signs make its exponent negative, by the rule for sums, or if
the cited lines make it a negative number. So with `n > 0`, `x^(-n)` needs `x != 0`, as `x^(-2)` does.
`e` is an ordinary symbol, so with `m, L > 0`, `e^(-m*L)` needs `e != 0`.

## The marks
| Mark | Meaning |
|-|-|
| given | It's taken on trust, and there's a reason for all that it divides by. |
| valid | It follows from the cited lines, using the assumptions that are shown. |
| NEEDS AN ASSUMPTION | It divides by or cancels something that may be zero, and is otherwise right. |
| UNPROVEN | It wasn't found to follow, or it divides by zero, or it rests on a contradiction. |
| inherits | The step is right, but it rests on a line with one of those two faults. |

For an unproven line, it looks for one small edit that would mend it: a flipped sign, an inverted
fraction, a wrong symbol or number, or a dropped or extra factor or term.

A line is given up on after 10 seconds, or what `--time-limit 1m` says. Most take a few milliseconds,
and one step that combines a wall of 30 layers takes about half a second.

## What's proved, and what's tested
The proofs begin with the page as it has been read. src/syntax/truth.stet says what its lines mean,
and src/promises.stet has the main results.

**Proved about a step,** for all exact fractions as values, and whatever the functions stand for, as
long as the page's assumptions are met:
- A valid line is true wherever the lines that it cites are. So it's true wherever the givens that it
  rests on are, whatever the page's other givens say. That includes a step whose reason is a negative
  sign or linked comparisons.
- There, a given or valid line never divides by zero, even inside a function, by a negative exponent
  such as `-2` or `-1/2`, or where the divisor would cancel. Nor does it by an exponent such as `-n`
  that was found to be negative. Finding those is only tested.
- The assumptions that a line is said to need are enough for it, and a correction follows from the
  cited lines and what it says that it assumes.
- When cited lines are said to contradict each other, or a given is said to be false, no values
  satisfy them.

**Proved about the marks and the report:**
- Each mark is given exactly when it should be, going by what was found for the line's own step and
  the marks of the lines that it cites. A sound step is never blamed, and a failed one is never
  excused by an earlier fault.
- An inherited fault names exactly the first failed line on each path back through the citations.
- Each line is printed in order, with its mark's word below it. The summary says that every step is
  valid only if each is given or valid, and otherwise names the first that isn't. Once the report is
  written, the exit code is 0 in just that case.

**Where the proofs stop:**
- They don't cover irrational values, such as the x of `x^2 = 2`. The program uses only identities,
  signs and case splits, which hold for those too, but that step isn't machine-proved.
- They don't cover values at which a line raises 0 to a negative exponent that has a name or another
  power in it, and that wasn't found to be negative.
- They say nothing of a page whose assumptions conflict, and not every such page is refused. Nor do
  they say that an offered assumption can be met.
- They say that what's accepted is right. A program that called every line unproven would keep them.
- They don't rule out a panic, and they rely on the claims of Stet's own libraries.

**Checked at run time,** where a failure would stop the program before it prints a report: each proof
that the search finds goes through the proved check, each common factor has to divide exactly, each
link of a chain has to start where the last one ended, and a function's arguments can only have
earlier symbols. Sample values are only ever used to discard guesses at a slip.

**Only tested:**
- Reading the page, and printing formulas, line numbers and the rest of the report's words.
- That right steps are found to be valid. With nonlinear lines, the search may miss one, such as
  `y = 2*x` from `x^2 = 2` and `y^2 = 8` where both are positive.
- That every sign, link, circle and negative exponent is found, and so that splitting a chain or
  turning a comparison round changes no mark and no exit code.
- Whether a failed step is put down to a missing assumption or to a slip.
- That the assumptions shown after "using" are enough without the others, and that those that are
  refused can't be met.
- That a divisor is zero when it's said to be, which slip is named, and the limits on time and memory.

The main test writes random pages of several steps, with decimals, powers and functions. It reads each
printed report back, and holds every mark, assumption and correction against a model that evaluates
the text at actual numbers. It also takes each offer, and expects the step to pass.

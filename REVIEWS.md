# Reviews

## 2027-01-08, at 3bf2188
I found three bugs. None of them marks a step as valid or rounded that doesn't follow.

**What I tried**
- About 70 pages by hand: halves, zeros and odd spellings of a rounded number; rounding with faults,
  roots, powers, functions and general lines; orders as conditions; and the gaps in README.md and NOTES.md.
- About 20,000 random pages built from known values, each with an exact answer and a rounded one. Nothing
  false was accepted, every offer worked, every "using" list was enough, and turning comparisons round
  changed no answer's mark. Two valid answers were unproven once rounded, and each takes a root.
- Walls of up to 20 layers, pipes of 8, fins of 100 nodes, radiation shields, and a chain of 300 sides.
- A page cut short at each character, given twice, read through a link, in UTF-16 or with CRLF; a report
  piped back in; and a full disk. Nothing panicked.

### Bugs, worst first
**1. A large number on a radiation page hides a simple slip, and uses up the memory or the time.**

    1. q = eps*s*(T^4 - Ts^4)   given
    2. T^4 = 8.1e9              given
    3. q = s*(8.1e9 - Ts^4)     by substituting 2 into 1

- Right: `likely slip: a dropped factor eps`, as README.md says that it looks for a dropped factor. It
  says so at once if the number is 81, or is written as `300^4`.
- Seen: it fills 2 GiB, prints a stack trace, and says `the search for an explanation ran out of time or
  memory`.

The page below gets the same message after 10 seconds, or after two minutes with `--time-limit 2m`.
With 500 for 50000, it names the dropped term `Ts^4`. A wrong last digit, `T^4 = 8.91e11`, also takes
the full 10 seconds.

    1. q = s*(T^4 - Ts^4)       given
    2. q = 50000                given
    3. Ts = 300                 given
    4. s = 5.67e-8              given
    5. T^4 = 50000/5.67e-8      by substituting 2, 3, 4 into 1

**2. It says that the givens make a divisor zero, when only a faulty line does.**

    1. sqrt(u^2) = u for all u where u > 0   given
    2. s + 2 = 0                             given
    3. s = 2                                 by rearranging 2
    4. sqrt(s^2) = s                         by combining 1[u = s], 3
    5. y*sqrt(s^2) = y*s                     by rearranging 4
    6. y = 0                                 by rearranging 5

- Right: line 6 needs `s - sqrt(s^2) != 0`, and no more is said. The givens make s = -2, of which line 1
  says nothing. With the real square root, the divisor is -4.
- Seen: it adds `but the givens make s - sqrt(s^2) zero, so this step divides by zero`.

**3. A right rounded answer for 20 layers fails once the temperatures are ordered.**

    awk 'BEGIN { for (i = 1; i <= 20; i++) {
        print "assume A, k" i ", L" i " > 0, T" i - 1 " > T" i
        print 3*i - 2 ". q = k" i "*A*(T" i - 1 " - T" i ")/L" i " given"
        print 3*i - 1 ". k" i " = 0." 17 + 3*i " given\n" 3*i ". L" i " = 0.0" 11 + i " given" }
      print "61. A = 2.5 given\n62. T0 = 125 given\n63. T20 = 20 given"
      printf "64. q = 284 by combining 1"; for (i = 2; i < 64; i++) printf ", " i }' | tmp/main

- Right: line 64 is rounded. README.md says that one step from the numbers for 20 layers takes under 3
  seconds. Without the order it does, and with the order the exact fraction is valid in about 1.
- Seen: `UNPROVEN: checking it ran out of time or memory`, after 10 seconds. With `--time-limit 2m`, it's
  rounded after about 20.

### Gaps for the owner to decide
README.md or NOTES.md names each of these. I tried them, and each could hurt a student.

A wrong page exits with 0:
- **A rounded line is a reason to cancel a zero.** `3*x = 1` gives `x = 0.33` and `(3*x - 1)*y = 0`.
  From those two, `y = 0` is valid, whatever y is.
- **Rounding early can lose a sign.** With the givens `T1 = 100.4` and `T2 = 100.2`, round to `T1 = 100`,
  and `T1 - T2 = -0.2` is valid. Likewise 0.1449 becomes `0.145`, and then `0.15`.
- **Givens may break an order.** `assume T1 > T2` is accepted with `T1 = 20` and `T2 = 125`, even in a
  step that cites both. With line 1 of bug 2 at `u = T1 - T2`, that leads to a valid `sqrt(11025) = -105`.
- **An impossible offer turns a lost sign into a pass.** With `T1 > T2` and the cited `dT = T2 - T1`,
  `sqrt(dT^2) = dT` is offered `dT > 0`, and is valid once that's added. So is README.md's `x = 2`.
- **Some undefined values pass.** With `n > 1`, putting `x = 0` into `y = x^(1 - n)` is valid, though it
  divides by zero. So is putting it into `y = ln(x)`.
- **A general given may be absurd.** `x = 1 for all x` is accepted, and then `q = -q` is valid.

A right page fails, or a student gets no help:
- **A lost sign in a rounded answer isn't named.** In examples/answer.txt, `q = -913.04` is just unproven.
- **Citing a rounded line can be a contradiction.** The mark is `no values satisfy ...`, with no word of
  rounding. That happens if its sources are cited too, and also without them: after `eta = 1.0` from
  0.998 with `eta < 1`, and after any line of numbers alone, such as `21000/23 = 913`.
- **A rounded answer isn't offered its assumption.** From `E*A = 459.27*A`, `E = 459.27` is offered
  `A != 0`, but `E = 459` is just unproven.
- **A root isn't rounded,** as a fin's m often needs. With `m > 0` and `9*m^2 = 100`, `m = 10/3` is valid,
  but `m = 3.33` is unproven.
- **The report doesn't say when rounding ran out of time.** A right answer for a pipe of 8 layers, with
  each logarithm given, got `it wasn't found to follow` and `nothing is known about ln(r1/r0), ...` after
  26 seconds. With `--time-limit 2m`, it's rounded.

## 2027-01-08, a second review, at 9a81658
The code hasn't changed since the review above, so its bugs stand. I found five more. The first lets a
wrong step pass, because the page is misread.

**What I tried**
- About 60 pages by hand: commas, look-alike letters and other odd text; general lines whose conditions
  are unmet; exponents that turn out negative; and signs that pass through a comparison.
- 20 textbook steps on fins, pipes, radiation and convection, with assumptions left out and citations
  shuffled, and about 550 single slips in 15 of them.
- 22,000 random pages with general lines, powers and signs, of which about 16,000 got a report. Every
  offer and correction worked when taken, and splitting a chain changed no verdict. Reversing the citations
  changed 235 (see bug 3). One "using" list wasn't enough, on a page like bug 3's.
- Parallel walls, ladders of resistances, calls nested 390 deep, huge exponents, and bad options.
  Nothing panicked.

### Bugs, worst first
**1. A comma in a number splits it in two, and a wrong step is valid.**

    assume k > 0
    1. m = sqrt(4,000/k)   given
    2. m = sqrt(4,000*k)   by rearranging 1

- Right: exit code 2 at the comma, as for `m = 4,000/k`, or else line 2 is unproven. Nobody means `000`
  as a number of its own.
- Seen: `Every step is valid.`, and exit code 0. The only hint is a space, in `sqrt(4, 000*k)`.

Assumptions are split too. With `assume -1,000 < q`, dividing by q is `valid, using 000 < q`, though q may
be zero. With `assume 10,000 > Re`, the given `Re = 5000` is said to contradict the assumptions.

**2. A right step through three gaps with radiation doesn't finish in three minutes.**

    assume h1, h2, h3, r1, r2, r3 > 0
    1. q = h1*(T0 - T1) + s*(T0^4 - T1^4)   given
    2. r1 = s*(T0 + T1)*(T0^2 + T1^2)       given
    3. q = h2*(T1 - T2) + s*(T1^4 - T2^4)   given
    4. r2 = s*(T1 + T2)*(T1^2 + T2^2)       given
    5. q = h3*(T2 - T3) + s*(T2^4 - T3^4)   given
    6. r3 = s*(T2 + T3)*(T2^2 + T3^2)       given
    7. T0 - T3 = q*(1/(h1 + r1) + 1/(h2 + r2) + 1/(h3 + r3))   by combining 1, 2, 3, 4, 5, 6

- Right: line 7 is valid, as it just adds three resistances. It takes 0.02 seconds once
  `assume s > 0, T0 > T1 > T2 > T3 > 0` is added, which the step doesn't need.
- Seen: `UNPROVEN: checking it ran out of time or memory`, even with `--time-limit 3m`.

**3. A recorded reason is missed if more is assumed, or if the lines are cited in another order.**

    assume e1, e2, R1, R2 > 0
    1. R1 = (1 - e1)/e1           given
    2. R2 = (1 - e2)/e2           given
    3. q*(R1 + 1 + R2) = dE       given
    4. q = dE/(1/e1 + 1/e2 - 1)   by combining 1, 2, 3

- Right: line 4 is valid. The cited lines make its divisor `R1 + 1 + R2`, a sum of positive terms, and
  NOTES.md counts that as a reason. It's valid with the weaker `assume e1, e2 != 0, R1, R2 > 0`.
- Seen: `NEEDS AN ASSUMPTION: e1*e2 - e1 - e2 != 0`.

Line 4 below is said to need `z*y - y + c - 1 != 0`, but is valid `by combining 3, 2, 1`.

    assume c, z, r > 0, r > p > 0, y > 0
    1. p = 1 - z                     given
    2. r = 1 - c                     given
    3. q*(p*y + r) = t               given
    4. q = t/((1 - z)*y + (1 - c))   by combining 1, 2, 3

**4. What's above something positive isn't positive, if that something has a power in it.**

    assume pi, r > 0, A > pi*r^2
    1. q = Q/A   given
    2. A = -1    given

- Right: line 1 is given, and line 2 contradicts the assumptions, as they are with `A > pi*r*r`.
  README.md says that whatever is above something positive is positive.
- Seen: line 1 needs `A != 0`, and line 2 is accepted. Likewise, with `k > 0`, `h > 1000*k` is a reason to
  divide by h, and `h > 10^3*k` isn't, though NOTES.md says that `10^3` will do as a number.

**5. A general line that's used outside its conditions is said to contradict the other lines.**

    1. Nu(R) = 3.66 for all R where 2300 - R > 0   given
    2. Nu(Re) = 100                                given
    3. h*D = k*Nu(Re)                              given
    4. h*D = 3.66*k                                by combining 1[R = Re], 2, 3

- Right: `line 1 only holds where 2300 - R > 0`, as NOTES.md says for a condition that would conflict with
  the cited lines. The three givens agree, at Re = 20000 for instance.
- Seen: `UNPROVEN: no values satisfy lines 1, 2 and 3 and the assumptions`, which sends the student to
  look for a mistake in the givens.

### More gaps for the owner to decide
A wrong page exits with 0:
- **A decimal comma inside a call makes two arguments.** `y = exp(0,5*x)` is valid from
  `y = exp(-0,5*x)`. Unlike in bug 1, someone could mean two.
- **A raised letter is part of a name.** `T(x) = C*eˣ for all x` has no x on its right, so `T(0) = T(L)`
  is valid.

A right page fails, or a student gets no help:
- **Three common slips aren't named.** They're a layer left out, as in `q = (T1 - T4)/(L1/k1 + L3/k3)` from
  three layers' laws; `R = L*k*A` from `R*k*A = L`; and a lost exponent, as in `Ts` for `Ts^4`.
- **Six walls in parallel run out of time.** Adding up a room's six flows, each like
  `q1 = (Ti - To)/(1/(h1*A1) + L1/(k1*A1) + 1/(g1*A1))`, takes about 20 seconds. Five take 0.6.
- **Letters that look alike are different names.** After `assume µ > 0` with the micro sign, dividing by
  the Greek `μ` needs `μ != 0`.

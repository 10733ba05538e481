# Reviews

## 2027-01-08, at 3bf2188
I found three bugs. None of them marks a step as valid or rounded that doesn't follow.

**What I tried**
- About 70 pages by hand: halves, zeros and odd spellings of a rounded number; rounding with faults,
  roots, powers, functions and general lines; orders as conditions; and the gaps in README.md and NOTES.md.
- About 20,000 random pages built from known values, each with an exact answer and a rounded one. Nothing
  false was accepted, every offer worked, every "using" list was enough, and turning comparisons round
  changed no answer's mark. Two valid answers were unproven once rounded, and each takes a root.
- Walls of up to 20 layers, pipes of 8, fins of 100 nodes, radiation shields, and a chain of 300 sides.
- A page cut short at each character, given twice, read through a link, in UTF-16 or with CRLF; a report
  piped back in; and a full disk. Nothing panicked.

### Bugs, worst first
**1. A large number on a radiation page hides a simple slip, and uses up the memory or the time.**

    1. q = eps*s*(T^4 - Ts^4)   given
    2. T^4 = 8.1e9              given
    3. q = s*(8.1e9 - Ts^4)     by substituting 2 into 1

- Right: `likely slip: a dropped factor eps`, as README.md says that it looks for a dropped factor. It
  says so at once if the number is 81, or is written as `300^4`.
- Seen: it fills 2 GiB, prints a stack trace, and says `the search for an explanation ran out of time or
  memory`.

The page below gets the same message after 10 seconds, or after two minutes with `--time-limit 2m`.
With 500 for 50000, it names the dropped term `Ts^4`. A wrong last digit, `T^4 = 8.91e11`, also takes
the full 10 seconds.

    1. q = s*(T^4 - Ts^4)       given
    2. q = 50000                given
    3. Ts = 300                 given
    4. s = 5.67e-8              given
    5. T^4 = 50000/5.67e-8      by substituting 2, 3, 4 into 1

**2. It says that the givens make a divisor zero, when only a faulty line does.**

    1. sqrt(u^2) = u for all u where u > 0   given
    2. s + 2 = 0                             given
    3. s = 2                                 by rearranging 2
    4. sqrt(s^2) = s                         by combining 1[u = s], 3
    5. y*sqrt(s^2) = y*s                     by rearranging 4
    6. y = 0                                 by rearranging 5

- Right: line 6 needs `s - sqrt(s^2) != 0`, and no more is said. The givens make s = -2, of which line 1
  says nothing. With the real square root, the divisor is -4.
- Seen: it adds `but the givens make s - sqrt(s^2) zero, so this step divides by zero`.

**3. A right rounded answer for 20 layers fails once the temperatures are ordered.**

    awk 'BEGIN { for (i = 1; i <= 20; i++) {
        print "assume A, k" i ", L" i " > 0, T" i - 1 " > T" i
        print 3*i - 2 ". q = k" i "*A*(T" i - 1 " - T" i ")/L" i " given"
        print 3*i - 1 ". k" i " = 0." 17 + 3*i " given\n" 3*i ". L" i " = 0.0" 11 + i " given" }
      print "61. A = 2.5 given\n62. T0 = 125 given\n63. T20 = 20 given"
      printf "64. q = 284 by combining 1"; for (i = 2; i < 64; i++) printf ", " i }' | tmp/main

- Right: line 64 is rounded. README.md says that one step from the numbers for 20 layers takes under 3
  seconds. Without the order it does, and with the order the exact fraction is valid in about 1.
- Seen: `UNPROVEN: checking it ran out of time or memory`, after 10 seconds. With `--time-limit 2m`, it's
  rounded after about 20.

### Gaps for the owner to decide
README.md or NOTES.md names each of these. I tried them, and each could hurt a student.

A wrong page exits with 0:
- **A rounded line is a reason to cancel a zero.** `3*x = 1` gives `x = 0.33` and `(3*x - 1)*y = 0`.
  From those two, `y = 0` is valid, whatever y is.
- **Rounding early can lose a sign.** With the givens `T1 = 100.4` and `T2 = 100.2`, round to `T1 = 100`,
  and `T1 - T2 = -0.2` is valid. Likewise 0.1449 becomes `0.145`, and then `0.15`.
- **Givens may break an order.** `assume T1 > T2` is accepted with `T1 = 20` and `T2 = 125`, even in a
  step that cites both. With line 1 of bug 2 at `u = T1 - T2`, that leads to a valid `sqrt(11025) = -105`.
- **An impossible offer turns a lost sign into a pass.** With `T1 > T2` and the cited `dT = T2 - T1`,
  `sqrt(dT^2) = dT` is offered `dT > 0`, and is valid once that's added. So is README.md's `x = 2`.
- **Some undefined values pass.** With `n > 1`, putting `x = 0` into `y = x^(1 - n)` is valid, though it
  divides by zero. So is putting it into `y = ln(x)`.
- **A general given may be absurd.** `x = 1 for all x` is accepted, and then `q = -q` is valid.

A right page fails, or a student gets no help:
- **A lost sign in a rounded answer isn't named.** In examples/answer.txt, `q = -913.04` is just unproven.
- **Citing a rounded line can be a contradiction.** The mark is `no values satisfy ...`, with no word of
  rounding. That happens if its sources are cited too, and also without them: after `eta = 1.0` from
  0.998 with `eta < 1`, and after any line of numbers alone, such as `21000/23 = 913`.
- **A rounded answer isn't offered its assumption.** From `E*A = 459.27*A`, `E = 459.27` is offered
  `A != 0`, but `E = 459` is just unproven.
- **A root isn't rounded,** as a fin's m often needs. With `m > 0` and `9*m^2 = 100`, `m = 10/3` is valid,
  but `m = 3.33` is unproven.
- **The report doesn't say when rounding ran out of time.** A right answer for a pipe of 8 layers, with
  each logarithm given, got `it wasn't found to follow` and `nothing is known about ln(r1/r0), ...` after
  26 seconds. With `--time-limit 2m`, it's rounded.

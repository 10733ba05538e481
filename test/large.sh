#!/bin/sh
# Derivations that are far larger than a student's.
set -eu

# A fault near the top of 5,000 lines is inherited by all the rest.
awk 'BEGIN {
  print "1. y = x given"
  print "2. y = -x by rearranging 1"
  for (i = 3; i <= 5000; i++) {
    print "assume k" i " > 0"
    print i ". (y + " i ")/k" i " = (" i " - x)/k" i " by rearranging " i - 1
  }
}' > long
code=0
"$PROGRAM" long > out || code=$?
test "$code" = 1
test "$(grep -c 'inherits the fault in line 2$' out)" = 4998
tail -n 1 out | grep -qx 'The first step that fails is line 2.'

# One step combines a wall of 20 layers. The argument is the sign of the seventh.
wall() {
  awk -v sign="$1" 'BEGIN {
    for (i = 1; i <= 20; i++) {
      print "assume A, k" i ", L" i " > 0"
      print i ". q = k" i "*A*(T" i - 1 " - T" i ")/L" i " given"
      sum = sum (i == 7 ? sign : "+") "L" i "/(k" i "*A)"
      cited = cited (i > 1 ? ", " : "") i
    }
    print "21. q = (T0 - T20)/(" sum ") by combining " cited
  }'
}

wall + | "$PROGRAM" > out
code=0
wall - | "$PROGRAM" > out || code=$?
test "$code" = 1
grep -qF 'likely slip: a flipped sign on L7/(k7*A)' out

# Ordering the temperatures makes 210 differences nonzero, which mustn't use up the time limit.
code=0
{ wall -; awk 'BEGIN { for (i = 1; i <= 20; i++) print "assume T" i - 1 " > T" i }'; } |
  "$PROGRAM" > ordered || code=$?
test "$code" = 1
diff out ordered

# Each of 5,000 general lines has a condition and an assumption, and is then used without them.
awk 'BEGIN {
  for (i = 1; i <= 5000; i++) {
    print "assume k" i " > 0"
    print 2 * i ". f(x) = 1/(x + k" i ") for all x where x > 0 given"
    print 2 * i + 1 ". f(z)*(z + k" i ") = 1 by rearranging " 2 * i "[x = z]"
  }
}' > general
code=0
"$PROGRAM" general > out || code=$?
test "$code" = 1
test "$(grep -c 'given, using k[0-9]* > 0$' out)" = 5000
test "$(grep -c 'NEEDS AN ASSUMPTION: z > 0$' out)" = 5000

# Each of 5,000 answers is rounded, and leads to the next. The last exact value has 3^5000 below.
awk 'BEGIN {
  print "1. x1 = 1.0 given"
  for (i = 1; i <= 5000; i++) {
    print 2 * i ". 3*x" i + 1 " = x" i " + 2.1 given"
    print 2 * i + 1 ". x" i + 1 " = 1.0 by substituting " 2 * i - 1 " into " 2 * i
  }
}' > answers
"$PROGRAM" answers > out
test "$(grep -c 'rounded from [0-9]*/[0-9]*$' out)" = 5000
test "$(sed -n 's/^ *rounded from //p' out | head -n 3 | tr '\n' ' ')" = '31/30 47/45 283/270 '
tail -n 1 out | grep -q '^Every step is valid, apart from rounding in lines 3, 5, .* and 10001\.$'

# A rounded number is carried through 5,000 steps, and the exact value is still there at the end.
awk 'BEGIN {
  print "1. 3*x1 = 4 given\n3. x1 = 1.33 by rearranging 1"
  for (i = 2; i <= 5001; i++) {
    print 2 * i ". x" i " = x" i - 1 " + 1 given"
    print 2 * i + 1 ". x" i " = " i " + 0.33 by substituting " 2 * i - 1 " into " 2 * i
  }
  print "2. 3*x5001 = 15004 by rearranging 10003"
}' > carried
"$PROGRAM" carried > out
test "$(grep -c 'close to [0-9]*/3, after earlier rounding$' out)" = 5000
tail -n 3 out | grep -qx '   valid'

# An exact value is shown in full, here to 10,000 places.
printf '1. y*2^10000 = 1 given\n2. y = 5.01e-3011 by rearranging 1\n' | "$PROGRAM" > out
test "$(sed -n 's/^ *rounded from 0\.//p' out | tr -d '\n' | wc -c)" -eq 10000

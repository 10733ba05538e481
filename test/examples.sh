#!/bin/sh
# The examples give what README.md says that they do.
set -eu
project=$(dirname "$0")/..

# Prints README.md's block of this kind.
shown() { sed -n '/^```'"$1"'$/,/^```$/p' "$project/README.md" | grep -v '^```'; }

"$PROGRAM" "$project/examples/fin.txt" > out
tail -n 1 out | grep -qx 'Every step is valid.'

code=0
"$PROGRAM" < "$project/examples/wall.txt" > out || code=$?
test "$code" = 1
shown text | diff - "$project/examples/wall.txt"
shown output | diff - out

"$PROGRAM" "$project/examples/boundaries.txt" > out
diff - out <<'END'
1. T(x) = C1*x + C2 for all x
   given
2. T(0) = T1
   given
3. T(L) = T2
   given
4. C2 = T1
   valid
5. C1 = (T2 - T1)/L
   valid, using L > 0 (it's a thickness)
6. T(x) = T1 + (T2 - T1)*x/L for all x
   valid, using L > 0 (it's a thickness)
7. T(L/2) = (T1 + T2)/2
   valid

Every step is valid.
END

"$PROGRAM" "$project/examples/answer.txt" > out
diff - out <<'END'
1. q*R = T1 - T2
   given
2. T1 = 125
   given
3. T2 = 20
   given
4. R = 0.115
   given
5. q = 913.04
   rounded from 21000/23

Every step is valid, apart from rounding in line 5.
END

# A report that's lost doesn't pass for a valid derivation.
if [ -w /dev/full ]; then
  code=0
  "$PROGRAM" "$project/examples/fin.txt" > /dev/full 2> err || code=$?
  test "$code" = 3
fi

#!/bin/sh
# A line that would take forever is given up on, and the lines after it are still checked.
set -eu

cat > page <<'END'
1. y = a + b + c + d + e           given
2. y^9999 = (a + b + c + d + e)^9999   by rearranging 1
3. y - a = b + c + d + e           by rearranging 1
END
cat > expected <<'END'
1. y = a + b + c + d + e
   given
2. y^9999 = (a + b + c + d + e)^9999
   UNPROVEN: checking it ran out of time or memory: take smaller steps, or raise --time-limit
3. y - a = b + c + d + e
   valid

The first step that fails is line 2.
END

code=0
"$PROGRAM" --time-limit 1s page > out || code=$?
diff expected out
test "$code" = 1

code=0
printf 'assume (a + b + c + d + e)^9999 != 0\n1. x = y given\n' | "$PROGRAM" --time-limit 1s 2> err || code=$?
grep -q 'reducing the assumptions ran out of time or memory' err
test "$code" = 2

#!/bin/sh
# The examples give what README.md says that they do.
set -eu
project=$(dirname "$0")/..

"$PROGRAM" "$project/examples/fin.txt" > out
tail -n 1 out | grep -qx 'Every step is valid.'

code=0
"$PROGRAM" < "$project/examples/wall.txt" > out || code=$?
test "$code" = 1
"$PROGRAM" "$project/examples/boundaries.txt" >> out
"$PROGRAM" "$project/examples/answer.txt" >> out
sed -n '/^```output$/,/^```$/p' "$project/README.md" | grep -v '^```' | diff - out

# A report that's lost doesn't pass for a valid derivation.
if [ -w /dev/full ]; then
  code=0
  "$PROGRAM" "$project/examples/fin.txt" > /dev/full 2> err || code=$?
  test "$code" = 3
fi

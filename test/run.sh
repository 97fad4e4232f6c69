#!/bin/sh
# Runs the built program, $PROGRAM, in an empty folder.
set -eu

"$PROGRAM" --count 500 --seed 1 > key
test "$(grep -c '^Card ' key)" = 500

"$PROGRAM" --seed 7 --out quiz > key
cmp key quiz/key.txt
test "$(ls quiz/card-*.svg | wc -l)" -eq 24
test "$(ls quiz/sheet-*.svg | wc -l)" -eq 6

# Asking for more puzzles than there are tries every equation, and then says so.
code=0
"$PROGRAM" --count 1000000000 --moves 1 --seed 1 --out none > out 2> err || code=$?
test "$code" = 1
test ! -s out
test ! -e none
grep -q 'the equations ran out' err

# The number that it gives is exactly how many it can make, and they're all different.
most=$(tr -cd 0-9 < err)
"$PROGRAM" --count "$most" --moves 1 --seed 1 > key
test "$(sed -n 's/^Card [0-9]*: \(.*\)  (.*/\1/p' key | LC_ALL=C sort -u | wc -l)" -eq "$most"
code=0
"$PROGRAM" --count $((most + 1)) --moves 1 --seed 1 > out 2> err || code=$?
test "$code" = 1

# A key that can't be printed is reported.
if [ -c /dev/full ]; then
  code=0
  "$PROGRAM" --count 1 > /dev/full 2> err || code=$?
  test "$code" = 3
fi

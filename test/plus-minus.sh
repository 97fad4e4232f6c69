#!/bin/sh
# Makes the largest decks of plus and minus with the built program, $PROGRAM, in an empty folder.
set -eu

expect_only_plus_minus() {
  test "$(grep -c -e '×' -e '/' key)" = 0
}

# The scarcest kind runs out, and then nothing is printed or saved.
code=0
"$PROGRAM" --plus-minus -n 1000000000 -m 1 -g hard -s 1 --out none > out 2> err || code=$?
test "$code" = 1
test ! -s out
test ! -e none
grep -q 'the equations ran out' err

# It takes thousands to do that, and all of them can be had.
most=$(tr -cd 0-9 < err)
test "$most" -ge 2000
"$PROGRAM" --plus-minus -n "$most" -m 1 -g hard -s 1 > key
test "$(grep -c '^Card .*(move 1 of .*; hard, ' key)" = "$most"
expect_only_plus_minus

# The largest night, of the kind that's slowest to deal.
for round in $(seq 49); do echo 'easy 2'; done > night.txt
echo '120+30=160' >> night.txt
"$PROGRAM" --plus-minus --plan night.txt --seed 1 --tables 99 --out night > key
cmp key night/key.txt
test "$(grep -c '^Round ' key)" = 50
test "$(ls night | wc -l)" -eq $((50 * 2 + 13 * 2 + 50 * 25 + 1))
expect_only_plus_minus

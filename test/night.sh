#!/bin/sh
# Makes the largest quiz night with the built program, $PROGRAM, in an empty folder.
set -eu

# Two-move puzzles that are easy are the slowest to deal.
for round in $(seq 48); do echo 'easy 2'; done > night.txt
printf '%s\n' '6x666666=6' '0/9x4094=8' >> night.txt

"$PROGRAM" --plan night.txt --seed 1 --tables 99 --out night > key
cmp key night/key.txt
test "$(grep -c '^Round ' key)" = 50
test "$(ls night | wc -l)" -eq $((50 * 2 + 13 * 2 + 50 * 25 + 1))

# No front or answer comes up twice.
sed -n -e 's/^Round [0-9]*: \(.*\)  (.*/\1/p' -e 's/^  \(.*\)   .*/\1/p' key > rows
test "$(wc -l < rows)" -ge 100
test -z "$(LC_ALL=C sort rows | LC_ALL=C uniq -d)"

# In the order of their names, the sheets have each round once for each table, and no move.
for round in $(seq 50); do seq -f "Round $round, table %g" 99; done > expected
cat night/round-*.svg | grep -o 'Round [0-9]*, table [0-9]*' | cmp - expected
test -z "$(grep -l -e '"#halo' -e '"#gap' -e 'class="shaft' night/round-*.svg)"

# One more round is refused, and no folder is made.
echo easy >> night.txt
code=0
"$PROGRAM" --plan night.txt --tables 99 --out none > out 2> err || code=$?
test "$code" = 2
test ! -s out
test ! -e none

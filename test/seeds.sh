#!/bin/sh
# Checks that the built program, $PROGRAM, still makes the decks that hosts have the numbers of.
set -eu

# Expects the options after the first argument to print a key with that checksum and size.
expect_key() {
  expected=$1
  shift
  "$PROGRAM" "$@" > key
  if [ "$(cksum < key)" != "$expected" ]; then
    echo "$* no longer makes the same deck" >&2
    exit 1
  fi
}

printf '%s\n' 'hard 2' '27x2=81' 'easy' '5+7-1=4' 'medium 1' > night.txt

# These were taken before --plus-minus was added.
expect_key '2476050223 67444' --seed 1 --count 300
expect_key '3789519033 5389' --seed 2 --count 40 --moves 1 --grade hard
expect_key '1121211657 12991' --seed 3 --count 40 --moves 2 --grade easy
expect_key '774975431 889' --seed 4 --plan night.txt

printf '%s\n' 'hard 2' '6+4=4' 'easy' 'medium 1' > family.txt

# These were taken when --plus-minus was new.
expect_key '3015237134 22580' --plus-minus --seed 5 --count 100
expect_key '2792674177 732' --plus-minus --seed 6 --plan family.txt

#!/bin/sh
# Saves large decks with the built program, $PROGRAM, and checks the order of their files.
set -eu
export LC_ALL=C

# Takes a deck's size, and how many digits its cards' and its sheets' names should have.
expect_in_order() {
  "$PROGRAM" --count "$1" --moves 1 --seed 1 --out big > key
  seq -f 'Card %g' "$1" > labels
  grep -o '^Card [0-9]*' key | cmp - labels
  for side in front back; do
    seq -f "big/card-%0$2g-$side.svg" "$1" > names
    seq -f "big/sheet-%0$3g-$side.svg" $((($1 + 3) / 4)) >> names
    ls big/*-$side.svg | cmp - names

    # Printing the files in the order of their names gives the cards in the key's order.
    for kind in card sheet; do
      cat big/$kind-*-$side.svg | grep -o 'Card [0-9]*' | cmp - labels
    done
  done

  rm -r big
}

expect_in_order 999 3 3
expect_in_order 1002 4 3

#!/bin/sh
# Saves large decks with the built program, $PROGRAM, and checks the order of their files.
set -eu
export LC_ALL=C

"$PROGRAM" --count 1002 --moves 1 --seed 1 --out big > key
seq -f 'big/card-%04g-front.svg' 1002 > expected
ls big/card-*-front.svg | cmp - expected
seq -f 'big/sheet-%03g-front.svg' 251 > expected
ls big/sheet-*-front.svg | cmp - expected

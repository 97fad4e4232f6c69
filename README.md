# Move One Matchstick

Makes false matchstick equations that one or two moves put right, as SVG cards for a quiz. A card's back shows every repair with arrows, and the key lists them in words.

    stet build                                 # writes tmp/main
    tmp/main --out quiz                        # saves twelve cards and their key
    tmp/main --count 4 --moves 1 --grade hard  # only prints a key
    tmp/main --seed 7 --count 1

The last of those prints:

    Move One Matchstick: the key to deck 7

    Card 1: 5 − 1 + 6 = 48  (move 2 of 29 matches; hard, 6 points)
      5 + 7 + 6 = 18   upper left of the 4 → upright of the −; middle of the 4 → top of the 1

The same seed and options make the same deck. The `--out` folder has to be new or empty, and gets:

- `card-001-front.svg`, `card-001-back.svg` and so on, at A6 size.
- `sheet-001-front.svg`, `sheet-001-back.svg` and so on, with four cards on landscape A4. Print them at full size, on both sides, flipping on the short edge.
- `key.txt`.

The exit code is 1 if the puzzles run out, which takes thousands, 2 for a wrong option, and 3 if the deck can't be written.

## The game
Digits have seven stick positions, as on a calculator. Signs have five, which make `+ − × / =`. A move takes one stick to an empty position. Every symbol keeps its place, digits stay digits and signs stay signs. `×` and `/` come before `+` and `−`.

A repair scores a point for each move, one more for each stick that travels to another symbol, and two for each sign that changes. A card gets a star for each point of its easiest repair: 1 or 2 is easy, 3 or 4 is medium, and more is hard.

## What's proved and what's tested
For every puzzle, under the rules above, it's proved that:

- The equation is false, and has at least one answer.
- Each answer is true, has the same number of sticks, and takes exactly the stated number of moves.
- No smaller number of moves makes it true.
- Every true equation that the stated number of moves can make is among its answers.

"True" and "false" there are the verdicts of src/arithmetic.stet. That arithmetic, and the table of each symbol's sticks, are only tested.

It's also proved that a higher count of moves, traveling sticks or changed signs scores more points and never lowers the grade. Counting them is only tested.

Choosing a deck, writing the key and drawing the cards are only tested too. The tests compare the answers with a model that moves one loose stick at a time. They also read the sticks back from the SVG's coordinates, follow each arrow, and check that this gives the answer.

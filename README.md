# Move One Matchstick

Makes false matchstick equations that one or two moves put right, as SVG cards for a quiz. A card's back shows every repair with arrows, and the key lists them in words.

    stet build                                 # writes tmp/main
    tmp/main --out quiz                        # saves twelve cards and their key
    tmp/main --count 4 --moves 1 --grade hard  # only prints a key
    tmp/main --seed 7 --count 1

The last of those prints:

    Move One Matchstick: the key to deck 7

    Card 1: 5 − 1 + 6 = 48  (move 2 of 29 matches; hard, 6 points)
      5 + 7 + 6 = 18   upper left of the 4 → upright of the −; middle of the 4 → top of the 1

The same seed and options make the same deck. The `--out` folder has to be new or empty, and gets:

- `card-001-front.svg`, `card-001-back.svg` and so on, at A6 size.
- `sheet-001-front.svg`, `sheet-001-back.svg` and so on, with four cards on landscape A4. Each asks a browser for that paper, with no margin. Print them at full size, on both sides, flipping on the short edge.
- `key.txt`.

The exit code is 1 if the puzzles run out, which takes thousands, 2 for a wrong option, and 3 if the deck can't be written. A closed pipe ends it quietly with 141.

## The game
Digits have seven stick positions, as on a calculator. Signs have five, which make `+ − × / =`. A move takes one stick to an empty position. Every symbol keeps its place, none may be added, digits stay digits and signs stay signs. `×` and `/` come before `+` and `−`. Each front gives these rules, with a chart of the one shape that each symbol has.

A repair scores a point for each move, one more for each stick that travels to another symbol, and two for each sign that changes. A card gets a star for each point of its easiest repair: 1 or 2 is easy, 3 or 4 is medium, and more is hard.

## What's proved and what's tested
"True" and "false" here mean what src/truth.stet says: there's one equals sign and no leading zero, every step gives a whole number, and the two sides are equal, or differ. The program's arithmetic is proved to agree with that.

For every puzzle, under the rules above, it's proved that:

- The equation is false, and has at least one answer.
- Each answer is true, has the same number of sticks, and takes exactly the stated number of moves.
- No smaller number of moves makes it true.
- Every true equation that the stated number of moves can make is among its answers, just once.
- Each repair lists that many moves, and they turn the equation into its answer. They pick up only sticks that are there, and put them only in empty positions.
- A repair's moves, traveling sticks and changed signs are counted correctly, and no symbol both sends a stick away and gets one from elsewhere.
- More of any of those scores more points, and never lowers the grade.
- The repairs are in order of points, and the puzzle's points and grade are those of the easiest.

It's also proved that:

- The check of a would-be puzzle refuses it only if it isn't false, fewer moves make it true or arguable, it has no repair, or a repair is arguable (see NOTES.md).
- A deck has as many puzzles as were ordered, of the right moves and grade, with the easiest first. No two have the same equation, and none has more than four repairs.

The proofs stop at the list of puzzles, and don't rule out a crash or a run that never ends. The rest is only tested:

- **Which equations are arguable.** A separately written referee has to agree with the program on every short row that's tried, and on spoiled equations.
- **The symbols' shapes,** which are compared with a drawing made by hand.
- **The exact points,** and where one grade ends and the next begins.
- **That a deck can be filled,** and that the command passes on its options.
- **The key's text.** Tests read it back, make each move with loose sticks and score it afresh. For a few cards, they also try every move and ask the referee whether an answer is missing.
- **That a front's rules are the ones that the proofs use.** A simulated player reads a front, and tries new symbols and the other usual shapes of 6, 7 and 9 unless it rules them out. They have to find just the card's answers.
- **The cards and sheets.** Tests read the sticks back from the SVG's coordinates, follow each arrow to its answer, and check that no picture covers another. A front has to have just its usual words, and no mark of a move. If Chromium is installed, it has to print each kind of file on one page of the right size. No test looks at the pixels.
- **Saving.** With simulated crashes and disk faults, a folder that has a key has to have the whole deck.

# Move One Matchstick

This program makes matchstick puzzles for a quiz host to put on the tables between rounds. Each puzzle is a false equation that becomes true when one or two matches are moved. The program saves them as cards to print, with every repair shown by arrows on the back, and writes a key that lists the repairs in words.

## Making and printing cards
Build the program, and then ask it for a deck:

    stet build
    tmp/main --seed 7 --count 1 --out quiz

It prints the deck's key:

    Move One Matchstick: the key to deck 7

    Card 1: 5 − 1 + 6 = 48  (move 2 of 29 matches; hard, 6 points)
      5 + 7 + 6 = 18   upper left of the 4 → upright of the −; middle of the 4 → top of the 1

It also saves `key.txt` and the pictures in the folder `quiz`, which has to be new or empty. To print the cards, open `sheet-001-front.svg` and `sheet-001-back.svg` in a browser. Each sheet holds four cards on landscape A4. Print them at full size on both sides, flipping on the short edge. Each card also has A6 files of its own, such as `card-001-front.svg` and `card-001-back.svg`.

You can change the deck with these options:

- `--count` sets the number of cards, which is otherwise twelve. The easiest come first.
- `--moves` asks for only `1` or `2` moves, and `--grade` for only `easy`, `medium` or `hard`.
- `--plus-minus` keeps `×` and `/` out of every puzzle and answer, for younger players. It goes with every other option.
- `--seed` makes the same deck again, if the options are the same. Without it, the program picks a seed, and shows it on the cards and the key.
- `--out` names the folder. Without it, the program only prints the key.

The exit code is 1 if the puzzles run out, which takes thousands, 2 for a wrong option or a refused plan, and 3 if the deck can't be written. A closed pipe ends the program quietly with 141.

## Making a quiz night
A plan is a file that has a line for each of 1 to 50 rounds, in playing order. It takes the place of `--count`, `--moves` and `--grade`. Save this one as `night.txt`:

    # Blank lines, and lines like this one, are skipped.
    easy
    6+4=4
    hard 2

A grade deals a puzzle of that grade, and a `1` or `2` after it sets the number of moves. Any other line is your own equation, which is checked and graded like a dealt puzzle, and given the fewest moves that fix it. This command makes the night for five tables:

    tmp/main --plan night.txt --seed 7 --tables 5 --out night

It prints this key:

    Move One Matchstick: the key to deck 7

    Round 1: 43 + 12 = 36  (move 2 of 31 matches; easy, 2 points)
      43 + 13 = 56   lower left of the 2 → its lower right; upper right of the second 3 → its upper left
      49 − 13 = 36   lower left of the 2 → its lower right; upright of the + → upper left of the first 3

    Round 2: 6 + 4 = 4  (move 1 of 18 matches; easy, 1 point)
      0 + 4 = 4   middle of the 6 → its upper right
      8 − 4 = 4   upright of the + → upper right of the 6

    Round 3: 5 × 2 = 5  (move 2 of 19 matches; hard, 5 points)
      6 / 2 = 3   upper left of the second 5 → its upper right; falling diagonal of the × → lower left of the first 5

The folder gets the usual cards and sheets, marked by round. `--tables`, from 1 to 99, needs `--plan` and `--out`. It adds sheets such as `round-01-tables-01.svg`, which give each table its own copy of a round's front. Print those on one side of A4.

Your own equation may have up to ten symbols, and spaces beside its signs. The signs are `+`, `−`, `×`, `/` and `=`. You can also type `-` for `−`, `x`, `X` or `*` for `×`, and `÷` for `/`. No other character is a sign, and the cards and key show the usual ones.

A line ends at a line feed, at a carriage return, or at a carriage return and line feed together, which count as one. A plan may mix them, and messages count lines by the same rule. Nothing else ends a line.

If a line won't do, the program names it, says why and saves nothing. NOTES.md lists the reasons, along with the program's other detailed rules.

## How the puzzles work
Digits have seven stick positions, as on a calculator, and signs have five. A move takes one stick to an empty position. Every symbol keeps its place, none may be added or removed, digits stay digits and signs stay signs. `×` and `/` come before `+` and `−`. Each front gives these rules, with a chart of the one shape that each symbol has. A puzzle with more than four repairs is discarded, so that a back can show them all.

A repair scores a point for each move, one more for each stick that travels to another symbol, and two for each sign that changes. A card gets a star for each point of its easiest repair: 1 or 2 is easy, 3 or 4 is medium, and more is hard.

## What's proved and what's only tested
`stet prove` proves the following, under the rules above. "True" and "false" mean what src/truth.stet says of whole-number arithmetic.

- Every puzzle, whether dealt or your own, is false, and can't be fixed in fewer moves than it states.
- It has one to four answers. They are exactly the true equations that its number of moves can make from the same sticks, and each one's listed moves lead to it.
- A repair's moves, traveling sticks and changed signs are counted correctly, and more of any of them scores more points. A puzzle is graded by its easiest repair.
- A deck made without a plan has the count, moves and grade that were ordered, with the easiest first. No two cards have the same front, though two may share an answer.
- A night has a puzzle for each round that was read from its plan, in order and as that round asked. No two rounds share a front or an answer. `3 + 5 = 8` and `5 + 3 = 8` count as different answers.
- With `--plus-minus`, no puzzle or answer has `×` or `/`.
- When the program finds that your equation isn't false, that two moves can't fix it, or that `--plus-minus` rules it out, it's right.
- The program never asks to replace, rename or remove a file, and only saves one after a folder's listing has come back empty.

The proofs don't rule out a crash or a run that never ends. These things are only tested, by `stet test --scripts`:

- The symbols have the right shapes, and the exact points and grades are as above.
- The program knows which equations are arguable, such as `5 = 5 = 5`. A separately written referee has to agree with it.
- The options and the plan are read correctly, the other reasons for a refusal are right, and a message gives the line and the reason that were found.
- A deck or a night can be filled, and an old seed makes its deck again.
- The key, cards and sheets show the puzzles that were proved, and a front states the rules that the proofs use. Tests read the words and sticks back and follow each arrow, but none looks at the pixels.
- The files' names sort in order, and each kind prints on one page of the right size. The test of printing needs Chromium.
- A folder in use is left alone, runs at the same time don't mix their decks, and a folder that has a key has the whole deck, even after a crash or a disk fault.

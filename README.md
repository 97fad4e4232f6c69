# Move One Matchstick

Makes false matchstick equations that one or two moves put right, as SVG cards for a quiz. A card's back shows every repair with arrows, and the key lists them in words.

    stet build                                 # writes tmp/main
    tmp/main --out quiz                        # saves twelve cards and their key
    tmp/main --count 4 --moves 1 --grade hard  # only prints a key
    tmp/main --plus-minus --out family         # no × or /, for younger players
    tmp/main --seed 7 --count 1

The last of those prints:

    Move One Matchstick: the key to deck 7

    Card 1: 5 − 1 + 6 = 48  (move 2 of 29 matches; hard, 6 points)
      5 + 7 + 6 = 18   upper left of the 4 → upright of the −; middle of the 4 → top of the 1

The same seed and options make the same deck. The `--out` folder has to be new or empty, and gets:

- `card-001-front.svg`, `card-001-back.svg` and so on, at A6 size.
- `sheet-001-front.svg`, `sheet-001-back.svg` and so on, with four cards on landscape A4. Each asks a browser for that paper, with no margin. Print them at full size, on both sides, flipping on the short edge.
- `key.txt`.

So that the files sort in order, every card's number has as many digits as the last card's, and at least three. A deck of 1,002 begins with `card-0001-front.svg`. The sheets do likewise, by the last sheet's number.

A folder that has anything in it is refused and left alone. The message names the first thing in it by character code, which may be hidden, as `.DS_Store` is, or the half-saved file that Ctrl-C can leave.

The exit code is 1 if the puzzles run out, which takes thousands, 2 for a wrong option or a plan that's refused, and 3 if the deck can't be written. A closed pipe ends it quietly with 141.

## A quiz night
    tmp/main --plan night.txt --tables 5 --out night

`--plan` takes the place of `--count`, `--moves` and `--grade`. Its file has a line for each of 1 to 50 rounds, in playing order:

    # Blank lines, and lines like this one, are skipped.
    easy
    6+4=4
    hard 2

- `easy`, `medium` or `hard` deals a puzzle of that grade. A space and `1` or `2` after it sets the number of moves.
- Anything else is your own equation, of ten symbols at most. Spaces beside a sign are ignored. It's checked and graded like a dealt puzzle, and states the fewest moves that fix it, so it takes no number of moves.
- The signs are `+`, `−`, `×`, `/` and `=`. You can also type `-` for `−`, `x`, `X` or `*` for `×`, and `÷` for `/`. No other character is a sign, and the cards and key show the usual ones.

A line ends at a line feed, at a carriage return, or at a carriage return and line feed together, which count as one. A plan may mix them, and messages count lines by the same rule. Nothing else ends a line.

No two rounds share a front or an answer. The same seed and plan make the same night, whatever the number of tables. The key, cards and sheets have their usual names, but are in the plan's order and marked "Round 1" and so on.

`--tables`, from 1 to 99, needs `--plan` and `--out`. It also saves `round-01-tables-01.svg`, `round-01-tables-02.svg` and so on, which are A4 sheets of four fronts, to print on one side. Each round starts a new sheet, and has a card for each table, marked like "Round 2, table 5".

A plan is refused, and no key is printed and nothing is saved, if it can't be read, has no rounds or too many, or has a bad line. The message names the first bad line, and says which of these is wrong with it:

- It's neither kind of round.
- A number has a space in it, as in `2+3=7 1`. This comes before any other fault of an equation.
- It's too long.
- It's already true, or breaks the rules for a printed equation (see NOTES.md).
- Two moves can't fix it.
- The fewest moves that make it true or arguable can make it arguable.
- It has more than four repairs.
- It shares a front or an answer with an earlier equation.
- `--plus-minus` rules it out.

## Only plus and minus
With `--plus-minus`, every equation on a card, on a sheet or in the key has only digits, `+`, `−` and `=`. It goes with every other option. The cards keep their usual small print and chart, which still show `×` and `/`, so they can be mixed with ordinary ones.

In a plan, it applies to every round. Your own equation is a bad line if it has `×` or `/`, however you typed that. It's also a bad line if one of its repairs does, as `5+7-1=4` can become `5 − 7 / 7 = 4`, since the key has to list them all.

## The game
Digits have seven stick positions, as on a calculator. Signs have five, which make `+ − × / =`. A move takes one stick to an empty position. Every symbol keeps its place, none may be added, digits stay digits and signs stay signs. `×` and `/` come before `+` and `−`. Each front gives these rules, with a chart of the one shape that each symbol has.

A repair scores a point for each move, one more for each stick that travels to another symbol, and two for each sign that changes. A card gets a star for each point of its easiest repair: 1 or 2 is easy, 3 or 4 is medium, and more is hard.

## What's proved and what's tested
"True" and "false" here mean what src/truth.stet says: there's one equals sign and no leading zero, every step gives a whole number, and the two sides are equal, or differ. The program's arithmetic is proved to agree with that.

For every puzzle, whether it's dealt or your own, under the rules above, it's proved that:

- The equation is false, and has at least one answer.
- Each answer is true, has the same number of sticks, and takes exactly the stated number of moves.
- No smaller number of moves makes it true.
- Every true equation that the stated number of moves can make is among its answers, just once.
- Each repair lists that many moves, and they turn the equation into its answer. They pick up only sticks that are there, and put them only in empty positions.
- A repair's moves, traveling sticks and changed signs are counted correctly, and no symbol both sends a stick away and gets one from elsewhere.
- More of any of those scores more points, and never lowers the grade.
- The repairs are in order of points, and the puzzle's points and grade are those of the easiest.

For a deck or a night, it's proved that:

- No puzzle has more than four repairs.
- A deck made without a plan has as many puzzles as were ordered, of the right moves and grade, with the easiest first. No two have the same front, though two may share an answer.
- A night has a puzzle for each round that was read from its plan, in order. Each is that round's own equation, or has the grade and moves that it asked for.
- No two rounds of a night share a front or an answer. `3 + 5 = 8` and `5 + 3 = 8` count as different answers.
- With `--plus-minus`, every front and every answer has only digits, `+`, `−` and `=`.

When an equation is turned down for one of these reasons, it's proved that the reason is true:

- It isn't false.
- It has no repair. For your own equation, that means that neither one move nor two can fix it.
- Fewer moves than were meant make it true or arguable (see NOTES.md). Your own equation is never refused for this, since it's given the fewest moves that fix it.
- The fewest moves that make it true or arguable can make it arguable.
- `--plus-minus` rules out your own equation: the option is on, and there's `×` or `/` in it, or in a true equation that one or two moves make.

An equation can also be turned down for other reasons, such as its length or having more than four repairs. That those refusals are right is only tested.

Of saving, it's proved that the program never asks to replace, rename or remove a file. It only makes and locks a folder, and saves files under free names, once a listing has come back empty. That it lists the right folder is only tested.

Otherwise the proofs stop at the list of puzzles. They don't rule out a crash or a run that never ends. The rest is only tested:

- **Which equations are arguable.** A separately written referee has to agree with the program on every short row that's tried, and on spoiled equations.
- **The symbols' shapes,** which are compared with a drawing made by hand.
- **The exact points,** and where one grade ends and the next begins.
- **That a deck or a night can be filled,** that its seed makes it again, and that the command passes on its options.
- **That old decks stay the same.** Six seeds, two of them with `--plus-minus`, have to make the keys that they made in earlier versions.
- **That no picture shows `×` or `/` with `--plus-minus`,** outside the small print and the chart. Tests look for a diagonal match, and read the writing, on each kind of card and sheet.
- **Reading a plan:** what each line means, which line is refused, and that the message gives the reason that was found. The referee has to agree on generated equations. Tests also draw rows with any spacing and plans with any mix of line endings, and try each character up to U+FFFF as a sign.
- **The tables' sheets.** For every number of tables, tests read back each card's sticks and label, and look for any mark of an answer.
- **The key's text.** Tests read it back, make each move with loose sticks and score it afresh. For a few cards, they also try every move and ask the referee whether an answer is missing.
- **That a front's rules are the ones that the proofs use.** A simulated player reads a front, and tries new symbols and the other usual shapes of 6, 7 and 9 unless it rules them out. They have to find just the card's answers.
- **The cards and sheets.** Tests read the sticks back from the SVG's coordinates, follow each arrow to its answer, and check that no picture covers another. Where `+` and `×` become each other, they measure that the two arrows keep apart and cross no stick. A front has to have just its usual words, and no mark of a move. If Chromium is installed, it has to print each kind of file on one page of the right size. No test looks at the pixels.
- **Saving.** With simulated crashes and disk faults, a folder that has a key has to have the whole deck, and any tables' sheets. Runs at the same time mustn't mix their decks. A folder of generated names has to be refused, with the first of them on one line, and left as it was.
- **The files' names.** Decks of 999 and 1,002 have to be in the key's order when sorted by name. The first names are checked at each size, up to 39,997, where a number gets wider.

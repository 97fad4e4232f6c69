# Notes

## Rules that must always hold
1. The equation on the front of a card is false.
2. Every answer is true in whole numbers, uses the same number of sticks, and takes exactly the stated number of moves.
3. Nobody can fix a puzzle in fewer moves than its card says.
4. Nobody who keeps to the rules on a card's front finds a repair that isn't in the key.
5. Following the arrows on a card's back turns its front into the answer.
6. A repair is graded higher when a stick travels between symbols or a sign changes. It gets more stars, even if the grade's word stays the same.
7. No round of a night gives another away: no two share a front or an answer.
8. Every round of a plan is made just as it was written, or the plan is refused. The host's own equations have every guarantee that a dealt puzzle has.
9. Every table gets each round's puzzle exactly once, with no answer on it.
10. With `--plus-minus`, no equation on a card, on a sheet or in the key has `×` or `/`.
11. A seed, options and rounds make the same cards and key as they did in earlier versions.
12. A save never changes or removes anything that was already in the folder.

## Other rules
### Puzzles
- Each digit has one shape: 6 and 9 take six sticks, 7 takes three, and 1 stands at the right of its place.
- A printed equation and its answers are *plain*: they have one equals sign and no leading zero, and no step of them is negative or a fraction. A repair may move the equals sign, but may not make `≠` or turn the card over.
- An equation is *arguable* if its sides are equal but it isn't plain, as in `5 = 5 = 5`, `05 + 3 = 8`, `3 / 2 × 4 = 6` and `2 − 5 + 7 = 4`. A puzzle that can be turned into one, in its stated number of moves or fewer, is discarded.
- Dealt puzzles start from `a ? b = c` with numbers up to 99, or from three single digits and a result up to 99. Each such equation is tried once for a deck, or once for each dealt round of a plan. If they run out, the command says how many puzzles it found, and prints and saves no deck.
- With `--plus-minus`, the cards keep their usual small print and chart, so they can be mixed with ordinary ones, and a player may still make `×` and `/`. So a puzzle that has such a repair is discarded, even if it has others, as `5+7-1=4` is for `5 − 7 / 7 = 4`.
- A deck's number is only its seed. Other options, or another plan, make different cards with the same number. The number of tables doesn't change a night.

### Plans
- A plan is UTF-8, and may begin with a byte-order mark. Spaces and tabs at either end of a line don't count, even before a `#`. Grades are in lower case.
- A plan is refused if it can't be read, or has no rounds or too many. It's read from the top, only its first fault is reported, and nothing is dealt or printed until all of it has passed. A line is refused for the first of these that applies:
  1. It's neither a grade nor an equation, which has only digits, signs and spaces. `2+3=7 1 move` is neither, and nor is a line with a tab between two digits.
  2. A number has a space in it, as in `2+3=7 1`. An equation takes no number of moves.
  3. It has `×` or `/`, however that's typed, and `--plus-minus` is on.
  4. It's too long.
  5. It's already true, or it isn't plain.
  6. Two moves can't fix it.
  7. A dealt puzzle would be discarded for its repairs: one is arguable, or there are more than four, or `--plus-minus` rules one out, in that order.
  8. It's a 51st round.
  9. It shares a front or an answer with an earlier equation.

### Cards
- A back with three or four repairs of a ten-symbol equation gives each a line of its own, so that no match is under 4 mm long.
- Where `+` becomes `×`, or the reverse, a back's two arrows keep apart, and each has a shaft that can be followed.
- Each round starts a new sheet for the tables, whose cards are marked like "Round 2, table 5".
- Every picture asks a browser for paper of its own size, with no margin.

### Saving
- So that the files sort in order, every card's number has as many digits as the last card's, and at least three. A deck of 1,002 begins with `card-0001-front.svg`. The two-sided sheets do likewise, by the last sheet's number.
- The key is saved last, after any sheets for the tables. A failed save leaves some cards and no key, and the folder has to be emptied before another try.
- If two runs find the same folder empty, they take turns, and the second is refused for the first's cards. A disk that has no locks, or that two machines share, may not make them take turns. There, only decks whose cards' names are equally wide are sure not to mix.
- The message for a folder that isn't empty names the first thing in it by character code. That may be hidden, as `.DS_Store` is, or the half-saved file that Ctrl-C can leave. In the name, line breaks, control characters and bytes that aren't UTF-8 are shown as codes, such as `\x0a`.

# Reviews

## 2027-01-07, after --plus-minus (92e407b)
No bug found.

What I tried, on the built program:

- **Keys.** A solver of my own agreed on every answer, move, point and grade of about 11,000 dealt cards, and of 50-round nights of each grade and number of moves, with and without `--plus-minus`. It also agreed on 4,000 random equations of a host's, and on why each bad one was refused.
- **Pictures.** I read the sticks back from 6,000 cards and followed every arrow to its answer. In Chromium, I looked at 18 ways in which signs change, ten-symbol backs with four repairs, and the fullest footer: round 50, twelve stars and a 20-digit seed.
- **Old decks.** Without `--plus-minus`, 20 decks and nights were the same, file for file, as those of the build before that option.
- **Plans.** Byte-order marks, odd line ends, tabs, other encodings, look-alike signs, repeats, 51 rounds, a 20 MB line, a link, a pipe, and a key fed back in.
- **Saving.** Two runs racing for a folder, a folder in use, links, odd names, a write cut short and a full standard output. No decks were mixed, and no key was left beside half a deck.
- **Size.** Fifty rounds for 99 tables take a second or so. Running out takes 8 s for hard with one move (2,456 cards with `--plus-minus`), and about 80 s for easy with two (11,373 without it).

### For the owner to decide
NOTES.md allows each of these, so they aren't bugs.

1. **One card of a deck can give another away.** With `--seed 25 --plus-minus`, cards 6 and 7 both have the answer `9 − 5 + 6 = 10`. Of 200 seeds, two cards shared an answer in 16 twelve-card decks, in 13 with `--plus-minus`, and in 75 with `--plus-minus --count 30`. A plan prevents it, but changing it for decks would change what old seeds make.
2. **Mixed decks can have cards with the same label.** `--seed 7` and `--seed 7 --plus-minus` both make a "Card 3" of "Deck 7". One is `27 × 2 = 81` and the other `37 − 23 = 12`, and neither a card nor its key names the option. Both also have `5 − 1 + 6 = 48` as card 11. Use different seeds for decks that you'll mix.
3. **`--plus-minus` refuses some of your equations that have only `+` and `−`,** such as `5+7-1=4`, for its repair `5 − 7 / 7 = 4`. This is the open question in NOTES.md.
4. **`8÷2=5` with `--plus-minus` is refused without naming the option,** though the ticket says "however I typed that". It exits with 2 and names the line, but calls it "neither a grade … nor an equation". So does `8X2=5`.

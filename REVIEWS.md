# Reviews

## 2027-01-07, after --plus-minus (92e407b)
No bug found.

What I tried, on the built program:

- **Keys.** A solver of my own agreed on every answer, move, point and grade of about 11,000 dealt cards, and of 50-round nights of each grade and number of moves, with and without `--plus-minus`. It also agreed on 4,000 random equations of a host's, and on why each bad one was refused.
- **Pictures.** I read the sticks back from 6,000 cards and followed every arrow to its answer. In Chromium, I looked at 18 ways in which signs change, ten-symbol backs with four repairs, and the fullest footer: round 50, twelve stars and a 20-digit seed.
- **Old decks.** Without `--plus-minus`, 20 decks and nights were the same, file for file, as those of the build before that option.
- **Plans.** Byte-order marks, odd line ends, tabs, other encodings, look-alike signs, repeats, 51 rounds, a 20 MB line, a link, a pipe, and a key fed back in.
- **Saving.** Two runs racing for a folder, a folder in use, links, odd names, a write cut short and a full standard output. No decks were mixed, and no key was left beside half a deck.
- **Size.** Fifty rounds for 99 tables take a second or so. Running out takes 8 s for hard with one move (2,456 cards with `--plus-minus`), and about 80 s for easy with two (11,373 without it).

### For the owner to decide
NOTES.md allows each of these, so they aren't bugs.

1. **One card of a deck can give another away.** With `--seed 25 --plus-minus`, cards 6 and 7 both have the answer `9 − 5 + 6 = 10`. Of 200 seeds, two cards shared an answer in 16 twelve-card decks, in 13 with `--plus-minus`, and in 75 with `--plus-minus --count 30`. A plan prevents it, but changing it for decks would change what old seeds make.
2. **Mixed decks can have cards with the same label.** `--seed 7` and `--seed 7 --plus-minus` both make a "Card 3" of "Deck 7". One is `27 × 2 = 81` and the other `37 − 23 = 12`, and neither a card nor its key names the option. Both also have `5 − 1 + 6 = 48` as card 11. Use different seeds for decks that you'll mix.
3. **`--plus-minus` refuses some of your equations that have only `+` and `−`,** such as `5+7-1=4`, for its repair `5 − 7 / 7 = 4`. This is the open question in NOTES.md.
4. **`8÷2=5` with `--plus-minus` is refused without naming the option,** though the ticket says "however I typed that". It exits with 2 and names the line, but calls it "neither a grade … nor an equation". So does `8X2=5`.

## 2027-01-07, a second look (3e31022)
No bug found.

What I tried, on the built program, where the review above didn't look:

- **Options.** About 50 odd command lines: numbers out of range or oddly written, empty, missing and repeated values, and odd folder names. Each was read sensibly, or refused with the right exit code.
- **Your own equations.** A solver of my own agreed on the answers and moves, or the reason for refusal, of 15,600. They include every `a ? b = c` and `c = a ? b` of single digits, and 3,000 of nine or ten symbols, most of them rich in zeros and ones.
- **Arrows and writing.** I measured about 55,000 arrows on 18,000 backs, and looked in Chromium at the shortest, the most crowded and those nearest an edge. All could be followed, though a few stray from the baize by up to 0.6 mm. No writing overlapped or crossed the frame on about 1,300 faces and sheets, in two fonts. Georgia, the cards' first choice, wasn't there to try.
- **Size.** All 24 mixes of `--moves`, `--grade` and `--plus-minus` run out cleanly, within 80 s and 52 MB. A deck of 12,864 cards saves in 29 s. From card 1,000 on, the files' names no longer sort in order.
- **Seeds.** Over 400 seeds, neighbors were no more alike than any other two. The number of tables doesn't change a night, and the locale and the number of cores don't change a deck.
- **Stopping a save** by Ctrl-C, SIGTERM or SIGKILL left no key, and no card cut short.

### For the owner to decide
README.md or NOTES.md allows 1 to 3, and 4 takes a damaged file, so I don't count them as bugs.

1. **A number after your own equation silently becomes part of it.** `hard 1` asks for one move, so a host might write `2+3=7 1`. Spaces are ignored, so that makes cards for `2 + 3 = 71`, and exits with 0. Of 2,033 good single-digit equations, 210 become another puzzle in this way. The rest are refused, for a fault of the longer equation: `6+4=4 1` gets "two moves can't fix it".
2. **After Ctrl-C, a folder that looks empty can be refused.** Stopping `--count 1000 --moves 1 --out k` in mid-save left a hidden file, such as `k/.card-207-front.svg.cbac40de0535fb63.saving~`, in 6 of 8 tries. After `rm k/*`, the next run exits with 3 and says "the folder isn't empty", without naming the file. A `.DS_Store` does the same. Remove the whole folder.
3. **A new seed often repeats hard one-move puzzles,** which a weekly quiz would notice. With `--moves 1 --grade hard`, a third of all pairs of twelve-card decks share a front, and with `--plus-minus` as well, half do. There, `3 = 2 − 1` is in 116 of 400 decks, and seeds 13 and 149 share five cards. `hard 1` in a plan repeats likewise. For ordinary decks it's 2%. So different seeds don't keep repeats out of decks that you mix.
4. **A lone carriage return doesn't end a comment.** The plan `easy\n# note\rhard\nmedium\n` makes two rounds with no warning, though an editor may show three.

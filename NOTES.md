# Notes

## Open questions
- **Which repairs are legal?** The spec says "fixed stick positions". We take it that every symbol keeps its place, a digit stays a digit and a sign stays a sign. So nobody may add or remove a symbol, read `+` less its bar as `1`, make `≠` or turn the card over. Allowing a new symbol, or a five-stick 6 or 9 and a four-stick 7, would give about a quarter of today's cards more answers.
- **Are `5 = 5 = 5`, `05 + 3 = 8`, `3 / 2 × 4 = 6` and `2 − 5 + 7 = 4` true in whole-number arithmetic?** A table could argue either way. We call them arguable, and discard any puzzle that can be turned into one, so the key is complete however the host would rule.
- **Should a deck's number be enough to make it again?** Today it's only the seed. Another `--count`, `--moves` or `--grade` makes different cards that are also marked "Deck 7", and the key doesn't record the options. They could be printed on the key and the cards.
- **Should one traveling stick make a card medium?** Today it adds a star, so a one-move card goes from one star to two and is still easy. Giving it two points would always change the word on a one-move card that keeps its signs.

## Rules that must always hold
1. The equation on the front of a card is false.
2. Every answer is true in whole numbers, uses the same number of sticks, and takes exactly the stated number of moves.
3. Nobody can fix a puzzle in fewer moves than its card says.
4. Nobody who keeps to the rules on a card's front finds a repair that isn't in the key.
5. Following the arrows on a card's back turns its front into the answer.
6. A repair is graded higher when a stick travels between symbols or a sign changes.

## Other rules
- Each digit has one shape: 6 and 9 take six sticks, 7 takes three, and 1 stands at the right of its place.
- A printed equation and its answers have one equals sign and no leading zero, and no step of them is negative or a fraction. A repair may move the equals sign.
- Puzzles start from `a ? b = c` with numbers up to 99, or from three single digits and a result up to 99.
- A puzzle with more than four repairs is discarded, so that a back can show them all.
- No two cards in a deck have the same front, and the easiest come first.
- Each starting equation is tried once for a deck. If they run out before the deck is full, the command says how many puzzles it found, and prints and saves no deck.
- The key is saved last. A failed save leaves some cards and no key, and the folder has to be emptied before another try.

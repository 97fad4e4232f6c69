// Saves a deck's cards and key.
import io
import ./card
import ./key
import ./puzzle { Puzzle }

// The folder has to be new or empty, so that an old deck's cards are never lost, or left beside a
// key that isn't theirs. The key is saved last, so a folder that has one is complete. If two
// runs race, both begin with the same file, and only one can create it.
pub fn save_deck(folder: Path, puzzles: [Puzzle], seed: u64) {
  io.make_folders(folder)
  if not io.list_names(folder).is_empty() { fail io.error(folder, :not_empty) }

  for index, puzzle in puzzles {
    number = index + 1
    name = "card-{number.zero_pad(3)}"
    io.save_new("{folder}/{name}-front.svg", card.svg_file(card.front(puzzle, number, seed)))
    io.save_new("{folder}/{name}-back.svg", card.svg_file(card.back(puzzle, number, seed)))
  }

  io.save_new("{folder}/key.txt", key.write(puzzles, seed))
}

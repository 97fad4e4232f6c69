// Saves a deck's cards, sheets and key, and any sheets for a night's tables.
import io
import markup
import system
import ./card
import ./deck { Unit }
import ./key
import ./puzzle { Puzzle }
import ./sheet { Side, cards_per_sheet }
import ./tables { TableCount }

// `first_name` comes first by character code, of all that the folder has, hidden or not.
pub type NotEmpty { error: io.Error, first_name: Text }

pub NotEmpty is Shown {
  fn text(self) -> LogLine { system.unquoted_line("{@error}: it has \"{@first_name}\"") }
}

// The folder has to be new or empty, so that an old deck's cards are never lost, or left beside a
// key that isn't theirs. The key is saved last, so a folder that has one is complete.
pub fn save_deck(folder: Path, puzzles: [Puzzle], unit: Unit, seed: u64, table_count: TableCount?) {
  io.make_folders(folder)
  check_empty(folder)

  // Runs that both found it empty take turns, so the second finds the first's cards.
  _lock = lock_if_supported(folder)
  check_empty(folder)

  for first in 0..puzzles.size by cards_per_sheet {
    for side in Side.all { save_side(folder, puzzles, first, side, unit, seed) }
  }

  if table_count is some(count) {
    for index, puzzle in puzzles { save_tables(folder, puzzle, index + 1, count, seed) }
  }

  io.save_new("{folder}/key.txt", key.write(puzzles, unit, seed))
}

fn check_empty(folder: Path) {
  if io.list_names(folder).first() is some(first_name) {
    fail NotEmpty { error: io.error(folder, :not_empty), first_name }
  }
}

fn lock_if_supported(folder: Path) -> io.Lock? {
  io.lock(folder) catch io.Error { reason: :unsupported, .. } { return none }
}

// Saves one side of a sheet, and of each card on it. `first` is where the sheet starts in the deck.
fn save_side(folder: Path, puzzles: [Puzzle], first: Size, side: Side, unit: Unit, seed: u64) {
  var faces = List<Html>()
  for index, puzzle in puzzles[first..].first_items(cards_per_sheet) {
    number = first + index + 1
    face = match side {
      :front => card.front(puzzle, unit.label(number), seed)
      :back => card.back(puzzle, unit.label(number), seed)
    }

    io.save_new("{folder}/{file_name("card", number, puzzles.size, side)}", card.svg_file(face))
    faces.push(face)
  }

  page = first / cards_per_sheet + 1
  last_page = puzzles.size.ceil_div(cards_per_sheet)
  io.save_new("{folder}/{file_name("sheet", page, last_page, side)}", sheet.svg_file(faces, side))
}

// Every number is as wide as the last, so that the names sort in order.
fn file_name(kind: Str, number: Int, last: Int, side: Side) -> Text {
  "{kind}-{number.zero_pad(max("{last}".size, 3))}-{side.name}.svg"
}

fn save_tables(folder: Path, puzzle: Puzzle, round: Int, count: TableCount, seed: u64) {
  for index, svg in tables.sheets(puzzle, round, count, seed) {
    io.save_new("{folder}/round-{round.zero_pad(2)}-tables-{(index + 1).zero_pad(2)}.svg", svg)
  }
}

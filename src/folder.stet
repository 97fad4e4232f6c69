// Saves a deck's cards, sheets and key, and any sheets for a night's tables.
import io
import markup
import system
import ./card
import ./key
import ./printout { Printout }
import ./sheet { Side, cards_per_sheet }
import ./tables { TableCount }

// `first_name` comes first by character code, of all that the folder has, hidden or not.
pub type NotEmpty { error: io.Error, first_name: Text }

pub NotEmpty is Shown {
  fn text(self) -> LogLine { system.unquoted_line("{@error}: it has \"{@first_name}\"") }
}

// The folder has to be new or empty, so that an old deck's cards are never lost, or left beside a
// key that isn't theirs. The key is saved last, so a folder that has one is complete.
pub fn save_deck(folder: Path, printout: Printout, table_count: TableCount?) {
  io.make_folders(folder)
  check_empty(folder)

  // Runs that both found it empty take turns, so the second finds the first's cards.
  _lock = lock_if_supported(folder)
  check_empty(folder)

  for first in 0..printout.puzzles.size by cards_per_sheet {
    for side in Side.all { save_side(folder, printout, first, side) }
  }

  if table_count is some(count) {
    for index in 0..printout.puzzles.size { save_tables(folder, printout, index, count) }
  }

  io.save_new("{folder}/key.txt", key.write(printout))
}

fn check_empty(folder: Path) {
  if io.list_names(folder).first() is some(first_name) {
    fail NotEmpty { error: io.error(folder, :not_empty), first_name }
  }
}

fn lock_if_supported(folder: Path) -> io.Lock? {
  io.lock(folder) catch io.Error { reason: :unsupported, .. } { return none }
}

// Saves one side of a sheet, and of each card on it. `first` is where the sheet starts in the deck.
fn save_side(folder: Path, printout: Printout, first: Size, side: Side) {
  var faces = List<Html>()
  for index, puzzle in printout.puzzles[first..].first_items(cards_per_sheet) {
    number = first + index + 1
    face = match side {
      :front => card.front(puzzle, printout.label(first + index), printout.seed)
      :back => card.back(puzzle, printout.label(first + index), printout.seed)
    }

    io.save_new(
      "{folder}/{file_name("card", number, printout.puzzles.size, side)}",
      card.svg_file(face),
    )
    faces.push(face)
  }

  page = first / cards_per_sheet + 1
  last_page = printout.puzzles.size.ceil_div(cards_per_sheet)
  io.save_new("{folder}/{file_name("sheet", page, last_page, side)}", sheet.svg_file(faces, side))
}

// Every number is as wide as the last, so that the names sort in order.
fn file_name(kind: Str, number: Int, last: Int, side: Side) -> Text {
  "{kind}-{number.zero_pad(max("{last}".size, 3))}-{side.name}.svg"
}

fn save_tables(folder: Path, printout: Printout, index: Size, count: TableCount) {
  for page, svg in tables.sheets(printout, index, count) {
    io.save_new("{folder}/round-{(index + 1).zero_pad(2)}-tables-{(page + 1).zero_pad(2)}.svg", svg)
  }
}

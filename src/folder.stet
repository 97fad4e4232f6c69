// Saves a deck's cards, sheets and key, and any sheets for a night's tables.
import io
import markup
import system
import ./card
import ./key
import ./printout { Printout }
import ./sheet { Side }
import ./tables { TableCount }

// `first_name` comes first by character code, of all that the folder has, hidden or not.
pub type NotEmpty { error: io.Error, first_name: Text }

pub NotEmpty is Shown {
  fn text(self) -> LogLine { system.unquoted_line("{@error}: it has \"{@first_name}\"") }
}

// The folder has to be new or empty, so that an old deck's cards are never lost, or left beside a
// key that isn't theirs. The key is saved last, so a folder that has one is complete.
pub fn save_deck(folder: Path, printout: Printout, table_count: TableCount?) {
  io.make_folders(folder)
  _lock = lock_empty_folder(folder)

  for page in 0..sheet.pages_for(printout.puzzles.size) {
    for side in Side.all { save_side(folder, printout, page, side) }
  }

  if table_count is some(count) { save_tables(folder, printout, count) }
  io.save_new("{folder}/key.txt", key.write(printout))
}

// Returns none on a disk that has no locks.
fn lock_empty_folder(folder: Path) -> io.Lock? {
  // A folder that another run has begun to fill is refused now, and not after waiting for that run.
  check_empty(folder)
  lock = lock_if_supported(folder)

  // Runs that both found it empty take turns, so the second finds the first's cards here.
  check_empty(folder)
  lock
}

fn check_empty(folder: Path) {
  if io.list_names(folder).first() is some(first_name) {
    fail NotEmpty { error: io.error(folder, :not_empty), first_name }
  }
}

fn lock_if_supported(folder: Path) -> io.Lock? {
  io.lock(folder) catch io.Error { reason: :unsupported, .. } { return none }
}

// Saves one side of each card on a sheet, and then that side of the sheet.
fn save_side(folder: Path, printout: Printout, page: Size, side: Side) {
  var faces = List<Html>()
  for index in sheet.cards_on(page, printout.puzzles.size) {
    face = printout.face(index, side)
    io.save_new("{folder}/{card_name(printout, index, side)}", card.svg_file(face))
    faces.push(face)
  }

  io.save_new("{folder}/{sheet_name(printout, page, side)}", sheet.svg_file(faces, side))
}

fn save_tables(folder: Path, printout: Printout, count: TableCount) {
  for index in 0..printout.puzzles.size {
    for page, svg in tables.sheets(printout, index, count) {
      io.save_new("{folder}/{tables_name(index, page)}", svg)
    }
  }
}

fn card_name(printout: Printout, index: Size, side: Side) -> Text {
  "card-{sortable_number(index, printout.puzzles.size)}-{side.name}.svg"
}

fn sheet_name(printout: Printout, page: Size, side: Side) -> Text {
  "sheet-{sortable_number(page, sheet.pages_for(printout.puzzles.size))}-{side.name}.svg"
}

// Two digits are enough for any night's rounds, and for any round's sheets.
fn tables_name(index: Size, page: Size) -> Text {
  "round-{(index + 1).zero_pad(2)}-tables-{(page + 1).zero_pad(2)}.svg"
}

// Counts from 001. Every number is as wide as the last, so that the names sort in order.
fn sortable_number(index: Size, count: Size) -> Text {
  (index + 1).zero_pad(max("{count}".size, 3))
}

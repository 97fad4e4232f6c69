// The one-sided sheets that give every table its own copy of a round's front.
import ./card
import ./puzzle { Puzzle }
import ./sheet { cards_per_sheet }

pub type TableCount = Int where 1 <= it <= 99

// Returns a round's SVG files, with the tables in order.
pub fn sheets(puzzle: Puzzle, round: Int, count: TableCount, seed: u64) -> List<Text> {
  fronts = List.filled_by(count, at => card.front(puzzle, "Round {round}, table {at + 1}", seed))
  fronts.chunks(cards_per_sheet).map(group => sheet.svg_file(group, :front))
}

// The one-sided sheets that give every table its own copy of a round's front.
import ./card
import ./printout { Printout }
import ./sheet { cards_per_sheet }

pub type TableCount = Int where 1 <= it <= 99

// Returns the SVG files for the round at this index, with the tables in order.
pub fn sheets(printout: Printout, index: Size, count: TableCount) -> List<Text> {
  fronts = List.filled_by(count, at => {
    card.front(printout.puzzles[index], "{printout.label(index)}, table {at + 1}", printout.seed)
  })

  fronts.chunks(cards_per_sheet).map(group => sheet.svg_file(group, :front))
}

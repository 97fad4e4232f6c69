// A deck or a night that's ready to print. Its cards, sheets and key are all made from this.
import markup
import ./card
import ./puzzle { Puzzle }
import ./sheet { Side }

pub data Printout { puzzles: List<Puzzle>, unit: Unit, seed: u64 }

// What the puzzles are called, on their cards and in the key.
pub table Unit | word: Str {
  card         | "Card"
  round        | "Round"
}

// Names the puzzle at this index, so the first is "Card 1" or "Round 1".
pub fn Printout.label(self, index: Size) -> Text { "{@unit.word} {index + 1}" }

pub fn Printout.face(self, index: Size, side: Side) -> Html {
  match side {
    :front => card.front(@puzzles[index], @label(index), @seed)
    :back => card.back(@puzzles[index], @label(index), @seed)
  }
}

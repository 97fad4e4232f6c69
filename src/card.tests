import ./deck
import ./eye

// Cuts a face into its rows of matches.
fn rows_of(face: Html) -> List<Text> {
  copy face.xml().split_text("class=\"row\"").map(part => "{part}")[1..]
}

test "a front shows the false equation, its task and its grade, and no answer" {
  for puzzle in deck.deal(deck.Order { count: 30, seed: 1 }) {
    face = front(puzzle, 3, 7)
    expect rows_of(face).map(row => eye.read_row(row, puzzle.printed.size))
      == [some(puzzle.printed)]
    text = face.xml()
    expect text.contains(["Move one matchstick<", "Move two matchsticks<"][puzzle.moves - 1])
    expect text.count("★") == puzzle.effort().points()
    expect text.contains(">Card 3<") and text.contains(">Deck 7<")
  }
}

import ./deck
import ./eye
import ./model

// Cuts a face into its rows of matches.
fn rows_of(face: Html) -> List<Text> {
  copy face.xml().split_text("class=\"row\"").map(part => "{part}")[1..]
}

test "a front shows the false equation, its task and its grade, and no answer" {
  for puzzle in deck.deal(deck.Order { count: 30, seed: 1 }) {
    face = front(puzzle, 3, 7)
    expect rows_of(face).map(row => eye.read_row(row, puzzle.printed.size))
      == [some(puzzle.printed)]
    text = face.xml()
    expect text.contains(["Move one matchstick<", "Move two matchsticks<"][puzzle.moves - 1])
    expect text.count("★") == puzzle.effort().points()
    expect text.contains(">Card 3<") and text.contains(">Deck 7<")
  }
}

test "following a back's arrows turns the front into each answer" {
  for puzzle in deck.deal(deck.Order { count: 200, seed: 1 }) {
    columns = puzzle.printed.size
    face = back(puzzle, 1, 1)
    rows = rows_of(face)
    expect rows.size == max(2, puzzle.repairs.size)
    if puzzle.repairs is [only] { expect eye.read_row(rows[1], columns) == only.answer }
    for index, repair in puzzle.repairs {
      before = rows[index]
      expect eye.read_row(before, columns) == puzzle.printed
      expect eye.arrows(before).size == puzzle.moves

      var sticks = model.lay_out(puzzle.printed)
      for (start, tip) in eye.arrows(before) {
        source = eye.place_under(start, "match", before, columns)
        target = eye.place_under(tip, "gap", before, columns)
        sticks[source.column].retain(slot => slot != source.slot)
        sticks[target.column].push(target.slot)
      }

      expect model.read_back(sticks) == repair.answer
      expect face.xml().contains(spell(repair.answer))
    }
  }
}

import ./eye
import ./helpers { row }
import ./puzzle { Puzzle }

test "however many tables there are, each gets the puzzle once, in order, with no answer" {
  set_time_limit(120s)
  count = each(1..=99)
  puzzles = [Puzzle.check(row("9×5=18"), 1), Puzzle.check(row("6+4=4"), 1)]
  var table = 0
  for index, svg in sheets(Printout { puzzles, unit: :round, seed: 7 }, 1, count) {
    cards = eye.cut_into_cards(svg)
    expect 1 <= cards.size == min(4, count - 4 * index)
    for at, face in cards {
      table += 1
      expect eye.between(face, "translate(", ")") == ["5 0", "1485 0", "5 1050", "1485 1050"][at]
      expect eye.read_row(face, 5) == row("6+4=4")
      expect eye.writing(face).has("Round 2, table {table}")
    }

    for mark in ["\"#halo", "\"#gap", "class=\"shaft", "0 + 4", "8 − 4", "answer"] {
      expect not svg.contains(mark)
    }
  }

  expect table == count
}

import ./deck
import ./helpers { row }
import ./host

test "the key has every repair, and says which sticks move" {
  puzzles = [Puzzle.check(row("6+4=4"), 1), Puzzle.check(row("3+3=8"), 1)]
  expect write(Printout { puzzles, unit: :card, seed: 7 }) == """
    Move One Matchstick: the key to deck 7

    Card 1: 6 + 4 = 4  (move 1 of 18 matches; easy, 1 point)
      0 + 4 = 4   middle of the 6 → its upper right
      8 − 4 = 4   upright of the + → upper right of the 6

    Card 2: 3 + 3 = 8  (move 1 of 21 matches; easy, 1 point)
      5 + 3 = 8   upper right of the first 3 → its upper left
      3 + 5 = 8   upper right of the second 3 → its upper left

    """
}

test "the key gives both moves of a third and a fourth repair" {
  puzzles = [Puzzle.check(row("5+7−1=4"), 2), Puzzle.check(row("9×5−2=9"), 2)]
  expect write(Printout { puzzles, unit: :card, seed: 0 }) == """
    Move One Matchstick: the key to deck 0

    Card 1: 5 + 7 − 1 = 4  (move 2 of 19 matches; medium, 3 points)
      4 + 7 − 7 = 4   top of the 5 → its upper right; bottom of the 5 → top of the 1
      5 + 1 − 1 = 5   upper right of the 4 → its top; top of the 7 → bottom of the 4
      5 − 7 / 7 = 4   bar of the − → its rising diagonal; upright of the + → top of the 1

    Card 2: 9 × 5 − 2 = 9  (move 2 of 27 matches; medium, 3 points)
      2 × 5 − 2 = 8   upper left of the first 9 → its lower left; lower right of the first 9 → lower left of the second 9
      3 × 5 − 6 = 9   upper right of the 2 → its upper left; upper left of the first 9 → lower right of the 2
      3 × 6 / 2 = 9   bar of the − → its rising diagonal; upper left of the first 9 → lower left of the 5
      9 / 9 + 2 = 3   falling diagonal of the × → upper right of the 5; upper left of the second 9 → upright of the −

    """
}

test "each of the longest dealt row's six digits has its own name" {
  expect [0, 1, 3, 4, 6, 7].map(column => name_symbol(row("11+11=11"), column)).join(", ")
    == "the first 1, the second 1, the third 1, the fourth 1, the fifth 1, the sixth 1"
}

test "a host's own equation can have more of one digit" {
  expect [7, 8, 9].map(column => name_symbol(row("1=11111111"), column)).join(", ")
    == "the seventh 1, the eighth 1, the ninth 1"
  puzzles = [Puzzle.with_fewest_moves(row("6×666666=6"))]
  expect write(Printout { puzzles, unit: :card, seed: 1 }).lines().last()
    == "  0 × 666666 = 0   middle of the first 6 → its upper right; middle of the eighth 6 → its upper right"
}

test "a host who follows a large key's words makes every answer of every card" {
  puzzles = deck.deal(deck.Order { count: 500, seed: 2 })
  entries = host.read_key(write(Printout { puzzles, unit: :card, seed: 2 }))
  expect entries.size == puzzles.size
  for index, found in entries {
    host.check_entry(found, index + 1)
    expect found.printed == puzzles[index].printed
    expect found.answers.map(answer => (answer.row, answer.moves))
      == puzzles[index].repairs.map(repair => (repair.answer, repair.moves))
  }

  // The deck has cards with one to four repairs, of one move and of two.
  expect Set.of(puzzles.map(puzzle => (puzzle.moves, puzzle.repairs.size))).size == 8
}

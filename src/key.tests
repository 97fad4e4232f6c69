import ./helpers { row }

test "the key has every repair, and says which sticks move" {
  puzzles = [Puzzle.check(row("6+4=4"), 1), Puzzle.check(row("3+3=8"), 1)]
  expect write(puzzles, 7) == """
    Move One Matchstick: the key to deck 7

    Card 1: 6 + 4 = 4  (move 1 of 18 matches; easy, 1 point)
      0 + 4 = 4   middle of the 6 → its upper right
      8 − 4 = 4   upright of the + → upper right of the 6

    Card 2: 3 + 3 = 8  (move 1 of 21 matches; easy, 1 point)
      5 + 3 = 8   upper right of the first 3 → its upper left
      3 + 5 = 8   upper right of the second 3 → its upper left

    """
}

import ./helpers

test "a deck has different puzzles of the kind that was ordered, easiest first" {
  moves = each(1..=2)
  grade = each(Grade.all)
  puzzles = deal(Order { count: 8, seed: 1, moves, grade })
  expect Set.of(puzzles.map(puzzle => puzzle.printed)).size == 8 and puzzles.size == 8
  expect puzzles.all(puzzle => puzzle.moves == moves and puzzle.effort().grade() == grade)
  expect puzzles.map(puzzle => puzzle.effort().points()).is_sorted()
}

test "a large mixed deck has every symbol, grade and number of moves, and no repeats" {
  puzzles = deal(Order { count: 300, seed: 2 })
  expect Set.of(puzzles.map(puzzle => puzzle.printed)).size == 300
  expect Set.of(puzzles.flat_map(puzzle => puzzle.printed)).size == 15
  expect Set.of(puzzles.map(puzzle => (puzzle.moves, puzzle.effort().grade()))).size == 6
  expect puzzles.map(puzzle => puzzle.repairs.size).max() == 4
}

fn fronts(seed: u64) -> List<Row> { deal(Order { count: 5, seed }).map(puzzle => puzzle.printed) }

test "the seed decides the deck" { expect fronts(7) == fronts(7) and fronts(7) != fronts(8) }

test "a player who tries every move finds just the listed repairs, and none sooner" {
  set_time_limit(120s)
  for puzzle in deal(Order { count: 6, seed: 3, moves: each(1..=2) }) {
    for moves in 0..=puzzle.moves {
      found = helpers.true_or_arguable_after(puzzle.printed, moves)
      expect found.size == if moves == puzzle.moves { puzzle.repairs.size } else { 0 }
      expect found.all(row => puzzle.repairs.any(repair => repair.answer == row))
    }
  }
}

test "a deck shares no front and no answer with the puzzles that it avoids" {
  // With the same seed, the first puzzles that come up are the very ones to avoid.
  order = Order { count: 100, seed: 4, moves: 1 }
  avoided = deal(order)
  fresh = deal(Order { ..order, avoided })
  expect fresh.size == 100
  expect not Set.of(helpers.fronts_and_answers(avoided))
    .has_any(Set.of(helpers.fronts_and_answers(fresh)))
}

test "a deck of plus and minus has no other operator, and is still what was ordered" {
  (moves, grade) = (each(1..=2), each(Grade.all))
  puzzles = deal(Order { count: 50, seed: 1, moves, grade, plus_minus: true })
  expect helpers.signs_in(helpers.fronts_and_answers(puzzles)) == "+−="
  expect Set.of(puzzles.map(puzzle => puzzle.printed)).size == 50 and puzzles.size == 50
  expect puzzles.all(puzzle => puzzle.moves == moves and puzzle.effort().grade() == grade)
}

test "a deck of plus and minus passes over a puzzle that × or / can repair" {
  order = Order { count: 1, seed: 1, plus_minus: true }
  expect order.accepts(Puzzle.check(helpers.row("6+4=4"), 1))

  // The first can become 5 − 7 / 7 = 4, and the second only has × on its front.
  for text in ["5+7−1=4", "7×7=14"] {
    puzzle = Puzzle.with_fewest_moves(helpers.row(text))
    expect not order.accepts(puzzle) and Order { ..order, plus_minus: false }.accepts(puzzle)
  }
}

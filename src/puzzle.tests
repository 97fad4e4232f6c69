import ./helpers { row }

fn answers(printed: Str, moves: MoveCount) -> List<Text> {
  Puzzle.check(row(printed), moves).repairs.map(repair => symbols.spell(repair.answer))
}

test "a well-known puzzle has its well-known repairs, with the easiest first" {
  expect answers("6+4=4", 1) == ["0 + 4 = 4", "8 − 4 = 4"]
  expect Puzzle.check(row("6+4=4"), 1).effort().points() == 1
}

test "unfit puzzles are discarded" {
  expect answers("2+2=4", 1) fails :not_false
  expect answers("7/2=3", 1) fails :not_false
  expect answers("6+4=4", 2) fails :fewer_moves
  expect answers("5−5=6", 1) fails :arguable_repair(_)  // 5 − 5 = 0, but also 5 = 5 = 5
  expect answers("1+1=8", 1) fails :no_repair
}

test "a row with no number of moves gets the fewest that fix it" {
  expect Puzzle.with_fewest_moves(row("6+4=4")) == Puzzle.check(row("6+4=4"), 1)
  expect Puzzle.with_fewest_moves(row("5−1+6=48")) == Puzzle.check(row("5−1+6=48"), 2)
  expect Puzzle.with_fewest_moves(row("2+2=4")) fails :not_false
  expect Puzzle.with_fewest_moves(row("11+1=88")) fails :no_repair
}

test "an arguable repair is shown" {
  _ = Puzzle.with_fewest_moves(row("5−5=6")) catch :arguable_repair(shown) {
    expect shown == row("5=5=5")
    return
  }

  panic("the row was accepted")
}

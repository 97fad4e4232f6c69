// A false equation together with all its repairs. Everything that's printed comes from a Puzzle,
// and only `Puzzle.check` can make one.
import ./arithmetic { judge }
import ./repair { Effort, Repair }
import ./search { is_moves_away, rearrangements }
import ./symbols { Row, Symbol, has_times_or_divide, is_plus_minus }
import ./truth { is_false, is_true }

pub type MoveCount = Int where 1 <= it <= 2

pub type Puzzle {
  pub readonly printed: Row,
  pub readonly moves: MoveCount,
  pub readonly repairs: List<Repair>,
}
  // The printed equation is false, and has an answer.
  claim is_false(@printed) and @repairs.size >= 1
  // Every answer is true, and is made from the same sticks in the stated number of moves.
  claim every repair in @repairs {
    is_true(repair.answer) and is_moves_away(@printed, repair.answer, @moves)
  }
  // Each repair lists that many moves, which make its answer and are all that it's graded for.
  claim every repair in @repairs {
    repair.moves.size == @moves
      and repair.leads_from(@printed)
      and repair.is_fairly_graded(@printed)
  }
  // No answer is listed twice, and the easiest come first.
  claim @repairs.all_distinct(repair => repair.answer)
  claim every later, repair in @repairs {
    every earlier in 0..later { @repairs[earlier].effort.points() <= repair.effort.points() }
  }
  // Fewer moves never give anything that's true, or even arguably true.
  claim every row: Row {
    every fewer in 0..@moves {
      if is_moves_away(@printed, row, fewer) { not could_be_allowed(row) }
    }
  }
  // Whatever true or arguably true equation a player makes, it's one of the answers.
  claim every row: Row {
    if is_moves_away(@printed, row, @moves) and could_be_allowed(row) {
      any repair in @repairs { repair.answer == row }
    }
  }

pub type Rejection = not_false | fewer_moves | arguable_repair(Row) | no_repair

// Whether a host might accept this row from a player.
spec fn could_be_allowed(row: Row) -> Bool { is_true(row) or judge(row) == :arguable }

fn balances(row: [Symbol]) -> Bool { judge(row) is :right | :arguable }

// Tries every legal way to move this many sticks, or fewer.
pub fn Puzzle.check(printed: [Symbol], moves: MoveCount) -> Puzzle {
  claim if succeeds { result.printed == printed and result.moves == moves }

  // A row is only discarded for a reason that's true of it.
  claim if fails Rejection.not_false { not is_false(printed) }
  claim if fails Rejection.fewer_moves {
    any row: Row {
      any fewer in 0..moves { is_moves_away(printed, row, fewer) and could_be_allowed(row) }
    }
  }

  claim if fails Rejection.fewer_moves { is_false(printed) }
  claim if fails Rejection.no_repair { is_out_of_reach(printed, moves) }
  claim if fails Rejection.arguable_repair(row) {
    is_moves_away(printed, row, moves)
      and judge(row) == :arguable
      and is_out_of_reach(printed, moves - 1)
  }

  if judge(printed) != :wrong { fail Rejection.not_false }
  for fewer in 0..moves {
    if rearrangements(printed, fewer).any(row => balances(row)) { fail Rejection.fewer_moves }
  }

  answers = rearrangements(printed, moves).filter(row => balances(row))
  if answers.is_empty() { fail Rejection.no_repair }
  if answers.first_where(answer => judge(answer) == :arguable) is some(row) {
    fail Rejection.arguable_repair(row)
  }

  repairs = answers.map(answer => Repair(printed, answer))
  prove answers.all_distinct(row => row)
  prove repairs.all_distinct(repair => repair.answer)
  Puzzle { printed, moves, repairs: repairs.sorted_by(repair => repair.effort.points()) }
}

// Checks a row that comes with no number of moves. It fails with `no_repair` if two can't fix it.
pub fn Puzzle.with_fewest_moves(printed: [Symbol]) -> Puzzle {
  claim if succeeds { result.printed == printed }

  // A row is only refused for a reason that's true of it.
  claim never fails Rejection.fewer_moves
  claim if fails Rejection.not_false { not is_false(printed) }
  claim if fails Rejection.no_repair { is_out_of_reach(printed, 2) }
  claim if fails Rejection.arguable_repair(row) {
    judge(row) == :arguable and any moves in 1..=2 {
      is_moves_away(printed, row, moves) and is_out_of_reach(printed, moves - 1)
    }
  }

  prove every row: Row {
    if is_moves_away(printed, row, 0) { row == printed }
  } by {
    search.no_move_changes_nothing(printed, row)
  }

  Puzzle.check(printed, 1) catch :no_repair { Puzzle.check(printed, 2) }
}

// Whether this many moves, or fewer, never make anything that a host might accept.
spec fn is_out_of_reach(printed: [Symbol], most: Int) -> Bool {
  every row: Row {
    every moves in 0..=most {
      if is_moves_away(printed, row, moves) { not could_be_allowed(row) }
    }
  }
}

// A puzzle is only as hard as its easiest repair.
pub fn Puzzle.effort(self) -> Effort {
  claim any repair in @repairs { repair.effort == result }
  claim every repair in @repairs { result.points() <= repair.effort.points() }

  @repairs[0].effort
}

// Whether its front and all its answers have only digits, +, − and =.
pub spec fn Puzzle.keeps_to_plus_minus(self) -> Bool {
  is_plus_minus(@printed) and every repair in @repairs { is_plus_minus(repair.answer) }
}

// Finds an equation that has × or /, on either side of the card.
pub fn Puzzle.row_with_times_or_divide(self) -> Row? {
  claim (result is none) == @keeps_to_plus_minus()

  if has_times_or_divide(@printed) { return @printed }
  found = try @repairs.first_where(repair => has_times_or_divide(repair.answer))
  found.answer
}

// Whether two puzzles share neither a front nor an answer.
pub spec fn are_independent(a: Puzzle, b: Puzzle) -> Bool {
  a.printed != b.printed and every ours in a.repairs {
    every theirs in b.repairs { ours.answer != theirs.answer }
  }
}

pub fn Puzzle.gives_away(self, other: Puzzle) -> Bool {
  claim result == not are_independent(self, other)

  @printed == other.printed or @shared_answer(other) is not none
}

pub fn Puzzle.shared_answer(self, other: Puzzle) -> Row? {
  common =
    try @repairs.first_where(ours => other.repairs.any(theirs => theirs.answer == ours.answer))
  common.answer
}

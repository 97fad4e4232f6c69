// Makes a deck of puzzles by spoiling true equations.
import random { Rng }
import ./puzzle { MoveCount, Puzzle, are_independent }
import ./repair { Grade }
import ./search
import ./sums
import ./symbols { Row, Symbol }

// A puzzle with more repairs than this is too loose to be fun, and its back couldn't show them all.
pub const most_repairs = 4

// What the host asked for. With no `moves` or no `grade`, any will do.
pub data Order {
  count: Int,
  seed: u64,
  moves: MoveCount? = none,
  grade: Grade? = none,
  plus_minus: Bool = false,    // No front and no answer has × or /.
  avoided: List<Puzzle> = [],  // Nothing that's dealt shares a front or an answer with these.
}

// Every true equation was tried, and they gave only this many puzzles.
pub data RanOut { made: Size }

fn Order.accepts(self, puzzle: Puzzle) -> Bool {
  (@moves is none or @moves == puzzle.moves)
    and (@grade is none or @grade == puzzle.effort().grade())
    and puzzle.repairs.size <= most_repairs
    and (not @plus_minus or puzzle.row_with_times_or_divide() is none)
    and not @avoided.any(other => other.gives_away(puzzle))
}

// This repeats `accepts` and its limit on purpose, so that a slip in either is noticed.
spec fn suits(puzzle: Puzzle, order: Order) -> Bool {
  (if order.moves is some(moves) { puzzle.moves == moves } else { true })
    and (if order.grade is some(grade) { puzzle.repairs[0].effort.grade() == grade } else { true })
    and puzzle.repairs.size <= 4
    and (if order.plus_minus { puzzle.keeps_to_plus_minus() } else { true })
    and every other in order.avoided { are_independent(other, puzzle) }
}

// Returns different puzzles, with the easiest first.
pub fn deal(order: Order) -> List<Puzzle> {
  claim if succeeds { result.size == max(order.count, 0) }
  claim if succeeds {
    every puzzle in result { suits(puzzle, order) }
  }

  claim if succeeds { result.all_distinct(puzzle => puzzle.printed) }
  claim if succeeds {
    every at in 1..result.size {
      result[at - 1].effort().points() <= result[at].effort().points()
    }
  }

  var rng = random.new(order.seed), families = sums.families(order.plus_minus)
  var puzzles = List<Puzzle>(), tried = Set<(Row, MoveCount)>()
  while puzzles.size < order.count {
    invariant puzzles.size <= max(order.count, 0) and puzzles.all_distinct(puzzle => puzzle.printed)
    invariant every puzzle in puzzles {
      suits(puzzle, order) and tried.has((puzzle.printed, puzzle.moves))
    }

    sum = draw(edit families, edit rng) else fail RanOut { made: puzzles.size }
    if spoil(sum, order, edit tried, edit rng) is some(puzzle) {
      prove every other in puzzles { other.printed != puzzle.printed } by {
        front_decides_moves(other, puzzle)
      }

      puzzles.push(puzzle)
    }
  }

  puzzles.sort_by(puzzle => puzzle.effort().points())
  puzzles
}

// Removes a random equation from a random family.
fn draw(edit families: List<List<Row>>, edit rng: Rng) -> Row? {
  families.retain(family => not family.is_empty())
  if families.is_empty() { return none }
  edit family = families[rng.below(families.size)]
  family.swap_remove(rng.below(family.size))
}

// Shifts the sticks of a true equation at random, until that makes a new puzzle that suits the
// order. A row can't be a puzzle for both one move and two, so `tried` also prevents repeats.
fn spoil(sum: [Symbol], order: Order, edit tried: Set<(Row, MoveCount)>, edit rng: Rng) -> Puzzle? {
  claim if result is some(puzzle) {
    suits(puzzle, order)
      and tried.has((puzzle.printed, puzzle.moves))
      and not (old tried).has((puzzle.printed, puzzle.moves))
  }

  claim tried.has_all(old tried)

  moves: MoveCount = order.moves else rng.between(1, 2)
  var spoiled = search.rearrangements(sum, moves)
  rng.shuffle(edit spoiled)
  for printed in spoiled {
    if tried.has((printed, moves)) { continue }
    tried.add((printed, moves))
    puzzle = Puzzle.check(printed, moves) catch _ { continue }
    if order.accepts(puzzle) { return puzzle }
  }

  none
}

// If the counts differed, the one puzzle's answer would fix the other in fewer moves.
proof fn front_decides_moves(a: Puzzle, b: Puzzle) {
  claim if a.printed == b.printed { a.moves == b.moves }

  prove search.is_moves_away(a.printed, a.repairs[0].answer, a.moves)
  prove search.is_moves_away(b.printed, b.repairs[0].answer, b.moves)
}

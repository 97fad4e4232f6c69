// Makes a deck of puzzles by spoiling true equations.
import random { Rng }
import ./puzzle { MoveCount, Puzzle }
import ./repair { Grade }
import ./search
import ./sums
import ./symbols { Row, Symbol }

// A puzzle with more repairs than this is too loose to be fun, and its back couldn't show them all.
pub const most_repairs = 4

// What the host asked for. With no `moves` or no `grade`, any will do.
pub data Order { count: Int, seed: u64, moves: MoveCount? = none, grade: Grade? = none }

// Every true equation was tried, and they gave only this many puzzles.
pub data RanOut { made: Size }

fn Order.accepts(self, puzzle: Puzzle) -> Bool {
  (@moves is none or @moves == puzzle.moves)
    and (@grade is none or @grade == puzzle.effort().grade())
    and puzzle.repairs.size <= most_repairs
}

// Returns different puzzles, with the easiest first.
pub fn deal(order: Order) -> List<Puzzle> {
  var rng = random.new(order.seed), families = sums.families()
  var puzzles = List<Puzzle>(), tried = Set<(Row, MoveCount)>()
  while puzzles.size < order.count {
    sum = draw(edit families, edit rng) else fail RanOut { made: puzzles.size }
    if spoil(sum, order, edit tried, edit rng) is some(puzzle) { puzzles.push(puzzle) }
  }

  puzzles.sort_by(puzzle => puzzle.effort().points())
  puzzles
}

// Removes a random equation from a random family.
fn draw(edit families: List<List<Row>>, edit rng: Rng) -> Row? {
  families.retain(family => not family.is_empty())
  if families.is_empty() { return none }
  edit family = families[rng.below(families.size)]
  family.swap_remove(rng.below(family.size))
}

// Shifts the sticks of a true equation at random, until that makes a new puzzle that suits the
// order. A row can't be a puzzle for both one move and two, so `tried` also prevents repeats.
fn spoil(sum: [Symbol], order: Order, edit tried: Set<(Row, MoveCount)>, edit rng: Rng) -> Puzzle? {
  moves: MoveCount = order.moves else rng.between(1, 2)
  var spoiled = search.rearrangements(sum, moves)
  rng.shuffle(edit spoiled)
  for printed in spoiled {
    if tried.has((printed, moves)) { continue }
    tried.add((printed, moves))
    puzzle = Puzzle.check(printed, moves) catch _ { continue }
    if order.accepts(puzzle) { return puzzle }
  }

  none
}

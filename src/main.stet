// The matchsticks command.
import cli
import io
import ./deck
import ./folder
import ./key
import ./puzzle { MoveCount }
import ./repair { Grade }

// A seed that the program picks is short enough to copy from a card.
const fresh_seeds = 1_000_000

type Count = Int where it >= 1

// Makes false matchstick equations that one or two moves put right, and prints their key.
data Options {
  count: Count = 12,  // how many puzzles to make
  moves: MoveCount?,  // only puzzles with this many moves
  grade: Grade?,      // only puzzles of this grade
  seed: u64?,         // the deck's number, which with the same options makes it again
  out: cli.File?,     // save SVG cards and the key in this new or empty folder
}

Options is cli.Cli {
  count as "-n --count",
  moves as "-m --moves",
  grade as "-g --grade",
  seed as "-s --seed",
  out as "-o --out FOLDER"
}

fn main() -> u8 {
  options = cli.read<Options>("matchsticks") catch e { return cli.report(e) }
  seed = options.seed else u64(Random.below(fresh_seeds))
  order = deck.Order { count: options.count, seed, moves: options.moves, grade: options.grade }
  puzzles = deck.deal(order) catch e {
    return io.report(1, "matchsticks: the equations ran out after {e.made} puzzles of that kind")
  }

  if options.out is some(out) {
    folder.save_deck(out.path(), puzzles, seed) catch e { return io.report(3, "matchsticks: {e}") }
  }

  io.with_stdout(add => add(key.write(puzzles, seed))) catch e {
    return io.report(3, "matchsticks: {e}")
  }

  0
}

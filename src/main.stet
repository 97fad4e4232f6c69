// The matchsticks command.
import cli
import io
import system
import ./deck
import ./folder
import ./key
import ./night
import ./plan { Plan }
import ./printout { Printout, Unit }
import ./puzzle { MoveCount, Puzzle }
import ./refusal { Refusal }
import ./repair { Grade }
import ./tables { TableCount }

// A seed that the program picks is short enough to copy from a card.
const fresh_seeds = 1_000_000

const default_count = 12

// Nothing that's already in the folder is changed or removed: a file is only saved under a free
// name, and only once the folder has been found empty.
claim never uses files except [files.read, io.make_folders, io.lock, io.save_new]
claim before io.save_new(_, _, _) { last io.list_names returned names and names.is_empty() }

type Count = Int where it >= 1

// Makes false matchstick equations that one or two moves put right, and prints their key.
data Options {
  count: Count?,        // how many puzzles to make, or else 12
  moves: MoveCount?,    // only puzzles with this many moves
  grade: Grade?,        // only puzzles of this grade
  plus_minus: Bool,     // only + and −, with no × or / in any puzzle or answer
  plan: cli.File?,      // make a quiz night, with a line for each round: easy, hard 2 or 6+4=4
  tables: TableCount?,  // also save sheets with each round's front for this many tables
  seed: u64?,           // the deck's number, which with the same options makes it again
  out: cli.File?,       // save SVG cards and the key in this new or empty folder
}
  where plan is none or (count is none and moves is none and grade is none),
    "--plan can't be used with --count, --moves or --grade",
    tables is none or (plan is not none and out is not none), "--tables needs --plan and --out"

Options is cli.Cli {
  count as "-n --count",
  moves as "-m --moves",
  grade as "-g --grade",
  plus_minus as "--plus-minus",
  plan as "--plan FILE",
  tables as "--tables",
  seed as "-s --seed",
  out as "-o --out FOLDER"
}

fn make_puzzles(options: Options, seed: u64) -> List<Puzzle> {
  claim if succeeds and options.plus_minus {
    every puzzle in result { puzzle.keeps_to_plus_minus() }
  }

  if options.plan is some(file) {
    return night.deal(Plan.parse(io.read_text(file.path()), options.plus_minus), seed)
  }

  count = options.count else default_count
  deck.deal(deck.Order {
    count,
    seed,
    moves: options.moves,
    grade: options.grade,
    plus_minus: options.plus_minus,
  })
}

fn main() -> u8 {
  options = cli.read<Options>("matchsticks") catch e { return cli.report(e) }
  seed = options.seed else u64(Random.below(fresh_seeds))
  puzzles = make_puzzles(options, seed) catch e {
    return match e {
      io.Error(error) => io.report(2, "matchsticks: the plan can't be read: {error}")
      Refusal(refusal) => io.report(2, "matchsticks: {system.unquoted_line(refusal.message())}")
      deck.RanOut { made } =>
        io.report(1, "matchsticks: the equations ran out after {made} puzzles of that kind")
    }
  }

  unit: Unit = if options.plan is none { :card } else { :round }
  printout = Printout { puzzles, unit, seed }
  if options.out is some(out) {
    folder.save_deck(out.path(), printout, options.tables) catch e {
      return io.report(3, "matchsticks: {e}")
    }
  }

  io.with_stdout(add => add(key.write(printout))) catch e {
    return io.report(3, "matchsticks: {e}")
  }

  0
}

// Turns a plan into a puzzle for each round.
import random
import ./deck { Order, RanOut }
import ./plan { Plan, Round }
import ./puzzle { Puzzle, are_independent }

spec fn is_as_asked(puzzle: Puzzle, round: Round) -> Bool {
  match round {
    :own(written) => puzzle == written
    :dealt(grade, moves) =>
      puzzle.repairs[0].effort.grade() == grade and (moves is none or moves == puzzle.moves)
  }
}

// Returns the puzzles in playing order.
pub fn deal(plan: Plan, seed: u64) -> List<Puzzle> {
  claim if succeeds {
    result.size == plan.rounds.size and every at, puzzle in result {
      is_as_asked(puzzle, plan.rounds[at]) and puzzle.repairs.size <= 4
    }
  }

  claim if succeeds and plan.plus_minus {
    every puzzle in result { puzzle.keeps_to_plus_minus() }
  }

  // No round gives another away.
  claim if succeeds {
    every later in 0..result.size {
      every earlier in 0..later { are_independent(result[earlier], result[later]) }
    }
  }

  // A dealt round has to avoid the host's later equations too.
  var taken = plan.rounds.filter_map(round => if round is :own(puzzle) { puzzle } else { none })
  var puzzles = List<Puzzle>()
  for at, round in plan.rounds {
    invariant puzzles.size == at

    // What's taken is every round so far, and all of the host's equations.
    invariant every done in 0..at { taken.has(puzzles[done]) }
    invariant every each_round in plan.rounds {
      if each_round is :own(own) { taken.has(own) }
    }

    // So no round so far clashes with an equation that's still to come.
    invariant every later in at..plan.rounds.size {
      every earlier in 0..at {
        if plan.rounds[later] is :own(own) { are_independent(puzzles[earlier], own) }
      }
    }

    match round {
      :own(puzzle) => puzzles.push(puzzle)
      :dealt(grade, moves) => {
        // Each round is a deck of one, so what it passes over is still there for the next.
        var rng = random.stream(seed, at)
        order = Order {
          count: 1,
          seed: rng.next(),
          moves,
          grade,
          plus_minus: plan.plus_minus,
          avoided: copy taken,
        }

        dealt = deck.deal(order) catch _ {
          fail RanOut { made: plan.rounds[..at].count(earlier => earlier == round) }
        }

        taken.push(copy dealt[0])
        puzzles.push(copy dealt[0])
      }
    }
  }

  puzzles
}

// A host's plan for a quiz night, which has a line for each round.
import ./puzzle { MoveCount, Puzzle, are_independent }
import ./refusal { Fault, Refusal }
import ./repair { Grade }
import ./typed { Request }
import ./vetting

pub const most_rounds = 50

// A puzzle for the program to deal, or one that the host wrote. With no `moves`, any will do.
pub type Round = dealt(grade: Grade, moves: MoveCount?) | own(Puzzle)

// With `plus_minus`, no round may have × or /, on its front or in an answer.
pub type Plan { pub readonly rounds: List<Round>, pub readonly plus_minus: Bool }
  claim 1 <= @rounds.size <= 50
  claim every round in @rounds { fits_a_card(round) }
  claim every round in @rounds {
    if @plus_minus and round is :own(puzzle) { puzzle.keeps_to_plus_minus() }
  }
  claim every later in 0..@rounds.size {
    every earlier in 0..later { can_share_a_night(@rounds[earlier], @rounds[later]) }
  }

// The claims repeat the limits on purpose, so that a slip in a constant is noticed.
spec fn fits_a_card(round: Round) -> Bool {
  if round is :own(puzzle) { puzzle.printed.size <= 10 and puzzle.repairs.size <= 4 } else { true }
}

spec fn can_share_a_night(a: Round, b: Round) -> Bool {
  if a is :own(first) and b is :own(second) { are_independent(first, second) } else { true }
}

// A round, and the number of the line that it's on.
data Entry { line: Int, round: Round }

// Stops at the first fault. Each line is read, vetted, counted and then compared with those above
// it, which gives the order that's listed in `Fault`.
pub fn Plan.parse(text: Str, plus_minus: Bool) -> Plan {
  claim if succeeds { result.plus_minus == plus_minus }

  var entries = List<Entry>()
  typed.for_each_line(text, (line, written) => {
    // The lines so far keep to the limits that are claimed of a Plan.
    invariant entries.size <= most_rounds
    invariant every entry in entries { fits_a_card(entry.round) }

    // They keep to the other two claims as well: on plus and minus, and on clashes.
    invariant every entry in entries {
      if plus_minus and entry.round is :own(puzzle) { puzzle.keeps_to_plus_minus() }
    }

    invariant every later in 0..entries.size {
      every earlier in 0..later {
        can_share_a_night(entries[earlier].round, entries[later].round)
      }
    }

    round = vet(typed.read_line(written), plus_minus) catch fault {
      fail Refusal.bad_line(line, fault)
    }

    if entries.size == most_rounds { fail Refusal.too_many_rounds }
    for earlier in entries {
      if clash(earlier, round) is some(fault) { fail Refusal.bad_line(line, fault) }
    }

    entries.push(Entry { line, round })
  })

  if entries.is_empty() { fail Refusal.no_rounds }
  Plan { rounds: entries.map(entry => entry.round), plus_minus }
}

fn vet(request: Request, plus_minus: Bool) -> Round {
  match request {
    :dealt(grade, moves) => :dealt(grade, moves)
    :equation(printed) => :own(vetting.check_equation(printed, plus_minus))
  }
}

// Says why a round can't follow an earlier one.
fn clash(earlier: Entry, later: Round) -> Fault? {
  claim (result is none) == can_share_a_night(earlier.round, later)

  (:own(first), :own(second)) = (earlier.round, later) else return none
  if first.printed == second.printed { return :same_front(earlier.line) }
  :same_answer(earlier.line, try first.shared_answer(second))
}

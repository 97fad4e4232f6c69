// A host's plan for a quiz night, which has a line for each round.
import ./puzzle { MoveCount, Puzzle, are_independent }
import ./refusal { Fault, Refusal }
import ./repair { Grade }
import ./typed
import ./vetting

pub const most_rounds = 50

// A puzzle for the program to deal, or one that the host wrote. With no `moves`, any will do.
pub type Round = dealt(grade: Grade, moves: MoveCount?) | own(Puzzle)

// With `plus_minus`, no round may have × or /, on its front or in an answer.
pub type Plan { pub readonly rounds: List<Round>, pub readonly plus_minus: Bool }
  claim 1 <= @rounds.size <= 50
  claim every round in @rounds { fits_a_card(round) }
  claim every round in @rounds {
    if @plus_minus and round is :own(puzzle) { puzzle.keeps_to_plus_minus() }
  }
  claim every later in 0..@rounds.size {
    every earlier in 0..later { can_share_a_night(@rounds[earlier], @rounds[later]) }
  }

// The claims repeat the limits on purpose, so that a slip in a constant is noticed.
spec fn fits_a_card(round: Round) -> Bool {
  if round is :own(puzzle) { puzzle.printed.size <= 10 and puzzle.repairs.size <= 4 } else { true }
}

spec fn can_share_a_night(a: Round, b: Round) -> Bool {
  if a is :own(first) and b is :own(second) { are_independent(first, second) } else { true }
}

pub fn Plan.parse(text: Str, plus_minus: Bool) -> Plan {
  claim if succeeds { result.plus_minus == plus_minus }

  var rounds = List<Round>(), line_numbers = List<Int>()
  typed.for_each_line(text, (number, line) => {
    round = make_round(line, plus_minus) catch fault { fail Refusal.bad_line(number, fault) }
    if rounds.size == most_rounds { fail Refusal.too_many_rounds }
    for at, earlier in rounds {
      if clash(earlier, line_numbers[at], round) is some(fault) {
        fail Refusal.bad_line(number, fault)
      }
    }

    rounds.push(round)
    line_numbers.push(number)
  })

  if rounds.is_empty() { fail Refusal.no_rounds }
  Plan { rounds, plus_minus }
}

fn make_round(line: Str, plus_minus: Bool) -> Round {
  match typed.read_line(line) {
    :dealt(grade, moves) => :dealt(grade, moves)
    :equation(printed) => :own(vetting.check_equation(printed, plus_minus))
  }
}

// Says why a round can't follow the earlier one that's on this line.
fn clash(earlier: Round, line: Int, later: Round) -> Fault? {
  claim (result is none) == can_share_a_night(earlier, later)

  (:own(first), :own(second)) = (earlier, later) else return none
  if first.printed == second.printed { return :same_front(line) }
  :same_answer(line, try first.shared_answer(second))
}

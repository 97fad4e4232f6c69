// Reads a host's plan for a quiz night, which has a line for each round.
import ./arithmetic { judge }
import ./deck { most_repairs }
import ./puzzle { MoveCount, Puzzle, are_independent }
import ./refusal { Fault, Refusal }
import ./repair { Grade }
import ./search { is_moves_away }
import ./symbols { Row, Symbol, has_times_or_divide, is_plus_minus }
import ./truth { is_true }
import ./typed

pub const most_rounds = 50
pub const most_symbols = 10

// A puzzle for the program to deal, or one that the host wrote. With no `moves`, any will do.
pub type Round = dealt(grade: Grade, moves: MoveCount?) | own(Puzzle)

// With `plus_minus`, no round may have × or /, on its front or in an answer.
pub type Plan { pub readonly rounds: List<Round>, pub readonly plus_minus: Bool }
  claim 1 <= @rounds.size <= 50
  claim every round in @rounds { fits_a_card(round) }
  claim every round in @rounds {
    if @plus_minus and round is :own(puzzle) { puzzle.keeps_to_plus_minus() }
  }
  claim every later in 0..@rounds.size {
    every earlier in 0..later { can_share_a_night(@rounds[earlier], @rounds[later]) }
  }

// The claims repeat the limits on purpose, so that a slip in a constant is noticed.
spec fn fits_a_card(round: Round) -> Bool {
  if round is :own(puzzle) { puzzle.printed.size <= 10 and puzzle.repairs.size <= 4 } else { true }
}

spec fn can_share_a_night(a: Round, b: Round) -> Bool {
  if a is :own(first) and b is :own(second) { are_independent(first, second) } else { true }
}

pub fn Plan.parse(text: Str, plus_minus: Bool) -> Plan {
  claim if succeeds { result.plus_minus == plus_minus }

  var rounds = List<Round>(), line_numbers = List<Int>()
  typed.for_each_line(text, (number, line) => {
    round = make_round(line, plus_minus) catch fault { fail Refusal.bad_line(number, fault) }
    if rounds.size == most_rounds { fail Refusal.too_many_rounds }
    for at, earlier in rounds {
      if clash(earlier, line_numbers[at], round) is some(fault) {
        fail Refusal.bad_line(number, fault)
      }
    }

    rounds.push(round)
    line_numbers.push(number)
  })

  if rounds.is_empty() { fail Refusal.no_rounds }
  Plan { rounds, plus_minus }
}

fn make_round(line: Str, plus_minus: Bool) -> Round {
  match typed.read_line(line) {
    :dealt(grade, moves) => :dealt(grade, moves)
    :equation(printed) => :own(check_equation(printed, plus_minus))
  }
}

// The length is checked early, since it's what keeps the arithmetic in range and the search short.
fn check_equation(printed: [Symbol], plus_minus: Bool) -> Puzzle {
  claim if succeeds { result.printed == printed }
  claim if succeeds and plus_minus { result.keeps_to_plus_minus() }

  // An equation is only ruled out on request, and for a reason that's true of it.
  claim (fails Fault.breaks_plus_minus) == (plus_minus and not is_plus_minus(printed))
  claim if fails Fault.repair_breaks_plus_minus(answer) {
    plus_minus
      and not is_plus_minus(answer)
      and is_true(answer)
      and any moves in 1..=2 { is_moves_away(printed, answer, moves) }
  }

  if plus_minus and has_times_or_divide(printed) { fail Fault.breaks_plus_minus }
  if printed.size > most_symbols { fail Fault.too_long }
  checked = Puzzle.with_fewest_moves(printed) catch rejection {
    fail match rejection {
      :not_false => if judge(printed) == :right { Fault.already_true } else { Fault.not_plain }
      :no_repair => Fault.no_repair
      :arguable_repair(row) => Fault.arguable(row)
      :fewer_moves => panic("the fewest moves were tried first")
    }
  }

  if checked.repairs.size > most_repairs { fail Fault.too_many_repairs(checked.repairs.size) }

  // The key has to list every repair, so one that it can't show rules out the whole puzzle.
  if plus_minus and checked.row_with_times_or_divide() is some(answer) {
    fail Fault.repair_breaks_plus_minus(answer)
  }

  checked
}

// Says why a round can't follow the earlier one that's on this line.
fn clash(earlier: Round, line: Int, later: Round) -> Fault? {
  claim (result is none) == can_share_a_night(earlier, later)

  (:own(first), :own(second)) = (earlier, later) else return none
  if first.printed == second.printed { return :same_front(line) }
  :same_answer(line, try first.shared_answer(second))
}

// Decides whether a host's own equation makes a fit puzzle.
import ./arithmetic { judge }
import ./deck { most_repairs }
import ./puzzle { Puzzle }
import ./refusal { Fault }
import ./search { is_moves_away }
import ./symbols { Symbol, has_times_or_divide, is_plus_minus }
import ./truth { is_true }

pub const most_symbols = 10

// The length is checked early, since it's what keeps the arithmetic in range and the search short.
pub fn check_equation(printed: [Symbol], plus_minus: Bool) -> Puzzle {
  claim if succeeds { result.printed == printed }
  claim if succeeds and plus_minus { result.keeps_to_plus_minus() }

  // An equation is only ruled out on request, and for a reason that's true of it.
  claim (fails Fault.breaks_plus_minus) == (plus_minus and not is_plus_minus(printed))
  claim if fails Fault.repair_breaks_plus_minus(answer) {
    plus_minus
      and not is_plus_minus(answer)
      and is_true(answer)
      and any moves in 1..=2 { is_moves_away(printed, answer, moves) }
  }

  if plus_minus and has_times_or_divide(printed) { fail Fault.breaks_plus_minus }
  if printed.size > most_symbols { fail Fault.too_long }
  checked = Puzzle.with_fewest_moves(printed) catch rejection {
    fail match rejection {
      :not_false => if judge(printed) == :right { Fault.already_true } else { Fault.not_plain }
      :no_repair => Fault.no_repair
      :arguable_repair(row) => Fault.arguable(row)
      :fewer_moves => panic("the fewest moves were tried first")
    }
  }

  if checked.repairs.size > most_repairs { fail Fault.too_many_repairs(checked.repairs.size) }

  // The key has to list every repair, so one that it can't show rules out the whole puzzle.
  if plus_minus and checked.row_with_times_or_divide() is some(answer) {
    fail Fault.repair_breaks_plus_minus(answer)
  }

  checked
}

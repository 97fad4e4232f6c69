import ./helpers { row }
import ./plan { fault_of }
import ./referee
import ./search

test "an equation has at most ten symbols" {
  expect fault_of("120  +  30  =  160") is none
  expect fault_of("120+130=260") == :too_long
  expect fault_of("{"9".repeat(5000)}=1") == :too_long
}

test "an unfit equation is refused for its own reason" {
  expect fault_of("2+2=4") == :already_true
  for line in ["5=5=5", "5=5=6", "05+3=9", "7/2=3", "2-5+7=5", "1/0=1", "6+4", "-1=7", "=", "7"] {
    expect fault_of(line) == :not_plain
  }

  expect fault_of("11+1=88") == :no_repair
  expect fault_of("5-5=6") == :arguable(row("5=5=5"))  // One move also makes 5 − 5 = 0.
  expect fault_of("968=8") == :arguable(row("008=8"))  // This takes two.
  expect fault_of("5+6=6") == :too_many_repairs(5)
  expect fault_of("39=50") is none  // This has four.
}

test "plus and minus rule out × and /, however they're typed and whatever else is wrong" {
  typed = ["27x2=81", "27*2=81", "27×2=81", "8/2=5", "81 = 27 x 2", "7x7=14"]
  for line in typed[..] + ["8÷2=3", "27X2=81", "2x2=4", "7/2=3", "120x130=260", "1/0=1", "x"] {
    expect fault_of(line, plus_minus: true) == :breaks_plus_minus
  }

  expect fault_of(each("8:2=3", "six", "SIX"), plus_minus: true) == :not_a_round
}

test "plus and minus rule out an equation that × or / can repair" {
  expect fault_of("5+7-1=4") is none
  expect fault_of("5+7-1=4", plus_minus: true) == :repair_breaks_plus_minus(row("5−7/7=4"))
}

fn is_for_older_players(made: [Symbol]) -> Bool {
  not made.all(symbol => "0123456789+−=".contains(symbol.glyph))
}

// Follows the list of refusals in order. There's a choice if several equations could be shown.
fn faults_allowed(printed: [Symbol], plus_minus: Bool) -> List<Fault?> {
  if plus_minus and is_for_older_players(printed) { return [:breaks_plus_minus] }
  if printed.size > 10 { return [:too_long] }
  if referee.verdict(printed) == :right { return [:already_true] }
  if referee.verdict(printed) != :wrong { return [:not_plain] }
  for moves in 1..=2 {
    rows = search.rearrangements(printed, moves)
    arguable = rows.filter(made => referee.verdict(made) == :arguable)
    if not arguable.is_empty() { return arguable.map(made => some(Fault.arguable(made))) }
    repairs = rows.filter(made => referee.verdict(made) == :right)
    if repairs.size > 4 { return [:too_many_repairs(repairs.size)] }
    unfit = repairs.filter(made => plus_minus and is_for_older_players(made))
    if not unfit.is_empty() {
      return unfit.map(made => some(Fault.repair_breaks_plus_minus(made)))
    }

    if repairs.size > 0 { return [none] }
  }

  [:no_repair]
}

type Number = Int where 0 <= it <= 999
type Sign = Int where 0 <= it <= 4

test "an equation is taken or refused as the referee would have it" (
  numbers: [Number; 3],
  signs: [Sign; 2],
) {
  (first, second) = (Symbol.all[10 + signs[0]].glyph, Symbol.all[10 + signs[1]].glyph)
  line = if each(true, false) {
    "{numbers[0]}{first}{numbers[1]}={numbers[2]}"
  } else {
    "{numbers[0] % 10}={numbers[1] % 10}{first}{numbers[2] % 10}{second}{numbers[0] / 100}"
  }

  for plus_minus in [false, true] {
    expect faults_allowed(row(line), plus_minus).has(fault_of(line, plus_minus))
  }
}

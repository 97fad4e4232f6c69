import ./helpers { row }
import ./referee
import ./search
import ./symbols { spell }

pub fn own(text: Str, moves: MoveCount) -> Round { :own(Puzzle.check(row(text), moves)) }

pub fn rounds_in(text: Str, plus_minus: Bool = false) -> List<Round> {
  Plan.parse(text, plus_minus).rounds
}

pub fn refusal_of(text: Str, plus_minus: Bool = false) -> Refusal? {
  _ = Plan.parse(text, plus_minus) catch refused { return refused }
  none
}

pub fn fault_of(line: Str, plus_minus: Bool = false) -> Fault? {
  :bad_line(1, found) = try refusal_of(line, plus_minus) else panic("the wrong line was named")
  found
}

test "each line is a round, in order" {
  expect rounds_in("hard 2\n5 - 1 + 6 = 48\neasy\n6+4=4\nmedium 1\neasy") == [
    :dealt(:hard, 2),
    own("5−1+6=48", 2),
    :dealt(:easy, none),
    own("6+4=4", 1),
    :dealt(:medium, 1),
    :dealt(:easy, none),
  ]
}

test "a plan has 1 to 50 rounds" {
  expect refusal_of(each("", "\n\n", "# Friday\n")) == :no_rounds
  expect rounds_in("# a round\n\neasy\n".repeat(50)).size == 50
  expect refusal_of("easy\n".repeat(51)) == :too_many_rounds
}

test "an equation has at most ten symbols" {
  expect fault_of("120  +  30  =  160") is none
  expect fault_of("120+130=260") == :too_long
  expect fault_of("{"9".repeat(5000)}=1") == :too_long
}

test "an unfit equation is refused for its own reason" {
  expect fault_of("2+2=4") == :already_true
  for line in ["5=5=5", "5=5=6", "05+3=9", "7/2=3", "2-5+7=5", "1/0=1", "6+4", "-1=7", "=", "7"] {
    expect fault_of(line) == :not_plain
  }

  expect fault_of("11+1=88") == :no_repair
  expect fault_of("5-5=6") == :arguable(row("5=5=5"))  // One move also makes 5 − 5 = 0.
  expect fault_of("968=8") == :arguable(row("008=8"))  // This takes two.
  expect fault_of("5+6=6") == :too_many_repairs(5)
  expect fault_of("39=50") is none  // This has four.
}

test "two equations can't share a front or an answer" {
  expect refusal_of("easy\n9*5=18\n6+4=4\n\n9 x 5 = 18") == :bad_line(5, :same_front(2))
  expect refusal_of("24+32=57\nmedium\n24+35=57") == :bad_line(3, :same_answer(1, row("24+33=57")))

  // Any answer counts, and not just the easiest, which for 5 = 2 is 2 = 2.
  expect refusal_of("#\n5=2\n9=4") == :bad_line(3, :same_answer(2, row("3=3")))
}

test "the first bad line is named, counting those that are skipped" {
  expect refusal_of("# Friday\neasy 1\n\n2+2=4\nhard 3\n") == :bad_line(4, :already_true)
  expect refusal_of("6+4=4\n6+4=4\nhard 3") == :bad_line(2, :same_front(1))
  expect refusal_of("easy\nhard 3\n{"easy\n".repeat(60)}") == :bad_line(2, :not_a_round)
}

test "plus and minus rule out × and /, however they're typed and whatever else is wrong" {
  typed = ["27x2=81", "27*2=81", "27×2=81", "8/2=5", "81 = 27 x 2", "7x7=14"]
  for line in typed[..] + ["8÷2=3", "27X2=81", "2x2=4", "7/2=3", "120x130=260", "1/0=1", "x"] {
    expect fault_of(line, plus_minus: true) == :breaks_plus_minus
  }

  expect fault_of(each("8:2=3", "six", "SIX"), plus_minus: true) == :not_a_round
}

test "plus and minus rule out an equation that × or / can repair" {
  expect fault_of("5+7-1=4") is none
  expect fault_of("5+7-1=4", plus_minus: true) == :repair_breaks_plus_minus(row("5−7/7=4"))
}

test "plus and minus leave other lines alone, and the first bad one is still named" {
  text = "# 6 x 7 / 2\nhard 2\n6+4=4\n5-1+6=48"
  expect rounds_in(text, plus_minus: true) == rounds_in(text)
  expect refusal_of("9*5=18\n2+2=4", plus_minus: true) == :bad_line(1, :breaks_plus_minus)
  expect refusal_of("2+2=4\n9*5=18", plus_minus: true) == :bad_line(1, :already_true)
  expect refusal_of("\n5+7-1=4\n9*5=18", plus_minus: true)
    is some(:bad_line(2, :repair_breaks_plus_minus(_)))
}

type Number = Int where 0 <= it <= 999
type Sign = Int where 0 <= it <= 4

test "an equation is taken or refused as the referee would have it" (
  numbers: [Number; 3],
  signs: [Sign; 2],
) {
  (first, second) = (Symbol.all[10 + signs[0]].glyph, Symbol.all[10 + signs[1]].glyph)
  line = if each(true, false) {
    "{numbers[0]}{first}{numbers[1]}={numbers[2]}"
  } else {
    "{numbers[0] % 10}={numbers[1] % 10}{first}{numbers[2] % 10}{second}{numbers[0] / 100}"
  }

  for plus_minus in [false, true] {
    expect faults_allowed(row(line), plus_minus).has(fault_of(line, plus_minus))
  }
}

// Follows the list of refusals in order. There's a choice if several equations could be shown.
fn faults_allowed(printed: [Symbol], plus_minus: Bool) -> List<Fault?> {
  if plus_minus and is_for_older_players(printed) { return [:breaks_plus_minus] }
  if printed.size > 10 { return [:too_long] }
  if referee.verdict(printed) == :right { return [:already_true] }
  if referee.verdict(printed) != :wrong { return [:not_plain] }
  for moves in 1..=2 {
    rows = search.rearrangements(printed, moves)
    arguable = rows.filter(made => referee.verdict(made) == :arguable)
    if not arguable.is_empty() { return arguable.map(made => some(Fault.arguable(made))) }
    repairs = rows.filter(made => referee.verdict(made) == :right)
    if repairs.size > 4 { return [:too_many_repairs(repairs.size)] }
    unfit = repairs.filter(made => plus_minus and is_for_older_players(made))
    if not unfit.is_empty() {
      return unfit.map(made => some(Fault.repair_breaks_plus_minus(made)))
    }

    if repairs.size > 0 { return [none] }
  }

  [:no_repair]
}

fn is_for_older_players(made: [Symbol]) -> Bool {
  not made.all(symbol => "0123456789+−=".contains(symbol.glyph))
}

test "any text is either a plan or refused" (text: Text) {
  for plus_minus in [false, true] { _ = refusal_of(text, plus_minus)?.message() }
}

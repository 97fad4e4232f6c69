import ./helpers { row }
import ./referee
import ./search
import ./symbols { spell }

fn own(text: Str, moves: MoveCount) -> Round { :own(Puzzle.check(row(text), moves)) }

fn rounds_in(text: Str, plus_minus: Bool = false) -> List<Round> {
  Plan.parse(text, plus_minus).rounds
}

fn refusal_of(text: Str, plus_minus: Bool = false) -> Refusal? {
  _ = Plan.parse(text, plus_minus) catch refused { return refused }
  none
}

fn fault_of(line: Str, plus_minus: Bool = false) -> Fault? {
  :bad_line(1, found) = try refusal_of(line, plus_minus) else panic("the wrong line was named")
  found
}

test "each line is a round, in order" {
  expect rounds_in("hard 2\n5 - 1 + 6 = 48\neasy\n6+4=4\nmedium 1\neasy") == [
    :dealt(:hard, 2),
    own("5−1+6=48", 2),
    :dealt(:easy, none),
    own("6+4=4", 1),
    :dealt(:medium, 1),
    :dealt(:easy, none),
  ]
}

test "blank lines, comments and what a Windows editor adds are skipped" {
  expect rounds_in("\u{feff}# Friday\r\n\r\n \t\r\n easy 1 \r\n  #2+2=4\r\n6+4=4\r\n")
    == [:dealt(:easy, 1), own("6+4=4", 1)]
}

expect rounds_in("6+4=4\r9*5=18") == [own("6+4=4", 1), own("9×5=18", 1)]

test "a sign can be typed in any of its ways, and spaces beside it don't count" {
  expect rounds_in(each("27x2=81", "27*2=81", "27×2=81", "27  x2 =  81")) == [own("27×2=81", 1)]
  expect rounds_in(each("9-3=0", "9−3=0")) == [own("9−3=0", 1)]
}

test "a plan has 1 to 50 rounds" {
  expect refusal_of(each("", "\n\n", "# Friday\n")) == :no_rounds
  expect rounds_in("# a round\n\neasy\n".repeat(50)).size == 50
  expect refusal_of("easy\n".repeat(51)) == :too_many_rounds
}

test "a line of neither kind is refused" {
  grades = ["hard 3", "hard 0", "hard 01", "hard +1", "hard1", "hard 1 2", "Hard", "tricky"]
  for line in grades[..] + ["easy 6+4=4", "6+4=4 # a classic", "8:2=3", "6+4=٤"] {
    expect fault_of(line) == :not_a_round
  }
}

test "a number with a space in it is refused" {
  line = each("2 7  x2 =  8 1", "1 2 0 + 3 0 = 1 6 0", "81 = 2 7 x 2", "1 20+130=260", "1 0+2=12")
  expect fault_of(line, plus_minus: each(false, true)) == :space_in_number
}

test "an equation has at most ten symbols" {
  expect fault_of("120  +  30  =  160") is none
  expect fault_of("120+130=260") == :too_long
  expect fault_of("{"9".repeat(5000)}=1") == :too_long
}

test "an unfit equation is refused for its own reason" {
  expect fault_of("2+2=4") == :already_true
  for line in ["5=5=5", "5=5=6", "05+3=9", "7/2=3", "2-5+7=5", "1/0=1", "6+4", "-1=7", "=", "7"] {
    expect fault_of(line) == :not_plain
  }

  expect fault_of("11+1=88") == :no_repair
  expect fault_of("5-5=6") == :arguable(row("5=5=5"))  // One move also makes 5 − 5 = 0.
  expect fault_of("968=8") == :arguable(row("008=8"))  // This takes two.
  expect fault_of("5+6=6") == :too_many_repairs(5)
  expect fault_of("39=50") is none  // This has four.
}

test "two equations can't share a front or an answer" {
  expect refusal_of("easy\n9*5=18\n6+4=4\n\n9 x 5 = 18") == :bad_line(5, :same_front(2))
  expect refusal_of("24+32=57\nmedium\n24+35=57") == :bad_line(3, :same_answer(1, row("24+33=57")))

  // Any answer counts, and not just the easiest, which for 5 = 2 is 2 = 2.
  expect refusal_of("#\n5=2\n9=4") == :bad_line(3, :same_answer(2, row("3=3")))
}

test "the first bad line is named, counting those that are skipped" {
  expect refusal_of("# Friday\neasy 1\n\n2+2=4\nhard 3\n") == :bad_line(4, :already_true)
  expect refusal_of("6+4=4\n6+4=4\nhard 3") == :bad_line(2, :same_front(1))
  expect refusal_of("easy\nhard 3\n{"easy\n".repeat(60)}") == :bad_line(2, :not_a_round)
}

test "plus and minus rule out × and /, however they're typed and whatever else is wrong" {
  typed = ["27x2=81", "27*2=81", "27×2=81", "8/2=5", "81 = 27 x 2", "7x7=14"]
  for line in typed[..] + ["8÷2=3", "27X2=81", "2x2=4", "7/2=3", "120x130=260", "1/0=1", "x"] {
    expect fault_of(line, plus_minus: true) == :breaks_plus_minus
  }

  expect fault_of(each("8:2=3", "six", "SIX"), plus_minus: true) == :not_a_round
}

test "plus and minus rule out an equation that × or / can repair" {
  expect fault_of("5+7-1=4") is none
  expect fault_of("5+7-1=4", plus_minus: true) == :repair_breaks_plus_minus(row("5−7/7=4"))
}

test "plus and minus leave other lines alone, and the first bad one is still named" {
  text = "# 6 x 7 / 2\nhard 2\n6+4=4\n5-1+6=48"
  expect rounds_in(text, plus_minus: true) == rounds_in(text)
  expect refusal_of("9*5=18\n2+2=4", plus_minus: true) == :bad_line(1, :breaks_plus_minus)
  expect refusal_of("2+2=4\n9*5=18", plus_minus: true) == :bad_line(1, :already_true)
  expect refusal_of("\n5+7-1=4\n9*5=18", plus_minus: true)
    is some(:bad_line(2, :repair_breaks_plus_minus(_)))
}

type Number = Int where 0 <= it <= 999
type Sign = Int where 0 <= it <= 4

test "an equation is taken or refused as the referee would have it" (
  numbers: [Number; 3],
  signs: [Sign; 2],
) {
  (first, second) = (Symbol.all[10 + signs[0]].glyph, Symbol.all[10 + signs[1]].glyph)
  line = if each(true, false) {
    "{numbers[0]}{first}{numbers[1]}={numbers[2]}"
  } else {
    "{numbers[0] % 10}={numbers[1] % 10}{first}{numbers[2] % 10}{second}{numbers[0] / 100}"
  }

  for plus_minus in [false, true] {
    expect faults_allowed(row(line), plus_minus).has(fault_of(line, plus_minus))
  }
}

// Follows the list of refusals in order. There's a choice if several equations could be shown.
fn faults_allowed(printed: [Symbol], plus_minus: Bool) -> List<Fault?> {
  if plus_minus and is_for_older_players(printed) { return [:breaks_plus_minus] }
  if printed.size > 10 { return [:too_long] }
  if referee.verdict(printed) == :right { return [:already_true] }
  if referee.verdict(printed) != :wrong { return [:not_plain] }
  for moves in 1..=2 {
    rows = search.rearrangements(printed, moves)
    arguable = rows.filter(made => referee.verdict(made) == :arguable)
    if not arguable.is_empty() { return arguable.map(made => some(Fault.arguable(made))) }
    repairs = rows.filter(made => referee.verdict(made) == :right)
    if repairs.size > 4 { return [:too_many_repairs(repairs.size)] }
    unfit = repairs.filter(made => plus_minus and is_for_older_players(made))
    if not unfit.is_empty() {
      return unfit.map(made => some(Fault.repair_breaks_plus_minus(made)))
    }

    if repairs.size > 0 { return [none] }
  }

  [:no_repair]
}

fn is_for_older_players(made: [Symbol]) -> Bool {
  not made.all(symbol => "0123456789+−=".contains(symbol.glyph))
}

test "any text is either a plan or refused" (text: Text) {
  for plus_minus in [false, true] { _ = refusal_of(text, plus_minus)?.message() }
}

fn numbers_in(text: Str) -> List<Text> {
  digits = text.char_list().map(char => if char.is_digit() { "{char}" } else { " " }).join("")
  digits.words().map(number => "{number}")
}

test "whatever is typed into an equation, its card has the numbers that were written" {
  equation = each("2+3=71", "120+30=160")
  for at in 0..=equation.size {
    for char in " \t,.'_:#\u{a0}\u{2009}\u{200b}".chars {
      line = "{equation[..at]}{char}{equation[at..]}"
      rounds = rounds_in(line) catch _ { continue }
      [:own(puzzle)] = rounds else panic("the line isn't one equation")
      expect numbers_in(spell(puzzle.printed)) == numbers_in(line)
    }
  }
}

type Spaces = Int where 0 <= it <= 2

test "spaces between digits are an equation's first fault, and other spaces don't count" (
  typed: List<(Symbol, Spaces)>,
  plus_minus: Bool,
) {
  spaced = typed.map(((symbol, spaces)) => " ".repeat(spaces) + symbol.glyph).join("")
  tight = spaced.replace(" ", "")
  message = refusal_of(spaced, plus_minus)?.message()
  if numbers_in(spaced) == numbers_in(tight) {
    expect message == refusal_of(tight, plus_minus)?.message()
  } else {
    expect message == "line 1: a number has a space in it, and an equation takes no number of moves"
  }

  // A line that isn't an equation has none of an equation's faults.
  expect fault_of(each("{spaced} moves", "hard 1 2{spaced}"), plus_minus) == :not_a_round
}

table Line | text: Str | round: Round? {
  blank    | ""        | none
  indented | " "       | none
  comment  | "# note"  | none
  easy     | "easy"    | :dealt(:easy, none)
  hard     | "hard 2"  | :dealt(:hard, 2)
}

table Ending      | text: Str {
  line_feed       | "\n"
  carriage_return | "\r"
  both            | "\r\n"
}

type Lines = List<(Line, Ending)> where it.size < 50

test "however its lines end, a plan keeps every round, and its lines are counted alike" (
  lines: Lines,
  has_mark: Bool,
) {
  var text = if has_mark { "\u{feff}" } else { "" }, rounds = List<Round>(), count = 0
  for (line, ending) in lines {
    // A line feed right after a carriage return is part of the same ending.
    if not (text.ends_with("\r") and line == :blank and ending == :line_feed) { count += 1 }
    if line.round is some(round) { rounds.push(round) }
    text.add(line.text + ending.text)
  }

  last_ending = each("", "\n", "\r", "\r\n")
  expect rounds_in("{text}medium{last_ending}") == rounds + [Round.dealt(:medium, none)]
  expect refusal_of("{text}hard 3{last_ending}") == :bad_line(count + 1, :not_a_round)
}

test "nothing else ends a line" {
  for char in "\u{0}\t\u{b}\u{c}\u{1a}\u{1c}\u{1d}\u{1e}\u{85}\u{2028}\u{2029};".chars {
    expect fault_of("easy{char}hard") == :not_a_round
    expect refusal_of("# note{char}hard 3\nhard 3") == :bad_line(2, :not_a_round)
  }
}

// Each character that README.md says an equation may have, and how a card prints it.
const typed_chars = "0123456789+−-×xX*/÷="
const printed_chars = "0123456789+−−××××//="

test "a character is read just as README.md's list says, with or without plus and minus" {
  set_time_limit(120s)
  for code in 0..=0xffff {
    char = Char.of(u32(code)) else continue
    if char is ' ' | '\n' | '\r' { continue }

    line = "8{char}2=5"
    if typed_chars.char_list().find(char) is some(at) {
      usual = "8{printed_chars.char_list()[at]}2=5"
      expect parse_equation(line) == row(usual)
      for plus_minus in [false, true] {
        expect fault_of(line, plus_minus) == fault_of(usual, plus_minus)
      }
    } else {
      expect fault_of(line) == :not_a_round
    }
  }
}

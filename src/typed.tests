import ./helpers { row }
import ./plan { Round, fault_of, own, refusal_of, rounds_in }
import ./symbols { spell }

// Lines and their endings

test "blank lines, comments and what a Windows editor adds are skipped" {
  expect rounds_in("\u{feff}# Friday\r\n\r\n \t\r\n easy 1 \r\n  #2+2=4\r\n6+4=4\r\n")
    == [:dealt(:easy, 1), own("6+4=4", 1)]
}

test "a lone carriage return ends an equation" {
  expect rounds_in("6+4=4\r9*5=18") == [own("6+4=4", 1), own("9×5=18", 1)]
}

table Line | text: Str | round: Round? {
  blank    | ""        | none
  indented | " "       | none
  comment  | "# note"  | none
  easy     | "easy"    | :dealt(:easy, none)
  hard     | "hard 2"  | :dealt(:hard, 2)
}

table Ending      | text: Str {
  line_feed       | "\n"
  carriage_return | "\r"
  both            | "\r\n"
}

type Lines = List<(Line, Ending)> where it.size < 50

test "however its lines end, a plan keeps every round, and its lines are counted alike" (
  lines: Lines,
  has_mark: Bool,
) {
  var text = if has_mark { "\u{feff}" } else { "" }, rounds = List<Round>(), count = 0
  for (line, ending) in lines {
    // A line feed right after a carriage return is part of the same ending.
    if not (text.ends_with("\r") and line == :blank and ending == :line_feed) { count += 1 }
    if line.round is some(round) { rounds.push(round) }
    text.add(line.text + ending.text)
  }

  last_ending = each("", "\n", "\r", "\r\n")
  expect rounds_in("{text}medium{last_ending}") == rounds + [Round.dealt(:medium, none)]
  expect refusal_of("{text}hard 3{last_ending}") == :bad_line(count + 1, :not_a_round)
}

test "nothing else ends a line" {
  for char in "\u{0}\t\u{b}\u{c}\u{1a}\u{1c}\u{1d}\u{1e}\u{85}\u{2028}\u{2029};".chars {
    expect fault_of("easy{char}hard") == :not_a_round
    expect refusal_of("# note{char}hard 3\nhard 3") == :bad_line(2, :not_a_round)
  }
}

// Grades, digits and signs

test "a line of neither kind is refused" {
  grades = ["hard 3", "hard 0", "hard 01", "hard +1", "hard1", "hard 1 2", "Hard", "tricky"]
  for line in grades[..] + ["easy 6+4=4", "6+4=4 # a classic", "8:2=3", "6+4=٤"] {
    expect fault_of(line) == :not_a_round
  }
}

test "a sign can be typed in any of its ways, and spaces beside it don't count" {
  expect rounds_in(each("27x2=81", "27*2=81", "27×2=81", "27  x2 =  81")) == [own("27×2=81", 1)]
  expect rounds_in(each("9-3=0", "9−3=0")) == [own("9−3=0", 1)]
}

// Each character that README.md says an equation may have, and how a card prints it.
const typed_chars = "0123456789+−-×xX*/÷="
const printed_chars = "0123456789+−−××××//="

test "a character is read just as README.md's list says, with or without plus and minus" {
  set_time_limit(120s)
  for code in 0..=0xffff {
    char = Char.of(u32(code)) else continue
    if char is ' ' | '\n' | '\r' { continue }

    line = "8{char}2=5"
    if typed_chars.char_list().find(char) is some(at) {
      usual = "8{printed_chars.char_list()[at]}2=5"
      expect read_equation(line) == row(usual)
      for plus_minus in [false, true] {
        expect fault_of(line, plus_minus) == fault_of(usual, plus_minus)
      }
    } else {
      expect fault_of(line) == :not_a_round
    }
  }
}

// Spaces

test "a number with a space in it is refused" {
  line = each("2 7  x2 =  8 1", "1 2 0 + 3 0 = 1 6 0", "81 = 2 7 x 2", "1 20+130=260", "1 0+2=12")
  expect fault_of(line, plus_minus: each(false, true)) == :space_in_number
}

fn numbers_in(text: Str) -> List<Text> {
  digits = text.char_list().map(char => if char.is_digit() { "{char}" } else { " " }).join("")
  digits.words().map(number => "{number}")
}

test "whatever is typed into an equation, its card has the numbers that were written" {
  equation = each("2+3=71", "120+30=160")
  for at in 0..=equation.size {
    for char in " \t,.'_:#\u{a0}\u{2009}\u{200b}".chars {
      line = "{equation[..at]}{char}{equation[at..]}"
      rounds = rounds_in(line) catch _ { continue }
      [:own(puzzle)] = rounds else panic("the line isn't one equation")
      expect numbers_in(spell(puzzle.printed)) == numbers_in(line)
    }
  }
}

type Spaces = Int where 0 <= it <= 2

test "spaces between digits are an equation's first fault, and other spaces don't count" (
  typed: List<(Symbol, Spaces)>,
  plus_minus: Bool,
) {
  spaced = typed.map(((symbol, spaces)) => " ".repeat(spaces) + symbol.glyph).join("")
  tight = spaced.replace(" ", "")
  message = refusal_of(spaced, plus_minus)?.message()
  if numbers_in(spaced) == numbers_in(tight) {
    expect message == refusal_of(tight, plus_minus)?.message()
  } else {
    expect message == "line 1: a number has a space in it, and an equation takes no number of moves"
  }

  // A line that isn't an equation has none of an equation's faults.
  expect fault_of(each("{spaced} moves", "hard 1 2{spaced}"), plus_minus) == :not_a_round
}

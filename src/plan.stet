// Reads a host's plan for a quiz night, which has a line for each round.
import ./arithmetic { judge }
import ./deck { most_repairs }
import ./puzzle { MoveCount, Puzzle, are_independent }
import ./refusal { Fault, Refusal }
import ./repair { Grade }
import ./search { is_moves_away }
import ./symbols { Row, Symbol, has_times_or_divide, is_plus_minus }
import ./truth { is_true }

pub const most_rounds = 50
pub const most_symbols = 10

// A puzzle for the program to deal, or one that the host wrote. With no `moves`, any will do.
pub type Round = dealt(grade: Grade, moves: MoveCount?) | own(Puzzle)

// With `plus_minus`, no round may have × or /, on its front or in an answer.
pub type Plan { pub readonly rounds: List<Round>, pub readonly plus_minus: Bool }
  claim 1 <= @rounds.size <= 50
  claim every round in @rounds { fits_a_card(round) }
  claim every round in @rounds {
    if @plus_minus and round is :own(puzzle) { puzzle.keeps_to_plus_minus() }
  }
  claim every later in 0..@rounds.size {
    every earlier in 0..later { can_share_a_night(@rounds[earlier], @rounds[later]) }
  }

// The claims repeat the limits on purpose, so that a slip in a constant is noticed.
spec fn fits_a_card(round: Round) -> Bool {
  if round is :own(puzzle) { puzzle.printed.size <= 10 and puzzle.repairs.size <= 4 } else { true }
}

spec fn can_share_a_night(a: Round, b: Round) -> Bool {
  if a is :own(first) and b is :own(second) { are_independent(first, second) } else { true }
}

pub fn Plan.parse(text: Str, plus_minus: Bool) -> Plan {
  claim if succeeds { result.plus_minus == plus_minus }

  var rounds = List<Round>(), line_numbers = List<Int>()
  for index, written in with_line_feeds(text).lines() {
    line = written.trim()
    if line.is_empty() or line.starts_with("#") { continue }

    round = parse_round(line, plus_minus) catch fault { fail Refusal.bad_line(index + 1, fault) }
    if rounds.size == most_rounds { fail Refusal.too_many_rounds }
    for at, earlier in rounds {
      if clash(earlier, line_numbers[at], round) is some(fault) {
        fail Refusal.bad_line(index + 1, fault)
      }
    }

    rounds.push(round)
    line_numbers.push(index + 1)
  }

  if rounds.is_empty() { fail Refusal.no_rounds }
  Plan { rounds, plus_minus }
}

// Makes each line's ending a line feed, since `lines` doesn't split at a lone carriage return.
fn with_line_feeds(text: Str) -> Text { text.replace("\r\n", "\n").replace("\r", "\n") }

fn parse_round(line: Str, plus_minus: Bool) -> Round {
  (word, rest) = line.cut(' ')
  grade = Grade.from_name(word) else return :own(check_equation(parse_equation(line), plus_minus))
  moves = rest else return :dealt(grade, none)
  match moves {
    "1" => :dealt(grade, 1)
    "2" => :dealt(grade, 2)
    else => fail Fault.not_a_round
  }
}

// Every character is read before the spaces are judged, since the line may not be an equation.
fn parse_equation(line: Str) -> Row {
  var row = Row()
  for char in line.chars {
    if char != ' ' { row.push(symbol_typed_as(char) else fail Fault.not_a_round) }
  }

  if has_space_in_number(line) { fail Fault.space_in_number }
  row
}

fn has_space_in_number(line: Str) -> Bool {
  var follows_digit = false
  for word in line.words() {
    if follows_digit and word[0].is_digit() { return true }
    follows_digit = word[word.size - 1].is_digit()
  }

  false
}

fn symbol_typed_as(char: Char) -> Symbol? {
  match char {
    '-' => :minus
    'x' | 'X' | '*' => :times
    '÷' => :divide
    else => Symbol.all.first_where(symbol => symbol.glyph == "{char}")
  }
}

// The length is checked early, since it's what keeps the arithmetic in range and the search short.
fn check_equation(printed: [Symbol], plus_minus: Bool) -> Puzzle {
  claim if succeeds { result.printed == printed }
  claim if succeeds and plus_minus { result.keeps_to_plus_minus() }

  // An equation is only ruled out on request, and for a reason that's true of it.
  claim (fails Fault.breaks_plus_minus) == (plus_minus and not is_plus_minus(printed))
  claim if fails Fault.repair_breaks_plus_minus(answer) {
    plus_minus
      and not is_plus_minus(answer)
      and is_true(answer)
      and any moves in 1..=2 { is_moves_away(printed, answer, moves) }
  }

  if plus_minus and has_times_or_divide(printed) { fail Fault.breaks_plus_minus }
  if printed.size > most_symbols { fail Fault.too_long }
  checked = Puzzle.with_fewest_moves(printed) catch rejection {
    fail match rejection {
      :not_false => if judge(printed) == :right { Fault.already_true } else { Fault.not_plain }
      :no_repair => Fault.no_repair
      :arguable_repair(row) => Fault.arguable(row)
      :fewer_moves => panic("the fewest moves were tried first")
    }
  }

  if checked.repairs.size > most_repairs { fail Fault.too_many_repairs(checked.repairs.size) }

  // The key has to list every repair, so one that it can't show rules out the whole puzzle.
  if plus_minus and checked.row_with_times_or_divide() is some(answer) {
    fail Fault.repair_breaks_plus_minus(answer)
  }

  checked
}

// Says why a round can't follow the earlier one that's on this line.
fn clash(earlier: Round, line: Int, later: Round) -> Fault? {
  claim (result is none) == can_share_a_night(earlier, later)

  (:own(first), :own(second)) = (earlier, later) else return none
  if first.printed == second.printed { return :same_front(line) }
  :same_answer(line, try first.shared_answer(second))
}

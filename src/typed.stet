// Reads the text of a plan as its host typed it. Whether an equation is any good isn't judged here.
import ./puzzle { MoveCount }
import ./refusal { Fault }
import ./repair { Grade }
import ./symbols { Row, Symbol }

// What a line asks for.
pub type Request = dealt(grade: Grade, moves: MoveCount?) | equation(Row)

// Passes on each line that isn't blank or a comment, trimmed and with its number in the file.
pub fn for_each_line<E>(text: Str, handle: fn(Int, Str) fails E) {
  for index, written in with_line_feeds(text).lines() {
    line = written.trim()
    if not line.is_empty() and not line.starts_with("#") { handle(index + 1, line) }
  }
}

// Makes each line's ending a line feed, since `lines` doesn't split at a lone carriage return.
fn with_line_feeds(text: Str) -> Text { text.replace("\r\n", "\n").replace("\r", "\n") }

pub fn read_line(line: Str) -> Request {
  (word, rest) = line.cut(' ')
  grade = Grade.from_name(word) else return :equation(read_equation(line))
  moves = rest else return :dealt(grade, none)
  match moves {
    "1" => :dealt(grade, 1)
    "2" => :dealt(grade, 2)
    else => fail Fault.not_a_round
  }
}

fn read_equation(line: Str) -> Row {
  var row = Row(), follows_space = false, has_space_in_number = false
  for char in line.chars {
    if char != ' ' {
      symbol = symbol_typed_as(char) else fail Fault.not_a_round
      if follows_space and continues_a_number(row, symbol) { has_space_in_number = true }
      row.push(symbol)
    }

    follows_space = char == ' '
  }

  // This waits for the end of the line, which could still have turned out not to be an equation.
  if has_space_in_number { fail Fault.space_in_number }
  row
}

fn continues_a_number(row: [Symbol], next: Symbol) -> Bool {
  next.is_digit() and row.last() is some(last) and last.is_digit()
}

fn symbol_typed_as(char: Char) -> Symbol? {
  match char {
    '-' => :minus
    'x' | 'X' | '*' => :times
    '÷' => :divide
    else => Symbol.all.first_where(symbol => symbol.glyph == "{char}")
  }
}

// Reads a key back from its text as a host would, and tries what it says with loose sticks.
import ./eye { between }
import ./helpers { row }
import ./model
import ./referee
import ./repair { Move, Place }
import ./symbols { Row, Slot, Symbol }

pub data Answer { row: Row, moves: List<Move> }

// `heading` is the card's whole first line.
pub data Entry { heading: Text, printed: Row, answers: List<Answer> }

pub fn read_key(text: Str) -> List<Entry> {
  paragraphs = text.split_text("\n\n").list()
  paragraphs[1..].map(paragraph => {
    lines = paragraph.lines()
    printed = row(between(lines[0], ": ", "("))
    Entry {
      heading: lines[0],
      printed,
      answers: lines[1..].map(line => read_answer(line, printed)),
    }
  })
}

fn read_answer(line: Str, printed: [Symbol]) -> Answer {
  (equation, some(steps)) = line.cut_text("   ") else panic("an answer has no moves")
  Answer { row: row(equation), moves: steps.split_text("; ").map(step => read_move(step, printed)) }
}

fn read_move(step: Str, printed: [Symbol]) -> Move {
  (start, some(end)) = step.cut_text(" → ") else panic("a move has no arrow")
  source = read_place(start, printed)
  label = end.strip_prefix("its ") else return Move { source, target: read_place(end, printed) }
  Move { source, target: Place { ..source, slot: read_slot(label) } }
}

// Reads "top of the 7" or "top of the second 7".
fn read_place(words: Str, printed: [Symbol]) -> Place {
  (label, some(name)) = words.cut_text(" of the ") else panic("a place has no symbol")
  column = match name.words().list() {
    [glyph] => {
      [only] = columns_of(glyph, printed) else panic("it's unclear which symbol is meant")
      only
    }
    [ordinal, glyph] => {
      ordinals = "first second third fourth fifth sixth seventh eighth ninth".words().list()
      columns_of(glyph, printed)[ordinals.find(ordinal) else panic("not an ordinal")]
    }
    else => panic("not a symbol's name")
  }

  Place { column, slot: read_slot(label) }
}

fn columns_of(glyph: Str, printed: [Symbol]) -> List<Size> {
  var columns = List<Size>()
  for column, symbol in printed {
    if symbol.glyph == glyph { columns.push(column) }
  }

  columns
}

// This goes by a slot's name and not by its label, so that a wrong label is noticed.
fn read_slot(label: Str) -> Slot {
  Slot.from_name(label.trim_suffix(" diagonal").replace(" ", "_")) else panic("not a position")
}

// Checks all that an entry says, apart from whether an answer is missing.
pub fn check_entry(entry: Entry, number: Int) {
  expect referee.verdict(entry.printed) == :wrong
  moves = entry.answers[0].moves.size
  for answer in entry.answers {
    expect referee.verdict(answer.row) == :right and answer.moves.size == moves
    expect model.after_moves(entry.printed, answer.moves) == answer.row
  }

  scores = entry.answers.map(answer => score(entry.printed, answer))
  expect scores.is_sorted()
  sticks = model.lay_out(entry.printed).sum(slots => slots.size)
  task = "move {moves} of {sticks} matches; {grade(scores[0])}"
  expect entry.heading == "Card {number}: {symbols.spell(entry.printed)}  ({task})"
}

// Scores an answer as README.md says to.
fn score(printed: [Symbol], answer: Answer) -> Int {
  var points =
    answer.moves.sum(move => if move.source.column == move.target.column { 1 } else { 2 })
  for column, symbol in printed {
    if "+−×/=".contains(symbol.glyph) and answer.row[column] != symbol { points += 2 }
  }

  points
}

fn grade(points: Int) -> Text {
  match points {
    1 => "easy, 1 point"
    2 => "easy, 2 points"
    3 | 4 => "medium, {points} points"
    else => "hard, {points} points"
  }
}

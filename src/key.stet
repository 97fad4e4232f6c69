// The host's key, which lists every repair of every puzzle.
import ./printout { Printout }
import ./puzzle { Puzzle }
import ./repair { Move }
import ./symbols { Symbol, spell }

// An equation of ten symbols has at most nine digits.
const ordinals: [Str] = [
  "first", "second", "third", "fourth", "fifth", "sixth", "seventh", "eighth", "ninth",
]

pub fn write(printout: Printout) -> Text {
  var text = "Move One Matchstick: the key to deck {printout.seed}\n"
  for index, puzzle in printout.puzzles { text.add("\n{entry(printout.label(index), puzzle)}") }

  text
}

fn entry(label: Str, puzzle: Puzzle) -> Text {
  effort = puzzle.effort()
  task = "move {puzzle.moves} of {symbols.stick_count(puzzle.printed)} matches"
  grade = "{effort.grade().name}, {effort.points().with_noun("point", "points")}"
  var text = "{label}: {spell(puzzle.printed)}  ({task}; {grade})\n"
  for repair in puzzle.repairs {
    steps = repair.moves.map(move => describe(puzzle.printed, move))
    text.add("  {spell(repair.answer)}   {steps.join("; ")}\n")
  }

  text
}

fn describe(printed: [Symbol], move: Move) -> Text {
  source = "{move.source.slot.label} of {name_symbol(printed, move.source.column)}"
  if move.source.column == move.target.column { return "{source} → its {move.target.slot.label}" }
  "{source} → {move.target.slot.label} of {name_symbol(printed, move.target.column)}"
}

// Returns "the 4", or "the second 4" if there are several.
fn name_symbol(printed: [Symbol], column: Size) -> Text {
  symbol = printed[column]
  if printed.count(other => other == symbol) == 1 { return "the {symbol.glyph}" }
  "the {ordinals[printed[..column].count(other => other == symbol)]} {symbol.glyph}"
}

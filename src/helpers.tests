import ./model
import ./puzzle { Puzzle }
import ./referee
import ./symbols { Row, Symbol }

// Reads a row such as "12 − 5 = 7".
pub fn row(text: Str) -> Row {
  text.replace(" ", "").char_list().map(char => {
    Symbol.all.first_where(symbol => symbol.glyph == "{char}") else panic("not a symbol")
  })
}

// Lists what a player could offer as an answer after moving this many loose sticks.
pub fn true_or_arguable_after(printed: [Symbol], moves: Int) -> List<Row> {
  model.rows_after(printed, moves)
    .keys()
    .filter(made => referee.verdict(made) is :right | :arguable)
}

pub fn fronts_and_answers(puzzles: [Puzzle]) -> List<Row> {
  puzzles.map(puzzle => puzzle.printed)
    + puzzles.flat_map(puzzle => puzzle.repairs.map(repair => repair.answer))
}

// Lists the signs that these rows use, in a fixed order.
pub fn signs_in(rows: [Row]) -> Text {
  glyphs = rows.flat_map(each_row => each_row.map(symbol => symbol.glyph))
  ["+", "−", "×", "/", "="].filter(sign => glyphs.has(sign)).join("")
}

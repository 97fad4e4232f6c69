import ./eye

test "a row's picture reads as that row" (row: List<Symbol>) {
  expect eye.read_row(draw_row(row).xml(), row.size) == row
}

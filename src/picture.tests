import ./eye
import ./search

test "a row's picture reads as that row" (row: List<Symbol>) {
  expect eye.read_row(draw_row(row).xml(), row.size) == row
}

// A deck has only some of the ways in which a symbol can change, so this tries them all.
test "whatever happens to two symbols, each arrow and mark is on its own stick" {
  set_time_limit(120s)
  start = [each(Symbol.all), each(Symbol.all)]
  for answer in search.rearrangements(start, 1) + search.rearrangements(start, 2) {
    fix = Repair(start, answer)
    svg = draw_moves(start, fix.moves).xml()
    shown = eye.arrows(svg).map(((tail, tip)) => {
      Move {
        source: eye.place_under(tail, "match", svg, 2),
        target: eye.place_under(tip, "gap", svg, 2),
      }
    })

    expect shown == fix.moves
    expect eye.places_of("halo", svg, 2) == shown.map(move => move.source)
    expect eye.places_of("gap", svg, 2) == shown.map(move => move.target)
    expect eye.places_of("halo", draw_answer(fix).xml(), 2) == shown.map(move => move.target)
  }
}

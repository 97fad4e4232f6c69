import ./eye
import ./search

test "a row's picture reads as that row" (row: List<Symbol>) {
  expect eye.read_row(draw_row(row).xml(), row.size) == row
}

// A deck has only some of the ways in which a symbol can change, so this tries them all.
test "whatever happens to two symbols, each arrow and mark is on its own stick" {
  set_time_limit(120s)
  start = [each(Symbol.all), each(Symbol.all)]
  for answer in search.rearrangements(start, 1) + search.rearrangements(start, 2) {
    fix = Repair(start, answer)
    svg = draw_moves(start, fix.moves).xml()
    shown = eye.arrows(svg).map(((tail, tip)) => {
      Move {
        source: eye.place_under(tail, "match", svg, 2),
        target: eye.place_under(tip, "gap", svg, 2),
      }
    })

    expect shown == fix.moves
    expect eye.places_of("halo", svg, 2) == shown.map(move => move.source)
    expect eye.places_of("gap", svg, 2) == shown.map(move => move.target)
    expect eye.places_of("halo", draw_answer(fix).xml(), 2) == shown.map(move => move.target)
  }
}

fn distance(a: [F64], b: [F64]) -> F64 { vec2(a[0] - b[0], a[1] - b[1]).length() }

test "where + and × become each other, the arrows are long, apart and clear of the sticks" {
  (before, after) = each((Symbol.plus, Symbol.times), (Symbol.times, Symbol.plus))
  column = each(1..=8)
  var start = List.filled(10, Symbol.eight), answer = List.filled(10, Symbol.eight)
  start[column] = before
  answer[column] = after
  fix = Repair(start, answer)
  svg = draw_moves(start, fix.moves).xml()
  for index, (tail, tip) in eye.arrows(svg) {
    expect eye.place_under(tail, "match", svg, 10) == fix.moves[index].source
    expect eye.place_under(tip, "gap", svg, 10) == fix.moves[index].target
  }

  [first, second] = eye.shafts(svg) else panic("there aren't two arrows")
  expect first.all(a => second.all(b => distance(a, b) >= 50.0))
  for shaft in [first, second] {
    var length = 0.0
    for at in 1..shaft.size { length += distance(shaft[at - 1], shaft[at]) }
    expect length >= 150.0

    // A shaft leaves its own stick at once, crosses no other, and stays on the baize.
    expect shaft[2..].all(point => not eye.is_on_a_stick(point, svg) and point[1].abs() <= 160.0)
  }
}

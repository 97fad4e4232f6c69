import ./eye
import ./picture { draw_moves }
import ./repair { Repair }
import ./symbols { Symbol }

fn distance(a: [F64], b: [F64]) -> F64 { vec2(a[0] - b[0], a[1] - b[1]).length() }

test "where + and × become each other, the arrows are long, apart and clear of the sticks" {
  (before, after) = each((Symbol.plus, Symbol.times), (Symbol.times, Symbol.plus))
  column = each(1..=8)
  var start = List.filled(10, Symbol.eight), answer = List.filled(10, Symbol.eight)
  start[column] = before
  answer[column] = after
  fix = Repair(start, answer)
  svg = draw_moves(start, fix.moves).xml()
  for index, (tail, tip) in eye.arrows(svg) {
    expect eye.place_under(tail, "match", svg, 10) == fix.moves[index].source
    expect eye.place_under(tip, "gap", svg, 10) == fix.moves[index].target
  }

  [first, second] = eye.shafts(svg) else panic("there aren't two arrows")
  expect first.all(a => second.all(b => distance(a, b) >= 50.0))
  for shaft in [first, second] {
    var length = 0.0
    for at in 1..shaft.size { length += distance(shaft[at - 1], shaft[at]) }
    expect length >= 150.0

    // A shaft leaves its own stick at once, crosses no other, and stays on the baize.
    expect shaft[2..].all(point => not eye.is_on_a_stick(point, svg) and point[1].abs() <= 160.0)
  }
}

// Finds every row that can be made by moving a given number of sticks.
import ./symbols { Row, Symbol }

// Whether both rows have digits in the same places, and signs in the same places.
pub spec fn has_same_layout(a: [Symbol], b: [Symbol]) -> Bool {
  a.size == b.size and every i in 0..a.size { a[i].is_digit() == b[i].is_digit() }
}

pub spec fn sticks_in(row: [Symbol]) -> Int { row.sum(symbol => symbol.slots.size) }

// The number of sticks that have to be picked up from `start` to make `end`.
pub spec fn sticks_lifted(start: [Symbol], end: [Symbol]) -> Int {
  claim result >= 0

  if start.is_empty() or end.is_empty() { return 0 }
  sticks_lifted(start[..start.size - 1], end[..end.size - 1])
    + start[start.size - 1].sticks_not_in(end[end.size - 1])
}

// Whether `end` is `start` with `lifts` sticks picked up, and `lays` put into empty positions.
spec fn is_reached(start: [Symbol], end: [Symbol], lifts: Int, lays: Int) -> Bool {
  has_same_layout(start, end)
    and sticks_lifted(start, end) == lifts
    and sticks_lifted(end, start) == lays
}

// Whether it takes exactly this many moves to turn `start` into `end`.
pub spec fn is_moves_away(start: [Symbol], end: [Symbol], moves: Int) -> Bool {
  has_same_layout(start, end)
    and sticks_in(start) == sticks_in(end)
    and sticks_lifted(start, end) == moves
}

// The sticks that stay where they are can be counted from either row.
proof fn unmoved_sticks_agree(a: [Symbol], b: [Symbol]) {
  require a.size == b.size
  claim sticks_in(a) - sticks_lifted(a, b) == sticks_in(b) - sticks_lifted(b, a)

  if a.is_empty() { return }
  last = a.size - 1
  unmoved_sticks_agree(a[..last], b[..last])
  shared_sticks_agree(a[last], b[last])
}

proof fn shared_sticks_agree(a: Symbol, b: Symbol) {
  claim a.slots.size - a.sticks_not_in(b) == b.slots.size - b.sticks_not_in(a)
}

pub proof fn no_move_changes_nothing(start: [Symbol], end: [Symbol]) {
  claim if is_moves_away(start, end, 0) { start == end }

  if not is_moves_away(start, end, 0) { return }
  unmoved_sticks_agree(start, end)
  same_sticks_same_row(start, end)
}

proof fn same_sticks_same_row(a: [Symbol], b: [Symbol]) {
  require a.size == b.size and sticks_lifted(a, b) == 0 and sticks_lifted(b, a) == 0
  claim a == b

  if a.is_empty() { return }
  last = a.size - 1
  same_sticks_same_row(a[..last], b[..last])
  same_sticks_same_symbol(a[last], b[last])
}

proof fn same_sticks_same_symbol(a: Symbol, b: Symbol) {
  claim if a.sticks_not_in(b) == 0 and b.sticks_not_in(a) == 0 { a == b }
}

// Returns all the rows that are exactly this many moves away, whether or not they're equations.
pub fn rearrangements(start: [Symbol], moves: Size) -> List<Row> {
  claim every end: Row { result.has(end) == is_moves_away(start, end, moves) }
  claim result.all_distinct(row => row)

  prove every end: Row {
    is_moves_away(start, end, moves) == is_reached(start, end, moves, moves)
  } by {
    if start.size == end.size { unmoved_sticks_agree(start, end) }
  }

  reachable(start, moves, moves)
}

// Tries each symbol in the last place, and spends what's left of the sticks on the places before
// it.
fn reachable(start: [Symbol], lifts: Size, lays: Size) -> List<Row> {
  claim every end: Row { result.has(end) == is_reached(start, end, lifts, lays) }
  claim result.all_distinct(row => row)

  var found = List<Row>()
  last = start.last() else {
    if lifts == 0 and lays == 0 { found.push([]) }
    return found
  }

  for at, symbol in Symbol.all {
    invariant every end: Row {
      found.has(end) == (is_reached(start, end, lifts, lays) and Int(end[end.size - 1]) < at)
    }

    if symbol.is_digit() != last.is_digit() { continue }
    lifts_left = Size.of(lifts - last.sticks_not_in(symbol)) else continue
    lays_left = Size.of(lays - symbol.sticks_not_in(last)) else continue
    found.append(
      each_followed_by(reachable(start[..start.size - 1], lifts_left, lays_left), symbol)
    )
  }

  found
}

fn each_followed_by(take rows: List<Row>, last: Symbol) -> List<Row> {
  claim every row: Row {
    result.has(row) == (row.last() == last and (old rows).has(row[..row.size - 1]))
  }

  claim if (old rows).all_distinct(row => row) { result.all_distinct(row => row) }

  for edit row in rows { row.push(last) }
  rows
}

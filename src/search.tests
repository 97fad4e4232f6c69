import ./helpers { row }
import ./model

fn spelled(text: Str, moves: Size) -> List<Text> {
  rearrangements(row(text), moves).map(end => symbols.spell(end).replace(" ", "")).sorted()
}

test "a stick moves inside a symbol, or from one to another" {
  expect spelled("6", 1) == ["0", "9"]
  expect spelled("+", 1) == ["="]
  expect spelled("+", 2) == ["×"]
  expect spelled("1+", 1) == ["1=", "7−"]
  expect spelled("8", 1).is_empty()
}

test "finds, once each, just the rows that moving loose sticks finds" (drawn: [Symbol; 3]) {
  start = drawn[..each(0..=3)]
  var nearer = Set<Row>()
  for moves in 0..=2 {
    expected = model.rows_after(start, moves).difference(nearer)
    found = rearrangements(start, moves)
    expect Set.of(found) == expected and found.size == expected.size
    nearer.add_all(expected)
  }
}

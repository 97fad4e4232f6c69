// A player who knows only what a card's front says, and tries whatever it doesn't rule out.
import ./eye
import ./referee
import ./symbols { Row, Slot, Symbol, spell }

// A way to lay sticks, and the symbol that people read it as.
data Shape { symbol: Symbol, slots: List<Slot> }

data Rules { shapes: List<Shape>, may_add_symbols: Bool }

// Clocks and calculators differ over three digits.
fn familiar_shapes() -> List<Shape> {
  Symbol.all.map(symbol => Shape { symbol, slots: symbol.slots }) + [
    Shape { symbol: :six, slots: [:upper_left, :middle, :lower_left, :lower_right, :bottom] },
    Shape { symbol: :seven, slots: [:top, :upper_left, :upper_right, :lower_right] },
    Shape { symbol: :nine, slots: [:top, :upper_left, :upper_right, :middle, :lower_right] },
  ]
}

// If the front has a chart of shapes, only those will do.
fn read_rules(front: Str) -> Rules {
  chart = eye.places_of("stroke", front, Symbol.all.size)
    .group_by(place => place.column)
    .map((_, places) => Set.of(places.map(place => place.slot)))
  Rules {
    shapes: familiar_shapes().filter(shape => chart.is_empty() or chart.has(Set.of(shape.slots))),
    may_add_symbols: not eye.writing(front).any(line => line.contains("no new one may be added")),
  }
}

// Lists, in sorted order, what the player could offer as an answer after this many moves.
pub fn answers(front: Str, columns: Size, moves: Size) -> List<Text> {
  printed = eye.read_row(front, columns) else panic("the equation can't be read")
  var rows = Set<Row>()
  explore(read_rules(front), [], printed, moves, moves, edit rows)
  rows.keys()
    .filter(row => referee.verdict(row) is :right | :arguable)
    .map(row => spell(row))
    .sorted()
}

// Finds each way to continue `made`, by picking up and putting down this many sticks in `rest`.
fn explore(rules: Rules, made: Row, rest: [Symbol], lifts: Int, lays: Int, edit found: Set<Row>) {
  if rest.is_empty() and lifts == 0 and lays == 0 { found.add(made) }
  for shape in rules.shapes {
    if rules.may_add_symbols and shape.slots.size <= lays {
      explore(rules, made + [shape.symbol], rest, lifts, lays - shape.slots.size, edit found)
    }

    next = rest.first() else continue
    if next.is_digit() != shape.symbol.is_digit() { continue }
    lifted = next.slots.count(slot => not shape.slots.has(slot))
    laid = shape.slots.count(slot => not next.slots.has(slot))
    if lifted <= lifts and laid <= lays {
      explore(rules, made + [shape.symbol], rest[1..], lifts - lifted, lays - laid, edit found)
    }
  }
}

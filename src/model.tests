// A slow model of the table top, which moves one loose stick at a time and then looks at what's
// there. It shares only the symbols' shapes with the program.
import ./repair { Move }
import ./symbols { Row, Slot, Symbol }

// The sticks that lie at each symbol's place.
pub type Sticks = List<List<Slot>>

pub fn lay_out(row: [Symbol]) -> Sticks { row.map(symbol => copy symbol.slots) }

// Returns none if the sticks at some place aren't a symbol.
pub fn read_back(sticks: Sticks) -> Row? {
  var row = Row()
  for slots in sticks {
    row.push(try Symbol.all.first_where(symbol => {
      symbol.slots.size == slots.size and symbol.slots.all(slot => slots.has(slot))
    }))
  }

  row
}

// Makes the moves in order. Returns none if one finds no stick to pick up or no room to put it
// down, or if what's left isn't a row.
pub fn after_moves(row: [Symbol], moves: [Move]) -> Row? {
  var sticks = lay_out(row)
  for move in moves {
    at = try sticks[move.source.column].find(move.source.slot)
    _ = sticks[move.source.column].remove(at)
    if sticks[move.target.column].has(move.target.slot) { return none }
    sticks[move.target.column].push(move.target.slot)
  }

  read_back(sticks)
}

// Every row that can be on the table after this many moves, even if one move undoes another.
pub fn rows_after(row: [Symbol], moves: Int) -> Set<Row> {
  var found = Set<Row>()
  explore(row, lay_out(row), moves, edit found)
  found
}

fn explore(start: [Symbol], sticks: Sticks, moves: Int, edit found: Set<Row>) {
  if moves == 0 {
    if read_back(sticks) is some(row) { found.add(row) }
    return
  }

  for source, slots in sticks {
    for index in 0..slots.size {
      var moved = copy sticks
      _ = moved[source].remove(index)
      for target, symbol in start {
        for slot in if symbol.is_digit() { Slot.all[..7] } else { Slot.all[7..] } {
          if sticks[target].has(slot) { continue }
          moved[target].push(slot)
          explore(start, moved, moves - 1, edit found)
          _ = moved[target].pop()
        }
      }
    }
  }
}

// The moves that turn one row into another, and how hard they are to spot.
import ./symbols { Row, Slot, Symbol }

// A position in a row. `column` is the index of its symbol.
pub data Place { column: Size, slot: Slot }
pub data Move { source: Place, target: Place }

// What a repair asks of a player. `travels` counts the sticks that leave their symbol.
pub data Effort { moves: Size, travels: Size, changed_signs: Size }

pub data Repair { answer: Row, moves: List<Move>, effort: Effort }

pub type Grade = easy | medium | hard

pub fn Effort.points(self) -> Int { @moves + @travels + 2 * @changed_signs }

pub fn Effort.grade(self) -> Grade {
  if @points() <= 2 { :easy } else if @points() <= 4 { :medium } else { :hard }
}

// Another traveling stick or changed sign always adds points, and never lowers the grade.
pub proof fn more_effort_grades_higher(less: Effort, more: Effort) {
  require less != more and less.moves <= more.moves
  require less.travels <= more.travels and less.changed_signs <= more.changed_signs
  claim less.points() < more.points() and Int(less.grade()) <= Int(more.grade())
}

// Both rows need the same layout and the same number of sticks.
pub fn Repair.new(start: [Symbol], answer: [Symbol]) -> Repair {
  claim result.answer == answer

  moves = pair_up(places_emptied(start, answer), places_emptied(answer, start))
  var changed_signs = 0
  for column, symbol in start {
    if not symbol.is_digit() and answer[column] != symbol { changed_signs += 1 }
  }

  travels = moves.count(move => move.source.column != move.target.column)
  effort = Effort { moves: moves.size, travels, changed_signs }
  Repair { answer, moves, effort }
}

// Lists the places that have a stick before, and none after.
fn places_emptied(before: [Symbol], after: [Symbol]) -> List<Place> {
  places(before).filter(place => not after[place.column].slots.has(place.slot))
}

// Lists where each of a row's sticks lies.
pub fn places(row: [Symbol]) -> List<Place> {
  var found = List<Place>()
  for column, symbol in row {
    for slot in symbol.slots { found.push(Place { column, slot }) }
  }

  found
}

// Keeps a stick inside its symbol wherever that's possible, so that a repair isn't graded for a
// journey that a player needn't make.
fn pair_up(sources: [Place], take targets: List<Place>) -> List<Move> {
  require sources.size == targets.size

  var moves = List<Move>(), travelers = List<Place>()
  for source in sources {
    if targets.find_where(target => target.column == source.column) is some(at) {
      moves.push(Move { source, target: targets.remove(at) })
    } else {
      travelers.push(source)
    }
  }

  for at, source in travelers { moves.push(Move { source, target: targets[at] }) }
  moves
}

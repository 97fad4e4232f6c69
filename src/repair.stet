// The moves that turn one row into another, and how hard they are to spot.
part proofs/repair

import ./search { has_same_layout, sticks_in, sticks_lifted }
import ./symbols { Row, Slot, Symbol }

// A position in a row. `column` is the index of its symbol.
pub data Place { column: Size, slot: Slot }
pub data Move { source: Place, target: Place }

// What a repair asks of a player. `travels` counts the sticks that leave their symbol.
pub data Effort { moves: Size, travels: Size, changed_signs: Size }

pub data Repair { answer: Row, moves: List<Move>, effort: Effort }

pub type Grade = easy | medium | hard

pub fn Effort.points(self) -> Int { @moves + @travels + 2 * @changed_signs }

pub fn Effort.grade(self) -> Grade {
  if @points() <= 2 { :easy } else if @points() <= 4 { :medium } else { :hard }
}

// Another traveling stick or changed sign always adds points, and never lowers the grade.
pub proof fn more_effort_grades_higher(less: Effort, more: Effort) {
  require less != more and less.moves <= more.moves
  require less.travels <= more.travels and less.changed_signs <= more.changed_signs
  claim less.points() < more.points() and Int(less.grade()) <= Int(more.grade())
}

spec fn has_stick(row: [Symbol], place: Place) -> Bool {
  place.column < row.size and row[place.column].slots.has(place.slot)
}

spec fn is_emptied(before: [Symbol], after: [Symbol], place: Place) -> Bool {
  has_stick(before, place) and not has_stick(after, place)
}

// Whether the moves turn `start` into the answer. One move leaves each place that has to be
// emptied, one arrives at each place that has to be filled, and none touches any other place.
pub spec fn Repair.leads_from(self, start: [Symbol]) -> Bool {
  opaque
  every place: Place {
    @moves.count(move => move.source == place) == Int(is_emptied(start, @answer, place))
      and @moves.count(move => move.target == place) == Int(is_emptied(@answer, start, place))
  }
}

spec fn Move.travels(self) -> Bool { @source.column != @target.column }

// Whether no symbol both sends a stick away and gets one from elsewhere.
spec fn has_no_needless_journey(moves: [Move]) -> Bool {
  every leaving in moves {
    every arriving in moves {
      if leaving.travels() and arriving.travels() {
        leaving.source.column != arriving.target.column
      }
    }
  }
}

spec fn signs_changed(start: [Symbol], end: [Symbol], columns: Int) -> Int {
  range_list(0, columns)
    .count(at => start.get(at) is some(sign) and not sign.is_digit() and end.get(at) != sign)
}

// Whether the effort counts all that a player has to do to `start`, and no more.
pub spec fn Repair.is_fairly_graded(self, start: [Symbol]) -> Bool {
  opaque
  @effort.moves == @moves.size
    and @effort.travels == @moves.count(move => move.travels())
    and has_no_needless_journey(@moves)
    and @effort.changed_signs == signs_changed(start, @answer, start.size)
}

pub fn Repair.new(start: [Symbol], answer: [Symbol]) -> Repair {
  proved require has_same_layout(start, answer) and sticks_in(start) == sticks_in(answer)
  claim result.answer == answer and result.moves.size == sticks_lifted(start, answer)
  claim result.leads_from(start)
  claim result.is_fairly_graded(start)

  moves = pair_up(places_emptied(start, answer), places_emptied(answer, start))
  var changed_signs = 0
  for column, symbol in start {
    invariant changed_signs == signs_changed(start, answer, column)

    if not symbol.is_digit() and answer[column] != symbol { changed_signs += 1 }
  }

  travels = moves.count(move => move.source.column != move.target.column)
  effort = Effort { moves: moves.size, travels, changed_signs }
  Repair { answer, moves, effort }
}

// Lists the places that have a stick before, and none after.
fn places_emptied(before: [Symbol], after: [Symbol]) -> List<Place> {
  proved require before.size == after.size
  claim every place: Place {
    result.count_of(place) == Int(is_emptied(before, after, place))
  }

  claim result.size == sticks_lifted(before, after)

  proof emptied_places_are_counted(before, after, before.size)
  places(before).filter(place => not after[place.column].slots.has(place.slot))
}

// Lists where each of a row's sticks lies.
pub fn places(row: [Symbol]) -> List<Place> {
  claim result == places_before(row, row.size)
  claim every place: Place { result.count_of(place) == Int(has_stick(row, place)) } by {
    each_stick_is_listed_once(row, row.size, place)
  }

  var found = List<Place>()
  for column, symbol in row {
    found.append(symbol.slots.map(slot => Place { column, slot }))
  }

  found
}

// Keeps a stick inside its symbol wherever that's possible, so that a repair isn't graded for a
// journey that a player needn't make.
fn pair_up(sources: [Place], take targets: List<Place>) -> List<Move> {
  require sources.size == targets.size
  claim result.size == sources.size and has_no_needless_journey(result)
  claim every place: Place {
    result.count(move => move.source == place) == sources.count_of(place)
      and result.count(move => move.target == place) == (old targets).count_of(place)
  }

  var moves = List<Move>(), travelers = List<Place>()
  for done, source in sources {
    invariant moves.size + travelers.size == done and moves.size + targets.size == sources.size
    invariant every move in moves { not move.travels() }
    invariant every traveler in travelers {
      every target in targets { traveler.column != target.column }
    }

    invariant every place: Place {
      moves.count(move => move.source == place) + travelers.count_of(place)
          == sources[..done].count_of(place)
        and moves.count(move => move.target == place) + targets.count_of(place)
          == (old targets).count_of(place)
    }

    if targets.find_where(target => target.column == source.column) is some(at) {
      moves.push(Move { source, target: targets.remove(at) })
    } else {
      travelers.push(source)
    }
  }

  for at, source in travelers {
    invariant moves.size + travelers.size - at == sources.size
    invariant every move in moves {
      if move.travels() { travelers.has(move.source) and targets.has(move.target) }
    }

    invariant every place: Place {
      moves.count(move => move.source == place) + travelers[at..].count_of(place)
          == sources.count_of(place)
        and moves.count(move => move.target == place) + targets[at..].count_of(place)
          == (old targets).count_of(place)
    }

    moves.push(Move { source, target: targets[at] })
  }

  moves
}

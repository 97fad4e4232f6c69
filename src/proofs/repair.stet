// Ties a list of places to the sticks of a row.
part of repair

// The places of the sticks in a row's first few columns.
spec fn places_before(row: [Symbol], columns: Size) -> List<Place> {
  if columns == 0 or columns > row.size { return [] }
  places_before(row, columns - 1)
    + row[columns - 1].slots.map(slot => Place { column: columns - 1, slot })
}

proof fn no_slot_is_used_twice(symbol: Symbol, slot: Slot) {
  claim symbol.slots.count_of(slot) == Int(symbol.slots.has(slot))
}

proof fn slots_become_places(slots: [Slot], column: Size, place: Place) {
  claim slots.map(slot => Place { column, slot }).count_of(place)
    == if place.column == column { slots.count_of(place.slot) } else { 0 }
}

proof fn each_stick_is_listed_once(row: [Symbol], columns: Size, place: Place) {
  require columns <= row.size
  claim places_before(row, columns).count_of(place)
    == Int(place.column < columns and has_stick(row, place))

  if columns == 0 { return }
  each_stick_is_listed_once(row, columns - 1, place)
  slots_become_places(row[columns - 1].slots, columns - 1, place)
  no_slot_is_used_twice(row[columns - 1], place.slot)
}

proof fn emptied_places_are_counted(before: [Symbol], after: [Symbol], columns: Size) {
  require columns <= before.size and columns <= after.size
  claim places_before(before, columns).count(place => not has_stick(after, place))
    == sticks_lifted(before[..columns], after[..columns])

  if columns > 0 { emptied_places_are_counted(before, after, columns - 1) }
}

// The digits and signs, and the fixed positions of the sticks that they're built from.

// A position in which a stick may lie. Digits use the first seven, and signs the other five.
pub table Slot | label: Str {
  top          | "top"
  upper_left   | "upper left"
  upper_right  | "upper right"
  middle       | "middle"
  lower_left   | "lower left"
  lower_right  | "lower right"
  bottom       | "bottom"
  bar          | "bar"
  lower_bar    | "lower bar"
  upright      | "upright"
  rising       | "rising diagonal"
  falling      | "falling diagonal"
}

// The digits come first and in order, so that a digit's position here is its value.
pub table Symbol | glyph: Str | slots: [Slot] {
  zero           | "0"        | [:top, :upper_left, :upper_right, :lower_left, :lower_right, :bottom]
  one            | "1"        | [:upper_right, :lower_right]
  two            | "2"        | [:top, :upper_right, :middle, :lower_left, :bottom]
  three          | "3"        | [:top, :upper_right, :middle, :lower_right, :bottom]
  four           | "4"        | [:upper_left, :upper_right, :middle, :lower_right]
  five           | "5"        | [:top, :upper_left, :middle, :lower_right, :bottom]
  six            | "6"        | [:top, :upper_left, :middle, :lower_left, :lower_right, :bottom]
  seven          | "7"        | [:top, :upper_right, :lower_right]
  eight          | "8"        | [:top, :upper_left, :upper_right, :middle, :lower_left, :lower_right, :bottom]
  nine           | "9"        | [:top, :upper_left, :upper_right, :middle, :lower_right, :bottom]
  plus           | "+"        | [:bar, :upright]
  minus          | "−"        | [:bar]
  times          | "×"        | [:rising, :falling]
  divide         | "/"        | [:rising]
  equals         | "="        | [:bar, :lower_bar]
}

// Symbols from left to right. They needn't make a true equation, or an equation at all.
pub type Row = List<Symbol>

pub fn Symbol.is_digit(self) -> Bool { Int(self) <= 9 }

// Whether this is a digit's position, and not a sign's. An 8 has a stick in every one of them.
pub fn Slot.is_in_a_digit(self) -> Bool { Symbol.eight.slots.has(self) }

// Counts the sticks that this symbol has in positions where `other` has none.
pub fn Symbol.sticks_not_in(self, other: Symbol) -> Int {
  @slots.count(slot => not other.slots.has(slot))
}

// This lists what's allowed on purpose, so that a slip in `has_times_or_divide` is noticed.
pub spec fn is_plus_minus(row: [Symbol]) -> Bool {
  every symbol in row { symbol.is_digit() or symbol is :plus | :minus | :equals }
}

pub fn has_times_or_divide(row: [Symbol]) -> Bool {
  claim result == not is_plus_minus(row)

  row.any(symbol => symbol is :times | :divide)
}

pub fn stick_count(row: [Symbol]) -> Int { row.sum(symbol => symbol.slots.size) }

// Writes a row as people do, such as "12 − 5 = 7".
pub fn spell(row: [Symbol]) -> Text {
  var text = ""
  for symbol in row {
    if symbol.is_digit() { text.add(symbol.glyph) } else { text.add(" {symbol.glyph} ") }
  }

  text
}

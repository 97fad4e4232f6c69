import ./helpers { row }

test "digits and signs take the usual numbers of sticks" {
  expect row("0123456789").map(digit => digit.slots.size) == [6, 2, 5, 5, 4, 5, 6, 3, 7, 6]
  expect row("+−×/=").map(sign => sign.slots.size) == [2, 1, 2, 1, 2]
  expect stick_count(row("6 + 4 = 4")) == 18
}

test "no two symbols look alike, and a digit shares no position with a sign" {
  a = each(Symbol.all)
  b = each(Symbol.all)
  expect (a.sticks_not_in(b) == 0 and b.sticks_not_in(a) == 0) == (a == b)
  if a.is_digit() != b.is_digit() { expect a.sticks_not_in(b) == a.slots.size }
}

expect spell(row("12−5=7")) == "12 − 5 = 7"

// Draws the given positions of each symbol as one line of type, with a dot where there's no stick.
fn sketch(text: Str, marks: [(Slot?, Str)]) -> Text {
  cells = row(text).map(symbol => {
    marks
      .map(((slot, mark)) => if slot is some(at) and symbol.slots.has(at) { mark } else { "." })
      .join("")
  })

  cells.join(" ")
}

// Every proof and model takes the shapes from the table, so here they're drawn out by hand.
test "each digit looks like the one that the key writes" {
  digits = "0123456789"
  lines = [
    sketch(digits, [(none, ""), (:top, "_"), (none, "")]),
    sketch(digits, [(:upper_left, "|"), (:middle, "_"), (:upper_right, "|")]),
    sketch(digits, [(:lower_left, "|"), (:bottom, "_"), (:lower_right, "|")]),
  ]

  expect lines.join("\n") == """
    ._. ... ._. ._. ... ._. ._. ._. ._. ._.
    |.| ..| ._| ._| |_| |_. |_. ..| |_| |_|
    |_| ..| |_. ._| ..| ._| |_| ..| |_| ._|
    """
}

test "each sign looks like the one that the key writes" {
  expect sketch("+−×/=", [
    (:bar, "-"),
    (:lower_bar, "_"),
    (:upright, "|"),
    (:rising, "/"),
    (:falling, `\`),
  ]) == `-.|.. -.... .../\ .../. -_...`
}

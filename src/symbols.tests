import ./helpers { row }

test "digits and signs take the usual numbers of sticks" {
  expect row("0123456789").map(digit => digit.slots.size) == [6, 2, 5, 5, 4, 5, 6, 3, 7, 6]
  expect row("+−×/=").map(sign => sign.slots.size) == [2, 1, 2, 1, 2]
  expect stick_count(row("6 + 4 = 4")) == 18
}

test "no two symbols look alike, and a digit shares no position with a sign" {
  a = each(Symbol.all)
  b = each(Symbol.all)
  expect (a.sticks_not_in(b) == 0 and b.sticks_not_in(a) == 0) == (a == b)
  if a.is_digit() != b.is_digit() { expect a.sticks_not_in(b) == a.slots.size }
}

expect spell(row("12−5=7")) == "12 − 5 = 7"

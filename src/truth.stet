// What "true" and "false" mean in whole-number arithmetic. Only claims use this. It has to stay
// apart from arithmetic.stet, which is proved against it, so that one slip can't change both.
import ./symbols { Symbol }

pub spec fn is_true(row: [Symbol]) -> Bool { both_sides(row) is some((a, b)) and a == b }

// A row that can't be worked out in whole numbers is neither true nor false.
pub spec fn is_false(row: [Symbol]) -> Bool { both_sides(row) is some((a, b)) and a != b }

spec fn both_sides(row: [Symbol]) -> (Int, Int)? {
  [left, right] = row.split_where(symbol => symbol == :equals) else return none
  (try side_value(left), try side_value(right))
}

// A side is terms joined by + and −, which are worked from left to right.
pub spec fn side_value(side: [Symbol]) -> Int? {
  at = side.find_last_where(symbol => symbol is :plus | :minus) else return term_value(side)
  step(side_value(side[..at]), side[at], term_value(side[at + 1..]))
}

// A term is numbers joined by × and /, which are worked from left to right.
spec fn term_value(term: [Symbol]) -> Int? {
  at = term.find_last_where(symbol => symbol is :times | :divide) else return number_value(term)
  step(term_value(term[..at]), term[at], number_value(term[at + 1..]))
}

// No step may go below zero, divide by zero or leave a remainder.
pub spec fn step(left: Int?, sign: Symbol, right: Int?) -> Int? {
  (a, b) = (try left, try right)
  match sign {
    :plus => a + b
    :minus if a >= b => a - b
    :times => a * b
    :divide if b > 0 and a % b == 0 => a / b
    else => none
  }
}

// A number has at least one digit, and no leading zero.
pub spec fn number_value(digits: [Symbol]) -> Int? {
  if digits.is_empty() or (digits.size > 1 and digits[0] == :zero) { return none }
  decimal_value(digits)
}

pub spec fn decimal_value(digits: [Symbol]) -> Int? {
  claim if result is some(value) { value >= 0 and digits.all(symbol => symbol.is_digit()) }

  last = digits.last() else return 0
  10 * (try decimal_value(digits[..digits.size - 1])) + (try digit_value(last))
}

spec fn digit_value(symbol: Symbol) -> Int? {
  match symbol {
    :zero => 0
    :one => 1
    :two => 2
    :three => 3
    :four => 4
    :five => 5
    :six => 6
    :seven => 7
    :eight => 8
    :nine => 9
    :plus | :minus | :times | :divide | :equals => none
  }
}

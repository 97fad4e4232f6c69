// Decides whether a row of symbols is a true equation.
part proofs/arithmetic

import ./symbols { Symbol }
import ./truth

// An equation is *plain* if it has one equals sign and no leading zero, and every step of working
// it out gives a whole number: 0, 1, 2 and so on.
pub type Verdict =
  | right     // plain, and its sides are equal
  | wrong     // plain, and its sides differ
  | arguable  // not plain, but its sides are equal, as in 5 = 5 = 5 or 1 / 2 = 3 / 6
  | nonsense  // anything else

// An exact fraction, which remembers whether all the steps that led to it were plain.
type Value { numerator: Int, denominator: Int = 1, is_plain: Bool = true } where denominator > 0
  claim if @is_plain { @numerator >= 0 and @numerator % @denominator == 0 }

spec fn Value.whole(self) -> Int { @numerator / @denominator }

// The whole number that a value stands for, if it's plain.
spec fn plain_number(value: Value?) -> Int? {
  known = try value
  if known.is_plain { known.whole() } else { none }
}

pub fn judge(row: [Symbol]) -> Verdict {
  claim (result == :right) == truth.is_true(row)
  claim (result == :wrong) == truth.is_false(row)

  var sides = List<Value>()
  written = row.split_where(symbol => symbol == :equals)
  for at, side in written {
    invariant sides.size == at
    invariant every i in 0..at { plain_number(sides[i]) == truth.side_value(written[i]) }

    sides.push(evaluate(side) else return :nonsense)
  }

  if sides.size < 2 { return :nonsense }
  verdict(
    is_plain: sides.size == 2 and sides.all(side => side.is_plain),
    is_balanced: sides.all(side => side.is_equal_to(sides[0])),
  )
}

table verdict(is_plain: Bool, is_balanced: Bool) -> Verdict {
  true  | true  => :right
  true  | false => :wrong
  false | true  => :arguable
  false | false => :nonsense
}

// Works out one side of an equation, or returns none if it isn't plain.
pub fn whole_value(side: [Symbol]) -> Int? {
  claim result == truth.side_value(side)

  value = try evaluate(side)
  if value.is_plain { value.numerator / value.denominator } else { none }
}

// Returns none if a number is missing or the side divides by zero. Splitting at the last of the
// weakest signs puts × and / before + and −, and otherwise works from left to right.
fn evaluate(side: [Symbol]) -> Value? {
  claim plain_number(result) == truth.side_value(side)

  at = side.find_last_where(symbol => symbol is :plus | :minus)
    else side.find_last_where(symbol => symbol is :times | :divide)
    else return read_number(side)

  combine(try evaluate(side[..at]), side[at], try evaluate(side[at + 1..]))
}

fn read_number(digits: [Symbol]) -> Value? {
  claim plain_number(result) == truth.number_value(digits)

  if digits.is_empty() or not digits.all(symbol => symbol.is_digit()) { return none }
  var number = 0
  for at, digit in digits {
    invariant truth.decimal_value(digits[..at]) == number

    number = number * 10 + Int(digit)
  }

  Value { numerator: number, is_plain: digits.size == 1 or digits[0] != :zero }
}

fn combine(left: Value, sign: Symbol, right: Value) -> Value? {
  claim plain_number(result) == truth.step(plain_number(left), sign, plain_number(right))

  common = left.denominator * right.denominator
  a = left.numerator * right.denominator
  b = right.numerator * left.denominator
  (numerator, denominator) = match sign {
    :plus => (a + b, common)
    :minus => (a - b, common)
    :times => (left.numerator * right.numerator, common)
    :divide => (a, b)  // A divisor is a written number, so it's never negative.
    else => panic("only an operator joins two values")
  }

  proof plain_steps_cancel(left, right)
  if denominator == 0 { return none }
  is_whole = numerator >= 0 and numerator % denominator == 0
  Value { numerator, denominator, is_plain: left.is_plain and right.is_plain and is_whole }
}

fn Value.is_equal_to(self, other: Value) -> Bool {
  claim if @is_plain and other.is_plain { result == (@whole() == other.whole()) }

  @numerator * other.denominator == other.numerator * @denominator
}

// The true equations that puzzles start from. They're small enough to do in one's head.
import ./arithmetic
import ./symbols { Row, Symbol }

type Number = Int where 0 <= it <= 99

const operators: [Symbol] = [:plus, :minus, :times, :divide]

// Returns the equations in groups of one kind each. A deck picks a group first, since otherwise
// the thousands of long sums would crowd out the times table.
pub fn families(plus_minus: Bool) -> List<List<Row>> {
  signs = operators.filter(sign => not plus_minus or sign is :plus | :minus)
  var all = signs.map(sign => two_numbers(sign, 1, 9))
  all.append(signs.map(sign => two_numbers(sign, 10, 99)))
  all.append(signs.map(sign => three_digits(sign)))
  all
}

// Equations such as 12 − 5 = 7, whose first number is from `low` to `high`.
fn two_numbers(sign: Symbol, low: Number, high: Number) -> List<Row> {
  var sides = List<Row>()
  for a in low..=high {
    for b in least_after(sign)..=high { sides.push(digits(a) + [sign] + digits(b)) }
  }

  sides.filter_map(side => complete(side))
}

// Equations such as 3 × 4 + 5 = 17, with this first sign.
fn three_digits(first: Symbol) -> List<Row> {
  var sides = List<Row>()
  for second in [Symbol.plus, Symbol.minus] {
    for a in 1..=9 {
      for b in least_after(first)..=9 {
        for c in 1..=9 {
          sides.push(digits(a) + [first] + digits(b) + [second] + digits(c))
        }
      }
    }
  }

  sides.filter_map(side => complete(side))
}

// Multiplying or dividing by 1 is dull.
fn least_after(sign: Symbol) -> Number {
  if sign is :times | :divide { 2 } else { 1 }
}

// Adds the equals sign and the result, unless the result isn't a Number.
fn complete(side: Row) -> Row? {
  value = try Number.of(try arithmetic.whole_value(side))
  side + [:equals] + digits(value)
}

fn digits(number: Number) -> Row {
  if number < 10 {
    [Symbol.all[number]]
  } else {
    [Symbol.all[number / 10], Symbol.all[number % 10]]
  }
}

test "every starting equation is true, and appears once" {
  all = families(plus_minus: false).flat_map(family => family)
  expect all.all(sum => arithmetic.judge(sum) == :right)
  expect Set.of(all).size == all.size
  expect all.map(sum => sum.size).max() == 8
  expect families(plus_minus: false).all(family => not family.is_empty())
}

test "plus and minus keep every starting equation that has no other operator" {
  expect families(plus_minus: true).flat_map(family => family)
    == families(plus_minus: false)
      .flat_map(family => family)
      .filter(sum => not symbols.has_times_or_divide(sum))
}

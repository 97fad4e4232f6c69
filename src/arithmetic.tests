import ./helpers { row }
import ./referee
import ./search
import ./sums
import ./symbols { Row }

test "true equations are right" {
  text = each("2+2=4", "0=0", "12=3×4", "7−7=0", "0/5=0", "99×9=891", "8/2=1+3")
  expect judge(row(text)) == :right
}

test "× and / come first, and otherwise the order is left to right" {
  expect judge(row(each("2+3×4=14", "9−3−2=4", "9−3+2=8", "8/4/2=1", "8/4×2=4"))) == :right
  expect judge(row(each("2+3×4=20", "9−3−2=8", "9−3+2=4", "8/4/2=4", "8/4×2=1"))) == :wrong
}

test "chains, leading zeros, fractions and negative steps are arguable if they balance" {
  text = each("5=5=5", "05+3=8", "1−1=00", "3/2×4=6", "1/2=3/6", "2−5+7=4", "1−3=2−4")
  expect judge(row(text)) == :arguable
}

test "a remainder isn't dropped, and a broken row is neither right nor wrong" {
  text = each("7/2=3", "3−5=0", "5=5=6", "1/0=0", "0/0=0/0", "1+2−3", "", "=", "1+=1", "−1=−1")
  expect judge(row(text)) == :nonsense
}

test "agrees with the machine's arithmetic" (a: u8, b: u8, c: u8) {
  (x, y, z) = (Int(a), Int(b), Int(c))
  expect whole_value(row("{x}+{y}×{z}")) == x + y * z
  expect whole_value(row("{x}−{y}+{z}")) == if x >= y { some(x - y + z) } else { none }
  expect whole_value(row("{x}/{y}")) == if y > 0 and x % y == 0 { some(x / y) } else { none }
  expect judge(row("{x}+{y}={z}")) == if x + y == z { Verdict.right } else { Verdict.wrong }
}

// The row is on both sides so that a failure shows it.
fn compare(one: Row) { expect (one, judge(one)) == (one, referee.verdict(one)) }

// Compares the verdicts on `start`, and on every way to add up to `more` of these symbols to it.
fn compare_all(start: Row, choices: [Symbol], more: Int) {
  compare(start)
  if more == 0 { return }
  for symbol in choices { compare_all(start + [symbol], choices, more - 1) }
}

test "agrees with the referee on every short row" {
  set_time_limit(120s)
  compare_all([], Symbol.all, 3)
  compare_all([], row("012+−×/="), 5)
}

test "agrees with the referee on every three signs between small numbers" {
  set_time_limit(120s)
  var rows: List<Row> = [[]]
  for column in 0..7 {
    choices = row(if column % 2 == 0 { "0124" } else { "+−×/=" })
    rows = rows.flat_map(start => choices.map(symbol => start + [symbol]))
  }

  for one in rows { compare(one) }
}

test "agrees with the referee on the rows that spoiling equations makes" {
  set_time_limit(120s)
  var seen = Set<Verdict>()
  for family in sums.families(plus_minus: false) {
    for at in 0..family.size by family.size / 10 {
      for spoiled in search.rearrangements(family[at], 1) + search.rearrangements(family[at], 2) {
        compare(spoiled)
        seen.add(judge(spoiled))
      }
    }
  }

  expect seen == Set.of(Verdict.all)
}

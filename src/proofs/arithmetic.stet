// Why fractions that stand for whole numbers behave as those numbers do.
part of arithmetic

spec fn cancels_to(numerator: Int, denominator: Int, whole: Int) -> Bool {
  numerator >= 0
    and denominator > 0
    and numerator % denominator == 0
    and numerator / denominator == whole
}

proof fn quotient_of_multiple(whole: Int, denominator: Int) {
  require whole >= 0 and denominator > 0
  claim cancels_to(whole * denominator, denominator, whole)
}

// A common factor changes neither a quotient nor whether there's a remainder.
proof fn common_factor_cancels(a: Int, b: Int, factor: Int) {
  require a >= 0 and b > 0 and factor > 0
  claim (a * factor) / (b * factor) == a / b
  claim ((a * factor) % (b * factor) == 0) == (a % b == 0)
}

// Over a common denominator, each plain value's numerator is a multiple of it.
proof fn over_common_denominator(left: Value, right: Value) {
  require left.is_plain and right.is_plain

  spec common = left.denominator * right.denominator
  claim common > 0 and left.whole() >= 0 and right.whole() >= 0
  claim left.numerator * right.denominator == left.whole() * common
  claim right.numerator * left.denominator == right.whole() * common
  claim left.numerator * right.numerator == (left.whole() * right.whole()) * common
}

// What the fraction that each sign makes of two plain values comes to.
proof fn plain_steps_cancel(left: Value, right: Value) {
  spec x = left.whole()
  spec y = right.whole()
  spec common = left.denominator * right.denominator
  spec a = left.numerator * right.denominator
  spec b = right.numerator * left.denominator
  claim if left.is_plain and right.is_plain {
    cancels_to(a + b, common, x + y)
      and (if x >= y { cancels_to(a - b, common, x - y) } else { a < b })
      and cancels_to(left.numerator * right.numerator, common, x * y)
      and (if y > 0 {
        a >= 0 and b > 0 and a / b == x / y and (a % b == 0) == (x % y == 0)
      } else {
        b == 0
      })
  }

  if not left.is_plain or not right.is_plain { return }
  over_common_denominator(left, right)

  // One step for each of + − × and /.
  quotient_of_multiple(x + y, common)
  if x >= y { quotient_of_multiple(x - y, common) }
  quotient_of_multiple(x * y, common)
  if y > 0 { common_factor_cancels(x, y, common) }
}

// A second opinion on an equation, which shares no code with `judge`. It reads the written text
// once from left to right, as a person would, and keeps its fractions in lowest terms.
import ./arithmetic { Verdict }
import ./symbols { Symbol, spell }

data Fraction { above: Int, below: Int }

fn fraction(above: Int, below: Int) -> Fraction {
  factor = above.abs().gcd(below)
  Fraction { above: above / factor, below: below / factor }
}

pub fn verdict(row: [Symbol]) -> Verdict {
  sides = spell(row).split('=').map(side => "{side}")
  if sides.size == 1 { return :nonsense }

  var values = Set<Fraction>(), is_odd = sides.size > 2
  for side in sides {
    values.add(work_out(side, edit is_odd) else return :nonsense)
  }

  if values.size == 1 {
    return if is_odd { :arguable } else { :right }
  }

  if is_odd { :nonsense } else { :wrong }
}

// Sets `is_odd` on meeting a leading zero, a fraction or a negative number.
fn work_out(side: Str, edit is_odd: Bool) -> Fraction? {
  var total = fraction(0, 1), term = fraction(0, 1), direction = 1
  padded = "+ {side} + 0"  // The last + adds the last term to the total.
  words = padded.words().list()
  for pair in words.chunks(2) {
    [sign, digits] = pair else return none
    number = try digits.parse_digits(10)
    match sign {
      "×" => term = fraction(term.above * number, term.below)
      "/" if number > 0 => term = fraction(term.above, term.below * number)
      "+" | "−" => {
        above = total.above * term.below + direction * term.above * total.below
        total = fraction(above, total.below * term.below)
        term = fraction(number, 1)
        direction = if sign == "+" { 1 } else { -1 }
      }
      else => return none
    }

    if digits != "{number}" or term.below != 1 or total.above < 0 { is_odd = true }
  }

  total
}

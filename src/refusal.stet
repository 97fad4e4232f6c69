// Why a plan is refused, and how that's put to the host.
import ./deck { most_repairs }
import ./plan { most_rounds }
import ./symbols { Row, spell }
import ./vetting { most_symbols }

const number_words: [Str] = ["no", "one", "two", "three", "four", "five", "six", "seven", "eight"]

// Lines are counted from 1, including those that are skipped.
pub type Refusal = no_rounds | too_many_rounds | bad_line(line: Int, fault: Fault)

// A line that has several of these is refused for the one that's listed first.
pub type Fault =
  // It can't be read.
  | not_a_round
  | space_in_number
  // Its equation wouldn't make a fit puzzle.
  | breaks_plus_minus
  | too_long
  | already_true
  | not_plain
  | no_repair
  | arguable(Row)
  | too_many_repairs(Size)
  | repair_breaks_plus_minus(Row)
  // It clashes with an earlier line, of which the first is named. A round that's one too many is
  // refused for that instead.
  | same_front(line: Int)
  | same_answer(line: Int, answer: Row)

pub fn Refusal.message(self) -> Text {
  match self {
    :no_rounds => "the plan has no rounds"
    :too_many_rounds => "the plan has more than {most_rounds} rounds"
    :bad_line(line, fault) => "line {line}: {fault.message()}"
  }
}

fn Fault.message(self) -> Text {
  match self {
    :not_a_round => "it's neither a grade, such as \"hard\" or \"hard 2\", nor an equation"
    :space_in_number => "a number has a space in it, and an equation takes no number of moves"
    :breaks_plus_minus => "it has × or /, so --plus-minus rules it out"
    :too_long => "it's too long, with more than {most_symbols} symbols"
    :already_true => "it's already true"
    :not_plain => "it breaks the rules for a printed equation: one equals sign, a number on each "
      + "side of every sign, no leading zero, and a whole number, 0 or more, at every step"
    :no_repair => "two moves can't fix it"
    :arguable(row) => "the fewest moves that balance it can make it arguable, as in {spell(row)}"
    :too_many_repairs(count) => "it has more than {number_words[most_repairs]} repairs ({count})"
    :repair_breaks_plus_minus(row) => "it has the repair {spell(row)}, so --plus-minus rules it out"
    :same_front(line) => "it has the same front as line {line}"
    :same_answer(line, answer) => "it shares the answer {spell(answer)} with line {line}"
  }
}

import ./helpers { row }

pub fn own(text: Str, moves: MoveCount) -> Round { :own(Puzzle.check(row(text), moves)) }

pub fn rounds_in(text: Str, plus_minus: Bool = false) -> List<Round> {
  Plan.parse(text, plus_minus).rounds
}

pub fn refusal_of(text: Str, plus_minus: Bool = false) -> Refusal? {
  _ = Plan.parse(text, plus_minus) catch refused { return refused }
  none
}

pub fn fault_of(line: Str, plus_minus: Bool = false) -> Fault? {
  :bad_line(1, found) = try refusal_of(line, plus_minus) else panic("the wrong line was named")
  found
}

test "each line is a round, in order" {
  expect rounds_in("hard 2\n5 - 1 + 6 = 48\neasy\n6+4=4\nmedium 1\neasy") == [
    :dealt(:hard, 2),
    own("5−1+6=48", 2),
    :dealt(:easy, none),
    own("6+4=4", 1),
    :dealt(:medium, 1),
    :dealt(:easy, none),
  ]
}

test "a plan has 1 to 50 rounds" {
  expect refusal_of(each("", "\n\n", "# Friday\n")) == :no_rounds
  expect rounds_in("# a round\n\neasy\n".repeat(50)).size == 50
  expect refusal_of("easy\n".repeat(51)) == :too_many_rounds
}

test "two equations can't share a front or an answer" {
  expect refusal_of("easy\n9*5=18\n6+4=4\n\n9 x 5 = 18") == :bad_line(5, :same_front(2))
  expect refusal_of("24+32=57\nmedium\n24+35=57") == :bad_line(3, :same_answer(1, row("24+33=57")))

  // Any answer counts, and not just the easiest, which for 5 = 2 is 2 = 2.
  expect refusal_of("#\n5=2\n9=4") == :bad_line(3, :same_answer(2, row("3=3")))
}

test "the first bad line is named, counting those that are skipped" {
  expect refusal_of("# Friday\neasy 1\n\n2+2=4\nhard 3\n") == :bad_line(4, :already_true)
  expect refusal_of("6+4=4\n6+4=4\nhard 3") == :bad_line(2, :same_front(1))
  expect refusal_of("easy\nhard 3\n{"easy\n".repeat(60)}") == :bad_line(2, :not_a_round)
}

test "plus and minus leave other lines alone, and the first bad one is still named" {
  text = "# 6 x 7 / 2\nhard 2\n6+4=4\n5-1+6=48"
  expect rounds_in(text, plus_minus: true) == rounds_in(text)
  expect refusal_of("9*5=18\n2+2=4", plus_minus: true) == :bad_line(1, :breaks_plus_minus)
  expect refusal_of("2+2=4\n9*5=18", plus_minus: true) == :bad_line(1, :already_true)
  expect refusal_of("\n5+7-1=4\n9*5=18", plus_minus: true)
    is some(:bad_line(2, :repair_breaks_plus_minus(_)))
}

test "any text is either a plan or refused" (text: Text) {
  for plus_minus in [false, true] { _ = refusal_of(text, plus_minus)?.message() }
}

import ./helpers { fronts_and_answers, row, signs_in }
import ./repair { Grade }
import ./search
import ./symbols { spell }

fn night(text: Str, seed: u64) -> List<Puzzle> { deal(Plan.parse(text, plus_minus: false), seed) }

fn shares_nothing(puzzles: [Puzzle]) -> Bool {
  rows = fronts_and_answers(puzzles)
  Set.of(rows).size == rows.size
}

test "every round is what its line asked for, in the plan's order" (seed: u64) {
  set_time_limit(120s)
  puzzles = night("hard 2\n6+4=4\neasy 1\nmedium\n5-1+6=48\nhard 1", seed)
  expect puzzles.map(puzzle => puzzle.effort().grade().name).join(" ")
    == "hard easy easy medium hard hard"
  expect [0, 1, 2, 4, 5].map(at => puzzles[at].moves) == [2, 1, 1, 2, 1]
  expect puzzles[1].printed == row("6+4=4") and puzzles[4].printed == row("5−1+6=48")
  expect shares_nothing(puzzles)
}

test "fifty rounds of any one kind can be dealt, with or without plus and minus" {
  set_time_limit(120s)
  (grade, moves, plus_minus) = (each(Grade.all), each(1..=2), each(false, true))
  puzzles = deal(Plan.parse("{grade.name} {moves}\n".repeat(50), plus_minus), 1)
  expect puzzles.size == 50 and shares_nothing(puzzles)
  expect puzzles.all(puzzle => puzzle.effort().grade() == grade and puzzle.moves == moves)
  if plus_minus { expect signs_in(fronts_and_answers(puzzles)) == "+−=" }
}

test "a grade alone gives rounds of one move and of two" {
  expect Set.of(night("medium\n".repeat(20), 1).map(puzzle => puzzle.moves)).size == 2
}

// Lists the one-move puzzles that a host could write with this one's answer, including itself.
fn rivals_of(usual: Puzzle) -> List<Puzzle> {
  search.rearrangements(usual.repairs[0].answer, 1).filter_map(printed => {
    found = Puzzle.check(printed, 1) catch _ { return none }
    if found.repairs.size <= 4 { found } else { none }
  })
}

test "a dealt round avoids the front and the answers of a later equation" {
  var same_fronts = 0, same_answers = 0
  for seed in 0..5 {
    usual = night("easy 1", u64(seed))[0]
    for rival in rivals_of(usual) {
      puzzles = night("easy 1\n{spell(rival.printed)}", u64(seed))
      expect puzzles[1] == rival and shares_nothing(puzzles)
      if rival == usual { same_fronts += 1 } else { same_answers += 1 }
    }
  }

  expect same_fronts == 5 and same_answers >= 5
}

test "the seed decides the night" {
  text = "easy\nmedium\nhard"
  expect night(text, 7) == night(text, 7) and night(text, 7) != night(text, 8)
}

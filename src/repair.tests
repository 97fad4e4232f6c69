import ./helpers { row }
import ./model
import ./search

fn graded(start: Str, answer: Str) -> (Int, Grade) {
  effort = Repair.new(row(start), row(answer)).effort
  (effort.points(), effort.grade())
}

test "traveling sticks and changed signs raise the grade" {
  expect graded("6+4=4", "0+4=4") == (1, :easy)    // inside a digit
  expect graded("8+3=5", "6+3=9") == (2, :easy)    // between digits
  expect graded("8−2=4", "8/2=4") == (3, :medium)  // inside a sign
  expect graded("6+4=4", "8−4=4") == (4, :medium)  // from a sign to a digit
  expect graded("3−8=5", "3=8−5") == (6, :hard)    // between signs
}

test "two sticks that can stay in their own digits don't count as traveling" {
  expect Repair.new(row("62"), row("93")).effort
    == Effort { moves: 2, travels: 0, changed_signs: 0 }
  expect Repair.new(row("765"), row("196")).effort.travels == 1
}

test "making a repair's moves gives its answer" (start: [Symbol; 5]) {
  count = each(1..=2)
  for answer in search.rearrangements(start, count) {
    moves = Repair.new(start, answer).moves
    expect moves.size == count
    expect model.after_moves(start, moves) == answer
  }
}

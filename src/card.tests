import ./deck
import ./eye
import ./model

// Cuts a face into its rows of matches.
fn rows_of(face: Html) -> List<Text> {
  copy face.xml().split_text("class=\"row\"").map(part => "{part}")[1..]
}

test "a front shows the false equation, its task and its grade, and no answer" {
  for puzzle in deck.deal(deck.Order { count: 30, seed: 1 }) {
    face = front(puzzle, 3, 7)
    expect rows_of(face).map(row => eye.read_row(row, puzzle.printed.size))
      == [some(puzzle.printed)]
    text = face.xml()
    expect text.contains(["Move one matchstick<", "Move two matchsticks<"][puzzle.moves - 1])
    expect text.count("★") == puzzle.effort().points()
    expect text.contains(">Card 3<") and text.contains(">Deck 7<")
    for repair in puzzle.repairs {
      expect not text.replace(" ", "").contains(spell(repair.answer).replace(" ", ""))
    }
  }
}

// The writing that differs from one front to another: the task, the grade and the stars.
fn own_words(puzzle: Puzzle) -> (Text, Text, Text) {
  points = puzzle.effort().points()
  task = ["Move one matchstick", "Move two matchsticks"][puzzle.moves - 1]
  (task, ["EASY", "EASY", "MEDIUM", "MEDIUM"].get(points - 1) else "HARD", "★".repeat(points))
}

test "a front has just these words" {
  for puzzle in deck.deal(deck.Order { count: 100, seed: 1 }) {
    (task, grade, stars) = own_words(puzzle)
    expect eye.writing(svg_file(front(puzzle, 3, 7))) == [
      "Card 3",
      "Deck 7",
      task,
      "to make this equation true",
      "Every symbol keeps its place. Digits stay digits, and signs stay signs.",
      "The signs are + − × / and =. Work out × and / before + and −.",
      grade,
      stars,
    ]
  }
}

test "a front has no mark that hints at a move" {
  var remainders = Set<(Int, Text)>()
  for puzzle in deck.deal(deck.Order { count: 100, seed: 1 }) {
    text = front(puzzle, 3, 7).xml()
    expect not text.contains("#halo") and not text.contains("#gap") and eye.arrows(text).is_empty()

    // Apart from the false equation and a card's own words, fronts differ only in their scale,
    // which goes by the number of symbols.
    (task, grade, _) = own_words(puzzle)
    bare = text.replace(picture.draw_row(puzzle.printed).xml(), "")
    remainders.add(
      (puzzle.printed.size, bare.replace(task, "").replace(grade, "").replace("★", ""))
    )
  }

  expect remainders.keys().map(((size, _)) => size).sorted() == [5, 6, 7, 8]
}

test "following a back's arrows turns the front into each answer" {
  for puzzle in deck.deal(deck.Order { count: 200, seed: 1 }) {
    columns = puzzle.printed.size
    face = back(puzzle, 1, 1)
    rows = rows_of(face)
    expect rows.size == max(2, puzzle.repairs.size)
    if puzzle.repairs is [only] { expect eye.read_row(rows[1], columns) == only.answer }
    for index, repair in puzzle.repairs {
      before = rows[index]
      expect eye.read_row(before, columns) == puzzle.printed
      expect eye.arrows(before).size == puzzle.moves

      var sticks = model.lay_out(puzzle.printed)
      for (start, tip) in eye.arrows(before) {
        source = eye.place_under(start, "match", before, columns)
        target = eye.place_under(tip, "gap", before, columns)
        sticks[source.column].retain(slot => slot != source.slot)
        sticks[target.column].push(target.slot)
      }

      expect model.read_back(sticks) == repair.answer
      expect face.xml().contains(spell(repair.answer))
    }
  }
}

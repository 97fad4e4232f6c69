import ./deck
import ./eye
import ./helpers
import ./model
import ./player

// Cuts a face into its rows of matches.
fn rows_of(face: Html) -> List<Text> {
  copy face.xml().split_text("class=\"row\"").map(part => "{part}")[1..]
}

test "a front shows the false equation, its task and its grade, and no answer" {
  for puzzle in deck.deal(deck.Order { count: 30, seed: 1 }) {
    face = front(puzzle, "Card 3", 7)
    expect rows_of(face).map(row => eye.read_row(row, puzzle.printed.size))
      == [some(puzzle.printed)]
    text = face.xml()
    expect text.contains(["Move one matchstick<", "Move two matchsticks<"][puzzle.moves - 1])
    expect text.count("★") == puzzle.effort().points()
    expect text.contains(">Card 3<") and text.contains(">Deck 7<")
    for repair in puzzle.repairs {
      expect not text.replace(" ", "").contains(spell(repair.answer).replace(" ", ""))
    }
  }
}

// What a player who keeps to the puzzle's front could offer after this many moves.
fn offered(puzzle: Puzzle, moves: Size) -> List<Text> {
  player.answers(front(puzzle, "Card 1", 1).xml(), puzzle.printed.size, moves)
}

test "a front rules out a digit's other shapes" {
  // One move would make 90 / 15 = 6 with a five-stick 6, and 2 + 5 = 7 with a four-stick 7.
  expect offered(Puzzle.check(helpers.row(each("90/15=5", "2+5=4")), 2), 1) == []

  // It would also make 9 − 9 = 0 with a five-stick 9.
  expect offered(Puzzle.check(helpers.row("9−3=0"), 1), 1) == ["9 − 3 = 6"]
}

test "a front rules out a new symbol" {
  // The upright of the + would make 25 − 21 = 4 − 0.
  expect offered(Puzzle.check(helpers.row("25+21=40"), 1), 1) == ["25 + 21 = 46"]
}

test "a player who keeps to a front finds just its answers, and none sooner" (seed: u64) {
  set_time_limit(120s)
  for puzzle in deck.deal(deck.Order { count: 4, seed }) {
    for fewer in 0..puzzle.moves { expect offered(puzzle, fewer) == [] }
    expect offered(puzzle, puzzle.moves)
      == puzzle.repairs.map(repair => spell(repair.answer)).sorted()
  }
}

// The writing that differs from one front to another: the task, the grade and the stars.
fn own_words(puzzle: Puzzle) -> (Text, Text, Text) {
  points = puzzle.effort().points()
  task = ["Move one matchstick", "Move two matchsticks"][puzzle.moves - 1]
  (task, ["EASY", "EASY", "MEDIUM", "MEDIUM"].get(points - 1) else "HARD", "★".repeat(points))
}

test "a front has just these words" {
  for puzzle in deck.deal(deck.Order { count: 100, seed: 1 }) {
    (task, grade, stars) = own_words(puzzle)
    expect eye.writing(svg_file(front(puzzle, "Card 3", 7))) == [
      "Card 3",
      "Deck 7",
      task,
      "to make this equation true",
      "Use only these shapes:",
      "Every symbol keeps its place, and no new one may be added.",
      "Digits stay digits, and signs stay signs. Work out × and / before + and −.",
      grade,
      stars,
    ]
  }
}

test "a front has no mark that hints at a move" {
  var remainders = Set<(Int, Text)>()
  for puzzle in deck.deal(deck.Order { count: 100, seed: 1 }) {
    text = front(puzzle, "Card 3", 7).xml()
    expect not text.contains("#halo") and not text.contains("#gap") and eye.arrows(text).is_empty()

    // Apart from the false equation and a card's own words, fronts differ only in their scale,
    // which goes by the number of symbols.
    (task, grade, _) = own_words(puzzle)
    bare = text.replace(picture.draw_row(puzzle.printed).xml(), "")
    remainders.add(
      (puzzle.printed.size, bare.replace(task, "").replace(grade, "").replace("★", ""))
    )
  }

  expect remainders.keys().map(((size, _)) => size).sorted() == [5, 6, 7, 8]
}

test "following a back's arrows turns the front into each answer" {
  for puzzle in deck.deal(deck.Order { count: 200, seed: 1 }) + own_puzzles() {
    columns = puzzle.printed.size
    face = back(puzzle, "Card 1", 1)
    rows = rows_of(face)
    expect rows.size == max(2, puzzle.repairs.size)
    if puzzle.repairs is [only] { expect eye.read_row(rows[1], columns) == only.answer }
    for index, repair in puzzle.repairs {
      before = rows[index]
      expect eye.read_row(before, columns) == puzzle.printed
      expect eye.arrows(before).size == puzzle.moves

      var sticks = model.lay_out(puzzle.printed)
      for (start, tip) in eye.arrows(before) {
        source = eye.place_under(start, "match", before, columns)
        target = eye.place_under(tip, "gap", before, columns)
        sticks[source.column].retain(slot => slot != source.slot)
        sticks[target.column].push(target.slot)
      }

      expect model.read_back(sticks) == repair.answer
      expect face.xml().contains(spell(repair.answer))
    }
  }
}

// A host's own equations can be shorter or longer than any that's dealt.
fn own_puzzles() -> List<Puzzle> {
  shortest = "8=3 5=8 5=2"
  longer = "24+6×7=85 688+1=694 7+7=96+58 82=9×9−28"
  longest = "41×4+6=5/1 867−41=958 1×2×3×4=10 0/9×4094=8"
  puzzles = "{shortest} {longer} {longest}".words()
    .map(text => { Puzzle.with_fewest_moves(helpers.row(text)) })

  expect puzzles.map(puzzle => puzzle.repairs.size) == [1, 2, 3, 1, 2, 3, 4, 1, 2, 3, 4]
  puzzles
}

// This has every number of repairs.
fn varied_deck() -> List<Puzzle> {
  puzzles = deck.deal(deck.Order { count: 200, seed: 2 })
  expect Set.of(puzzles.map(puzzle => puzzle.repairs.size)).size == deck.most_repairs
  puzzles + own_puzzles()
}

test "a back writes each answer in the order of its pictures, and counts them" {
  captions = [
    "This is the only answer",
    "These are the only 2 answers",
    "These are the only 3 answers",
    "These are the only 4 answers",
  ]
  for puzzle in varied_deck() {
    var expected: List<Text> = ["Card 3", "Deck 7"]
    for repair in puzzle.repairs { expected.push(spell(repair.answer)) }
    expected.push(captions[puzzle.repairs.size - 1])
    expect eye.writing(svg_file(back(puzzle, "Card 3", 7))) == expected
  }
}

const frame = eye.Bounds { left: 65.0, top: 65.0, right: 1415.0, bottom: 985.0 }

test "no match is off its card, under another picture or less than 4 mm long" {
  for puzzle in varied_deck() {
    for face in [front(puzzle, "Card 1", 1), back(puzzle, "Card 1", 1)] {
      panels = eye.panels(face.xml())
      expect panels.size == rows_of(face).size
      for index, shown in panels {
        expect frame.holds(shown.baize)
        expect not panels[..index].any(other => other.baize.overlaps(shown.baize))
        expect shown.matches.size == symbols.stick_count(puzzle.printed)
        expect shown.matches.all(room => shown.baize.holds(room) and room.right - room.left >= 40.0)
      }
    }
  }
}

test "a front's chart is on the card, clear of the equation and at least 6 mm tall" {
  text = front(Puzzle.check(helpers.row("6+4=4"), 1), "Card 1", 1).xml()
  tag = eye.between(text, "class=\"chart\"", ">")
  [x, y] = eye.numbers(eye.between(tag, "translate(", ")")) else panic("the chart has no place")
  [scale] = eye.numbers(eye.between(tag, "scale(", ")")) else panic("the chart is stretched")
  (across, down) = (81.0 * F64(Symbol.all.size) * scale, 112.0 * scale)
  chart = eye.Bounds { left: x - across, top: y - down, right: x + across, bottom: y + down }
  expect frame.holds(chart) and not eye.panels(text)[0].baize.overlaps(chart)
  expect chart.bottom - chart.top >= 60.0
}

test "each answer is written just above the picture of its moves" {
  for puzzle in varied_deck() {
    text = back(puzzle, "Card 1", 1).xml()
    panels = eye.panels(text)
    for index, repair in puzzle.repairs {
      tag = text.cut_text(">{spell(repair.answer)}<").0.cut_last('<').1 else panic("no heading")
      baize = panels[index].baize
      expect (eye.attribute(tag, "x") - (baize.left + baize.right) / 2.0).abs() < 1.0
      expect 0.0 < baize.top - eye.attribute(tag, "y") < 30.0
    }
  }
}

// A browser silently leaves out a shape that isn't defined.
test "a file defines every shape and paint that it refers to" {
  puzzle = deck.deal(deck.Order { count: 1, seed: 7 })[0]
  file =
    svg_file(if each(true, false) { front(puzzle, "Card 1", 7) } else { back(puzzle, "Card 1", 7) })
  for (open, close) in [("href=\"#", "\""), ("url(#", ")")] {
    parts = file.split_text(open).list()
    for part in parts[1..] { expect file.count(" id=\"{part.cut_text(close).0}\"") == 1 }
  }

  expect file.contains("width=\"148mm\" height=\"105mm\"")
    and file.contains("viewBox=\"0 0 1480 1050\"")
}

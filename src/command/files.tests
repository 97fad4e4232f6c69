// What's in the files that the command saves: cards, their sheets, and the tables' sheets.
import server/scenarios { CommandResult, read_file, run_command, write_file }
import ../card
import ../deck
import ../eye
import ../host
import ../key
import ../main { has_quiz_folder, run_plan, with_tool }
import ../night
import ../plan { Plan }
import ../printout { Printout }
import ../puzzle { Puzzle }
import ../tables

test "saves each card and the key" with scenarios {
  puzzles = deck.deal(deck.Order { count: 10, seed: 5 })
  stdout = key.write(Printout { puzzles, unit: :card, seed: 5 })
  with_tool(() => {
    expect run_command("-n 10 -s 5 -o quiz") == CommandResult { stdout }
    expect read_file("quiz/key.txt") == stdout
    for index, puzzle in puzzles {
      name = "quiz/card-{(index + 1).zero_pad(3)}"
      expect read_file("{name}-front.svg")
        == card.svg_file(card.front(puzzle, "Card {index + 1}", 5))
      expect read_file("{name}-back.svg") == card.svg_file(card.back(puzzle, "Card {index + 1}", 5))
    }
  })
}

test "a night's cards and sheets are marked with their rounds" with scenarios {
  text = "hard\n6+4=4\neasy 2\nmedium\neasy"
  puzzles = night.deal(Plan.parse(text, plus_minus: false), 5)
  with_tool(() => {
    stdout = key.write(Printout { puzzles, unit: :round, seed: 5 })
    expect run_plan(text, "-s 5 -o quiz") == CommandResult { stdout }
    expect has_quiz_folder() and read_file("quiz/key.txt") == stdout
    for index, puzzle in puzzles {
      label = "Round {index + 1}"
      faces = [("front", card.front(puzzle, label, 5)), ("back", card.back(puzzle, label, 5))]
      for (side, face) in faces {
        expect eye.writing(face.xml())[0] == label
        expect read_file("quiz/card-00{index + 1}-{side}.svg") == card.svg_file(face)
        expect read_file("quiz/sheet-00{index / 4 + 1}-{side}.svg")?.count(face.xml()) == 1
      }
    }
  })
}

fn cards_on(sheet: Str) -> List<Text> {
  svg = read_file("quiz/sheet-{sheet}.svg") else panic("the sheet is missing")
  eye.cut_into_cards(svg).map(face => {
    "{eye.between(face, ">Card ", "<")} at {eye.between(face, "translate(", ")")}"
  })
}

test "sheets hold four cards, and the last holds what's left" with scenarios {
  with_tool(() => {
    expect run_command("-n 5 -s 5 -o quiz").exit_code == 0
    expect cards_on("001-front") == ["1 at 5 0", "2 at 1485 0", "3 at 5 1050", "4 at 1485 1050"]
    expect cards_on("001-back") == ["1 at 1485 0", "2 at 5 0", "3 at 1485 1050", "4 at 5 1050"]
    expect cards_on("002-front") == ["5 at 5 0"]
    expect cards_on("002-back") == ["5 at 1485 0"]
    expect read_file("quiz/sheet-003-front.svg") is none
  })
}

test "each side of a sheet has that side of its cards" with scenarios {
  puzzles = deck.deal(deck.Order { count: 5, seed: 5 })
  with_tool(() => {
    expect run_command("-n 5 -s 5 -o quiz").exit_code == 0
    for index, puzzle in puzzles {
      name = if index < 4 { "quiz/sheet-001" } else { "quiz/sheet-002" }
      expect read_file("{name}-front.svg")?.count(card.front(puzzle, "Card {index + 1}", 5).xml())
        == 1
      expect read_file("{name}-back.svg")?.count(card.back(puzzle, "Card {index + 1}", 5).xml())
        == 1
    }
  })
}

// Reads the pictures that a deck of two should have, and then these sheets for the tables.
pub fn pictures_in(place: Str, table_sheets: [Str] = []) -> List<Text?> {
  two_sided = ["card-001", "card-002", "sheet-001"].flat_map(name => {
    ["front", "back"].map(side => read_file("{place}/{name}-{side}.svg"))
  })

  two_sided + table_sheets.map(name => read_file("{place}/round-{name}.svg"))
}

test "every kind of picture asks for paper that it fills exactly" with scenarios {
  with_tool(() => {
    expect run_command("-n 2 -s 1 -m 1 -o quiz").exit_code == 0
    for saved in pictures_in("quiz") {
      svg = saved else panic("a picture is missing")
      (across, down) = (eye.between(svg, " width=\"", "\""), eye.between(svg, " height=\"", "\""))
      expect svg.count("@page") == 1
      expect eye.between(svg, "@page \{", "}").trim() == "size: {across} {down}; margin: 0"
    }
  })
}

test "five tables take two sheets a round" with scenarios {
  stdout = """
    Move One Matchstick: the key to deck 3

    Round 1: 120 + 30 = 160  (move 1 of 42 matches; easy, 1 point)
      130 + 30 = 160   lower left of the 2 → its lower right

    Round 2: 9 × 5 = 18  (move 1 of 24 matches; easy, 2 points)
      3 × 6 = 18   upper left of the 9 → lower left of the 5

    Round 3: 5 + 7 = 2  (move 1 of 17 matches; medium, 4 points)
      9 − 7 = 2   upright of the + → upper right of the 5

    """
  with_tool(() => {
    expect run_plan("120+30=160\r\n9*5=18\r\n5 + 7 = 2", "--seed 3 --tables 5 --out night")
      == CommandResult { stdout }
    puzzles = host.read_key(stdout).map(entry => Puzzle.check(entry.printed, 1))
    printout = Printout { puzzles, unit: :round, seed: 3 }
    for index in 0..3 {
      name = "night/round-0{index + 1}-tables"
      expect [read_file("{name}-01.svg"), read_file("{name}-02.svg")][..]
        == tables.sheets(printout, index, 5).map(svg => some(svg))
      expect read_file("{name}-03.svg") is none
    }

    expect read_file("night/round-04-tables-01.svg") is none
  })
}

test "the number of tables doesn't change the night" with scenarios {
  with_tool(() => {
    plain = run_plan("hard\neasy", "-s 9 -o plain")
    expect plain.exit_code == 0 and read_file("plain/round-01-tables-01.svg") is none
    for count in [1, 6] {
      expect run_plan("hard\neasy", "-s 9 --tables {count} -o for-{count}") == plain
      expect pictures_in("for-{count}") == pictures_in("plain")
    }
  })
}

// Looks for a diagonal match, or for × or / in any writing but the small print.
fn shows_times_or_divide(name: Str) -> Bool {
  svg = read_file("{name}.svg") else panic("a picture is missing")
  words = eye.writing(svg).join(" ").replace("Work out × and / before", "")
  words.contains("×")
    or words.contains("/")
    or eye.places_of("match", svg, 10).any(place => place.slot is :rising | :falling)
}

test "with --plus-minus, no card, sheet or key shows × or /" with scenarios {
  set_time_limit(120s)
  options = each("-n 8", "--plan night.txt --tables 1")
  with_tool(() => {
    write_file("night.txt", "hard\n6+4=4\neasy 2\nmedium\neasy\nhard 1\nmedium 2\nhard 2")
    family = run_command("{options} -s 2 -o family --plus-minus")
    usual = run_command("{options} -s 2 -o usual")
    expect family.exit_code == 0 and read_file("family/key.txt") == family.stdout
    expect not family.stdout.contains("×") and not family.stdout.contains("/")
    expect usual.stdout.contains("×") or usual.stdout.contains("/")

    var kinds = ["card-00#-front", "card-00#-back"].map(name => (name, 8))
    kinds.extend([("sheet-00#-front", 2), ("sheet-00#-back", 2)])
    if options.contains("--tables") { kinds.push(("round-0#-tables-01", 8)) }
    for (pattern, count) in kinds {
      names = List.filled_by(count, at => pattern.replace("#", "{at + 1}"))
      expect not names.any(name => shows_times_or_divide("family/{name}"))
      expect names.any(name => shows_times_or_divide("usual/{name}"))
    }
  })
}

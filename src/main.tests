// These tests run the real main on a simulated machine.
import server/scenarios { CommandResult, check_concurrent, read_file, run_command, write_file }
import ./helpers
import ./host

pub fn with_tool(scene: fn()) { scenarios.run(main, autostart: false, scene) }

test "prints the key to the deck that the options describe" with scenarios {
  puzzles = deck.deal(deck.Order { count: 3, seed: 5, moves: 2, grade: :hard })
  with_tool(() => {
    expect run_command("-n 3 -s 5 -m 2 -g hard")
      == CommandResult { stdout: key.write(puzzles, :card, 5) }
  })
}

test "prints the example in README.md" with scenarios {
  stdout = """
    Move One Matchstick: the key to deck 7

    Card 1: 5 − 1 + 6 = 48  (move 2 of 29 matches; hard, 6 points)
      5 + 7 + 6 = 18   upper left of the 4 → upright of the −; middle of the 4 → top of the 1

    """
  with_tool(() => {
    expect run_command("--seed 7 --count 1") == CommandResult { stdout }
  })
}

test "the printed key has just the answers that a player can find" with scenarios {
  set_time_limit(120s)
  (moves, option) = (each(1..=2), each("", "--plus-minus"))
  with_tool(() => {
    entries = host.read_key(run_command("-n 4 -s 11 -m {moves} {option}").stdout)
    expect entries.size == 4
    for index, entry in entries {
      host.check_entry(entry, index + 1)

      // Even with --plus-minus, this player may make × and /, as the card's small print allows.
      found = helpers.true_or_arguable_after(entry.printed, moves)
      expect entry.answers[0].moves.size == moves and entry.answers.size == found.size
      expect Set.of(entry.answers.map(answer => answer.row)) == Set.of(found)
      if option == "--plus-minus" {
        expect not helpers.signs_in(found + [entry.printed]).chars.any(sign => sign is '×' | '/')
      }
    }
  })
}

test "a deck of twelve is the default, and its number makes it again" with scenarios {
  with_tool(() => {
    first = run_command("")
    expect first.stdout.count("\nCard ") == 12
    seed = first.stdout.lines()[0].words().last() else panic("no heading")
    expect run_command("--seed {seed}") == first
  })
}

test "a wrong option is refused" with scenarios {
  with_tool(() => {
    for arguments in ["-n 0", "-n -1", "-m 0", "-m 3", "-g tricky", "-s -1", "extra"] {
      result = run_command(arguments)
      expect result.exit_code == 2 and result.stdout == ""
    }
  })
}

// Runs the command with this text as its plan.
pub fn run_plan(text: Str, options: Str) -> CommandResult {
  write_file("night.txt", text)
  run_command("--plan night.txt {options}")
}

test "a night's key has the plan's equations as rounds, in its order" with scenarios {
  stdout = """
    Move One Matchstick: the key to deck 7

    Round 1: 5 − 1 + 6 = 48  (move 2 of 29 matches; hard, 6 points)
      5 + 7 + 6 = 18   upper left of the 4 → upright of the −; middle of the 4 → top of the 1

    Round 2: 6 + 4 = 4  (move 1 of 18 matches; easy, 1 point)
      0 + 4 = 4   middle of the 6 → its upper right
      8 − 4 = 4   upright of the + → upper right of the 6

    Round 3: 27 × 2 = 81  (move 1 of 26 matches; easy, 1 point)
      27 × 3 = 81   lower left of the second 2 → its lower right

    """
  with_tool(() => {
    expect run_plan("# Friday\n5 - 1 + 6 = 48\n\n6+4=4\n27x2=81\n", "--seed 7")
      == CommandResult { stdout }
  })
}

pub fn has_quiz_folder() -> Bool {
  scenarios.main_host().edit_disk(disk => disk.is_folder("quiz"))
}

// Expects exit code 2, a message with these words, no key and no folder.
fn expect_refusal(result: CommandResult, words: Str) {
  expect result.exit_code == 2 and result.stdout == "" and result.stderr.contains(words)
  expect not has_quiz_folder()
}

test "a bad plan is refused in plain words, and nothing is saved" with scenarios {
  with_tool(() => {
    for (text, words) in [
      ("# Friday\n", "the plan has no rounds"),
      ("easy\nhard 3\n", "line 2: it's neither a grade"),
      ("120+130=260", "line 1: it's too long"),
      ("# Friday\neasy 1\n\n2+2=4\nhard 3\n", "line 4: it's already true"),
      ("7/2=3", "line 1: it breaks the rules for a printed equation"),
      ("11+1=88\neasy\n", "line 1: two moves can't fix it"),
      ("5-5=6\n", "line 1: the fewest moves that balance it can make it arguable, as in 5 = 5 = 5"),
      ("hard 2\n5+6=6\n", "line 2: it has more than four repairs"),
      ("6+4=4\n6 + 4 = 4\n", "line 2: it has the same front as line 1"),
      ("24+32=57\nmedium\n24+35=57\n", "line 3: it shares the answer 24 + 33 = 57 with line 1"),
    ] {
      expect_refusal(run_plan(text, "-o quiz"), words)
    }

    expect_refusal(run_plan("easy\n".repeat(51), "-o quiz"), "more than 50 rounds")
  })
}

test "a plan that can't be read is refused" with scenarios {
  with_tool(() => {
    write_file("latin.txt", concat(["27", [0xd7], "2=81"]))
    write_file("folder/night.txt", "easy")
    for name in ["missing.txt", "latin.txt", "folder"] {
      expect_refusal(run_command("--plan {name} -o quiz"), "the plan can't be read")
    }
  })
}

test "a plan can't be used with a count, moves or a grade" with scenarios {
  with_tool(() => {
    for option in ["--count 12", "--count 1", "--moves 1", "--grade easy"] {
      expect_refusal(run_plan("6+4=4\n", "{option} -o quiz"), "--plan can't be used with")
    }
  })
}

test "tables number 1 to 99, and need a plan and a folder" with scenarios {
  with_tool(() => {
    expect_refusal(run_command("--tables 5 -o quiz"), "--tables needs --plan and --out")
    expect_refusal(run_plan("easy", "--tables 5"), "--tables needs --plan and --out")
    for count in [0, 100, -1] {
      expect_refusal(run_plan("easy", "--tables {count} -o quiz"), "--tables")
    }
  })
}

test "--plus-minus goes with a count, moves and a grade, and its seed makes it again"
    with scenarios {
  puzzles = deck.deal(deck.Order { count: 9, seed: 5, moves: 1, grade: :hard, plus_minus: true })
  with_tool(() => {
    expect run_command("--plus-minus -n 9 -s 5 -m 1 -g hard")
      == CommandResult { stdout: key.write(puzzles, :card, 5) }
  })
}

test "--plus-minus is in the help, and takes no value" with scenarios {
  with_tool(() => {
    expect run_command("--help").stdout.contains("--plus-minus")
    for arguments in ["--plus-minus=yes", "--plus-minus yes"] {
      expect_refusal(run_command("{arguments} -o quiz"), "matchsticks: ")
    }
  })
}

test "--plus-minus leaves the key of a night that keeps to it as it is" with scenarios {
  stdout = """
    Move One Matchstick: the key to deck 7

    Round 1: 3 + 9 = 5  (move 1 of 20 matches; easy, 2 points)
      3 + 3 = 6   upper left of the 9 → lower left of the 5

    Round 2: 6 + 4 = 4  (move 1 of 18 matches; easy, 1 point)
      0 + 4 = 4   middle of the 6 → its upper right
      8 − 4 = 4   upright of the + → upper right of the 6

    Round 3: 5 − 1 + 6 = 48  (move 2 of 29 matches; hard, 6 points)
      5 + 7 + 6 = 18   upper left of the 4 → upright of the −; middle of the 4 → top of the 1

    """
  with_tool(() => {
    expect run_plan("# Sunday\n3+9=5\n6+4=4\n5 - 1 + 6 = 48\n", "--plus-minus --seed 7")
      == CommandResult { stdout }
  })
}

test "--plus-minus goes with tables and a folder" with scenarios {
  stdout = """
    Move One Matchstick: the key to deck 3

    Round 1: 120 + 30 = 160  (move 1 of 42 matches; easy, 1 point)
      130 + 30 = 160   lower left of the 2 → its lower right

    Round 2: 7 + 2 − 1 = 4  (move 1 of 19 matches; medium, 4 points)
      1 + 2 + 1 = 4   top of the 7 → upright of the −

    """
  with_tool(() => {
    expect run_plan("120+30=160\n7+2-1=4\n", "--seed 3 --tables 5 --out night --plus-minus")
      == CommandResult { stdout }
  })
}

test "without --plus-minus, a host's equation and its answers may have × and /" with scenarios {
  stdout = """
    Move One Matchstick: the key to deck 5

    Round 1: 8 / 2 = 5  (move 2 of 20 matches; medium, 3 points)
      0 / 2 = 0   middle of the 5 → its upper right; middle of the 8 → lower left of the 5
      8 − 3 = 5   rising diagonal of the / → its bar; lower left of the 2 → its lower right
      3 × 2 = 6   upper left of the 8 → falling diagonal of the /; lower left of the 8 → lower left of the 5

    """
  with_tool(() => {
    expect run_plan("8/2=5\n", "--seed 5") == CommandResult { stdout }
  })
}

test "--plus-minus refuses a host's equation that needs × or /, and says so" with scenarios {
  with_tool(() => {
    for (text, words) in [
      ("# Sunday\neasy\n27x2=81\n", "line 3: it has × or /"),
      ("6+4=4\n8/2=5\n", "line 2: it has × or /"),
      ("9*5=18\n2+2=4\n", "line 1: it has × or /"),
      ("easy\n5+7-1=4\n", "line 2: it has the repair 5 − 7 / 7 = 4"),
    ] {
      result = run_plan(text, "--plus-minus -o quiz")
      expect_refusal(result, "{words}, so --plus-minus rules it out")
    }
  })
}

test "a number after an equation is refused, and doesn't join it" with scenarios {
  words = "a number has a space in it, and an equation takes no number of moves"
  with_tool(() => {
    expect_refusal(run_plan("# Friday\nhard 1\n2+3=7 1\n", "-o quiz"), "line 3: {words}")
    expect_refusal(run_plan("1 2 + 3 = 1 6\n", "-o quiz"), "line 1: {words}")
    expect_refusal(run_plan("6 + 4 = 4\n8/2=5  2\n", "--plus-minus -o quiz"), "line 2: {words}")
    expect_refusal(run_plan("hard 1 2\n", "-o quiz"), "line 1: it's neither a grade")
  })
}

test "a lone carriage return ends a line, even a comment" with scenarios {
  stdout = """
    Move One Matchstick: the key to deck 4

    Round 1: 6 + 4 = 4  (move 1 of 18 matches; easy, 1 point)
      0 + 4 = 4   middle of the 6 → its upper right
      8 − 4 = 4   upright of the + → upper right of the 6

    Round 2: 2 + 3 = 7  (move 1 of 17 matches; easy, 1 point)
      2 + 5 = 7   upper right of the 3 → its upper left

    Round 3: 120 + 30 = 160  (move 1 of 42 matches; easy, 1 point)
      130 + 30 = 160   lower left of the 2 → its lower right

    """
  with_tool(() => {
    expect run_plan("easy\n# note\rhard\nmedium\n", "--seed 4").stdout.count("\nRound ") == 3
    expect run_plan("6+4=4\n# note\r2+3=7\r120  +  30 = 160\r\n", "--seed 4")
      == CommandResult { stdout }
    expect_refusal(run_plan("# Friday\r6+4=4\r\n\r2+2=4\r", "-o quiz"), "line 4: it's already true")
  })
}

test "÷ and a capital X are read as / and ×, which --plus-minus rules out" with scenarios {
  stdout = """
    Move One Matchstick: the key to deck 5

    Round 1: 8 / 2 = 5  (move 2 of 20 matches; medium, 3 points)
      0 / 2 = 0   middle of the 5 → its upper right; middle of the 8 → lower left of the 5
      8 − 3 = 5   rising diagonal of the / → its bar; lower left of the 2 → its lower right
      3 × 2 = 6   upper left of the 8 → falling diagonal of the /; lower left of the 8 → lower left of the 5

    Round 2: 27 × 2 = 81  (move 1 of 26 matches; easy, 1 point)
      27 × 3 = 81   lower left of the second 2 → its lower right

    """
  with_tool(() => {
    for line in ["8÷2=5", "8X2=5"] {
      result = run_plan("easy\n{line}\n", "--plus-minus -o quiz")
      expect_refusal(result, "line 2: it has × or /, so --plus-minus rules it out")
    }

    expect run_plan("8 ÷ 2 = 5\n27X2=81\n", "--seed 5") == CommandResult { stdout }
  })
}

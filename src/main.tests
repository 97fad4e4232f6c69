// These tests run the real main on a simulated machine.
import server/scenarios { CommandResult, check_concurrent, read_file, run_command, write_file }
import ./helpers
import ./host

pub fn with_tool(scene: fn()) { scenarios.run(main, autostart: false, scene) }

test "prints the key to the deck that the options describe" with scenarios {
  puzzles = deck.deal(deck.Order { count: 3, seed: 5, moves: 2, grade: :hard })
  with_tool(() => {
    expect run_command("-n 3 -s 5 -m 2 -g hard")
      == CommandResult { stdout: key.write(puzzles, :card, 5) }
  })
}

test "prints the example in README.md" with scenarios {
  stdout = """
    Move One Matchstick: the key to deck 7

    Card 1: 5 − 1 + 6 = 48  (move 2 of 29 matches; hard, 6 points)
      5 + 7 + 6 = 18   upper left of the 4 → upright of the −; middle of the 4 → top of the 1

    """
  with_tool(() => {
    expect run_command("--seed 7 --count 1") == CommandResult { stdout }
  })
}

test "the printed key has just the answers that a player can find" with scenarios {
  set_time_limit(120s)
  (moves, option) = (each(1..=2), each("", "--plus-minus"))
  with_tool(() => {
    entries = host.read_key(run_command("-n 4 -s 11 -m {moves} {option}").stdout)
    expect entries.size == 4
    for index, entry in entries {
      host.check_entry(entry, index + 1)

      // Even with --plus-minus, this player may make × and /, as the card's small print allows.
      found = helpers.true_or_arguable_after(entry.printed, moves)
      expect entry.answers[0].moves.size == moves and entry.answers.size == found.size
      expect Set.of(entry.answers.map(answer => answer.row)) == Set.of(found)
      if option == "--plus-minus" {
        expect not helpers.signs_in(found + [entry.printed]).chars.any(sign => sign is '×' | '/')
      }
    }
  })
}

test "a deck of twelve is the default, and its number makes it again" with scenarios {
  with_tool(() => {
    first = run_command("")
    expect first.stdout.count("\nCard ") == 12
    seed = first.stdout.lines()[0].words().last() else panic("no heading")
    expect run_command("--seed {seed}") == first
  })
}

test "a wrong option is refused" with scenarios {
  with_tool(() => {
    for arguments in ["-n 0", "-n -1", "-m 0", "-m 3", "-g tricky", "-s -1", "extra"] {
      result = run_command(arguments)
      expect result.exit_code == 2 and result.stdout == ""
    }
  })
}

// Runs the command with this text as its plan.
pub fn run_plan(text: Str, options: Str) -> CommandResult {
  write_file("night.txt", text)
  run_command("--plan night.txt {options}")
}

pub fn has_quiz_folder() -> Bool {
  scenarios.main_host().edit_disk(disk => disk.is_folder("quiz"))
}

// Expects exit code 2, a message with these words, no key and no folder.
pub fn expect_refusal(result: CommandResult, words: Str) {
  expect result.exit_code == 2 and result.stdout == "" and result.stderr.contains(words)
  expect not has_quiz_folder()
}

test "a plan can't be used with a count, moves or a grade" with scenarios {
  with_tool(() => {
    for option in ["--count 12", "--count 1", "--moves 1", "--grade easy"] {
      expect_refusal(run_plan("6+4=4\n", "{option} -o quiz"), "--plan can't be used with")
    }
  })
}

test "tables number 1 to 99, and need a plan and a folder" with scenarios {
  with_tool(() => {
    expect_refusal(run_command("--tables 5 -o quiz"), "--tables needs --plan and --out")
    expect_refusal(run_plan("easy", "--tables 5"), "--tables needs --plan and --out")
    for count in [0, 100, -1] {
      expect_refusal(run_plan("easy", "--tables {count} -o quiz"), "--tables")
    }
  })
}

test "--plus-minus goes with a count, moves and a grade, and its seed makes it again"
    with scenarios {
  puzzles = deck.deal(deck.Order { count: 9, seed: 5, moves: 1, grade: :hard, plus_minus: true })
  with_tool(() => {
    expect run_command("--plus-minus -n 9 -s 5 -m 1 -g hard")
      == CommandResult { stdout: key.write(puzzles, :card, 5) }
  })
}

test "--plus-minus is in the help, and takes no value" with scenarios {
  with_tool(() => {
    expect run_command("--help").stdout.contains("--plus-minus")
    for arguments in ["--plus-minus=yes", "--plus-minus yes"] {
      expect_refusal(run_command("{arguments} -o quiz"), "matchsticks: ")
    }
  })
}

test "--plus-minus goes with tables and a folder" with scenarios {
  stdout = """
    Move One Matchstick: the key to deck 3

    Round 1: 120 + 30 = 160  (move 1 of 42 matches; easy, 1 point)
      130 + 30 = 160   lower left of the 2 → its lower right

    Round 2: 7 + 2 − 1 = 4  (move 1 of 19 matches; medium, 4 points)
      1 + 2 + 1 = 4   top of the 7 → upright of the −

    """
  with_tool(() => {
    expect run_plan("120+30=160\n7+2-1=4\n", "--seed 3 --tables 5 --out night --plus-minus")
      == CommandResult { stdout }
  })
}

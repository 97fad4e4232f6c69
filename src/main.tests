// Runs the real main on a simulated machine. This file has the helpers for that, and the tests of
// which options go together. The other tests of the whole command are in command/, by subject.
import server/scenarios { CommandResult, run_command, write_file }

pub fn with_tool(scene: fn()) { scenarios.run(main, autostart: false, scene) }

// Runs the command with this text as its plan.
pub fn run_plan(text: Str, options: Str) -> CommandResult {
  write_file("night.txt", text)
  run_command("--plan night.txt {options}")
}

pub fn has_quiz_folder() -> Bool {
  scenarios.main_host().edit_disk(disk => disk.is_folder("quiz"))
}

// Expects exit code 2, a message with these words, no key and no folder.
pub fn expect_refusal(result: CommandResult, words: Str) {
  expect result.exit_code == 2 and result.stdout == "" and result.stderr.contains(words)
  expect not has_quiz_folder()
}

test "a wrong option is refused" with scenarios {
  with_tool(() => {
    for arguments in ["-n 0", "-n -1", "-m 0", "-m 3", "-g tricky", "-s -1", "extra"] {
      result = run_command(arguments)
      expect result.exit_code == 2 and result.stdout == ""
    }
  })
}

test "a plan can't be used with a count, moves or a grade" with scenarios {
  with_tool(() => {
    for option in ["--count 12", "--count 1", "--moves 1", "--grade easy"] {
      expect_refusal(run_plan("6+4=4\n", "{option} -o quiz"), "--plan can't be used with")
    }
  })
}

test "tables number 1 to 99, and need a plan and a folder" with scenarios {
  with_tool(() => {
    expect_refusal(run_command("--tables 5 -o quiz"), "--tables needs --plan and --out")
    expect_refusal(run_plan("easy", "--tables 5"), "--tables needs --plan and --out")
    for count in [0, 100, -1] {
      expect_refusal(run_plan("easy", "--tables {count} -o quiz"), "--tables")
    }
  })
}

test "--plus-minus is in the help, and takes no value" with scenarios {
  with_tool(() => {
    expect run_command("--help").stdout.contains("--plus-minus")
    for arguments in ["--plus-minus=yes", "--plus-minus yes"] {
      expect_refusal(run_command("{arguments} -o quiz"), "matchsticks: ")
    }
  })
}

test "--plus-minus goes with tables and a folder" with scenarios {
  stdout = """
    Move One Matchstick: the key to deck 3

    Round 1: 120 + 30 = 160  (move 1 of 42 matches; easy, 1 point)
      130 + 30 = 160   lower left of the 2 → its lower right

    Round 2: 7 + 2 − 1 = 4  (move 1 of 19 matches; medium, 4 points)
      1 + 2 + 1 = 4   top of the 7 → upright of the −

    """
  with_tool(() => {
    expect run_plan("120+30=160\n7+2-1=4\n", "--seed 3 --tables 5 --out night --plus-minus")
      == CommandResult { stdout }
  })
}

// These tests run the real main on a simulated machine.
import server/scenarios { CommandResult, run_command }

fn with_tool(scene: fn()) { scenarios.run(main, autostart: false, scene) }

test "prints the key to the deck that the options describe" with scenarios {
  puzzles = deck.deal(deck.Order { count: 3, seed: 5, moves: 2, grade: :hard })
  with_tool(() => {
    expect run_command("-n 3 -s 5 -m 2 -g hard") == CommandResult { stdout: key.write(puzzles, 5) }
  })
}

test "a deck of twelve is the default, and its number makes it again" with scenarios {
  with_tool(() => {
    first = run_command("")
    expect first.stdout.count("\nCard ") == 12
    seed = first.stdout.lines()[0].words().last() else panic("no heading")
    expect run_command("--seed {seed}") == first
  })
}

test "a wrong option is refused" with scenarios {
  with_tool(() => {
    for arguments in ["-n 0", "-n -1", "-m 0", "-m 3", "-g tricky", "-s -1", "extra"] {
      result = run_command(arguments)
      expect result.exit_code == 2 and result.stdout == ""
    }
  })
}

// The key that the command prints for a deck that has no plan.
import server/scenarios { CommandResult, run_command }
import ../deck
import ../helpers
import ../host
import ../key
import ../main { with_tool }
import ../printout { Printout }

test "prints the example in README.md" with scenarios {
  stdout = """
    Move One Matchstick: the key to deck 7

    Card 1: 5 − 1 + 6 = 48  (move 2 of 29 matches; hard, 6 points)
      5 + 7 + 6 = 18   upper left of the 4 → upright of the −; middle of the 4 → top of the 1

    """
  with_tool(() => {
    expect run_command("--seed 7 --count 1") == CommandResult { stdout }
    expect run_command("--seed 7 --count 1 --out quiz") == CommandResult { stdout }
  })
}

test "a deck of twelve is the default, and its number makes it again" with scenarios {
  with_tool(() => {
    first = run_command("")
    expect first.stdout.count("\nCard ") == 12
    seed = first.stdout.lines()[0].words().last() else panic("no heading")
    expect run_command("--seed {seed}") == first
  })
}

test "prints the key to the deck that the options describe" with scenarios {
  puzzles = deck.deal(deck.Order { count: 3, seed: 5, moves: 2, grade: :hard })
  with_tool(() => {
    expect run_command("-n 3 -s 5 -m 2 -g hard")
      == CommandResult { stdout: key.write(Printout { puzzles, unit: :card, seed: 5 }) }
  })
}

test "--plus-minus goes with a count, moves and a grade, and its seed makes it again"
    with scenarios {
  puzzles = deck.deal(deck.Order { count: 9, seed: 5, moves: 1, grade: :hard, plus_minus: true })
  with_tool(() => {
    expect run_command("--plus-minus -n 9 -s 5 -m 1 -g hard")
      == CommandResult { stdout: key.write(Printout { puzzles, unit: :card, seed: 5 }) }
  })
}

test "a seed makes its deck of hard one-move puzzles again" with scenarios {
  stdout = """
    Move One Matchstick: the key to deck 2

    Card 1: 96 = 65 − 31  (move 1 of 33 matches; hard, 6 points)
      96 − 65 = 31   lower bar of the = → lower bar of the −

    Card 2: 8 = 4 − 4  (move 1 of 18 matches; hard, 6 points)
      8 − 4 = 4   lower bar of the = → lower bar of the −

    Card 3: 53 = 51 − 2  (move 1 of 25 matches; hard, 6 points)
      53 − 51 = 2   lower bar of the = → lower bar of the −

    """
  with_tool(() => {
    expect run_command("--seed 2 --count 3 --moves 1 --grade hard") == CommandResult { stdout }
  })
}

test "a seed makes its deck of plus and minus again" with scenarios {
  stdout = """
    Move One Matchstick: the key to deck 5

    Card 1: 4 − 1 = 0  (move 2 of 15 matches; medium, 3 points)
      7 − 7 = 0   upper left of the 4 → its top; middle of the 4 → top of the 1
      4 + 1 = 5   upper right of the 0 → its middle; lower left of the 0 → upright of the −

    Card 2: 67 = 7 + 80  (move 2 of 29 matches; medium, 3 points)
      87 = 1 + 86   upper right of the 0 → its middle; top of the second 7 → upper right of the 6
      87 − 7 = 80   upright of the + → its lower bar; lower bar of the = → upper right of the 6

    Card 3: 7 + 2 = 2  (move 2 of 17 matches; hard, 5 points)
      4 − 2 = 2   top of the 7 → its upper left; upright of the + → middle of the 7

    """
  with_tool(() => {
    expect run_command("--plus-minus --seed 5 --count 3") == CommandResult { stdout }
  })
}

test "the printed key has just the answers that a player can find" with scenarios {
  set_time_limit(120s)
  (moves, option) = (each(1..=2), each("", "--plus-minus"))
  with_tool(() => {
    entries = host.read_key(run_command("-n 4 -s 11 -m {moves} {option}").stdout)
    expect entries.size == 4
    for index, entry in entries {
      host.check_entry(entry, index + 1)

      // Even with --plus-minus, this player may make × and /, as the card's small print allows.
      found = helpers.true_or_arguable_after(entry.printed, moves)
      expect entry.answers[0].moves.size == moves and entry.answers.size == found.size
      expect Set.of(entry.answers.map(answer => answer.row)) == Set.of(found)
      if option == "--plus-minus" {
        expect not helpers.signs_in(found + [entry.printed]).chars.any(sign => sign is '×' | '/')
      }
    }
  })
}

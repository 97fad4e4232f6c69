// How the command reads a plan: the night that a good one makes, and the message for a bad one.
import server/scenarios { CommandResult, run_command, write_file }
import ../main { expect_refusal, run_plan, with_tool }

test "prints the night in README.md" with scenarios {
  plan = "# Blank lines, and lines like this one, are skipped.\neasy\n6+4=4\nhard 2\n"
  stdout = """
    Move One Matchstick: the key to deck 7

    Round 1: 43 + 12 = 36  (move 2 of 31 matches; easy, 2 points)
      43 + 13 = 56   lower left of the 2 → its lower right; upper right of the second 3 → its upper left
      49 − 13 = 36   lower left of the 2 → its lower right; upright of the + → upper left of the first 3

    Round 2: 6 + 4 = 4  (move 1 of 18 matches; easy, 1 point)
      0 + 4 = 4   middle of the 6 → its upper right
      8 − 4 = 4   upright of the + → upper right of the 6

    Round 3: 5 × 2 = 5  (move 2 of 19 matches; hard, 5 points)
      6 / 2 = 3   upper left of the second 5 → its upper right; falling diagonal of the × → lower left of the first 5

    """
  with_tool(() => {
    expect run_plan(plan, "--seed 7 --tables 5 --out night") == CommandResult { stdout }
  })
}

test "a night's key has the plan's equations as rounds, in its order" with scenarios {
  stdout = """
    Move One Matchstick: the key to deck 7

    Round 1: 5 − 1 + 6 = 48  (move 2 of 29 matches; hard, 6 points)
      5 + 7 + 6 = 18   upper left of the 4 → upright of the −; middle of the 4 → top of the 1

    Round 2: 6 + 4 = 4  (move 1 of 18 matches; easy, 1 point)
      0 + 4 = 4   middle of the 6 → its upper right
      8 − 4 = 4   upright of the + → upper right of the 6

    Round 3: 27 × 2 = 81  (move 1 of 26 matches; easy, 1 point)
      27 × 3 = 81   lower left of the second 2 → its lower right

    """
  with_tool(() => {
    expect run_plan("# Friday\n5 - 1 + 6 = 48\n\n6+4=4\n27x2=81\n", "--seed 7")
      == CommandResult { stdout }
  })
}

test "a night can mix dealt rounds with the host's own" with scenarios {
  stdout = """
    Move One Matchstick: the key to deck 6

    Round 1: 44 = 42 − 2  (move 1 of 25 matches; hard, 6 points)
      44 − 42 = 2   lower bar of the = → lower bar of the −

    Round 2: 39 = 50  (move 2 of 24 matches; easy, 2 points)
      30 = 30   middle of the 9 → its lower left; upper left of the 5 → its upper right
      50 = 50   upper right of the 3 → its upper left; middle of the 9 → its lower left
      39 = 39   upper left of the 5 → its upper right; lower left of the 0 → its middle
      59 = 59   upper right of the 3 → its upper left; lower left of the 0 → its middle

    Round 3: 8 / 2 + 1 = 2  (move 2 of 24 matches; easy, 2 points)
      8 / 2 + 1 = 5   upper right of the second 2 → its upper left; lower left of the second 2 → its lower right
      6 / 6 + 1 = 2   upper right of the first 2 → its upper left; upper right of the 8 → lower right of the first 2
      9 / 9 + 1 = 2   lower left of the first 2 → its upper left; lower left of the 8 → lower right of the first 2

    """
  with_tool(() => {
    expect run_plan("\u{feff}\thard 1 \n  # the break\n39=50\neasy 2\n", "--seed 6")
      == CommandResult { stdout }
  })
}

test "a lone carriage return ends a line, even a comment" with scenarios {
  stdout = """
    Move One Matchstick: the key to deck 4

    Round 1: 6 + 4 = 4  (move 1 of 18 matches; easy, 1 point)
      0 + 4 = 4   middle of the 6 → its upper right
      8 − 4 = 4   upright of the + → upper right of the 6

    Round 2: 2 + 3 = 7  (move 1 of 17 matches; easy, 1 point)
      2 + 5 = 7   upper right of the 3 → its upper left

    Round 3: 120 + 30 = 160  (move 1 of 42 matches; easy, 1 point)
      130 + 30 = 160   lower left of the 2 → its lower right

    """
  with_tool(() => {
    expect run_plan("easy\n# note\rhard\nmedium\n", "--seed 4").stdout.count("\nRound ") == 3
    expect run_plan("6+4=4\n# note\r2+3=7\r120  +  30 = 160\r\n", "--seed 4")
      == CommandResult { stdout }
    expect_refusal(run_plan("# Friday\r6+4=4\r\n\r2+2=4\r", "-o quiz"), "line 4: it's already true")
  })
}

test "÷ and a capital X are read as / and ×, which --plus-minus rules out" with scenarios {
  stdout = """
    Move One Matchstick: the key to deck 5

    Round 1: 8 / 2 = 5  (move 2 of 20 matches; medium, 3 points)
      0 / 2 = 0   middle of the 5 → its upper right; middle of the 8 → lower left of the 5
      8 − 3 = 5   rising diagonal of the / → its bar; lower left of the 2 → its lower right
      3 × 2 = 6   upper left of the 8 → falling diagonal of the /; lower left of the 8 → lower left of the 5

    Round 2: 27 × 2 = 81  (move 1 of 26 matches; easy, 1 point)
      27 × 3 = 81   lower left of the second 2 → its lower right

    """
  with_tool(() => {
    for line in ["8÷2=5", "8X2=5"] {
      result = run_plan("easy\n{line}\n", "--plus-minus -o quiz")
      expect_refusal(result, "line 2: it has × or /, so --plus-minus rules it out")
    }

    expect run_plan("8 ÷ 2 = 5\n27X2=81\n", "--seed 5") == CommandResult { stdout }
  })
}

test "a plan that can't be read is refused" with scenarios {
  with_tool(() => {
    write_file("latin.txt", concat(["27", [0xd7], "2=81"]))
    write_file("folder/night.txt", "easy")
    for name in ["missing.txt", "latin.txt", "folder"] {
      expect_refusal(run_command("--plan {name} -o quiz"), "the plan can't be read")
    }
  })
}

test "a bad plan is refused in plain words, and nothing is saved" with scenarios {
  with_tool(() => {
    for (text, words) in [
      ("# Friday\n", "the plan has no rounds"),
      ("easy\nhard 3\n", "line 2: it's neither a grade"),
      ("120+130=260", "line 1: it's too long"),
      ("# Friday\neasy 1\n\n2+2=4\nhard 3\n", "line 4: it's already true"),
      ("7/2=3", "line 1: it breaks the rules for a printed equation"),
      ("11+1=88\neasy\n", "line 1: two moves can't fix it"),
      ("5-5=6\n", "line 1: the fewest moves that balance it can make it arguable, as in 5 = 5 = 5"),
      ("hard 2\n5+6=6\n", "line 2: it has more than four repairs (5)"),
      ("6+4=4\n6 + 4 = 4\n", "line 2: it has the same front as line 1"),
      ("# Friday\n\neasy\n9*5=18\n\n9 X 5 = 18\n", "line 6: it has the same front as line 4"),
      ("24+32=57\nmedium\n24+35=57\n", "line 3: it shares the answer 24 + 33 = 57 with line 1"),
    ] {
      expect_refusal(run_plan(text, "-o quiz"), words)
    }

    expect_refusal(run_plan("easy\n".repeat(51), "-o quiz"), "more than 50 rounds")
  })
}

test "a line with two faults is refused for the one that's checked first" with scenarios {
  fifty_rounds = "6+4=4\n" + "easy\n".repeat(49)
  with_tool(() => {
    expect_refusal(run_plan("2+3=7 1 move\n", "-o quiz"), "line 1: it's neither")
    expect_refusal(run_plan("120+30=160\n120+130=250\n", "-o quiz"), "line 2: it's too long")
    expect_refusal(run_plan("{fifty_rounds}2+2=4\n", "-o quiz"), "line 51: it's already true")
    expect_refusal(run_plan("{fifty_rounds}6+4=4\n", "-o quiz"), "more than 50 rounds")
  })
}

test "a number after an equation is refused, and doesn't join it" with scenarios {
  words = "a number has a space in it, and an equation takes no number of moves"
  with_tool(() => {
    expect_refusal(run_plan("# Friday\nhard 1\n2+3=7 1\n", "-o quiz"), "line 3: {words}")
    expect_refusal(run_plan("1 2 + 3 = 1 6\n", "-o quiz"), "line 1: {words}")
    expect_refusal(run_plan("6 + 4 = 4\n8/2=5  2\n", "--plus-minus -o quiz"), "line 2: {words}")
    expect_refusal(run_plan("hard 1 2\n", "-o quiz"), "line 1: it's neither a grade")
  })
}

test "without --plus-minus, a host's equation and its answers may have × and /" with scenarios {
  stdout = """
    Move One Matchstick: the key to deck 5

    Round 1: 8 / 2 = 5  (move 2 of 20 matches; medium, 3 points)
      0 / 2 = 0   middle of the 5 → its upper right; middle of the 8 → lower left of the 5
      8 − 3 = 5   rising diagonal of the / → its bar; lower left of the 2 → its lower right
      3 × 2 = 6   upper left of the 8 → falling diagonal of the /; lower left of the 8 → lower left of the 5

    """
  with_tool(() => {
    expect run_plan("8/2=5\n", "--seed 5") == CommandResult { stdout }
  })
}

test "--plus-minus leaves the key of a night that keeps to it as it is" with scenarios {
  stdout = """
    Move One Matchstick: the key to deck 7

    Round 1: 3 + 9 = 5  (move 1 of 20 matches; easy, 2 points)
      3 + 3 = 6   upper left of the 9 → lower left of the 5

    Round 2: 6 + 4 = 4  (move 1 of 18 matches; easy, 1 point)
      0 + 4 = 4   middle of the 6 → its upper right
      8 − 4 = 4   upright of the + → upper right of the 6

    Round 3: 5 − 1 + 6 = 48  (move 2 of 29 matches; hard, 6 points)
      5 + 7 + 6 = 18   upper left of the 4 → upright of the −; middle of the 4 → top of the 1

    """
  with_tool(() => {
    expect run_plan("# Sunday\n3+9=5\n6+4=4\n5 - 1 + 6 = 48\n", "--plus-minus --seed 7")
      == CommandResult { stdout }
  })
}

test "--plus-minus refuses a host's equation that needs × or /, and says so" with scenarios {
  with_tool(() => {
    for (text, words) in [
      ("# Sunday\neasy\n27x2=81\n", "line 3: it has × or /"),
      ("6+4=4\n8/2=5\n", "line 2: it has × or /"),
      ("9*5=18\n2+2=4\n", "line 1: it has × or /"),
      ("easy\n5+7-1=4\n", "line 2: it has the repair 5 − 7 / 7 = 4"),
    ] {
      result = run_plan(text, "--plus-minus -o quiz")
      expect_refusal(result, "{words}, so --plus-minus rules it out")
    }
  })
}

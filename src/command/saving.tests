// How the command treats its folder: when it's in use, when a save fails and when runs overlap.
import server/scenarios { CommandResult, check_concurrent, read_file, run_command, write_file }
import ../main { run_plan, with_tool }
import ./files { pictures_in }

test "a folder can be named with a slash or a dot at its end" with scenarios {
  place = each("quiz/", "quiz/.")
  with_tool(() => {
    expect run_command("-n 1 -s 1 -m 1 -o {place}").stdout == read_file("quiz/key.txt")
  })
}

fn not_empty(place: Str, name: Str) -> CommandResult {
  stderr = "matchsticks: \"{place}\": the folder isn't empty: it has \"{name}\"\n"
  CommandResult { exit_code: 3, stderr }
}

test "a folder that's in use is left alone" with scenarios {
  with_tool(() => {
    first = run_command("-n 1 -s 1 -o quiz")
    second = run_command("-n 10 -s 2 -o quiz")
    expect second == not_empty("quiz", "card-001-back.svg")
    expect read_file("quiz/key.txt") == first.stdout
    expect read_file("quiz/card-002-front.svg") is none
  })
}

test "a folder that isn't empty is refused with the name of something in it" with scenarios {
  with_tool(() => {
    write_file("quiz/.DS_Store", "x")
    expect run_command("--count 1 --out quiz") == not_empty("quiz", ".DS_Store")

    for name in ["scores.txt", "menu.txt", "prizes.txt"] { write_file("night/{name}", "x") }
    expect run_plan("6+4=4\n", "--out night") == not_empty("night", "menu.txt")
  })
}

// Parts of a file's name, and how a message shows them.
table Piece       | text: Str            | shown: Str {
  hidden          | ".d"                 | ".d"
  space           | " "                  | " "
  ten             | "10"                 | "10"
  nine            | "9"                  | "9"
  capital         | "Z"                  | "Z"
  small           | "a"                  | "a"
  card            | "card-001-front.svg" | "card-001-front.svg"
  half_saved      | ".card-001-front.svg.cbac40de0535fb63.saving~" | ".card-001-front.svg.cbac40de0535fb63.saving~"
  quote           | "\""                 | "\""
  accent          | "é"                  | "é"
  wide            | "\u{ff21}"           | "\u{ff21}"
  emoji           | "\u{1f525}"          | "\u{1f525}"
  line_feed       | "\n"                 | `\x0a`
  carriage_return | "\r"                 | `\x0d`
  escape          | "\u{1b}"             | `\x1b`
  line_separator  | "\u{2028}"           | `\xe2\x80\xa8`
}

type Name = List<Piece> where 1 <= it.size <= 3
type Names = List<Name> where 1 <= it.size <= 5

fn spelled(name: Name) -> Text { name.map(piece => piece.text).join("") }

test "whatever a folder has, it's left alone, and one line names the first thing in it" (
  names: Names,
  are_folders: Bool,
) with scenarios {
  first = names.min_by(name => spelled(name).char_list().map(char => Int(char))) else panic("none")
  with_tool(() => {
    for name in names {
      write_file("quiz/{spelled(name)}{if are_folders { "/notes" } else { "" }}", "mine")
    }

    before = scenarios.main_host().edit_disk(disk => (copy disk.files, copy disk.folders))
    expect run_command("-n 1 -m 1 -o quiz")
      == not_empty("quiz", first.map(piece => piece.shown).join(""))
    expect scenarios.main_host().edit_disk(disk => (copy disk.files, copy disk.folders)) == before
  })
}

test "a full disk is reported, and no key is printed or saved" with scenarios {
  with_tool(() => {
    scenarios.set_disk_fault(:full)
    result = run_command("-n 1 -s 1 -o quiz")
    expect result.exit_code == 3
      and result.stdout == ""
      and result.stderr.contains("the disk is full")
    expect read_file("quiz/key.txt") is none
  })
}

// Saves a deck of two on a sound machine, and then again with crashes and disk faults.
fn expect_key_only_with_whole_deck(options: Str, table_sheets: [Str]) {
  whole = run_command("{options} -o whole")
  pictures = pictures_in("whole", table_sheets)
  expect pictures.all(svg => svg is not none)

  attempt = simulate(() => run_command("{options} -o quiz"))
  saved_key = read_file("quiz/key.txt")
  if attempt.exit_code == 0 { expect attempt == whole }
  if attempt.stdout != "" { expect saved_key is not none }
  if saved_key is not none {
    expect saved_key == whole.stdout and pictures_in("quiz", table_sheets) == pictures
  }
}

test "whatever fails, a folder that has a key has the whole deck" with scenarios {
  set_time_limit(120s)
  with_tool(() => expect_key_only_with_whole_deck("-n 2 -s 1 -m 1", table_sheets: []))
}

test "whatever fails, a night's folder that has a key has every table's sheets" with scenarios {
  set_time_limit(120s)
  table_sheets = ["01-tables-01", "01-tables-02", "02-tables-01", "02-tables-02"]
  with_tool(() => {
    write_file("night.txt", "6+4=4\n9*5=18")
    expect_key_only_with_whole_deck("--plan night.txt -s 1 --tables 5", table_sheets)
  })
}

test "two runs at once don't mix their decks" with scenarios {
  with_tool(() => check_concurrent("-n 1 -s 1 -m 1 -o quiz", "-n 2 -s 2 -m 1 -o quiz"))
}

test "two nights at once don't mix their sheets" with scenarios {
  with_tool(() => {
    write_file("a.txt", "6+4=4")
    write_file("b.txt", "9*5=18")
    check_concurrent("--plan a.txt -s 1 --tables 1 -o quiz", "--plan b.txt -s 2 --tables 5 -o quiz")
  })
}

import system { FakeDisk }
import tasks
import ./helpers { row }
import ./puzzle { Puzzle }

// This has room for a sheet or two, so that a large deck's save soon stops.
fn small_disk() -> FakeDisk {
  var disk = FakeDisk.new()
  disk.free_bytes = 200_000
  disk
}

with Fs, Disk, FileInfo, FileControl = small_disk()

fn deck_of(count: Int, seed: u64 = 1) -> Printout {
  Printout { puzzles: List.filled(count, Puzzle.check(row("6+4=4"), 1)), unit: :card, seed }
}

test "a name's number is as wide as the last card's or the last sheet's, and at least three" {
  (count, first_card, first_sheet) = each(
    (9, "001", "001"),
    (999, "001", "001"),
    (1000, "0001", "001"),
    (3996, "0001", "001"),
    (3997, "0001", "0001"),
    (9999, "0001", "0001"),
    (10_000, "00001", "0001"),
    (39_996, "00001", "0001"),
    (39_997, "00001", "00001"),
  )

  expect save_deck("quiz", deck_of(count), none) fails io.Error { reason: :full, .. }
  for side in ["front", "back"] {
    expect Fs.files.has("quiz/card-{first_card}-{side}.svg")
    expect Fs.files.has("quiz/sheet-{first_sheet}-{side}.svg")
  }
}

test "saves at once don't mix their decks, even if their files' names differ" {
  set_time_limit(120s)
  decks: [(u64, Int)] = [(111_111, 1), (222_222, 1000), (333_333, 10_000)]
  simulate(only: [], () => {
    _ = tasks.map(decks, ((seed, count)) => {
      save_deck("quiz", deck_of(count, seed), none) catch _ {}
    })
  })

  saved = Fs.files.values()
  owners = decks.filter(((seed, _)) => saved.any(contents => contents.contains("{seed}")))
  expect owners.size == 1
}

test "a folder that another run has begun to fill is refused without waiting for it" {
  Fs.files["quiz/card-001-front.svg"] = []
  _lock = io.lock("quiz/")
  expect save_deck("quiz", deck_of(1), none) fails NotEmpty { .. }
}

test "a deck can be saved on a disk that has no locks" {
  Fs.has_flock = false
  save_deck("quiz", deck_of(1), none)
  expect Fs.files.has("quiz/key.txt")
}

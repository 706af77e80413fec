// What all the screens share. The tests of each subject are in tests/.
import ./tests/helpers/console { all_keys, down, left, line, right }
import ./tests/helpers/sessions {
  app_with_two_plans, disk_with_sample, saved_plans, screen_after, set_programme, type_into,
}

with Fs, Disk, FileInfo, FileControl = disk_with_sample()

test "Tab goes round the screens" {
  expect screen_after("\t") == screen_after("2")
  expect screen_after("\t".repeat(Screen.all.size)) == screen_after("")
}

test "every screen names the overfilled waves" {
  screen = screen_after("{right}{each(Screen.all).key}", each((80, 24), (40, 8)))
  expect screen.contains("! 1 wave overfilled: 2027-Q4")
}

test "? explains the keys and the marks" {
  screen = screen_after("?")
  for start in [
    "> Slip",
    "p Pin",
    "f Find",
    "# A clash",
    "@ The move is pinned",
    "* A straggler, which",
  ] {
    expect not line(screen, "│ {start}").contains("…")
  }

  expect screen_after("").contains("p pin  f find")
}

// Adds up each wave's people afresh, without the board's assessment.
fn overfilled_count(app: App) -> Size {
  var room = app.board.programme.places.map(places => Int(places))
  for move, wave in app.board.current.plan { room[wave] -= app.board.programme.moves[move].people }
  room.count(free => free < 0)
}

test "whatever is typed, overfilled waves are marked, pins hold, and saved plans go only at a yes" (
  picks: List<u8>,
) {
  set_time_limit(120s)
  var app = App.open("state")
  for pick in picks {
    key = all_keys[pick % all_keys.size]
    (before, board) = (saved_plans(), app.board.current)
    screen = type_into(edit app, key)
    for move in board.pins.intersection(app.board.current.pins) {
      expect app.board.current.plan[move] == board.plan[move]
    }

    count = overfilled_count(app)
    expect screen.contains(if count == 0 { "Every wave is within" } else { "\n! {count} wave" })
    if key != "y" { expect saved_plans().first_items(before.size) == before }
  }
}

test "every screen can be drawn on a terminal of any size" (columns: u8, rows: u8) {
  var app = app_with_two_plans()
  for screen in Screen.all {
    drawn = type_into(edit app, "{screen.key}{down}s\x1b", (Int(columns), Int(rows) % 50))
    if columns >= 20 and rows % 50 >= 5 { expect drawn.contains("! 1 wave") }
  }
}

test "the smallest programme can be shown" {
  set_programme(concat([
    `{"first_wave": "2027-Q1", "trainer_places": [0], "contracts": [{"name": "Old",`,
    `"cost_per_quarter": 0, "earliest_end": "1990-Q1", "term_quarters": 1}],`,
    `"applications": [{"name": "Mail", "contract": "Old"}],`,
    `"offices": [{"name": "Mint", "people": {"Mail": 1}}]}`,
  ]))
  expect screen_after("s\r{left}{right}{each(Screen.all).key}")
    .contains("! 1 wave overfilled: 2027-Q1")
}

test "a long name doesn't hide the total, or that the plan is a draft" {
  expect screen_after("s{"x".repeat(100)}\r{right}").contains("x (draft)  Total 5,091,000")
}

// A Session runs the view with no terminal.
import ./programme_file { sample }
import ./tests/helpers/console { all_keys, down, left, line, right }
import ./tests/helpers/programmes { with_blackouts, with_next_wave }
import ./tests/helpers/sessions {
  app_with_two_plans, disk_with_sample, saved_plans, screen_after, set_programme, type_into,
}

with Fs, Disk, FileInfo, FileControl = disk_with_sample()

test "the board starts with the waves filled in order" {
  screen = screen_after("")
  expect line(screen, "Wave").starts_with("Wave 3 ▸ 27Q3 27Q4 28Q1")
  expect line(screen, "Trainers").starts_with("Trainers' places 400 500 600")
  expect line(screen, "People").starts_with("People booked 400 490 600")
  expect line(screen, "Revenue Mail").starts_with("Revenue Mail ────── 340······")
  expect screen.contains("Every wave is within")
}

test "a move that overfills a wave is marked in its heading, its load and its cell" {
  screen = screen_after(right)
  expect screen.contains("! 1 wave overfilled: 2027-Q4")
  expect line(screen, "Wave").contains("27Q3 !27Q4 28Q1")
  expect line(screen, "People").starts_with("People booked 220 !670 600")
  expect line(screen, "Treasury Mail").contains("!180")
}

test "an overfilled wave is still named when it's scrolled out of sight" {
  screen = screen_after(right + down + right.repeat(11))
  expect line(screen, "Wave").starts_with("Wave ◂ 3 28Q2")
  expect screen.contains("overfilled: 2027-Q4")
}

test "a move stops at the first and last waves" {
  expect screen_after(left).contains("no earlier wave")
  expect screen_after(right.repeat(12)).contains("no later wave")
  expect screen_after(right.repeat(12) + "u") == screen_after(right.repeat(11) + "u")
}

test "o brings an office's other applications to the same wave, as one step" {
  var app = App.open("state")
  _ = type_into(edit app, down.repeat(2) + "o")
  expect app.board.current.plan[..6] == [0, 0, 1, 1, 1, 3]
  _ = type_into(edit app, "u")
  expect app.board.current.plan == app.board.programme.first_plan()
}

test "u undoes and r redoes" {
  expect screen_after(right + "u") == screen_after("")
  expect screen_after(right + "ur") == screen_after(right)
  expect screen_after("u").contains("nothing to undo")
}

test "the board shows when each contract ends and each converter runs" {
  screen = screen_after("")
  expect line(screen, "CaseVault") == "CaseVault hosting 29Q3 {"━".repeat(51)}end"
  expect line(screen, "Mail gateway") == "Mail gateway 7 qtrs {"═".repeat(6)} {"═".repeat(36)}"
  expect line(screen, "Cost of") == "Cost of moving it here -18k same +18k +18k +18k +18k +18k +18k"
}

test "a short screen shows the selected move's contract and converter" {
  screen = screen_after(down, (80, 16))
  expect screen.contains("DeskWriter suite") and screen.contains("Format converter")
  expect not screen.contains("CaseVault") and not screen.contains("Mail gateway")
}

test "a straggler is marked, and moving it ends its contract sooner" {
  to_police_files = down.repeat(10)
  screen = screen_after(to_police_files)
  expect line(screen, "Police Case files").contains("*380")
  expect screen.contains("* Alone it keeps CaseVault hosting past 31 Mar 2029, to 30 Sep 2029.")
  expect screen_after(to_police_files + left).contains("CaseVault hosting ends on 31 Mar 2029.")
}

test "Tab goes round the screens" {
  expect screen_after("\t") == screen_after("2")
  expect screen_after("\t".repeat(Screen.all.size)) == screen_after("")
}

test "every screen names the overfilled waves" {
  screen = screen_after("{right}{each(Screen.all).key}", each((80, 24), (40, 8)))
  expect screen.contains("! 1 wave overfilled: 2027-Q4")
}

fn black_out_revenue() {
  set_programme(with_blackouts(sample, "Revenue", ["2027-Q3", "2027-Q4"]))
}

test "every screen counts the clashes as well as the overfilled waves, however small it is" {
  black_out_revenue()
  screen = screen_after("{right}{each(Screen.all).key}", each((80, 24), (40, 8), (20, 5)))
  expect screen.contains("\n# 1 clash") and screen.contains("\n! 1 wave")
}

test "a clash is marked on its row, even when its wave is scrolled out of sight" {
  black_out_revenue()
  screen = screen_after(each("", right.repeat(11)))
  expect line(screen, "#") == "# 1 clash with a blackout: Revenue / Mail in 2027-Q4"
  expect line(screen, "Revenue Mail").starts_with("Revenue Mail # ")
  expect screen.count("#") == 2
}

test "the comparison marks a plan that has a clash on a terminal of any width" {
  black_out_revenue()
  var app = App.open("state")
  _ = type_into(edit app, "{right}sA\r{left}")
  for columns in 10..100 {
    expect type_into(edit app, "4", (columns, 24)).contains("\n!#")
  }
}

test "the contracts screen names the stragglers, the latest first" {
  screen = screen_after("2" + down)
  expect line(screen, "DeskWriter") == "DeskWriter suite 140,000 31 Dec 2029 3 1,400,000"
  expect screen.contains("Ending it on 31 Dec 2028 would save 560,000.")
  expect screen.contains("these stragglers have to move by 2028-Q4")
  expect line(screen, "│ 2029") == "│ 2029-Q4 Education / Documents, 240 people │"
}

test "the contracts screen offers no saving on a date that has passed" {
  next_wave = each("2029-Q2", "2029-Q3")
  set_programme(with_next_wave(sample, next_wave))
  for row, (name, date, count) in [
    ("PostRoom", "30 Jun 2029", 1),
    ("DeskWriter", "31 Dec 2028", 3),
    ("CaseVault", "31 Mar 2029", 1),
  ] {
    screen = screen_after("2" + down.repeat(row))
    expect screen.contains("Total 5,109,000") and screen.count(" / ") == count
    expect line(screen, name).words().list().reversed()[1] == "{count}"
    if name == "PostRoom" and next_wave == "2029-Q2" {
      expect screen.contains("Ending it on 30 Jun 2029 would save 360,000.")
    } else {
      expect screen.contains("{date} has passed")
      expect not screen.contains("would save") and not screen.contains("to move")
    }
  }
}

test "the converters screen says which links need each one, and when" {
  screen = screen_after("3")
  expect line(screen, "Mail gateway") == "Mail gateway 18,000 7 126,000"
  expect screen.contains("It runs in 2027-Q3, 2028-Q2 to 2029-Q3, for these links:")
  expect line(screen, "│ 2028-Q2") == "│ 2028-Q2 to 2028-Q3 Courts and Police / Mail │"
}

test "details that don't fit can be scrolled" {
  expect not screen_after("3", (80, 13)).contains("Police and Transport")
  expect screen_after("3  ", (80, 13)).contains("Police and Transport")
}

test "? explains the keys and the marks" {
  screen = screen_after("?")
  for start in [
    "> Slip",
    "p Pin",
    "f Find",
    "# A clash",
    "@ The move is pinned",
    "* A straggler, which",
  ] {
    expect not line(screen, "│ {start}").contains("…")
  }

  expect screen_after("").contains("p pin  f find")
}

// Adds up each wave's people afresh, without the board's assessment.
fn overfilled_count(app: App) -> Size {
  var room = app.board.programme.places.map(places => Int(places))
  for move, wave in app.board.current.plan { room[wave] -= app.board.programme.moves[move].people }
  room.count(free => free < 0)
}

test "whatever is typed, overfilled waves are marked, pins hold, and saved plans go only at a yes" (
  picks: List<u8>,
) {
  set_time_limit(120s)
  var app = App.open("state")
  for pick in picks {
    key = all_keys[pick % all_keys.size]
    (before, board) = (saved_plans(), app.board.current)
    screen = type_into(edit app, key)
    for move in board.pins.intersection(app.board.current.pins) {
      expect app.board.current.plan[move] == board.plan[move]
    }

    count = overfilled_count(app)
    expect screen.contains(if count == 0 { "Every wave is within" } else { "\n! {count} wave" })
    if key != "y" { expect saved_plans().first_items(before.size) == before }
  }
}

test "every screen can be drawn on a terminal of any size" (columns: u8, rows: u8) {
  var app = app_with_two_plans()
  for screen in Screen.all {
    drawn = type_into(edit app, "{screen.key}{down}s\x1b", (Int(columns), Int(rows) % 50))
    if columns >= 20 and rows % 50 >= 5 { expect drawn.contains("! 1 wave") }
  }
}

test "the smallest programme can be shown" {
  set_programme(concat([
    `{"first_wave": "2027-Q1", "trainer_places": [0], "contracts": [{"name": "Old",`,
    `"cost_per_quarter": 0, "earliest_end": "1990-Q1", "term_quarters": 1}],`,
    `"applications": [{"name": "Mail", "contract": "Old"}],`,
    `"offices": [{"name": "Mint", "people": {"Mail": 1}}]}`,
  ]))
  expect screen_after("s\r{left}{right}{each(Screen.all).key}")
    .contains("! 1 wave overfilled: 2027-Q1")
}

test "a long name doesn't hide the total, or that the plan is a draft" {
  expect screen_after("s{"x".repeat(100)}\r{right}").contains("x (draft)  Total 5,091,000")
}

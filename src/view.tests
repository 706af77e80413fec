// A Session runs the view with no terminal.
import io
import json
import extra/tui
import ./programme_file { sample }
import ./tests/helpers/console { all_keys, down, left, line, right }
import ./tests/helpers/programmes { with_blackouts, with_next_wave, with_places, with_short_name }
import ./tests/helpers/sessions {
  app_with_two_plans, disk_with_sample, saved_plans, screen_after, set_programme, type_into,
}

with Fs, Disk, FileInfo, FileControl = disk_with_sample()

test "the board starts with the waves filled in order" {
  screen = screen_after("")
  expect line(screen, "Wave").starts_with("Wave 3 ▸ 27Q3 27Q4 28Q1")
  expect line(screen, "Trainers").starts_with("Trainers' places 400 500 600")
  expect line(screen, "People").starts_with("People booked 400 490 600")
  expect line(screen, "Revenue Mail").starts_with("Revenue Mail ────── 340······")
  expect screen.contains("Every wave is within")
}

test "a move that overfills a wave is marked in its heading, its load and its cell" {
  screen = screen_after(right)
  expect screen.contains("! 1 wave overfilled: 2027-Q4")
  expect line(screen, "Wave").contains("27Q3 !27Q4 28Q1")
  expect line(screen, "People").starts_with("People booked 220 !670 600")
  expect line(screen, "Treasury Mail").contains("!180")
}

test "an overfilled wave is still named when it's scrolled out of sight" {
  screen = screen_after(right + down + right.repeat(11))
  expect line(screen, "Wave").starts_with("Wave ◂ 3 28Q2")
  expect screen.contains("overfilled: 2027-Q4")
}

test "a move stops at the first and last waves" {
  expect screen_after(left).contains("no earlier wave")
  expect screen_after(right.repeat(12)).contains("no later wave")
  expect screen_after(right.repeat(12) + "u") == screen_after(right.repeat(11) + "u")
}

test "o brings an office's other applications to the same wave, as one step" {
  var app = App.open("state")
  _ = type_into(edit app, down.repeat(2) + "o")
  expect app.board.current.plan[..6] == [0, 0, 1, 1, 1, 3]
  _ = type_into(edit app, "u")
  expect app.board.current.plan == app.board.programme.first_plan()
}

test "u undoes and r redoes" {
  expect screen_after(right + "u") == screen_after("")
  expect screen_after(right + "ur") == screen_after(right)
  expect screen_after("u").contains("nothing to undo")
}

test "the board shows when each contract ends and each converter runs" {
  screen = screen_after("")
  expect line(screen, "CaseVault") == "CaseVault hosting 29Q3 {"━".repeat(51)}end"
  expect line(screen, "Mail gateway") == "Mail gateway 7 qtrs {"═".repeat(6)} {"═".repeat(36)}"
  expect line(screen, "Cost of") == "Cost of moving it here -18k same +18k +18k +18k +18k +18k +18k"
}

test "a tab in an office's name doesn't put its move under another wave" {
  set_programme(sample.replace("Treasury", `Treasury\t`))
  rows = screen_after("").lines().map(row => "{row}")
  expect rows[6].cut_text("180").0.char_count() + 3 == rows[3].cut_text("27Q3").0.char_count() + 4
}

// Generated text seldom has a control character, so `code` supplies those.
test "whatever is in a name, each row's cells stay under their waves" (text: Text, code: u8) {
  size = (120, 50)
  plain = screen_after("", size).lines().map(row => "{row}")

  // Each name's room ends at this column.
  (renamed, after_name) =
    each(("Treasury", 21), ("Documents", 43), ("CaseVault hosting", 38), ("Mail gateway", 36))
  set_programme(sample.replace("\"{renamed}\"", json.encode("{Char(code)}#{text}")))

  for at, row in screen_after("", size).lines() {
    expected = plain[at]
    if not expected.contains(renamed) or expected.ends_with(".") { continue }
    expect tui.display_width(row) == tui.display_width(expected)
    expect row.char_list().last_items(expected.char_count() - after_name)
      == expected.char_list()[after_name..]
  }
}

// Each short name that's tried, and how the board shows it at 80 columns.
const short_names: List<(Text, Text)> = [
  ("", ""),
  (" \u{a0}\t", ""),
  ("Treasury", "Treasury"),
  ("Revenue", "Revenue"),
  ("Archives", "Archives"),
  ("Tax", "Tax"),
  ("tax", "tax"),
  ("Eleven wide", "Eleven wide"),
  ("Twelve chars", "Twelve cha…"),
  ("A\tB", "A\u{fffd}B"),
]

type ShortName = Int where 0 <= it < short_names.size

// Everything but the board's rows that the planner or an office gets to see.
fn all_but_rows() -> (List<Text>, Map<Text, List<u8>>) {
  for name in ["draft.json", "plans.json"] { Fs.files.swap_remove("state/{name}") }

  var app = App.open("state")
  summary = line(type_into(edit app, "{right}sA\r"), "Treasury /")
  screens = ["2", "3", "4", "5w"].map(keys => type_into(edit app, keys))
  app.save_draft()
  (screens + [summary], Fs.files.filter((name, _) => name != "state/programme.json"))
}

test "a short name stands for one office, on the board's rows and nowhere else" (
  picks: [ShortName?; 3],
) {
  set_time_limit(120s)
  plain = all_but_rows()
  offices: List<Text> = ["Treasury", "Revenue", "Courts"]

  // Every name that an office goes by, with that office.
  var programme = copy sample, claimed = List<(Text, Text)>()
  for office in offices + ["Archives"] { claimed.push((office, office)) }
  for at, office in offices {
    short_name = short_names[picks[at] else continue].0
    programme = with_short_name(programme, office, short_name)
    claimed.push((short_name, office))
  }

  at_fault = claimed[4..].filter(((name, office)) => {
    name.is_blank() or claimed.any(other => other.0 == name and other.1 != office)
  })

  set_programme(programme)
  var app = App.open("state") catch problem {
    expect at_fault.any(((_, office)) => problem.message.contains("of \"{office}\""))
    return
  }

  expect at_fault.is_empty()
  rows = type_into(edit app, "").lines().map(row => "{row}")
  for at, row in [6, 8, 11] {
    shown = if picks[at] is some(pick) { short_names[pick].1 } else { offices[at] }
    expect rows[row].starts_with("{unicode.pad_end(shown, 11)} Mail")
  }

  expect all_but_rows() == plain
}

test "at 80 columns, an office has as many as README.md says" {
  (wave_count, columns) = each((1, 21), (5, 21), (9, 11), (40, 11))
  programme = with_places(sample, List.filled(wave_count, 600))
  set_programme(with_short_name(programme, "Treasury", "x".repeat(30)))
  expect screen_after("").contains("\n{"x".repeat(columns - 1)}… Mail")
}

test "a short screen shows the selected move's contract and converter" {
  screen = screen_after(down, (80, 16))
  expect screen.contains("DeskWriter suite") and screen.contains("Format converter")
  expect not screen.contains("CaseVault") and not screen.contains("Mail gateway")
}

test "a straggler is marked, and moving it ends its contract sooner" {
  to_police_files = down.repeat(10)
  screen = screen_after(to_police_files)
  expect line(screen, "Police Case files").contains("*380")
  expect screen.contains("* Alone it keeps CaseVault hosting past 31 Mar 2029, to 30 Sep 2029.")
  expect screen_after(to_police_files + left).contains("CaseVault hosting ends on 31 Mar 2029.")
}

test "Tab goes round the screens" {
  expect screen_after("\t") == screen_after("2")
  expect screen_after("\t".repeat(Screen.all.size)) == screen_after("")
}

test "every screen names the overfilled waves" {
  screen = screen_after("{right}{each(Screen.all).key}", each((80, 24), (40, 8)))
  expect screen.contains("! 1 wave overfilled: 2027-Q4")
}

fn black_out_revenue() {
  set_programme(with_blackouts(sample, "Revenue", ["2027-Q3", "2027-Q4"]))
}

test "every screen counts the clashes as well as the overfilled waves, however small it is" {
  black_out_revenue()
  screen = screen_after("{right}{each(Screen.all).key}", each((80, 24), (40, 8), (20, 5)))
  expect screen.contains("\n# 1 clash") and screen.contains("\n! 1 wave")
}

test "a clash is marked on its row, even when its wave is scrolled out of sight" {
  black_out_revenue()
  screen = screen_after(each("", right.repeat(11)))
  expect line(screen, "#") == "# 1 clash with a blackout: Revenue / Mail in 2027-Q4"
  expect line(screen, "Revenue Mail").starts_with("Revenue Mail # ")
  expect screen.count("#") == 2
}

test "the comparison marks a plan that has a clash on a terminal of any width" {
  black_out_revenue()
  var app = App.open("state")
  _ = type_into(edit app, "{right}sA\r{left}")
  for columns in 10..100 {
    expect type_into(edit app, "4", (columns, 24)).contains("\n!#")
  }
}

test "the contracts screen names the stragglers, the latest first" {
  screen = screen_after("2" + down)
  expect line(screen, "DeskWriter") == "DeskWriter suite 140,000 31 Dec 2029 3 1,400,000"
  expect screen.contains("Ending it on 31 Dec 2028 would save 560,000.")
  expect screen.contains("these stragglers have to move by 2028-Q4")
  expect line(screen, "│ 2029") == "│ 2029-Q4 Education / Documents, 240 people │"
}

test "the contracts screen offers no saving on a date that has passed" {
  next_wave = each("2029-Q2", "2029-Q3")
  set_programme(with_next_wave(sample, next_wave))
  for row, (name, date, count) in [
    ("PostRoom", "30 Jun 2029", 1),
    ("DeskWriter", "31 Dec 2028", 3),
    ("CaseVault", "31 Mar 2029", 1),
  ] {
    screen = screen_after("2" + down.repeat(row))
    expect screen.contains("Total 5,109,000") and screen.count(" / ") == count
    expect line(screen, name).words().list().reversed()[1] == "{count}"
    if name == "PostRoom" and next_wave == "2029-Q2" {
      expect screen.contains("Ending it on 30 Jun 2029 would save 360,000.")
    } else {
      expect screen.contains("{date} has passed")
      expect not screen.contains("would save") and not screen.contains("to move")
    }
  }
}

test "the converters screen says which links need each one, and when" {
  screen = screen_after("3")
  expect line(screen, "Mail gateway") == "Mail gateway 18,000 7 126,000"
  expect screen.contains("It runs in 2027-Q3, 2028-Q2 to 2029-Q3, for these links:")
  expect line(screen, "│ 2028-Q2") == "│ 2028-Q2 to 2028-Q3 Courts and Police / Mail │"
}

test "details that don't fit can be scrolled" {
  expect not screen_after("3", (80, 13)).contains("Police and Transport")
  expect screen_after("3  ", (80, 13)).contains("Police and Transport")
}

test "the timetables are shown, and w writes one for each office" {
  expect screen_after("5{down}").contains("╭ Timetable for Revenue")
  expect screen_after("{right}5w").contains("Wrote 8 timetables in state/timetables.")
  written = Fs.files["state/timetables/revenue.txt"].utf8_lossy()
  expect written.contains("Plan: First plan (draft)")
    and written.contains("! 2027-Q4 is overfilled")
}

test "timetables that can't be written aren't said to be" {
  Fs.free_bytes = 0
  expect screen_after("5w").contains("Failed, so some timetables may be missing")
}

// These are in alphabetical order, which isn't the order of their bytes. None is a sample's office.
const stray_stems: List<Text> = [
  "a".repeat(250),
  "Budget",
  "census",
  "éclair",
  "eden",
  "new\nline",
  "Police",
  "Zoo",
]

type Stray = absent | text_file | other_file | subfolder
type Depth = Int where 0 <= it <= 15

test "whatever is in the folder, and however long its path, w warns of just the other .txt files" (
  strays: [Stray; 8],
  depth: Depth,
) {
  set_time_limit(120s)
  var path: Path = "state"
  for _ in 0..depth { path = "{path}/{"f".repeat(250)}" }

  io.make_folders("{path}/timetables")
  io.save("{path}/programme.json", sample)
  io.save("{path}/timetables/treasury.txt", "This one is replaced.")
  var others = List<Text>()
  for at, stem in stray_stems {
    match strays[at] {
      :absent => {}
      :text_file => io.save("{path}/timetables/{stem}.txt", "mine")
      :other_file => io.save("{path}/timetables/{stem}.txt~", "mine")
      :subfolder => io.make_folders("{path}/timetables/{stem}.txt")
    }

    if strays[at] is :text_file { others.push("{stem}.txt") }
  }

  var app = App.open(path)
  screen = type_into(edit app, "{right}5w", (80, each(24, 8)))
  expect screen.contains("Wrote 8 timetables")
  for name in others { expect io.read_text("{path}/timetables/{name}") == "mine" }

  first = others.first() else {
    expect not screen.contains("Warning")
    return
  }

  warning = if others.size == 1 {
    "Warning: 1 other file may be out of date: "
  } else {
    "Warning: {others.size} other files may be out of date, first "
  }

  whole = warning + first.replace("\n", "?")
  expect line(screen, "Warning") == if whole.size > 80 { "{whole[..79]}…" } else { whole }
  expect not type_into(edit app, down).contains("Warning")
}

test "a timetable that has just been written isn't warned of on a disk that ignores case" {
  Fs.ignores_case = true
  Fs.files["state/timetables/Treasury.txt"] = copy "old".bytes
  screen = screen_after("5w")
  expect screen.contains("Wrote 8 timetables") and not screen.contains("Warning")
}

test "a folder that can't be listed isn't taken to have no old timetables" {
  Fs.list_with_stat.answer_next(:failed(:denied))
  screen = screen_after("5w")
  expect screen.contains("Wrote 8 timetables")
  expect screen.contains("Warning: couldn't look for old timetables")
}

test "? explains the keys and the marks" {
  screen = screen_after("?")
  for start in [
    "> Slip",
    "p Pin",
    "f Find",
    "# A clash",
    "@ The move is pinned",
    "* A straggler, which",
  ] {
    expect not line(screen, "│ {start}").contains("…")
  }

  expect screen_after("").contains("p pin  f find")
}

// Adds up each wave's people afresh, without the board's assessment.
fn overfilled_count(app: App) -> Size {
  var room = app.board.programme.places.map(places => Int(places))
  for move, wave in app.board.current.plan { room[wave] -= app.board.programme.moves[move].people }
  room.count(free => free < 0)
}

test "whatever is typed, overfilled waves are marked, pins hold, and saved plans go only at a yes" (
  picks: List<u8>,
) {
  set_time_limit(120s)
  var app = App.open("state")
  for pick in picks {
    key = all_keys[pick % all_keys.size]
    (before, board) = (saved_plans(), app.board.current)
    screen = type_into(edit app, key)
    for move in board.pins.intersection(app.board.current.pins) {
      expect app.board.current.plan[move] == board.plan[move]
    }

    count = overfilled_count(app)
    expect screen.contains(if count == 0 { "Every wave is within" } else { "\n! {count} wave" })
    if key != "y" { expect saved_plans().first_items(before.size) == before }
  }
}

test "every screen can be drawn on a terminal of any size" (columns: u8, rows: u8) {
  var app = app_with_two_plans()
  for screen in Screen.all {
    drawn = type_into(edit app, "{screen.key}{down}s\x1b", (Int(columns), Int(rows) % 50))
    if columns >= 20 and rows % 50 >= 5 { expect drawn.contains("! 1 wave") }
  }
}

test "the smallest programme can be shown" {
  set_programme(concat([
    `{"first_wave": "2027-Q1", "trainer_places": [0], "contracts": [{"name": "Old",`,
    `"cost_per_quarter": 0, "earliest_end": "1990-Q1", "term_quarters": 1}],`,
    `"applications": [{"name": "Mail", "contract": "Old"}],`,
    `"offices": [{"name": "Mint", "people": {"Mail": 1}}]}`,
  ]))
  expect screen_after("s\r{left}{right}{each(Screen.all).key}")
    .contains("! 1 wave overfilled: 2027-Q1")
}

test "a long name doesn't hide the total, or that the plan is a draft" {
  expect screen_after("s{"x".repeat(100)}\r{right}").contains("x (draft)  Total 5,091,000")
}

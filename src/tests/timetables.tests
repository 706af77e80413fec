// Showing and writing the timetables, on screen 5.
import io
import ../app { App }
import ../programme_file { sample }
import ./helpers/console { down, line, right }
import ./helpers/sessions { disk_with_sample, screen_after, type_into }

with Fs, Disk, FileInfo, FileControl = disk_with_sample()

test "the timetables are shown, and w writes one for each office" {
  expect screen_after("5{down}").contains("╭ Timetable for Revenue")
  expect screen_after("{right}5w").contains("Wrote 8 timetables in state/timetables.")
  written = Fs.files["state/timetables/revenue.txt"].utf8_lossy()
  expect written.contains("Plan: First plan (draft)")
    and written.contains("! 2027-Q4 is overfilled")
}

test "timetables that can't be written aren't said to be" {
  Fs.free_bytes = 0
  expect screen_after("5w").contains("Failed, so some timetables may be missing")
}

// These are in alphabetical order, which isn't the order of their bytes. None is a sample's office.
const stray_stems: List<Text> = [
  "a".repeat(250),
  "Budget",
  "census",
  "éclair",
  "eden",
  "new\nline",
  "Police",
  "Zoo",
]

type Stray = absent | text_file | other_file | subfolder
type Depth = Int where 0 <= it <= 15

test "whatever is in the folder, and however long its path, w warns of just the other .txt files" (
  strays: [Stray; 8],
  depth: Depth,
) {
  set_time_limit(120s)
  var path: Path = "state"
  for _ in 0..depth { path = "{path}/{"f".repeat(250)}" }

  io.make_folders("{path}/timetables")
  io.save("{path}/programme.json", sample)
  io.save("{path}/timetables/treasury.txt", "This one is replaced.")
  var others = List<Text>()
  for at, stem in stray_stems {
    match strays[at] {
      :absent => {}
      :text_file => io.save("{path}/timetables/{stem}.txt", "mine")
      :other_file => io.save("{path}/timetables/{stem}.txt~", "mine")
      :subfolder => io.make_folders("{path}/timetables/{stem}.txt")
    }

    if strays[at] is :text_file { others.push("{stem}.txt") }
  }

  var app = App.open(path)
  screen = type_into(edit app, "{right}5w", (80, each(24, 8)))
  expect screen.contains("Wrote 8 timetables")
  for name in others { expect io.read_text("{path}/timetables/{name}") == "mine" }

  first = others.first() else {
    expect not screen.contains("Warning")
    return
  }

  warning = if others.size == 1 {
    "Warning: 1 other file may be out of date: "
  } else {
    "Warning: {others.size} other files may be out of date, first "
  }

  whole = warning + first.replace("\n", "?")
  expect line(screen, "Warning") == if whole.size > 80 { "{whole[..79]}…" } else { whole }
  expect not type_into(edit app, down).contains("Warning")
}

test "a timetable that has just been written isn't warned of on a disk that ignores case" {
  Fs.ignores_case = true
  Fs.files["state/timetables/Treasury.txt"] = copy "old".bytes
  screen = screen_after("5w")
  expect screen.contains("Wrote 8 timetables") and not screen.contains("Warning")
}

test "a folder that can't be listed isn't taken to have no old timetables" {
  Fs.list_with_stat.answer_next(:failed(:denied))
  screen = screen_after("5w")
  expect screen.contains("Wrote 8 timetables")
  expect screen.contains("Warning: couldn't look for old timetables")
}

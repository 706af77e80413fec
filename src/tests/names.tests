// How names are shown on the board, and the offices' short names.
import json
import unicode
import extra/tui
import ../app { App }
import ../programme_file { sample }
import ./helpers/console { line, right }
import ./helpers/programmes { with_places, with_short_name }
import ./helpers/sessions { disk_with_sample, screen_after, set_programme, type_into }

with Fs, Disk, FileInfo, FileControl = disk_with_sample()

test "a tab in an office's name doesn't put its move under another wave" {
  set_programme(sample.replace("Treasury", `Treasury\t`))
  rows = screen_after("").lines().map(row => "{row}")
  expect rows[6].cut_text("180").0.char_count() + 3 == rows[3].cut_text("27Q3").0.char_count() + 4
}

// Generated text seldom has a control character, so `code` supplies those.
test "whatever is in a name, each row's cells stay under their waves" (text: Text, code: u8) {
  size = (120, 50)
  plain = screen_after("", size).lines().map(row => "{row}")

  // Each name's room ends at this column.
  (renamed, after_name) =
    each(("Treasury", 21), ("Documents", 43), ("CaseVault hosting", 38), ("Mail gateway", 36))
  set_programme(sample.replace("\"{renamed}\"", json.encode("{Char(code)}#{text}")))

  for at, row in screen_after("", size).lines() {
    expected = plain[at]
    if not expected.contains(renamed) or expected.ends_with(".") { continue }
    expect tui.display_width(row) == tui.display_width(expected)
    expect row.char_list().last_items(expected.char_count() - after_name)
      == expected.char_list()[after_name..]
  }
}

// Each short name that's tried, and how the board shows it at 80 columns.
const short_names: List<(Text, Text)> = [
  ("", ""),
  (" \u{a0}\t", ""),
  ("Treasury", "Treasury"),
  ("Revenue", "Revenue"),
  ("Archives", "Archives"),
  ("Tax", "Tax"),
  ("tax", "tax"),
  ("Eleven wide", "Eleven wide"),
  ("Twelve chars", "Twelve cha…"),
  ("A\tB", "A\u{fffd}B"),
]

type ShortName = Int where 0 <= it < short_names.size

// Everything but the board's rows that the planner or an office gets to see.
fn all_but_rows() -> (List<Text>, Map<Text, List<u8>>) {
  for name in ["draft.json", "plans.json"] { Fs.files.swap_remove("state/{name}") }

  var app = App.open("state")
  summary = line(type_into(edit app, "{right}sA\r"), "Treasury /")
  screens = ["2", "3", "4", "5w"].map(keys => type_into(edit app, keys))
  app.save_draft()
  (screens + [summary], Fs.files.filter((name, _) => name != "state/programme.json"))
}

test "a short name stands for one office, on the board's rows and nowhere else" (
  picks: [ShortName?; 3],
) {
  set_time_limit(120s)
  plain = all_but_rows()
  offices: List<Text> = ["Treasury", "Revenue", "Courts"]

  // Every name that an office goes by, with that office.
  var programme = copy sample, claimed = List<(Text, Text)>()
  for office in offices + ["Archives"] { claimed.push((office, office)) }
  for at, office in offices {
    short_name = short_names[picks[at] else continue].0
    programme = with_short_name(programme, office, short_name)
    claimed.push((short_name, office))
  }

  at_fault = claimed[4..].filter(((name, office)) => {
    name.is_blank() or claimed.any(other => other.0 == name and other.1 != office)
  })

  set_programme(programme)
  var app = App.open("state") catch problem {
    expect at_fault.any(((_, office)) => problem.message.contains("of \"{office}\""))
    return
  }

  expect at_fault.is_empty()
  rows = type_into(edit app, "").lines().map(row => "{row}")
  for at, row in [6, 8, 11] {
    shown = if picks[at] is some(pick) { short_names[pick].1 } else { offices[at] }
    expect rows[row].starts_with("{unicode.pad_end(shown, 11)} Mail")
  }

  expect all_but_rows() == plain
}

test "at 80 columns, an office has as many as README.md says" {
  (wave_count, columns) = each((1, 21), (5, 21), (9, 11), (40, 11))
  programme = with_places(sample, List.filled(wave_count, 600))
  set_programme(with_short_name(programme, "Treasury", "x".repeat(30)))
  expect screen_after("").contains("\n{"x".repeat(columns - 1)}… Mail")
}

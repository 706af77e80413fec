// The comparison of saved plans, on screen 4.
import ../app { App }
import ../programme_file { sample }
import ./helpers/console { left, line, right }
import ./helpers/sessions {
  app_with_two_plans, disk_with_sample, screen_after, set_programme, type_into,
}

with Fs, Disk, FileInfo, FileControl = disk_with_sample()

test "saved plans are compared, cheapest first, with the overfilled ones marked" {
  _ = app_with_two_plans()
  screen = screen_after("4")
  expect line(screen, "! Rushed") == "! Rushed 5,091,000 -18,000 1 wave"
  expect line(screen, "Steady") == "Steady 5,109,000 same none"
  expect screen.contains("╭ Rushed") and screen.contains("! Overfilled: 2027-Q4")
  expect line(screen, "│ Mail gateway") == "│ Mail gateway runs 6 quarters 108,000 -18,000 │"
}

test "the comparison marks an overfilled plan on a terminal of any width, whatever its name" {
  name = each("A", "界".repeat(60))
  var app = App.open("state")
  _ = type_into(edit app, "{right}s{name}\r{left}")
  for columns in 10..100 {
    screen = type_into(edit app, "4", (columns, 24))
    expect screen.lines().count(each_line => each_line.starts_with("!")) == 1
  }
}

test "the comparison says when a plan no longer fits the programme" {
  _ = app_with_two_plans()
  set_programme(sample.replace("Treasury", "Finance"))
  expect screen_after("4").contains("Steady (adjusted)")
}

test "the end of a comparison can be reached when its last line wraps" {
  long_name = "Case file bridge from CaseVault to OpenDocket, hosted"
  set_programme(sample.replace("Case file bridge", long_name))
  expect screen_after("sA\r4{" ".repeat(20)}", (80, each(20..=26))).contains("325,000")
}

test "a plan's comparison can be scrolled whatever its name" {
  name = each("A", "plans")
  expect not screen_after("s{name}\r4", (80, 16)).contains("Case file bridge")
  expect screen_after("4 ", (80, 16)).contains("Case file bridge")
}

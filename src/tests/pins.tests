// Pinning a move, and what can take a pin away.
import ../app { App }
import ../programme_file { sample }
import ./helpers/console { down, left, line, right, up }
import ./helpers/programmes { with_blackouts, with_people }
import ./helpers/sessions { disk_with_sample, screen_after, set_programme, type_into }

with Fs, Disk, FileInfo, FileControl = disk_with_sample()

test "a pinned move is marked, and Left, Right and o leave it" {
  var app = App.open("state")
  screen = type_into(edit app, "sAgreed\r{down.repeat(10)}p")
  expect screen.contains("\nAgreed  Total") and screen.count("@") == 1
  expect line(screen, "Police Case files").starts_with("Police Case files @ ")
  expect line(type_into(edit app, each(left, right)), "This move")
    == "This move is pinned, so it stays where it is. Press p to unpin it."
  expect app.board.current.plan == app.board.programme.first_plan()

  expect type_into(edit app, "{up}{up}o").contains("1 pinned move was left behind.")
  expect app.board.current.plan[8..=10].map(wave => app.board.programme.wave_name(wave))
    == ["2028-Q4", "2028-Q4", "2029-Q2"]
  expect not type_into(edit app, "{down}{down}p{left}").contains("@") and app.selected_wave() == 6
}

test "a row has room for all of its marks at 80 columns" {
  programme = with_people(sample, "Police", "Case files", 3800)
  set_programme(with_blackouts(programme, "Police", ["2029-Q1"]))
  screen = screen_after("{down.repeat(10)}{left.repeat(5)}p")
  expect line(screen, "Police Case").starts_with("Police Case files#@ ─")
  expect line(screen, "Police Case").contains("!3800")
}

test "opening a plan unpins just the moves that it shifts, and u puts their pins back" {
  var app = App.open("state")
  screen = type_into(edit app, "sAgreed\r{right}p{down}p4\ry")
  expect screen.contains("\nAgreed  Total") and screen.contains("\n1 move lost its pin")
  expect app.board.current.plan[0] == 0 and app.board.current.pins == Set.of([1])
  _ = type_into(edit app, "u")
  expect app.board.current.plan[0] == 1 and app.board.current.pins == Set.of([0, 1])
  _ = type_into(edit app, "u")
  expect app.board.current.plan[0] == 1 and app.board.current.pins == Set.of([0])
}

test "undoing or redoing a pin changes no title, even across a save" {
  var app = App.open("state")
  _ = type_into(edit app, "{right}p{down}p{down}pusAgreed\r")
  for key in ["r", "u", "u", "u"] { expect type_into(edit app, key).contains("\nAgreed  Total") }

  expect app.board.current.pins.is_empty()
  expect type_into(edit app, "u").contains("\nFirst plan (draft)  Total")
}

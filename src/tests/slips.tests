// Slipping the plan with `>`.
import ../app { App }
import ../programme_file { sample }
import ./helpers/console { down, line, right, up }
import ./helpers/programmes { with_blackouts, with_next_wave }
import ./helpers/sessions { disk_with_sample, saved_plans, set_programme, type_into }

with Fs, Disk, FileInfo, FileControl = disk_with_sample()

const no_later_wave =
  "There's no later wave, so nothing slipped. One can be added to trainer_places."

fn quarter_of(app: App, move: Size) -> Text {
  app.board.programme.wave_name(app.board.current.plan[move])
}

test "> slips the selected wave and the later ones, as one step, and says what that costs" {
  var app = App.open("state")
  screen = type_into(edit app, "{down.repeat(7)}>")
  expect line(screen, "11 moves")
    == "11 moves slipped, and the total went from 5,109,000 to 5,784,000."
  expect app.board.assessment.booked == [400, 490, 600, 580, 0, 450, 450, 560, 580, 270, 480, 0]
  expect line(screen, "!") == "! 1 wave overfilled: 2029-Q3"
  expect screen.contains("Courts / Case files: 290 people, on the new software from 1 Oct 2028.")
  expect line(type_into(edit app, "2"), "DeskWriter").contains("31 Dec 2030")
  expect type_into(edit app, "1u").contains("Total 5,109,000")
  expect type_into(edit app, "r").contains("Total 5,784,000")
}

test "> changes nothing if a move would pass the last wave, not even what can be redone" {
  var app = App.open("state")
  expect type_into(edit app, "{down.repeat(14)}>")
    .contains("\n2 moves slipped, and the total went from 5,109,000 to 5,719,000.")
  expect type_into(edit app, ">").contains("Total 5,769,000")
  expect quarter_of(app, 14) == "2030-Q2" and quarter_of(app, 15) == "2030-Q2"

  before = app.board.current
  expect line(type_into(edit app, "{up.repeat(14)}{right}u>"), "There's") == no_later_wave
  expect app.board.current == before
  _ = type_into(edit app, "r")
  expect quarter_of(app, 0) == "2027-Q4"
}

test "> works in waves that are over, and into a blackout" {
  set_programme(with_next_wave(with_blackouts(sample, "Revenue", ["2028-Q2"]), "2028-Q3"))
  var app = App.open("state")
  screen = type_into(edit app, "{down.repeat(3)}>")
  expect screen.contains("\n16 moves slipped, and the total went from 5,109,000 to 5,701,000.")
  expect [2, 3, 4].map(move => quarter_of(app, move)) == ["2027-Q4", "2028-Q2", "2028-Q2"]
  expect screen.contains("\n# 2 clashes")
  expect line(screen, "Revenue Documents").starts_with("Revenue Documents # ")
  expect line(screen, "Revenue Case").starts_with("Revenue Case files # ")
}

test "> does nothing on the other screens, and can be part of a name" {
  var app = App.open("state")
  expect type_into(edit app, "{each("2", "3", "4", "5", "?")}>").contains("Total 5,109,000")
  expect type_into(edit app, "u").contains("nothing to undo")
  expect type_into(edit app, "1sA > B\r").contains("\nA > B  Total 5,109,000")
  expect type_into(edit app, "s\r>n").contains("\nA > B  Total 5,109,000")
  expect saved_plans() == [("A > B", "2027-Q3")]
}

test "> leaves pinned moves behind, even the selected one or one in the last wave" {
  var app = App.open("state")
  screen = type_into(edit app, "p{down.repeat(14)}{right}{right}p{down}>")
  expect screen.contains("\n1 move slipped") and screen.contains("\n1 pinned move was left behind.")
  expect [0, 14, 15].map(move => quarter_of(app, move)) == ["2027-Q3", "2030-Q2", "2030-Q1"]

  before = app.board.current
  expect type_into(edit app, "{up}>").contains("\n0 moves slipped") and app.board.current == before

  again = type_into(edit app, "{up.repeat(14)}>")
  expect again.contains("\n19 moves slipped")
    and again.contains("\n2 pinned moves were left behind.")
  expect [0, 1, 14].map(move => quarter_of(app, move)) == ["2027-Q3", "2027-Q4", "2030-Q2"]
  expect app.board.current.pins == Set.of([0, 14])
}

test "both of a slip's totals can be read at 80 columns, however large they are" {
  set_programme(sample.replace("90000", "90000000000000000"))
  var app = App.open("state")
  before = app.board.assessment.total.with_commas()
  words = type_into(edit app, "p>").words().list().join(" ")
  after = app.board.assessment.total.with_commas()
  expect words.ends_with(
    "20 moves slipped, and the total went from {before} to {after}. 1 pinned move was left behind."
  )
}

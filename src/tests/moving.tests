// What the board shows, and moving things on it.
import ../app { App }
import ../programme_file { sample }
import ./helpers/console { down, left, line, right }
import ./helpers/programmes { with_people }
import ./helpers/sessions { disk_with_sample, screen_after, set_programme, type_into }

with Fs, Disk, FileInfo, FileControl = disk_with_sample()

test "the board starts with the waves filled in order" {
  screen = screen_after("")
  expect line(screen, "Wave").starts_with("Wave 3 ▸ 27Q3 27Q4 28Q1")
  expect line(screen, "Trainers").starts_with("Trainers' places 400 500 600")
  expect line(screen, "People").starts_with("People booked 400 490 600")
  expect line(screen, "Revenue Mail").starts_with("Revenue Mail ────── 340······")
  expect screen.contains("Every wave is within")
}

test "a move that overfills a wave is marked in its heading, its load and its cell" {
  screen = screen_after(right)
  expect screen.contains("! 1 wave overfilled: 2027-Q4")
  expect line(screen, "Wave").contains("27Q3 !27Q4 28Q1")
  expect line(screen, "People").starts_with("People booked 220 !670 600")
  expect line(screen, "Treasury Mail").contains("!180")
}

test "an overfilled wave is still named when it's scrolled out of sight" {
  screen = screen_after(right + down + right.repeat(11))
  expect line(screen, "Wave").starts_with("Wave ◂ 3 28Q2")
  expect screen.contains("overfilled: 2027-Q4")
}

test "a move stops at the first and last waves" {
  expect screen_after(left).contains("no earlier wave")
  expect screen_after(right.repeat(12)).contains("no later wave")
  expect screen_after(right.repeat(12) + "u") == screen_after(right.repeat(11) + "u")
}

test "o brings an office's other applications to the same wave, as one step" {
  var app = App.open("state")
  _ = type_into(edit app, down.repeat(2) + "o")
  expect app.board.current.plan[..6] == [0, 0, 1, 1, 1, 3]
  _ = type_into(edit app, "u")
  expect app.board.current.plan == app.board.programme.first_plan()
}

test "u undoes and r redoes" {
  expect screen_after(right + "u") == screen_after("")
  expect screen_after(right + "ur") == screen_after(right)
  expect screen_after("u").contains("nothing to undo")
}

test "the board shows when each contract ends and each converter runs" {
  screen = screen_after("")
  expect line(screen, "CaseVault") == "CaseVault hosting 29Q3 {"━".repeat(51)}end"
  expect line(screen, "Mail gateway") == "Mail gateway 7 qtrs {"═".repeat(6)} {"═".repeat(36)}"
  expect line(screen, "Cost of") == "Cost of moving it here -18k same +18k +18k +18k +18k +18k +18k"
}

test "a short screen shows the selected move's contract and converter" {
  screen = screen_after(down, (80, 16))
  expect screen.contains("DeskWriter suite") and screen.contains("Format converter")
  expect not screen.contains("CaseVault") and not screen.contains("Mail gateway")
}

test "a straggler is marked, and moving it ends its contract sooner" {
  to_police_files = down.repeat(10)
  screen = screen_after(to_police_files)
  expect line(screen, "Police Case files").contains("*380")
  expect screen.contains("* Alone it keeps CaseVault hosting past 31 Mar 2029, to 30 Sep 2029.")
  expect screen_after(to_police_files + left).contains("CaseVault hosting ends on 31 Mar 2029.")
}

test "a straggler that isn't alone says how many others there are" {
  screen = screen_after(down.repeat(15))
  expect screen.contains("\nEducation / Documents:")
  expect line(screen, "* With")
    == "* With 2 more, it keeps DeskWriter suite past 31 Dec 2028, to 31 Dec 2029."
}

test "a large number is shortened in its cells, and exact in the line that describes the move" {
  set_programme(with_people(sample, "Treasury", "Mail", 12_999))
  screen = screen_after("")
  expect screen.contains("Total 5,293,000")
  expect line(screen, "Wave").ends_with(" !30Q2")
  expect line(screen, "People").ends_with(" !12k")
  expect line(screen, "Treasury Mail").ends_with(" !*12k┃")  // The scrollbar follows it.
  expect line(screen, "Treasury /")
    == "Treasury / Mail: 12,999 people, on the new software from 1 Apr 2030."
}

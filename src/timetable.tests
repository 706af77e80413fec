import ./board { NamedPlan }
import ./programme_file

fn board_for(contents: [u8]) -> Board {
  programme = programme_file.read(contents)
  Board(programme, NamedPlan { name: "Steady", plan: programme.first_plan() })
}

test "a timetable has an office's moves, converters and contracts" {
  var board = board_for(programme_file.sample)
  board.move_to([8], 3)
  timetable = for_every_office(board, "Steady")[3]
  expect timetable.file_name == "police.txt"
  expect timetable.text == """
    Timetable for Police
    Plan: Steady

    Moves to the new software
      1 Apr 2028  Mail, 420 people to train
        ! 2028-Q2 is overfilled: 1000 booked, room for 600
      1 Jan 2029  Documents, 250 people to train
      1 Apr 2029  Case files, 380 people to train

    Temporary converters
      1 Apr 2028 to 31 Dec 2028  Format converter, for Documents with Courts
      1 Apr 2028 to 31 Mar 2029  Mail gateway, for Mail with Transport
      1 Jul 2028 to 31 Mar 2029  Case file bridge, for Case files with Courts

    Old contracts
      PostRoom mail ends on 30 Jun 2030
      DeskWriter suite ends on 31 Dec 2029
        * This office's Documents keeps it past 31 Dec 2028
      CaseVault hosting ends on 30 Sep 2029
        * This office's Case files keeps it past 31 Mar 2029

    """
}

test "an office with nothing to move still gets a timetable" {
  board = board_for(
    programme_file.sample.replace("\"offices\": [\n", `"offices": [{"name": "Mint", "people": {}},`)
  )
  expect lines(board, "Steady", 0).count(line => line == "  None") == 3
}

test "a name can't choose another folder, or another office's file" {
  offices: List<Text> = ["../Tax", "TAX", "tax 2", "Santé & Aide", "..", "x".repeat(300)]
  expected: List<Text> = ["tax.txt", "tax-2.txt", "tax-2-2.txt", "santé-aide.txt", "office.txt"]
  expect file_names(offices) == expected + ["{"x".repeat(200)}.txt"]
}

test "a name can't put control characters in a timetable" {
  board = board_for(programme_file.sample.replace("Treasury", `Trea\u001b\nsury`))
  expect lines(board, "Steady", 0)[0] == "Timetable for Trea\u{fffd}\u{fffd}sury"
}

// When the draft is saved, and what it keeps as the programme is edited, through the whole program.
import tasks
import server/scenarios { becomes_true }
import ../programme_file { sample }
import ./helpers/console { down, end, home, left, line, right }
import ./helpers/programmes { with_first_wave, with_office_first, without_office }
import ./helpers/scenes {
  draft_quarters, file, press, quit, screen, set_programme, start, visit, with_sample,
}

with scenarios

test "the draft is still there after q, Ctrl-C, SIGTERM or a kill" {
  ending = each("q", "\x03", "term", "kill")
  with_sample(() => {
    waves = start()
    press(waves, right, "overfilled: 2027-Q4")
    match ending {
      "term" => waves.signal(:term)
      "kill" => {
        _ = tasks.sleep(1s)
        waves.signal(:kill)
      }
      else => waves.type_text(ending)
    }

    expect waves.wait_for_exit(1s) is not none
    press(start(), "", "overfilled: 2027-Q4")
  })
}

// These keys open a dialog, show another screen, or keep arriving.
test "the draft is saved within half a second, whatever is typed next" {
  next = each("", "s", "4", down)
  with_sample(() => {
    waves = start()
    waves.type_text(right)
    for _ in 0..6 {
      _ = tasks.sleep(90ms)
      waves.type_text(next)
    }

    waves.signal(:kill)
    expect waves.wait_for_exit(1s) is not none
    press(start(), "", "overfilled: 2027-Q4")
  })
}

test "a draft that couldn't be saved is tried again" {
  with_sample(() => {
    waves = start()
    scenarios.main_host().edit_disk(disk => disk.free_bytes = 0)
    press(waves, right, "Not saved")
    scenarios.main_host().edit_disk(disk => disk.free_bytes = 1_000_000)
    expect becomes_true(1s, () => not screen(waves).contains("Not saved"))
    waves.signal(:kill)
    expect waves.wait_for_exit(1s) is not none
    press(start(), "", "overfilled: 2027-Q4")
  })
}

test "a draft that can't be saved is reported, on the screen and at the end" {
  with_sample(() => {
    waves = start()
    scenarios.main_host().edit_disk(disk => disk.free_bytes = 0)
    press(waves, right, "Not saved")
    waves.type_text("q")
    expect waves.wait_for_exit(1s) == 1
    expect (waves.terminal_output() + waves.stderr()).contains("the last changes are lost")
  })
}

test "a first plan keeps its timetables' dates when an office is added" {
  with_sample(() => {
    visit("5w", "Wrote 8 timetables")
    sent = file("timetables/treasury.txt")
    expect sent.contains("1 Jul 2027  Mail")

    set_programme(with_office_first(sample, "Mint", [("Mail", 300)]))
    again = start()
    press(again, "5{down}", "Timetable for Treasury")
    expect screen(again).contains("1 Jul 2027  Mail")
  })
}

test "the planner is told when an edited programme changes the draft" {
  with_sample(() => {
    visit(right, "overfilled")
    set_programme(sample.replace("Treasury", "Finance"))
    press(start(), "", "2 moves were given a new wave")
  })
}

test "an office that was misspelled for a while comes back where it was left" {
  with_sample(() => {
    visit(right + right, "overfilled: 2028-Q1")
    set_programme(sample.replace("Treasury", "Tresury"))
    visit(down + down + right, "Revenue / Mail: 340 people, on the new software from 1 Jan 2028.")

    set_programme(sample)
    waves = start()
    press(waves, "", "Treasury / Mail: 180 people, on the new software from 1 Jan 2028.")
    expect screen(waves).contains("Total 5,091,000")
    expect screen(waves).contains("overfilled: 2028-Q1")
    expect line(screen(waves), "People").starts_with("People booked 220 150 !1120")
    expect not screen(waves).contains("new wave")
    press(waves, down, "Treasury / Documents: 180 people, on the new software from 1 Jul 2027.")
    press(waves, down, "Revenue / Mail: 340 people, on the new software from 1 Jan 2028.")
  })
}

test "an office that's left out is in no named plan, but stays in the draft" {
  with_sample(() => {
    visit("sAgreed\r", "Saved")
    set_programme(without_office(sample, "Archives"))
    var waves = start()
    expect line(screen(waves), "People").starts_with("People booked 360 ")
    press(waves, "sWithout\r", "Saved")
    quit(waves)
    (agreed, some(without)) = file("plans.json").cut_text("Without") else panic("it was saved")
    expect agreed.contains("Archives") and not without.contains("Archives")

    set_programme(sample)
    waves = start()
    press(waves, "", "\nWithout (draft)  Total")
    expect line(screen(waves), "People").starts_with("People booked 400 ")
    press(
      waves,
      down.repeat(18),
      "Archives / Mail: 40 people, on the new software from 1 Jul 2027.",
    )
    press(waves, down, "Archives / Documents: 40 people, on the new software from 1 Jan 2028.")
    press(waves, down, "Archives / Case files: 30 people, on the new software from 1 Oct 2028.")
  })
}

test "a key after a mistyped first wave costs only the quarter of a move that it pins" {
  is_pinned = each(true, false)
  with_sample(() => {
    visit(down.repeat(10) + left, "Total 4,624,000")
    before = draft_quarters()
    set_programme(with_first_wave(sample, "2037-Q3"))
    var waves = start()
    if is_pinned {
      press(waves, "p", "@")
    } else {
      press(waves, right, "from 1 Oct 2037")
      _ = tasks.sleep(1s)
      press(waves, "u", "from 1 Jul 2037")
    }

    quit(waves)
    set_programme(with_first_wave(sample, "2027-Q3"))
    waves = start()
    if is_pinned {
      press(waves, "", "Total 4,678,000")
      press(waves, "", "Treasury / Mail: 180 people, on the new software from 1 Apr 2030.")
      expect screen(waves).contains("1 move lost its pin") and not screen(waves).contains("@")
      expect draft_quarters()[1..] == before[1..]
    } else {
      press(waves, "", "Total 4,624,000")
      expect draft_quarters() == before and not screen(waves).contains("new wave")
    }
  })
}

test "saving under a name accepts the waves as they're shown" {
  with_sample(() => {
    visit("sAgreed\r", "Saved")
    agreed = draft_quarters()
    set_programme(with_first_wave(sample, "2028-Q3"))
    var waves = start()
    press(waves, "", "10 moves were given a new wave")
    expect screen(waves).contains("Total 3,055,000")
    press(waves, "sLater\r", "Saved")
    quit(waves)

    waves = start()
    expect screen(waves).contains("\nLater  Total") and not screen(waves).contains("new wave")
    quit(waves)

    set_programme(with_first_wave(sample, "2027-Q3"))
    waves = start()
    press(waves, "", "Treasury / Mail: 180 people, on the new software from 1 Jul 2028.")
    expect draft_quarters() == agreed.map(when => "{max(when, "2028-Q3")}")
    press(waves, "4", "cheapest first")
    expect line(screen(waves), "Agreed").starts_with("Agreed 5,109,000 ")
  })
}

test "a board that has only been looked at leaves no draft" {
  with_sample(() => {
    waves = start()
    press(waves, "r", "There's nothing to redo.")
    press(waves, end, "\nArchives / Case files:")
    press(waves, home, "\nTreasury / Mail:")
    quit(waves)
    scenarios.main_host().edit_disk(disk => {
      expect disk.files.keys().filter(path => path.starts_with("state/"))
        == ["state/programme.json"]
    })
  })
}

// These tests run the real main on a simulated machine, and type into its terminal.
import tasks
import server/scenarios { becomes_true }
import ./programme_file { sample }
import ./tests/helpers/console { down, left, line, right }
import ./tests/helpers/programmes {
  with_blackouts, with_first_wave, with_next_wave, with_office_first, with_people, with_short_name,
  without_office,
}
import ./tests/helpers/scenes {
  draft_quarters, file, press, quit, refusal, screen, set_programme, start, visit, with_sample,
}

with scenarios

test "--sample starts a new folder" {
  with_sample(() => {
    quit(start("--sample new"))
    expect scenarios.read_file("new/programme.json") == sample.utf8_lossy()
  })
}

test "--sample never replaces a programme" {
  with_sample(() => {
    set_programme("mine")
    expect refusal("--sample state").contains("can't write the sample")
    expect file("programme.json") == "mine"
  })
}

test "a missing or mistaken programme is explained" {
  with_sample(() => {
    scenarios.write_file("empty/notes.txt", "")
    expect refusal("empty").contains("--sample writes one")
    set_programme(with_first_wave(sample, "soon"))
    expect refusal("state") == "waves: programme.json: \"soon\" isn't a quarter such as 2027-Q3\n"
  })
}

test "Ctrl-C isn't a success" {
  with_sample(() => {
    waves = start()
    waves.type_text("\x03")
    expect waves.wait_for_exit(1s) == 130
  })
}

test "the terminal is put back after q and after SIGTERM" {
  is_signaled = each(false, true)
  with_sample(() => {
    waves = start()
    if is_signaled { waves.signal(:term) } else { waves.type_text("q") }
    expect waves.wait_for_exit(1s) == if is_signaled { 143 } else { 0 }
    expect waves.terminal_output().contains("\x1b[?1049l")
  })
}

test "it says so if there's no terminal" {
  with_sample(() => { expect refusal("state").contains("can't use the terminal") })
}

test "the totals and the overfilled waves are shown" {
  with_sample(() => {
    set_programme(with_people(sample, "Police", "Mail", 601))
    visit("", "! 1 wave overfilled: 2030-Q2")
  })
}

test "the draft is still there after q, Ctrl-C, SIGTERM or a kill" {
  ending = each("q", "\x03", "term", "kill")
  with_sample(() => {
    waves = start()
    press(waves, right, "overfilled: 2027-Q4")
    match ending {
      "term" => waves.signal(:term)
      "kill" => {
        _ = tasks.sleep(1s)
        waves.signal(:kill)
      }
      else => waves.type_text(ending)
    }

    expect waves.wait_for_exit(1s) is not none
    press(start(), "", "overfilled: 2027-Q4")
  })
}

// These keys open a dialog, show another screen, or keep arriving.
test "the draft is saved within half a second, whatever is typed next" {
  next = each("", "s", "4", down)
  with_sample(() => {
    waves = start()
    waves.type_text(right)
    for _ in 0..6 {
      _ = tasks.sleep(90ms)
      waves.type_text(next)
    }

    waves.signal(:kill)
    expect waves.wait_for_exit(1s) is not none
    press(start(), "", "overfilled: 2027-Q4")
  })
}

test "a draft that couldn't be saved is tried again" {
  with_sample(() => {
    waves = start()
    scenarios.main_host().edit_disk(disk => disk.free_bytes = 0)
    press(waves, right, "Not saved")
    scenarios.main_host().edit_disk(disk => disk.free_bytes = 1_000_000)
    expect becomes_true(1s, () => not screen(waves).contains("Not saved"))
    waves.signal(:kill)
    expect waves.wait_for_exit(1s) is not none
    press(start(), "", "overfilled: 2027-Q4")
  })
}

test "a second board is kept out until the first has quit" {
  with_sample(() => {
    first = start()
    press(first, right, "overfilled: 2027-Q4")
    expect refusal("state") == "waves: that folder is already open on another board\n"
    quit(first)
    press(start(), "", "overfilled: 2027-Q4")
  })
}

test "a damaged draft or list of plans is left alone" {
  name = each("draft.json", "plans.json")
  with_sample(() => {
    scenarios.write_file("state/{name}", "shopping list")
    expect refusal("state").contains("{name} is damaged")
    expect file(name) == "shopping list"
  })
}

test "a draft or a plan with a mistyped quarter is refused, and left alone" {
  plan = `{"name": "A", "offices": {"Treasury": {"Mail": "2027-Q3", "Documents": "2027Q4"}}}`
  (name, text) = each(("draft.json", "{plan}"), ("plans.json", "\{\"plans\": [{plan}]}"))
  with_sample(() => {
    scenarios.write_file("state/{name}", text)
    expect refusal("state")
      == "waves: {name} is damaged: \"2027Q4\" isn't a quarter such as 2027-Q3\n"
    expect file(name) == text
  })
}

// After a merge by hand, a yes to replacing one of them could otherwise overwrite the other.
test "a list with two plans of one name is refused, and left alone" {
  twins = `{"plans": [{"name": "A", "offices": {}}, {"name": "A", "offices": {"Mint": {}}}]}`
  with_sample(() => {
    scenarios.write_file("state/plans.json", twins)
    expect refusal("state") == "waves: plans.json is damaged: two plans are named \"A\"\n"
    expect file("plans.json") == twins
  })
}

test "a draft that can't be saved is reported, on the screen and at the end" {
  with_sample(() => {
    waves = start()
    scenarios.main_host().edit_disk(disk => disk.free_bytes = 0)
    press(waves, right, "Not saved")
    waves.type_text("q")
    expect waves.wait_for_exit(1s) == 1
    expect (waves.terminal_output() + waves.stderr()).contains("the last changes are lost")
  })
}

test "a first plan keeps its timetables' dates when an office is added" {
  with_sample(() => {
    visit("5w", "Wrote 8 timetables")
    sent = file("timetables/treasury.txt")
    expect sent.contains("1 Jul 2027  Mail")

    set_programme(with_office_first(sample, "Mint", [("Mail", 300)]))
    again = start()
    press(again, "5{down}", "Timetable for Treasury")
    expect screen(again).contains("1 Jul 2027  Mail")
  })
}

test "the planner is told when an edited programme changes the draft" {
  with_sample(() => {
    visit(right, "overfilled")
    set_programme(sample.replace("Treasury", "Finance"))
    press(start(), "", "2 moves were given a new wave")
  })
}

test "timetables that are left from an earlier programme are warned of, and stay" {
  folder = "f".repeat(100)
  with_sample(() => {
    var waves = start("--sample {folder}")
    press(waves, "5w", "Wrote 8 timetables")
    quit(waves)
    sent = scenarios.read_file("{folder}/timetables/treasury.txt") else panic("it was written")
    scenarios.write_file("{folder}/timetables/notes.md", "mine")

    renamed = sample.replace("Treasury", "Finance")
    scenarios.write_file("{folder}/programme.json", renamed)
    waves = start(folder)
    press(waves, "5w", "Wrote 8 timetables")
    expect screen(waves).contains("Warning: 1 other file may be out of date: treasury.txt")
    quit(waves)
    expect scenarios.read_file("{folder}/timetables/treasury.txt") == sent
    expect scenarios.read_file("{folder}/timetables/notes.md") == "mine"

    scenarios.write_file("{folder}/programme.json", without_office(renamed, "Archives"))
    waves = start(folder)
    press(waves, "5w", "Wrote 7 timetables")
    expect screen(waves).contains("Warning: 2 other files may be out of date, first archives.txt")

    scenarios.main_host().edit_disk(
      disk => for name in ["archives.txt", "treasury.txt"] {
        expect disk.files.swap_remove("{folder}/timetables/{name}") is not none
      }
    )

    press(waves, "1", "People booked")
    press(waves, "5w", "Wrote 7 timetables")
    expect not screen(waves).contains("out of date")
  })
}

test "an office that was misspelled for a while comes back where it was left" {
  with_sample(() => {
    visit(right + right, "overfilled: 2028-Q1")
    set_programme(sample.replace("Treasury", "Tresury"))
    visit(down + down + right, "Revenue / Mail: 340 people, on the new software from 1 Jan 2028.")

    set_programme(sample)
    waves = start()
    press(waves, "", "Treasury / Mail: 180 people, on the new software from 1 Jan 2028.")
    expect screen(waves).contains("Total 5,091,000")
    expect screen(waves).contains("overfilled: 2028-Q1")
    expect line(screen(waves), "People").starts_with("People booked 220 150 !1120")
    expect not screen(waves).contains("new wave")
    press(waves, down, "Treasury / Documents: 180 people, on the new software from 1 Jul 2027.")
    press(waves, down, "Revenue / Mail: 340 people, on the new software from 1 Jan 2028.")
  })
}

test "an office that's left out is in no named plan, but stays in the draft" {
  with_sample(() => {
    visit("sAgreed\r", "Saved")
    set_programme(without_office(sample, "Archives"))
    var waves = start()
    expect line(screen(waves), "People").starts_with("People booked 360 ")
    press(waves, "sWithout\r", "Saved")
    quit(waves)
    (agreed, some(without)) = file("plans.json").cut_text("Without") else panic("it was saved")
    expect agreed.contains("Archives") and not without.contains("Archives")

    set_programme(sample)
    waves = start()
    press(waves, "", "\nWithout (draft)  Total")
    expect line(screen(waves), "People").starts_with("People booked 400 ")
    press(
      waves,
      down.repeat(18),
      "Archives / Mail: 40 people, on the new software from 1 Jul 2027.",
    )
    press(waves, down, "Archives / Documents: 40 people, on the new software from 1 Jan 2028.")
    press(waves, down, "Archives / Case files: 30 people, on the new software from 1 Oct 2028.")
  })
}

test "the board's rows have the short names, and all else the full ones" {
  with_sample(() => {
    var programme = copy sample
    for name in ["Health", "Education"] {
      programme = programme.replace(name, "Department of {name}")
    }

    set_programme(programme)
    visit("sAgreed\r", "Saved")
    for name in ["Health", "Education"] {
      programme = with_short_name(programme, "Department of {name}", name)
    }

    set_programme(programme)
    waves = start()
    press(waves, "", "\nAgreed  Total 5,109,000")
    press(waves, down.repeat(14), "\nDepartment of Education / Mail: 240 people")
    expect screen(waves).contains("\nHealth      Mail")
      and screen(waves).contains("\nEducation   Mail")
    press(waves, "2", "Department of Education / Mail, 240 people")
    press(waves, "5w", "Wrote 8 timetables")
    expect file("timetables/department-of-health.txt")
      .starts_with("Timetable for Department of Health\n")
  })
}

test "a short name that's blank or taken is refused, and no file is changed" {
  (short_name, is_shared, complaint) = each(
    (" ", false, `the short name of "Treasury" can't be blank`),
    ("Courts", false, `the short name of "Treasury" is "Courts", which another office has`),
    ("Tax", true, `the short name of "Revenue" is "Tax", which another office has`),
  )

  with_sample(() => {
    visit("sAgreed\r5w", "Wrote 8 timetables")
    programme = with_short_name(sample, "Treasury", short_name)
    set_programme(
      if is_shared { with_short_name(programme, "Revenue", short_name) } else { programme }
    )

    names = ["programme.json", "draft.json", "plans.json", "timetables/treasury.txt"]
    before = names.map(name => file(name))
    expect refusal("state") == "waves: programme.json: {complaint}\n"
    expect names.map(name => file(name)) == before
  })
}

test "a next wave or a blackout that isn't a quarter is refused, and no file is changed" {
  (programme, complaint) = each(
    (with_next_wave(sample, "2028-Q5"), `next_wave: "2028-Q5"`),
    (with_blackouts(sample, "Revenue", ["spring"]), `the blackouts of "Revenue": "spring"`),
  )

  with_sample(() => {
    visit("psAgreed\r", "Saved")
    set_programme(programme)
    names = ["programme.json", "draft.json", "plans.json"]
    before = names.map(name => file(name))
    expect refusal("state")
      == "waves: programme.json: {complaint} isn't a quarter such as 2027-Q3\n"
    expect names.map(name => file(name)) == before
  })
}

test "a key after a mistyped first wave costs only the quarter of a move that it pins" {
  is_pinned = each(true, false)
  with_sample(() => {
    visit(down.repeat(10) + left, "Total 4,624,000")
    before = draft_quarters()
    set_programme(with_first_wave(sample, "2037-Q3"))
    var waves = start()
    if is_pinned {
      press(waves, "p", "@")
    } else {
      press(waves, right, "from 1 Oct 2037")
      _ = tasks.sleep(1s)
      press(waves, "u", "from 1 Jul 2037")
    }

    quit(waves)
    set_programme(with_first_wave(sample, "2027-Q3"))
    waves = start()
    if is_pinned {
      press(waves, "", "Total 4,678,000")
      press(waves, "", "Treasury / Mail: 180 people, on the new software from 1 Apr 2030.")
      expect screen(waves).contains("1 move lost its pin") and not screen(waves).contains("@")
      expect draft_quarters()[1..] == before[1..]
    } else {
      press(waves, "", "Total 4,624,000")
      expect draft_quarters() == before and not screen(waves).contains("new wave")
    }
  })
}

test "saving under a name accepts the waves as they're shown" {
  with_sample(() => {
    visit("sAgreed\r", "Saved")
    agreed = draft_quarters()
    set_programme(with_first_wave(sample, "2028-Q3"))
    var waves = start()
    press(waves, "", "10 moves were given a new wave")
    expect screen(waves).contains("Total 3,055,000")
    press(waves, "sLater\r", "Saved")
    quit(waves)

    waves = start()
    expect screen(waves).contains("\nLater  Total") and not screen(waves).contains("new wave")
    quit(waves)

    set_programme(with_first_wave(sample, "2027-Q3"))
    waves = start()
    press(waves, "", "Treasury / Mail: 180 people, on the new software from 1 Jul 2028.")
    expect draft_quarters() == agreed.map(when => "{max(when, "2028-Q3")}")
    press(waves, "4", "cheapest first")
    expect line(screen(waves), "Agreed").starts_with("Agreed 5,109,000 ")
  })
}

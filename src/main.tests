// These tests run the real main on a simulated machine, and type into its terminal.
import server/scenarios
import ./programme_file { sample }
import ./tests/helpers/console { down, right }
import ./tests/helpers/programmes {
  with_blackouts, with_first_wave, with_next_wave, with_people, with_short_name, without_office,
}
import ./tests/helpers/scenes {
  file, press, quit, refusal, screen, set_programme, start, visit, with_sample,
}

with scenarios

test "--sample starts a new folder" {
  with_sample(() => {
    quit(start("--sample new"))
    expect scenarios.read_file("new/programme.json") == sample.utf8_lossy()
  })
}

test "--sample never replaces a programme" {
  with_sample(() => {
    set_programme("mine")
    expect refusal("--sample state").contains("can't write the sample")
    expect file("programme.json") == "mine"
  })
}

test "a missing or mistaken programme is explained" {
  with_sample(() => {
    scenarios.write_file("empty/notes.txt", "")
    expect refusal("empty").contains("--sample writes one")
    set_programme(with_first_wave(sample, "soon"))
    expect refusal("state") == "waves: programme.json: \"soon\" isn't a quarter such as 2027-Q3\n"
  })
}

test "Ctrl-C isn't a success" {
  with_sample(() => {
    waves = start()
    waves.type_text("\x03")
    expect waves.wait_for_exit(1s) == 130
  })
}

test "the terminal is put back after q and after SIGTERM" {
  is_signaled = each(false, true)
  with_sample(() => {
    waves = start()
    if is_signaled { waves.signal(:term) } else { waves.type_text("q") }
    expect waves.wait_for_exit(1s) == if is_signaled { 143 } else { 0 }
    expect waves.terminal_output().contains("\x1b[?1049l")
  })
}

test "it says so if there's no terminal" {
  with_sample(() => { expect refusal("state").contains("can't use the terminal") })
}

test "the totals and the overfilled waves are shown" {
  with_sample(() => {
    set_programme(with_people(sample, "Police", "Mail", 601))
    visit("", "! 1 wave overfilled: 2030-Q2")
  })
}

test "a second board is kept out until the first has quit" {
  with_sample(() => {
    first = start()
    press(first, right, "overfilled: 2027-Q4")
    expect refusal("state") == "waves: that folder is already open on another board\n"
    quit(first)
    press(start(), "", "overfilled: 2027-Q4")
  })
}

test "a damaged draft or list of plans is left alone" {
  name = each("draft.json", "plans.json")
  with_sample(() => {
    scenarios.write_file("state/{name}", "shopping list")
    expect refusal("state").contains("{name} is damaged")
    expect file(name) == "shopping list"
  })
}

test "a draft or a plan with a mistyped quarter is refused, and left alone" {
  plan = `{"name": "A", "offices": {"Treasury": {"Mail": "2027-Q3", "Documents": "2027Q4"}}}`
  (name, text) = each(("draft.json", "{plan}"), ("plans.json", "\{\"plans\": [{plan}]}"))
  with_sample(() => {
    scenarios.write_file("state/{name}", text)
    expect refusal("state")
      == "waves: {name} is damaged: \"2027Q4\" isn't a quarter such as 2027-Q3\n"
    expect file(name) == text
  })
}

// After a merge by hand, a yes to replacing one of them could otherwise overwrite the other.
test "a list with two plans of one name is refused, and left alone" {
  twins = `{"plans": [{"name": "A", "offices": {}}, {"name": "A", "offices": {"Mint": {}}}]}`
  with_sample(() => {
    scenarios.write_file("state/plans.json", twins)
    expect refusal("state") == "waves: plans.json is damaged: two plans are named \"A\"\n"
    expect file("plans.json") == twins
  })
}

test "timetables that are left from an earlier programme are warned of, and stay" {
  folder = "f".repeat(100)
  with_sample(() => {
    var waves = start("--sample {folder}")
    press(waves, "5w", "Wrote 8 timetables")
    quit(waves)
    sent = scenarios.read_file("{folder}/timetables/treasury.txt") else panic("it was written")
    scenarios.write_file("{folder}/timetables/notes.md", "mine")

    renamed = sample.replace("Treasury", "Finance")
    scenarios.write_file("{folder}/programme.json", renamed)
    waves = start(folder)
    press(waves, "5w", "Wrote 8 timetables")
    expect screen(waves).contains("Warning: 1 other file may be out of date: treasury.txt")
    quit(waves)
    expect scenarios.read_file("{folder}/timetables/treasury.txt") == sent
    expect scenarios.read_file("{folder}/timetables/notes.md") == "mine"

    scenarios.write_file("{folder}/programme.json", without_office(renamed, "Archives"))
    waves = start(folder)
    press(waves, "5w", "Wrote 7 timetables")
    expect screen(waves).contains("Warning: 2 other files may be out of date, first archives.txt")

    scenarios.main_host().edit_disk(
      disk => for name in ["archives.txt", "treasury.txt"] {
        expect disk.files.swap_remove("{folder}/timetables/{name}") is not none
      }
    )

    press(waves, "1", "People booked")
    press(waves, "5w", "Wrote 7 timetables")
    expect not screen(waves).contains("out of date")
  })
}

test "the board's rows have the short names, and all else the full ones" {
  with_sample(() => {
    var programme = copy sample
    for name in ["Health", "Education"] {
      programme = programme.replace(name, "Department of {name}")
    }

    set_programme(programme)
    visit("sAgreed\r", "Saved")
    for name in ["Health", "Education"] {
      programme = with_short_name(programme, "Department of {name}", name)
    }

    set_programme(programme)
    waves = start()
    press(waves, "", "\nAgreed  Total 5,109,000")
    press(waves, down.repeat(14), "\nDepartment of Education / Mail: 240 people")
    expect screen(waves).contains("\nHealth      Mail")
      and screen(waves).contains("\nEducation   Mail")
    press(waves, "2", "Department of Education / Mail, 240 people")
    press(waves, "5w", "Wrote 8 timetables")
    expect file("timetables/department-of-health.txt")
      .starts_with("Timetable for Department of Health\n")
  })
}

test "a short name that's blank or taken is refused, and no file is changed" {
  (short_name, is_shared, complaint) = each(
    (" ", false, `the short name of "Treasury" can't be blank`),
    ("Courts", false, `the short name of "Treasury" is "Courts", which another office has`),
    ("Tax", true, `the short name of "Revenue" is "Tax", which another office has`),
  )

  with_sample(() => {
    visit("sAgreed\r5w", "Wrote 8 timetables")
    programme = with_short_name(sample, "Treasury", short_name)
    set_programme(
      if is_shared { with_short_name(programme, "Revenue", short_name) } else { programme }
    )

    names = ["programme.json", "draft.json", "plans.json", "timetables/treasury.txt"]
    before = names.map(name => file(name))
    expect refusal("state") == "waves: programme.json: {complaint}\n"
    expect names.map(name => file(name)) == before
  })
}

test "a next wave or a blackout that isn't a quarter is refused, and no file is changed" {
  (programme, complaint) = each(
    (with_next_wave(sample, "2028-Q5"), `next_wave: "2028-Q5"`),
    (with_blackouts(sample, "Revenue", ["spring"]), `the blackouts of "Revenue": "spring"`),
  )

  with_sample(() => {
    visit("psAgreed\r", "Saved")
    set_programme(programme)
    names = ["programme.json", "draft.json", "plans.json"]
    before = names.map(name => file(name))
    expect refusal("state")
      == "waves: programme.json: {complaint} isn't a quarter such as 2027-Q3\n"
    expect names.map(name => file(name)) == before
  })
}

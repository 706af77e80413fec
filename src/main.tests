// How the program starts, refuses to start and ends. The tests of each subject are in tests/.
import server/scenarios
import ./programme_file { sample }
import ./tests/helpers/console { right }
import ./tests/helpers/programmes { with_blackouts, with_first_wave, with_next_wave, with_people }
import ./tests/helpers/scenes {
  file, press, quit, refusal, set_programme, start, visit, with_sample,
}

with scenarios

test "--sample starts a new folder" {
  with_sample(() => {
    quit(start("--sample new"))
    expect scenarios.read_file("new/programme.json") == sample.utf8_lossy()
  })
}

test "README.md's first run goes as it says" {
  set_time_limit(120s)
  with_sample(() => {
    waves = start("--sample data")
    press(waves, "", "Total 5,109,000")
    press(
      waves,
      "f",
      "Better plan: 18 moves changed, and the total went from 5,109,000 to 3,363,000.",
    )
    press(waves, "sImproved\r5w", "Wrote 8 timetables in data/timetables.")
    quit(waves)
    timetable = scenarios.read_file("data/timetables/treasury.txt") else panic("it was written")
    expect timetable.starts_with("""
      Timetable for Treasury
      Plan: Improved

      Moves to the new software
        1 Jan 2028  Mail, 180 people to train
        1 Oct 2029  Documents, 180 people to train
      """)
    press(start("data"), "", "\nImproved  Total 3,363,000")
  })
}

test "--sample never replaces a programme" {
  with_sample(() => {
    set_programme("mine")
    expect refusal("--sample state").contains("can't write the sample")
    expect file("programme.json") == "mine"
  })
}

test "a missing or mistaken programme is explained" {
  with_sample(() => {
    scenarios.write_file("empty/notes.txt", "")
    expect refusal("empty").contains("--sample writes one")
    set_programme(with_first_wave(sample, "soon"))
    expect refusal("state") == "waves: programme.json: \"soon\" isn't a quarter such as 2027-Q3\n"
  })
}

test "Ctrl-C isn't a success" {
  with_sample(() => {
    waves = start()
    waves.type_text("\x03")
    expect waves.wait_for_exit(1s) == 130
  })
}

test "the terminal is put back after q and after SIGTERM" {
  is_signaled = each(false, true)
  with_sample(() => {
    waves = start()
    if is_signaled { waves.signal(:term) } else { waves.type_text("q") }
    expect waves.wait_for_exit(1s) == if is_signaled { 143 } else { 0 }
    expect waves.terminal_output().contains("\x1b[?1049l")
  })
}

test "it says so if there's no terminal" {
  with_sample(() => { expect refusal("state").contains("can't use the terminal") })
}

test "the totals and the overfilled waves are shown" {
  with_sample(() => {
    set_programme(with_people(sample, "Police", "Mail", 601))
    visit("", "! 1 wave overfilled: 2030-Q2")
  })
}

test "a second board is kept out until the first has quit" {
  with_sample(() => {
    first = start()
    press(first, right, "overfilled: 2027-Q4")
    expect refusal("state") == "waves: that folder is already open on another board\n"
    quit(first)
    press(start(), "", "overfilled: 2027-Q4")
  })
}

test "a damaged draft or list of plans is left alone" {
  name = each("draft.json", "plans.json")
  with_sample(() => {
    scenarios.write_file("state/{name}", "shopping list")
    expect refusal("state").contains("{name} is damaged")
    expect file(name) == "shopping list"
  })
}

test "a draft or a plan with a mistyped quarter is refused, and left alone" {
  plan = `{"name": "A", "offices": {"Treasury": {"Mail": "2027-Q3", "Documents": "2027Q4"}}}`
  (name, text) = each(("draft.json", "{plan}"), ("plans.json", "\{\"plans\": [{plan}]}"))
  with_sample(() => {
    scenarios.write_file("state/{name}", text)
    expect refusal("state")
      == "waves: {name} is damaged: \"2027Q4\" isn't a quarter such as 2027-Q3\n"
    expect file(name) == text
  })
}

// After a merge by hand, a yes to replacing one of them could otherwise overwrite the other.
test "a list with two plans of one name is refused, and left alone" {
  twins = `{"plans": [{"name": "A", "offices": {}}, {"name": "A", "offices": {"Mint": {}}}]}`
  with_sample(() => {
    scenarios.write_file("state/plans.json", twins)
    expect refusal("state") == "waves: plans.json is damaged: two plans are named \"A\"\n"
    expect file("plans.json") == twins
  })
}

test "a next wave or a blackout that isn't a quarter is refused, and no file is changed" {
  (programme, complaint) = each(
    (with_next_wave(sample, "2028-Q5"), `next_wave: "2028-Q5"`),
    (with_blackouts(sample, "Revenue", ["spring"]), `the blackouts of "Revenue": "spring"`),
  )

  with_sample(() => {
    visit("psAgreed\r", "Saved")
    set_programme(programme)
    names = ["programme.json", "draft.json", "plans.json"]
    before = names.map(name => file(name))
    expect refusal("state")
      == "waves: programme.json: {complaint} isn't a quarter such as 2027-Q3\n"
    expect names.map(name => file(name)) == before
  })
}

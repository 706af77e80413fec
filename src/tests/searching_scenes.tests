// Finding a better plan with `f`, and calling that off, through the whole program.
import server/scenarios { HostProcess }
import ../programme_file { sample }
import ./helpers/console { down, left, line, right, up }
import ./helpers/programmes { with_blackouts, with_next_wave }
import ./helpers/scenes {
  draft_quarters, file, press, quit, screen, set_programme, start, visit, with_sample,
}

with scenarios

// Presses f on the board, and returns the total of the plan that it finds, which overfills no wave.
fn search(waves: HostProcess) -> Int {
  press(waves, "1f", "Better plan")
  expect screen(waves).contains("Every wave is within")
  total = screen(waves).cut_text("Total ").1?.cut(' ').0 else panic("it has a total")
  expect screen(waves).contains("to {total}.")
  total.replace(",", "").to_int() else panic("it's a number")
}

test "f comes close to the sample's cheapest plan, as one step, and always alike" {
  set_time_limit(120s)
  with_sample(() => {
    visit("sFirst\r", "Saved")
    first = draft_quarters()
    waves = start()
    total = search(waves)
    expect total <= 3_531_150
    told = line(screen(waves), "Better")
    press(waves, "u", "Total 5,109,000")
    press(waves, "r", "Total {total.with_commas()}")
    quit(waves)

    found = draft_quarters()
    changed = List.filled_by(21, at => Int(found[at] != first[at])).sum()
    expect told.starts_with(
      "Better plan: {changed} moves changed, and the total went from 5,109,000 "
    )

    again = start("--sample second")
    _ = search(again)
    quit(again)
    expect draft_quarters("second") == found
  })
}

test "f works around a pin, which outlasts a restart and is in no saved plan" {
  set_time_limit(120s)
  with_sample(() => {
    waves = start()
    press(waves, "sAgreed\r{down.repeat(10)}p{left}", "This move is pinned")
    plans = file("plans.json")
    press(waves, "{up}{up}ou", "\nAgreed  Total")
    expect search(waves) <= 3_972_150
    expect screen(waves).contains("\nAgreed (draft)  Total")
    quit(waves)
    expect draft_quarters()[10] == "2029-Q2"
    expect file("plans.json") == plans and not plans.contains("pins")
    visit(down.repeat(10), "Police      Case files @")
  })
}

test "f ends a clash, and the plan that was saved with it stays marked" {
  set_time_limit(120s)
  with_sample(() => {
    set_programme(with_blackouts(sample, "Revenue", ["2027-Q3", "2027-Q4"]))
    waves = start()
    press(waves, "sBefore\r5w", "Wrote 8 timetables")
    expect file("timetables/revenue.txt")
      .contains("Mail, 340 people to train\n    # This is a clash")
    expect not file("timetables/treasury.txt").contains("#")
    press(waves, "4", "Clashes")
    expect line(screen(waves), "# Before") == "# Before 5,109,000 same none 1"

    expect search(waves) <= 3_550_050
    expect not screen(waves).contains("#")
    press(waves, "4", "Clashes")
    expect line(screen(waves), "# Before").ends_with(" none 1")
  })
}

test "f leaves the waves that are over, but the planner may change them" {
  set_time_limit(120s)
  with_sample(() => {
    set_programme(with_next_wave(sample, "2031-Q1"))
    visit("sFirst\rf", "found nothing better")
    first = draft_quarters()

    set_programme(with_next_wave(sample, "2028-Q3"))
    waves = start()
    expect search(waves) <= 4_352_250
    expect line(screen(waves), "People").starts_with("People booked 400 490 600 580 ")
    quit(waves)
    expect first.count(when => when < "2028-Q3") == 10
    for at, when in draft_quarters() {
      expect when == first[at] or min(when, first[at]) >= "2028-Q3"
    }

    visit(right, "Treasury / Mail: 180 people, on the new software from 1 Oct 2027.")
  })
}

test "the screen says that it's searching, even if another key is right behind f" {
  set_time_limit(120s)
  next = each("", down)
  with_sample(() => {
    waves = start()
    press(waves, "f{next}", "Better plan")
    expect waves.terminal_output().contains("Searching for a better plan…")
    expect not screen(waves).contains("Searching")
  })
}

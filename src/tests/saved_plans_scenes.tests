// Saving, replacing, opening and deleting named plans, through the whole program.
import server/scenarios
import ../programme_file { sample }
import ./helpers/console { right }
import ./helpers/programmes { with_first_wave, with_next_wave, without_office }
import ./helpers/scenes { file, press, quit, screen, set_programme, start, visit, with_sample }

with scenarios

test "a saved plan that the programme has adjusted says so, until it's saved again" {
  with_sample(() => {
    visit("sAgreed\r", "Saved")
    set_programme(with_first_wave(sample, "2028-Q3"))
    waves = start()
    press(waves, "", "\nAgreed (adjusted)  Total 3,055,000")
    press(waves, "5w", "Wrote 8 timetables")
    expect file("timetables/treasury.txt").contains("Plan: Agreed (adjusted)\n")
    expect file("timetables/treasury.txt").contains("1 Jul 2028  Mail")
    expect file("plans.json").words().list().join(" ").contains(`"Treasury": { "Mail": "2027-Q3"`)

    press(waves, "1{right}", "\nAgreed (draft)  Total")
    press(waves, "u", "\nAgreed (adjusted)  Total")
    press(waves, "s\ry", "\nAgreed  Total")
    press(waves, "5w", "Wrote 8 timetables")
    expect file("timetables/treasury.txt").contains("Plan: Agreed\n")
  })
}

test "the question before replacing a plan says which moves it will lose" {
  with_sample(() => {
    visit("sAgreed\r", "Saved")
    plans = file("plans.json")
    set_programme(without_office(sample, "Transport"))
    waves = start()
    press(waves, "sAgreed\r", `Replace the saved plan "Agreed"?`)
    expect screen(waves).contains("2 moves will be dropped") and screen(waves).contains("Transport")
    press(waves, "n", "q quit")
    expect not screen(waves).contains("Replace") and file("plans.json") == plans

    press(waves, "sAgreed\ry", "Saved")
    expect file("plans.json").count("-Q") == 19
    press(waves, "sAgreed\r", `Replace the saved plan "Agreed"?`)
    expect not screen(waves).contains("dropped")
  })
}

test "opening a saved plan changes waves that are over too" {
  with_sample(() => {
    visit("sAgreed\r{right}", "Total 5,091,000")
    set_programme(with_next_wave(sample, "2028-Q3"))
    waves = start()
    press(waves, "4\ry", "Treasury / Mail: 180 people, on the new software from 1 Jul 2027.")
    expect screen(waves).contains("Total 5,109,000")
    press(waves, "u", "Total 5,091,000")
  })
}

test "Esc saves no plan, and one that has been deleted stays on the board as a draft" {
  with_sample(() => {
    waves = start()
    press(waves, "sAgreed", "Save the plan as")
    press(waves, "\x1b", "q quit")
    expect not screen(waves).contains("Save the plan as")
    expect scenarios.read_file("state/plans.json") is none

    press(waves, "sAgreed\r", "\nAgreed  Total")
    press(waves, "4dy", `Deleted "Agreed".`)
    expect screen(waves).contains("\nAgreed (draft)  Total")
    quit(waves)
    visit("", "\nAgreed (draft)  Total")
  })
}

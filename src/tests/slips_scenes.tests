// Slipping the plan with `>`, through the whole program.
import server/scenarios
import ../programme_file { sample }
import ./helpers/console { down, line, up }
import ./helpers/programmes { with_added_wave, with_office_last, with_people }
import ./helpers/scenes {
  draft_quarters, file, press, quit, screen, set_programme, start, visit, with_sample,
}

with scenarios

test "a slip is a draft, which outlasts a restart and changes no saved plan" {
  with_sample(() => {
    waves = start()
    press(waves, "sAgreed\r", "Saved")
    plans = file("plans.json")
    press(waves, ">", "21 moves slipped, and the total went from 5,109,000 to 5,669,000.")
    expect line(screen(waves), "!") == "! 2 waves overfilled: 2028-Q3, 2029-Q3"
    expect screen(waves).contains("\nAgreed (draft)  Total 5,669,000")
    quit(waves)
    expect file("plans.json") == plans
    visit("", "\nAgreed (draft)  Total 5,669,000")
  })
}

test "a plan that has reached the last wave can slip once another is added" {
  with_sample(() => {
    visit("{down.repeat(14)}>>", "Total 5,769,000")
    set_programme(with_added_wave(sample))
    visit(">", "21 moves slipped, and the total went from 5,769,000 to 6,129,000.")
    expect draft_quarters()[14..=15] == ["2030-Q3", "2030-Q3"]
  })
}

test "a new office stays put when a wave is added for a slip that was refused" {
  with_sample(() => {
    visit("sAgreed\r", "Saved")
    programme = with_office_last(sample, "Parks", [("Mail", 50)])
    set_programme(programme)
    visit(">", "There's no later wave")

    set_programme(with_added_wave(programme))
    waves = start()
    press(waves, down.repeat(21), "Parks / Mail: 50 people, on the new software from 1 Apr 2030.")
    press(
      waves,
      "{up.repeat(21)}>",
      "22 moves slipped, and the total went from 5,109,000 to 6,029,000.",
    )
  })
}

test "a first plan stays put when a wave is added for a slip that was refused" {
  with_sample(() => {
    programme = with_people(sample, "Police", "Mail", 650)
    set_programme(programme)
    visit(">", "There's no later wave")
    set_programme(with_added_wave(programme))
    visit(">", "21 moves slipped, and the total went from 4,628,000 to 5,408,000.")
  })
}

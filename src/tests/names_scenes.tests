// How names are shown on the board, and the offices' short names, through the whole program.
import server/scenarios
import ../programme_file { sample }
import ./helpers/console { down }
import ./helpers/programmes { with_short_name }
import ./helpers/scenes { file, press, refusal, screen, set_programme, start, visit, with_sample }

with scenarios

test "the board's rows have the short names, and all else the full ones" {
  with_sample(() => {
    var programme = copy sample
    for name in ["Health", "Education"] {
      programme = programme.replace(name, "Department of {name}")
    }

    set_programme(programme)
    visit("sAgreed\r", "Saved")
    for name in ["Health", "Education"] {
      programme = with_short_name(programme, "Department of {name}", name)
    }

    set_programme(programme)
    waves = start()
    press(waves, "", "\nAgreed  Total 5,109,000")
    press(waves, down.repeat(14), "\nDepartment of Education / Mail: 240 people")
    expect screen(waves).contains("\nHealth      Mail")
      and screen(waves).contains("\nEducation   Mail")
    press(waves, "2", "Department of Education / Mail, 240 people")
    press(waves, "5w", "Wrote 8 timetables")
    expect file("timetables/department-of-health.txt")
      .starts_with("Timetable for Department of Health\n")
  })
}

test "a short name that's blank or taken is refused, and no file is changed" {
  (short_name, is_shared, complaint) = each(
    (" ", false, `the short name of "Treasury" can't be blank`),
    ("Courts", false, `the short name of "Treasury" is "Courts", which another office has`),
    ("Tax", true, `the short name of "Revenue" is "Tax", which another office has`),
  )

  with_sample(() => {
    visit("sAgreed\r5w", "Wrote 8 timetables")
    programme = with_short_name(sample, "Treasury", short_name)
    set_programme(
      if is_shared { with_short_name(programme, "Revenue", short_name) } else { programme }
    )

    names = ["programme.json", "draft.json", "plans.json", "timetables/treasury.txt"]
    before = names.map(name => file(name))
    expect refusal("state") == "waves: programme.json: {complaint}\n"
    expect names.map(name => file(name)) == before
  })
}

// Showing and writing the timetables, on screen 5, through the whole program.
import server/scenarios
import ../programme_file { sample }
import ./helpers/programmes { without_office }
import ./helpers/scenes { press, quit, screen, start, with_sample }

with scenarios

test "timetables that are left from an earlier programme are warned of, and stay" {
  folder = "f".repeat(100)
  with_sample(() => {
    var waves = start("--sample {folder}")
    press(waves, "5w", "Wrote 8 timetables")
    quit(waves)
    sent = scenarios.read_file("{folder}/timetables/treasury.txt") else panic("it was written")
    scenarios.write_file("{folder}/timetables/notes.md", "mine")

    renamed = sample.replace("Treasury", "Finance")
    scenarios.write_file("{folder}/programme.json", renamed)
    waves = start(folder)
    press(waves, "5w", "Wrote 8 timetables")
    expect screen(waves).contains("Warning: 1 other file may be out of date: treasury.txt")
    quit(waves)
    expect scenarios.read_file("{folder}/timetables/treasury.txt") == sent
    expect scenarios.read_file("{folder}/timetables/notes.md") == "mine"

    scenarios.write_file("{folder}/programme.json", without_office(renamed, "Archives"))
    waves = start(folder)
    press(waves, "5w", "Wrote 7 timetables")
    expect screen(waves).contains("Warning: 2 other files may be out of date, first archives.txt")

    scenarios.main_host().edit_disk(
      disk => for name in ["archives.txt", "treasury.txt"] {
        expect disk.files.swap_remove("{folder}/timetables/{name}") is not none
      }
    )

    press(waves, "1", "People booked")
    press(waves, "5w", "Wrote 7 timetables")
    expect not screen(waves).contains("out of date")
  })
}

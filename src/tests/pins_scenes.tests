// Pinning a move, and what can take a pin away, through the whole program.
import server/scenarios
import ../programme_file { sample }
import ./helpers/console { down, right }
import ./helpers/programmes { with_first_wave, without_office }
import ./helpers/scenes { press, quit, refusal, screen, set_programme, start, visit, with_sample }

with scenarios

test "a pin outlasts its office's absence, but not a change of quarter" {
  with_sample(() => {
    visit("p{down.repeat(20)}p", "Archives    Case files @")
    set_programme(without_office(sample, "Archives"))
    visit(down + down + right, "Revenue / Mail: 340 people, on the new software from 1 Jan 2028.")

    set_programme(with_first_wave(sample, "2027-Q4"))
    waves = start()
    press(waves, "", "\n1 move lost its pin, because its quarter changed.")
    press(waves, "", "Treasury / Mail: 180 people, on the new software from 1 Oct 2027.")
    expect not screen(waves).contains("@")
    press(waves, down.repeat(20), "Case files: 30 people, on the new software from 1 Oct 2028.")
    expect screen(waves).contains("Archives    Case files @")
  })
}

test "a pin that the screen said was lost stays lost, but a typo costs no quarter" {
  with_sample(() => {
    visit("p", "@")
    set_programme(with_first_wave(sample, "2037-Q3"))
    expect refusal("state").contains("can't use the terminal")
    visit("", "1 move lost its pin")

    set_programme(sample)
    waves = start()
    press(waves, "", "Total 5,109,000")
    expect not screen(waves).contains("@") and not screen(waves).contains("lost")
  })
}

test "every pin that an edit costs is counted, and none comes back with the quarters" {
  with_sample(() => {
    visit("p{down}p", "Treasury    Documents  @")
    set_programme(with_first_wave(sample, "2027-Q4"))
    var waves = start()
    press(waves, "", "2 moves lost their pins, because their quarters changed.")
    press(waves, "", "3 moves were given a new wave")
    expect screen(waves).contains("Total 4,619,000")
    quit(waves)

    set_programme(sample)
    waves = start()
    press(waves, "", "Total 5,109,000")
    press(waves, "", "Treasury / Mail")
    expect not screen(waves).contains("@")
  })
}

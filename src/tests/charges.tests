// The contracts and the converters, on screens 2 and 3.
import ../programme_file { sample }
import ./helpers/console { down, line }
import ./helpers/programmes { with_next_wave, without_converters, without_links }
import ./helpers/sessions { disk_with_sample, screen_after, set_programme }

with Fs, Disk, FileInfo, FileControl = disk_with_sample()

test "the contracts screen names the stragglers, the latest first" {
  screen = screen_after("2" + down)
  expect line(screen, "DeskWriter") == "DeskWriter suite 140,000 31 Dec 2029 3 1,400,000"
  expect screen.contains("Ending it on 31 Dec 2028 would save 560,000.")
  expect screen.contains("these stragglers have to move by 2028-Q4")
  expect line(screen, "│ 2029") == "│ 2029-Q4 Education / Documents, 240 people │"
}

test "the contracts screen offers no saving on a date that has passed" {
  next_wave = each("2029-Q2", "2029-Q3")
  set_programme(with_next_wave(sample, next_wave))
  for row, (name, date, count) in [
    ("PostRoom", "30 Jun 2029", 1),
    ("DeskWriter", "31 Dec 2028", 3),
    ("CaseVault", "31 Mar 2029", 1),
  ] {
    screen = screen_after("2" + down.repeat(row))
    expect screen.contains("Total 5,109,000") and screen.count(" / ") == count
    expect line(screen, name).words().list().reversed()[1] == "{count}"
    if name == "PostRoom" and next_wave == "2029-Q2" {
      expect screen.contains("Ending it on 30 Jun 2029 would save 360,000.")
    } else {
      expect screen.contains("{date} has passed")
      expect not screen.contains("would save") and not screen.contains("to move")
    }
  }
}

test "the converters screen says which links need each one, and when" {
  screen = screen_after("3")
  expect line(screen, "Mail gateway") == "Mail gateway 18,000 7 126,000"
  expect screen.contains("It runs in 2027-Q3, 2028-Q2 to 2029-Q3, for these links:")
  expect line(screen, "│ 2028-Q2") == "│ 2028-Q2 to 2028-Q3 Courts and Police / Mail │"
}

test "details that don't fit can be scrolled" {
  expect not screen_after("3", (80, 13)).contains("Police and Transport")
  expect screen_after("3  ", (80, 13)).contains("Police and Transport")
}

test "a programme with no links pays for no converter, whether or not it lists any" {
  set_programme(without_links(sample))
  var screen = screen_after("3")
  expect screen.contains("Total 4,370,000") and screen.contains("╭ Mail gateway")
  expect screen.contains("It isn't needed, because no linked offices ever differ.")

  set_programme(without_converters(without_links(sample)))
  screen = screen_after("3")
  expect screen.contains("Total 4,370,000") and screen.contains("This programme has no converters.")
}

// How a move in a blackout is marked.
import ../app { App, Screen }
import ../programme_file { sample }
import ./helpers/console { left, line, right }
import ./helpers/programmes { with_blackouts }
import ./helpers/sessions { disk_with_sample, screen_after, set_programme, type_into }

with Fs, Disk, FileInfo, FileControl = disk_with_sample()

fn black_out_revenue() {
  set_programme(with_blackouts(sample, "Revenue", ["2027-Q3", "2027-Q4"]))
}

test "every screen counts the clashes as well as the overfilled waves, however small it is" {
  black_out_revenue()
  screen = screen_after("{right}{each(Screen.all).key}", each((80, 24), (40, 8), (20, 5)))
  expect screen.contains("\n# 1 clash") and screen.contains("\n! 1 wave")
}

test "a clash is marked on its row, even when its wave is scrolled out of sight" {
  black_out_revenue()
  screen = screen_after(each("", right.repeat(11)))
  expect line(screen, "#") == "# 1 clash with a blackout: Revenue / Mail in 2027-Q4"
  expect line(screen, "Revenue Mail").starts_with("Revenue Mail # ")
  expect screen.count("#") == 2
}

test "the comparison marks a plan that has a clash on a terminal of any width" {
  black_out_revenue()
  var app = App.open("state")
  _ = type_into(edit app, "{right}sA\r{left}")
  for columns in 10..100 {
    expect type_into(edit app, "4", (columns, 24)).contains("\n!#")
  }
}

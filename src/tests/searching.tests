// Finding a better plan with `f`, and calling that off.
import extra/term_ui as ui
import ../app { App, listening_turn, listening_turns }
import ./helpers/console { down, left, line, right, up }
import ./helpers/programmes { with_blackouts }
import ./helpers/sessions { disk_with_sample, draw, screen_after, set_programme, type_into }

with Fs, Disk, FileInfo, FileControl = disk_with_sample()

const two_offices = """
  \{"first_wave": "2027-Q3", "trainer_places": [100, 100, 100],
  "contracts": [
    \{"name": "Old", "cost_per_quarter": 1000, "earliest_end": "2027-Q3", "term_quarters": 1}],
  "converters": [\{"name": "Gate", "cost_per_quarter": 10}],
  "applications": [\{"name": "Mail", "contract": "Old", "converter": "Gate"}],
  "offices": [
    \{"name": "North", "people": \{"Mail": 80}}, \{"name": "South", "people": \{"Mail": 80}}],
  "links": [\{"offices": ["North", "South"], "applications": ["Mail"]}]}
  """

test "f pays more to overfill less, and changes nothing if it finds nothing better" {
  set_programme(two_offices)
  var app = App.open("state")
  expect type_into(edit app, "").contains("Total 2,010")
  expect type_into(edit app, down + left).contains("Total 1,000")
  expect type_into(edit app, "uf").contains("found nothing better")
  expect type_into(edit app, "r").contains("Total 1,000")
  expect line(type_into(edit app, "f"), "Better")
    == "Better plan: 1 move changed, and the total went from 1,000 to 2,010."

  screen = type_into(edit app, "up{up}pf")
  expect screen.contains("found nothing better") and screen.contains("! 1 wave overfilled: 2027-Q3")
}

test "f overfills a wave to end a clash" {
  var contents = copy two_offices.bytes
  for office in ["North", "South"] {
    contents = with_blackouts(contents, office, ["2027-Q4", "2028-Q1"])
  }

  set_programme(contents)
  screen = screen_after("f")
  expect screen.contains("Total 1,000") and screen.contains("! 1 wave overfilled: 2027-Q3")
  expect not screen.contains("#")
}

test "a search that's asked for during another one ends too" {
  set_programme(two_offices)
  var app = App.open("state"), session = ui.Session.new((80, 24))
  session.send_keys("{down}{left}f")
  for _ in 0..=each(0..listening_turns) {
    _ = draw(edit session, edit app)
    session.advance(session.next_timeout() else panic("it has to end"))
  }

  // These arrive with a timer that's due, so no frame is drawn in between.
  session.send_keys(each("f", "\x1bf"), uses_alt: false)
  for _ in 0..20 {
    _ = draw(edit session, edit app)
    session.advance(listening_turn)
  }

  expect not app.is_searching() and app.board.assessment.total == 2010
}

test "only the first key during a search can call it off" {
  set_programme(two_offices)
  first = each(up, "Q", "c", "\x11", "2")
  expect screen_after("{down}{left}f{first}{each("q", "\x03", "\x1b")}").contains("Total 2,010")
}

test "a key that's typed ahead acts on the plan that f has found" {
  set_programme(two_offices)
  var app = App.open("state")
  _ = type_into(edit app, "{down}{left}fsFound\r")
  expect app.shelf().plans[0].assessment.total == 2010
}

const board_keys = [left, right, up, down, ">", "p", "u", "r", "f", "s\ry", "sA\ry"]

type BoardKey = Int where 0 <= it < board_keys.size
type BoardKeys = List<BoardKey> where it.size <= 8

test "whenever a search is called off, the board, its history and the files are as they were" (
  picks: BoardKeys,
) {
  set_time_limit(120s)
  set_programme(two_offices)
  var app = App.open("state")
  _ = type_into(edit app, down + left)
  for pick in picks { _ = type_into(edit app, board_keys[pick]) }

  app.save_draft()
  (board, files) = (app.board, Fs.files)

  // It's stopped before the first frame, or at any later one that says that it's searching.
  var session = ui.Session.new((80, 24))
  session.send_keys("f")
  for _ in 0..each(0..=listening_turns) {
    if not draw(edit session, edit app).contains("Searching") { return }
    session.advance(session.next_timeout() else panic("it has to end"))
    if not draw(edit session, edit app).contains("Searching") { return }
  }

  // A signal or a closed terminal sends no key. The view just stops, and the draft is saved.
  key = each("q", "\x03", "\x1b", "")
  session.send_keys(key, uses_alt: false)
  _ = draw(edit session, edit app)
  if key == "\x1b" {
    session.advance(1s)
    expect line(draw(edit session, edit app), "The search")
      == "The search was called off, so the plan is unchanged."
    expect app.screen == :board
  }

  app.save_draft()
  expect app.board == board and Fs.files == files
  expect session.has_quit() == (key is "q" | "\x03")
}

test "the draft is saved before a search" {
  _ = screen_after("{right}f")
  expect App.open("state").board.assessment.total == 5_091_000
}

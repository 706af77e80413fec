// Edits the model's programme between starts of the board, and compares the draft with a plain
// record of where each move was last left, and whether it was pinned.
import json
import system { FakeDisk }
import ./app { App }
import ./folder
import ./model { Offset, Staff, World, wave_count }
import ./stored_plan { StoredPlan }
import ./tests/helpers/programmes { with_added_wave }
import ./tests/helpers/sessions { set_programme, type_into }
import ./tests/helpers/console { down, left, right }

// These move, slip and pin things, undo and redo, save a plan under two names, open one, delete
// one, and write the timetables. Each ends on the board.
const actions: List<Text> = [
  left,
  right,
  down,
  "o",
  ">",
  "p",
  "u",
  "r",
  "sA\ry",
  "sB\ry",
  "4\ry1",
  "4dy1",
  "5w1",
]

type Action = Int where 0 <= it < actions.size
type Actions = List<Action> where it.size <= 5

// One start of the board. `staff` says which applications each office has, and a misspelled name
// takes a whole office or a whole application out of the programme. The first wave is `delay`
// quarters later than the world's.
data Visit {
  staff: [Staff; 4],
  misspelled: Misspelled?,
  delay: Offset,
  added_waves: AddedWaves,
  actions: Actions,
}

type AddedWaves = Int where 0 <= it <= 2

type Misspelled = o0 | o3 | a0 | a2
type Visits = List<Visit> where it.size <= 4

with Fs, Disk, FileInfo, FileControl = FakeDisk.new()

fn Visit.respell(self, text: Str) -> Text {
  if @misspelled is some(word) { text.replace(word.name, "x{word.name}") } else { text }
}

fn Visit.programme(self, world: World) -> List<u8> {
  text = World { ..world, staff: @staff }.file()
    .replace(
      "\"first_wave\": \"{world.quarter_text(0)}",
      "\"first_wave\": \"{world.quarter_text(@delay)}",
    )
    .replace(`"trainer_places": [`, `"trainer_places": [` + "5,".repeat(@added_waves))
  @respell(text).into_bytes()
}

test "whatever is done while a move is missing or outside the waves, it comes back as it was left" (
  world: World,
  starts_pinned: [[Bool; 3]; 4],
  visits: Visits,
) {
  set_time_limit(120s)

  // Each move's quarter, counted from the start of 2030, by its office's and application's names.
  var left_in = Map<(Text, Text), Int>(), pinned = Set<(Text, Text)>()
  for (office, application) in world.moves() {
    left_in[("o{office}", "a{application}")] = world.first_season + world.waves[office][application]
    if starts_pinned[office][application] { pinned.put(("o{office}", "a{application}")) }
  }

  Fs.files["state/draft.json"] = world.stored_plan("Draft")
    .replace(`"offices"`, "\"pins\": {json.encode(pinned)}, \"offices\"")
    .into_bytes()

  put_back = Visit { staff: world.staff, misspelled: none, delay: 0, added_waves: 0, actions: [] }
  for visit in visits + [put_back] {
    set_programme(visit.programme(world))
    (first, last_wave) = (world.first_season + visit.delay, wave_count + visit.added_waves - 1)
    moves = World { ..world, staff: visit.staff }.moves()
      .map(((office, application)) => (visit.respell("o{office}"), visit.respell("a{application}")))

    // The moves whose own quarters are outside the waves, with those and the nearest waves.
    var outside = Map<Int, (Int, Int)>()
    var app = App.open("state"), lost = 0
    app.save_lost_pins()
    for id, names in moves {
      wave = if left_in.get(names) is some(when) { when - first } else { last_wave }
      nearest = wave.clamp(0, last_wave)
      expect app.board.current.plan[id] == nearest
      if wave != nearest {
        outside[id] = (first + wave, nearest)
        if pinned.swap_remove(names) { lost += 1 }
      }

      expect app.board.is_pinned(id) == pinned.has(names)
    }

    expect if lost == 0 { app.warning.is_empty() } else { app.warning.starts_with("{lost} move") }

    for action in visit.actions {
      _ = type_into(edit app, actions[action])
      if actions[action].starts_with("s") {
        expect_saved_just(app.board.current.name, moves)
        outside.clear()
      } else if not app.has_draft_to_save() {
        continue
      }

      app.save_draft()
      for id, names in moves {
        wave = app.board.current.plan[id]
        left_in[names] = first + wave
        if app.board.is_pinned(id) {
          pinned.add(names)
        } else {
          pinned.swap_remove(names)
          if outside.get(id) is some((own, nearest)) and wave == nearest { left_in[names] = own }
        }
      }
    }

    expect quarters_in_draft() == left_in
  }
}

fn quarters_in_draft() -> Map<(Text, Text), Int> {
  draft = folder.read_draft("state") else panic("there's a draft")
  var found = Map<(Text, Text), Int>()
  for office, applications in draft.offices {
    for application, when in applications {
      (some(year), some(season)) =
        (when[..4].to_int(), when[6..].to_int()) else panic("it's a quarter")
      found[(office, application)] = (year - 2030) * 4 + season - 1
    }
  }

  found
}

fn saved_plan(name: Str) -> StoredPlan {
  folder.read_plans("state").first_where(plan => plan.name == name) else panic("it's saved")
}

fn moves_in(saved: StoredPlan) -> List<(Text, Text)> {
  var found = List<(Text, Text)>()
  for office, applications in saved.offices {
    for application, _ in applications { found.push((office, application)) }
  }

  found
}

fn expect_saved_just(name: Str, moves: [(Text, Text)]) {
  expect moves_in(saved_plan(name)) == moves and saved_plan(name).pins.is_empty()
}

// The board starts with a first plan, or with a draft that was made for other offices and waves.
test "once a slip has been refused, a new wave shifts only moves that are on their way back" (
  world: World,
  visit: Visit,
  pick: u8,
) {
  set_time_limit(120s)

  // Most keys have the draft saved anyway, so it's also tried with none.
  (has_draft, earlier_actions) = (each(false, true), visit.actions.first_items(each(0, 5)))
  if has_draft {
    Fs.files["state/draft.json"] = world.stored_plan("Draft").into_bytes()
  }

  set_programme(visit.programme(world))
  var app = App.open("state")
  for action in earlier_actions { _ = type_into(edit app, actions[action]) }

  app.selected = pick % app.board.current.plan.size
  if not type_into(edit app, ">").contains("One can be added") { return }
  app.save_draft()

  set_programme(with_added_wave(visit.programme(world), 5))
  var again = App.open("state"), is_any_returning = false
  new_wave = wave_count + visit.added_waves
  expect again.board.programme.last_wave() == new_wave
  is_accepted = earlier_actions.any(action => actions[action].starts_with("s"))
  for id, (office, application) in World { ..world, staff: visit.staff }.moves() {
    is_spelled_alike = visit.respell("o{office} a{application}") == "o{office} a{application}"
    is_returning = has_draft
      and is_spelled_alike
      and world.wave_in(world, office, application) is some(own)
      and own - visit.delay >= new_wave
      and app.board.current.plan[id] == new_wave - 1
      and not (is_accepted or app.board.is_pinned(id))
    expect again.board.current.plan[id] == app.board.current.plan[id] + Int(is_returning)
    if is_returning { is_any_returning = true }
  }

  again.selected = app.selected
  if not is_any_returning {
    expect type_into(edit again, ">").contains("slipped, and the total")
  }
}

// Each is added to the names of the plan and of every office.
const name_tails: List<Text> = ["", " and more".repeat(200), "界".repeat(500), "\nx".repeat(50)]

test "a saved plan loses just the moves that the question said, whatever the names" (
  world: World,
  visit: Visit,
) {
  set_time_limit(120s)
  tail = json.encode(each(name_tails))[1..]
  var plan = world.stored_plan("A").replace(`"A"`, "\"A{tail}")
  var programme = visit.programme(world)
  for office in 0..4 {
    plan = plan.replace("\"o{office}\"", "\"o{office}{tail}")
    programme = programme.replace("\"o{office}\"", "\"o{office}{tail}")
  }

  set_programme(programme)
  Fs.files["state/draft.json"] = copy plan.bytes
  Fs.files["state/plans.json"] = "\{\"plans\": [{plan}]}".into_bytes()
  var app = App.open("state")
  before = moves_in(saved_plan(app.board.current.name))
  screen = type_into(edit app, "s\r", (80, each(24, 8)))
  _ = type_into(edit app, "y")
  expect app.notice.starts_with("Saved")

  after = moves_in(saved_plan(app.board.current.name))
  lost = before.filter(move => not after.has(move))
  if lost.is_empty() {
    expect not screen.contains("dropped")
    return
  }

  question = screen.lines().filter_map(row => row.split_text("│").get(1)).join("\n")
  expect question.contains("Replace the saved plan") and question.contains(`"?`)
  expect question.contains(" {lost.size.with_noun("move", "moves")} will be dropped")
  expect lost.any(((office, _)) => question.contains(" {office[..2]}"))
  expect question.contains("y yes")
}

// Edits the model's programme between starts of the board, and compares the draft with a plain
// record of where each move was last left, and whether it was pinned.
import json
import system { FakeDisk }
import ./app { App }
import ./folder
import ./model { Staff, World, wave_count }
import ./view { down, left, right, type_into }

// These move, slip and pin things, undo and redo, save a plan under two names, open one, delete
// one, and write the timetables. Each ends on the board.
const actions: List<Text> = [
  left,
  right,
  down,
  "o",
  ">",
  "p",
  "u",
  "r",
  "sA\ry",
  "sB\ry",
  "4\ry1",
  "4dy1",
  "5w1",
]

type Action = Int where 0 <= it < actions.size
type Actions = List<Action> where it.size <= 5

// One start of the board. `staff` says which applications each office has, and a misspelled name
// takes a whole office or a whole application out of the programme.
data Visit { staff: [Staff; 4], misspelled: Misspelled?, starts_late: Bool, actions: Actions }

type Misspelled = o0 | o3 | a0 | a2
type Visits = List<Visit> where it.size <= 4

with Fs, Disk, FileInfo, FileControl = FakeDisk.new()

fn Visit.respell(self, text: Str) -> Text {
  if @misspelled is some(word) { text.replace(word.name, "x{word.name}") } else { text }
}

test "whatever is done while a move is missing, it comes back as it was left" (
  world: World,
  starts_pinned: [[Bool; 3]; 4],
  visits: Visits,
) {
  set_time_limit(120s)

  // Each move's quarter, counted from the start of 2030, by its office's and application's names.
  var left_in = Map<(Text, Text), Int>(), pinned = Set<(Text, Text)>()
  for (office, application) in world.moves() {
    left_in[("o{office}", "a{application}")] = world.first_season + world.waves[office][application]
    if starts_pinned[office][application] { pinned.put(("o{office}", "a{application}")) }
  }

  Fs.files["state/draft.json"] = world.stored_plan("Draft")
    .replace(`"offices"`, "\"pins\": {json.encode(pinned)}, \"offices\"")
    .into_bytes()

  put_back = Visit { staff: world.staff, misspelled: none, starts_late: false, actions: [] }
  for visit in visits + [put_back] {
    edited = World {
      ..world,
      staff: visit.staff,
      first_season: if visit.starts_late { 3 } else { 0 },
    }

    Fs.files["state/programme.json"] = visit.respell(edited.file()).into_bytes()
    moves = edited.moves()
      .map(((office, application)) => (visit.respell("o{office}"), visit.respell("a{application}")))

    var app = App.open("state"), lost = 0
    app.save_lost_pins()
    for id, names in moves {
      wave = if left_in.get(names) is some(when) { when - edited.first_season } else { wave_count }
      expect app.board.current.plan[id] == wave.clamp(0, wave_count - 1)
      if not 0 <= wave < wave_count and pinned.swap_remove(names) { lost += 1 }
      expect app.board.is_pinned(id) == pinned.has(names)
    }

    expect if lost == 0 { app.warning.is_empty() } else { app.warning.starts_with("{lost} move") }

    for action in visit.actions {
      _ = type_into(edit app, actions[action])
      if app.notice.starts_with("Saved") { expect_saved_just(app.board.current.name, moves) }
      if not app.has_draft_to_save() { continue }
      app.save_draft()
      for id, names in moves {
        left_in[names] = edited.first_season + app.board.current.plan[id]
        if app.board.is_pinned(id) { pinned.add(names) } else { pinned.swap_remove(names) }
      }
    }
  }
}

fn expect_saved_just(name: Str, moves: [(Text, Text)]) {
  saved = folder.read_plans("state").first_where(plan => plan.name == name) else panic("it's saved")
  var found = List<(Text, Text)>()
  for office, applications in saved.offices {
    for application, _ in applications { found.push((office, application)) }
  }

  expect found == moves and saved.pins.is_empty()
}

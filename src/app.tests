import sim
import system { FakeLog }
import ./tests/helpers/sessions { disk_with_sample }

with Fs, Disk, FileInfo, FileControl = disk_with_sample(), Log = FakeLog.new()

test "no crash, disk failure or power cut loses a plan that was said to be saved" {
  var first = App.open("state")
  first.save_as("Old")

  simulate(() => sim.with_crashes(() => {
    var app = App.open("state") catch _ { return }
    for name in ["A", "B"] {
      app.shift_selected(1)
      app.save_draft()
      app.save_as(name)
      if app.notice.starts_with("Saved") { Log.line("saved {name}") }
    }
  }))

  Disk.restart(Sim.below(9))
  reopened = App.open("state")
  for name in ["A", "B"] {
    if Log.lines.has("saved {name}") { expect reopened.shelf().find(name) is not none }
  }

  expect reopened.shelf().plans[0].plan == reopened.board.programme.first_plan()
}

// Each step is finished before the next begins. A Wave is where the first move goes.
type Step = move_to(Wave) | save(Text) | delete(Text)

const steps: List<Step> = [
  :move_to(1),
  :save("New"),
  :move_to(2),
  :save("Replaced"),
  :delete("Deleted"),
]

// No more than this many changes are made to the disk by those steps.
const most_changes = 45

type SavedFile = plans | draft

fn save_three_plans() {
  var app = App.open("state")
  for name in ["Deleted", "Kept", "Replaced"] { app.save_as(name) }

  app.save_draft()
  note_saved(:plans, plans_of(app))
  note_saved(:draft, app.board.current)
}

fn plans_of(app: App) -> List<NamedPlan> {
  app.shelf().plans.map(saved => NamedPlan { name: saved.stored.name, plan: saved.plan })
}

// The log outlives a crash, so it keeps what the planner has asked for and has been told.
fn note_asked<T: Shown>(file: SavedFile, contents: T) { Log.line("{file} asked {contents}") }
fn note_saved<T: Shown>(file: SavedFile, contents: T) { Log.line("{file} saved {contents}") }

// A file has what was last said to be saved, or else all of something that was asked for since.
fn expect_intact<T: Shown>(file: SavedFile, contents: T) {
  lines = Log.lines.filter(line => line.starts_with("{file}"))
  told = lines.find_last_where(line => line.starts_with("{file} saved")) else panic("it was set up")
  expect lines[told..].any(line => line.ends_with(" {contents}"))
}

fn expect_both_intact(app: App) {
  expect_intact(:plans, plans_of(app))
  expect_intact(:draft, app.board.current)
}

// Takes the steps as the keys would, and works out for itself what each should leave.
fn take_steps(chosen: [Step]) {
  var app = App.open("state") catch _ { return }
  expect_both_intact(app)
  for step in chosen {
    var wanted = plans_of(app)
    app.notice.clear()
    match step {
      :move_to(wave) => app.board.move_to([0], wave)
      :save(name) => {
        named = NamedPlan { name, plan: app.board.current.plan }
        at = wanted.find_where(saved => saved.name == name)
        if at is some(found) { wanted[found] = named } else { wanted.push(named) }
        note_asked(:plans, wanted)
        app.typed_name = name
        app.accept_name()
      }
      :delete(name) => {
        at = wanted.find_where(saved => saved.name == name) else continue
        _ = wanted.remove(at)
        note_asked(:plans, wanted)
        app.question = :delete(at)
      }
    }

    app.confirm()
    if app.notice.starts_with("Saved") or app.notice.starts_with("Deleted") {
      note_saved(:plans, wanted)
    }

    note_asked(:draft, app.board.current)
    app.save_draft()
    if app.draft_file.problem() is none { note_saved(:draft, app.board.current) }
  }
}

test "with no fault, adding, replacing and deleting leave just what was asked for" {
  save_three_plans()
  changes_before = Fs.changes_tried
  take_steps(steps)
  expect Fs.changes_tried - changes_before <= most_changes

  reopened = App.open("state")
  expect plans_of(reopened).map(saved => "{saved.name} {saved.plan[0]}")
    == ["Kept 0", "Replaced 2", "New 1"]
  expect reopened.board.current.name == "Replaced" and reopened.selected_wave() == 2
}

test "a crash or a failing disk leaves the plans and the draft as they were, or as asked" {
  set_time_limit(120s)
  save_three_plans()

  // Two steps at a time are few enough for every fault to be tried.
  first = each(0..steps.size - 1)
  simulate(() => sim.with_crashes(() => take_steps(steps[first..first + 2])))
  expect_both_intact(App.open("state"))
  Disk.restart(Sim.below(9))
  expect_both_intact(App.open("state"))
}

test "a power cut during any write leaves the plans and the draft as they were, or as asked" {
  set_time_limit(120s)
  save_three_plans()
  Disk.power_loss_after = each(0..=most_changes)
  take_steps(steps)
  Disk.restart(each(0..10))
  expect_both_intact(App.open("state"))
}

// A save can fail after it has replaced the file, so going back to the old draft isn't enough.
test "a move that's undone after its save failed doesn't come back" {
  save_three_plans()
  var app = App.open("state")
  app.shift_selected(1)
  simulate(() => app.save_draft())
  app.undo()
  app.save_draft()
  expect app.draft_file.problem() is none and App.open("state").selected_wave() == 0
}

test "what a failed save left in the file doesn't stop the next one" {
  save_three_plans()
  var app = App.open("state")
  app.shift_selected(1)
  simulate(() => for name in ["Replaced", "New"] { app.save_as(name) })
  app.save_as("Later")
  expect app.notice == `Saved "Later".` and plans_of(App.open("state")) == plans_of(app)
}

// The crash can come after a file has been renamed into place, but before its folder is synced.
test "what a board shows as saved when it starts outlasts a power cut" {
  save_three_plans()
  simulate(only: [:crash], () => sim.with_crashes(() => {
    var app = App.open("state")
    if app.shelf().find("New") is none { app.save_as("New") }
    app.save_draft()
  }))

  shown = App.open("state")
  Disk.restart(each(0..10))
  reopened = App.open("state")
  expect plans_of(reopened) == plans_of(shown) and reopened.board.current == shown.board.current
}

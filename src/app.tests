import sim
import system { FakeDisk, FakeLog }
import ./programme_file

fn disk_with_sample() -> FakeDisk {
  var disk = FakeDisk.new()
  disk.files["state/programme.json"] = copy programme_file.sample
  disk
}

with Fs, Disk, FileInfo, FileControl = disk_with_sample(), Log = FakeLog.new()

test "no crash, disk failure or power cut loses a plan that was said to be saved" {
  var first = App.open("state")
  first.save_as("Old")

  simulate(() => sim.with_crashes(() => {
    var app = App.open("state") catch _ { return }
    for name in ["A", "B"] {
      app.shift_selected(1)
      app.save_draft()
      app.save_as(name)
      if app.notice.starts_with("Saved") { Log.line("saved {name}") }
    }
  }))

  Disk.restart(Sim.below(9))
  reopened = App.open("state")
  for name in ["A", "B"] {
    if Log.lines.has("saved {name}") { expect reopened.shelf.find(name) is not none }
  }

  expect reopened.shelf.plans[0].plan == reopened.board.programme.first_plan()
}

// Saving, replacing, opening and deleting named plans.
import ../app { App }
import ../folder
import ../programme_file { sample }
import ./helpers/console { down, line, right }
import ./helpers/sessions {
  app_with_two_plans, disk_with_sample, saved_plans, screen_after, set_programme, type_into,
}

with Fs, Disk, FileInfo, FileControl = disk_with_sample()

test "s saves the plan under a name, and it's a draft again once it changes" {
  var app = App.open("state")
  expect type_into(edit app, "").contains("First plan (draft)")
  expect type_into(edit app, "s quick \r").contains("\nquick  Total")
  expect type_into(edit app, right).contains("\nquick (draft)  Total")
  expect saved_plans() == [("quick", "2027-Q3")]
}

test "a saved plan is replaced only after a yes" {
  var app = App.open("state")
  _ = type_into(edit app, "sA\rsB\r" + right)
  expect type_into(edit app, "sA\r").contains(`Replace the saved plan "A"?`)
  _ = type_into(edit app, each("n", "\x1b", "\rn"))
  expect saved_plans() == [("A", "2027-Q3"), ("B", "2027-Q3")]
  _ = type_into(edit app, "s\ry")
  expect saved_plans() == [("A", "2027-Q3"), ("B", "2027-Q4")]
}

test "a new name can't end as a changed plan's title does" {
  (ending, padding) = (each("(draft)", "(adjusted)"), each("", " "))
  var app = App.open("state")
  screen = type_into(edit app, "sAgreed {ending}{padding}\r")
  expect line(screen, "Not saved")
    == "Not saved: a name can't end in \"{ending}\", which marks a changed plan."
  expect screen.contains("\nFirst plan (draft)  Total") and not Fs.files.has("state/plans.json")

  _ = type_into(edit app, "sAgreed (final)\rs{ending} 2\r")
  expect saved_plans().map(((name, _)) => name) == ["Agreed (final)", "{ending} 2"]
}

test "a plan that already has such a name can be opened, replaced and deleted" {
  _ = screen_after("{right}sOld\r")
  Fs.files["state/plans.json"] = Fs.files["state/plans.json"].replace("Old", "Old (adjusted)")
  var app = App.open("state")
  expect type_into(edit app, "4\ry").contains("\nOld (adjusted)  Total 5,091,000")
  _ = type_into(edit app, "{right}s{each("", "Old (adjusted)")}\ry")
  expect saved_plans() == [("Old (adjusted)", "2028-Q1")]
  expect type_into(edit app, "4dys\r").contains("a name can't end in")
  expect saved_plans().is_empty()
}

test "an earlier plan can be saved under a new name, and the later one redone" {
  var app = App.open("state")
  _ = type_into(edit app, "{right.repeat(3)}uusEarly\rrrsLate\r")
  expect saved_plans() == [("Early", "2027-Q4"), ("Late", "2028-Q2")]
}

test "a plan that can't be saved isn't said to be" {
  Fs.free_bytes = 0
  screen = screen_after("sA\r")
  expect screen.contains("Failed: can't save") and screen.contains("First plan (draft)")
}

// A synced folder, or a backup that's put back, can do this despite the lock.
test "a plan that another program has put in the file is never overwritten" {
  var app = App.open("state")
  _ = type_into(edit app, "sA\r")
  ours = Fs.files["state/plans.json"]
  theirs = each(ours.replace(`"A"`, `"B"`), ours.replace("2027-Q3", "2028-Q3"), copy "notes".bytes)
  Fs.files["state/plans.json"] = theirs
  expect type_into(edit app, each("sC\r", "sA\ry", "4dy")).contains("Failed: plans.json")
  expect Fs.files["state/plans.json"] == theirs
}

test "a typo in the programme doesn't spoil a saved plan" {
  _ = screen_after("sA\r")
  before = folder.read_plans("state")[0]
  set_programme(sample.replace("Treasury", "Tresury"))
  _ = screen_after("sB\r")
  expect folder.read_plans("state").size == 2 and folder.read_plans("state")[0] == before
}

test "Enter opens a saved plan, but asks first if that would lose the draft" {
  var app = app_with_two_plans()
  expect type_into(edit app, "4{down}\r").contains("\nSteady  Total 5,109,000")
  expect type_into(edit app, "{right}{right}4\r").contains("hasn't been saved")
  expect type_into(edit app, "n").contains("\nSteady (draft)")
  expect type_into(edit app, "\ry").contains("\nSteady  Total")
  _ = type_into(edit app, "u")
  expect app.board.current.plan[0] == 2
}

test "d deletes the selected plan, but only after a yes" {
  var app = app_with_two_plans()
  expect type_into(edit app, "4d").contains(`Delete "Rushed"?`)
  _ = type_into(edit app, "n")
  expect saved_plans().size == 2
  _ = type_into(edit app, "dy")
  expect saved_plans() == [("Steady", "2027-Q3")]
  expect type_into(edit app, "dy").contains("No plan has been saved")
}

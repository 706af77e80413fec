// When the draft is saved, and what it keeps as the programme is edited.
import ../app { App }
import ../folder
import ../programme_file { sample }
import ./helpers/console { all_keys }
import ./helpers/programmes { with_added_wave, with_first_wave, with_office_first }
import ./helpers/sessions { app_with_two_plans, disk_with_sample, set_programme, type_into }

with Fs, Disk, FileInfo, FileControl = disk_with_sample()

test "a save that's declined, refused or fails doesn't accept the waves of a mistyped programme" {
  var first = app_with_two_plans()
  first.save_draft()
  before = folder.read_draft("state")
  set_programme(with_first_wave(sample, "2037-Q3"))
  var app = App.open("state")
  _ = type_into(edit app, "s\rnsA (draft)\r")
  Fs.free_bytes = 0
  expect type_into(edit app, "sA\r").contains("Failed")
  Fs.free_bytes = 1_000_000
  expect type_into(edit app, "5w").contains("Wrote")
  app.save_draft()
  expect folder.read_draft("state") == before
}

test "a plan that's been saved or sent out keeps its quarters when the programme grows" (
  picks: List<u8>,
) {
  set_time_limit(120s)

  // The board starts with a first plan, or with a draft that it has to fill in.
  if each(false, true) {
    Fs.files["state/draft.json"] = copy `{"name": "Old", "offices": {}}`.bytes
  }

  var app = App.open("state")
  _ = type_into(edit app, each("s\r", "sNew\r", "5w"))
  for pick in picks.first_items(8) { _ = type_into(edit app, all_keys[pick % all_keys.size]) }

  app.save_draft()

  // The office that's added takes a whole wave, and the last wave is a later one.
  set_programme(with_added_wave(with_office_first(sample, "Mint", [("Mail", 400)])))
  expect App.open("state").board.current.plan[1..] == app.board.current.plan
}

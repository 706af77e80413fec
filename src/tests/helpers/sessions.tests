// Runs the view in a ui.Session, with no terminal, on a fake disk whose folder is "state". A file
// of such tests begins with the same `with` line as this one.
import system { FakeDisk }
import extra/term_ui as ui
import /src/app { App }
import /src/folder
import /src/programme_file { sample }
import /src/view
import ./console { right }

with Fs, Disk, FileInfo, FileControl = disk_with_sample()

pub fn disk_with_sample() -> FakeDisk {
  var disk = FakeDisk.new()
  disk.files["state/programme.json"] = copy sample
  disk
}

pub fn set_programme(contents: [u8]) { Fs.files["state/programme.json"] = contents }

// Returns the text on the screen after these keys are typed.
pub fn type_into(edit app: App, keys: Str, size: (Int, Int) = (80, 24)) -> Text {
  var session = ui.Session.new(size)
  session.send_keys(keys, uses_alt: false)
  var screen = draw(edit session, edit app)
  while app.is_searching() {
    expect screen.contains("Searching")
    session.advance(session.next_timeout() else panic("it has to end"))
    screen = draw(edit session, edit app)
  }

  screen
}

pub fn draw(edit session: ui.Session, edit app: App) -> Text {
  session.render((edit provider) => with ui.View = edit provider { view.show(edit app) }).text()
}

pub fn screen_after(keys: Str, size: (Int, Int) = (80, 24)) -> Text {
  var app = App.open("state")
  type_into(edit app, keys, size)
}

// Returns the name of each plan in the file, and the quarter in which it moves the Treasury's mail.
pub fn saved_plans() -> List<(Text, Text)> {
  folder.read_plans("state").map(stored => (stored.name, stored.offices["Treasury"]["Mail"]))
}

// It has saved the first plan as "Steady", and then a cheaper one that overfills a wave as
// "Rushed".
pub fn app_with_two_plans() -> App {
  var app = App.open("state")
  _ = type_into(edit app, "sSteady\r{right}sRushed\r")
  app
}

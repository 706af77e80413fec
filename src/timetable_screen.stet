// Shows each office's timetable as it would be written.
import extra/term_ui as ui
import ./app { App }
import ./details
import ./timetable

pub fn show(edit app: App) {
  offices = app.board.programme.offices
  app.selected_office = ui.list(
    "offices",
    offices.size,
    app.selected_office,
    height: :percent(20),
    office => { ui.label(offices[office].name) },
  )

  lines = timetable.lines(app.board, app.plan_title(), app.selected_office)
  details.show(lines[0], lines[1..])
  if ui.is_pressed(:char('w'), help: "write them all") { app.write_timetables() }
}

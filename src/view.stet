// What every screen shows, and the keys that work on all of them.
import extra/term_ui as ui
import extra/tui { Run }
import ./app { App }
import ./board { Board }
import ./board_screen
import ./styles
import ./wording

pub fn show(edit app: App) {
  ui.intercept_keys(_ => {
    app.notice.clear()
    false
  })

  totals(app.board)
  overfilled_waves(app.board)
  board_screen.show(edit app)
  if ui.is_pressed(:char('u'), help: "undo") { app.undo() }
  if ui.is_pressed(:char('r')) { app.redo() }
  if ui.is_pressed(:char('q'), help: "quit") { ui.quit() }
  if app.notice.is_empty() { ui.key_help() } else { ui.text(app.notice, style: styles.notice) }
}

fn totals(board: Board) {
  costs = board.assessment
  parts = "contracts {costs.contract_cost.with_commas()} + converters {costs.converter_cost.with_commas()}"
  ui.styled_text(
    [
      Run { text: "Total {costs.total.with_commas()}", style: styles.heading },
      Run { text: " = {parts}" },
    ],
    wraps: false,
  )
}

// The count comes first, so that it's seen however narrow the terminal is.
fn overfilled_waves(board: Board) {
  waves = board.assessment.overfilled
  if waves.is_empty() {
    return ui.label("Every wave is within the trainers' capacity.", style: styles.good)
  }

  count = waves.size.with_noun("wave", "waves")
  names = wording.waves(board.programme.value, waves)
  ui.column(
    height: :at_most(3),
    () => ui.text("! {count} overfilled: {names}", style: styles.overfilled),
  )
}

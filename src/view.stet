// What every screen shows, and the keys that work on all of them.
import unicode
import extra/term_ui as ui
import extra/tui { Run }
import ./app { App, Screen }
import ./board { Board }
import ./board_screen
import ./charge_screens
import ./dialogs
import ./help_screen
import ./notices
import ./plans_screen
import ./styles
import ./timetable_screen
import ./wording

const autosave_interval = 500ms

const max_title_width = 32

pub fn show(edit app: App) {
  app.continue_search()
  ui.intercept_keys(event => {
    app.notice.clear()
    app.warning.clear()
    app.interrupt_search(event)
    false
  })

  tabs(edit app.screen)
  totals(app.board, app.plan_title())
  clashes(app.board)
  overfilled_waves(app.board)
  match app.screen {
    :board => board_screen.show(edit app)
    :contracts => charge_screens.show_contracts(app.board, edit app.selected_contract)
    :converters => charge_screens.show_converters(app.board, edit app.selected_converter)
    :plans => plans_screen.show(edit app)
    :timetables => timetable_screen.show(edit app)
    :help => help_screen.show()
  }

  if ui.is_pressed(:char('u'), help: "undo") { app.undo() }
  if ui.is_pressed(:char('r')) { app.redo() }
  if ui.is_pressed(:char('s'), help: "save") { app.ask_for_name() }
  if ui.is_pressed(:char('q'), help: "quit") { ui.quit() }
  if app.has_draft_to_save() and ui.every("autosave", autosave_interval) { app.save_draft() }

  if app.draft_file.problem() is some(problem) {
    ui.label(notices.draft_not_saved(problem), style: styles.bad)
  }

  // The warning goes above the notice, whose path can be long enough to fill the screen.
  if not app.warning.is_empty() { ui.label(app.warning, style: styles.bad) }
  if app.notice.is_empty() { ui.key_help() } else { ui.text(app.notice, style: styles.notice) }
  dialogs.show(edit app)
}

fn tabs(edit current: Screen) {
  for screen in Screen.all {
    if ui.is_pressed(:char(screen.key)) { current = screen }
  }

  if ui.is_pressed(:tab) { current = Screen.all[(Int(current) + 1) % Screen.all.size] }
  runs = Screen.all.map(screen => Run {
    text: " {screen.key} {screen.title} ",
    style: if screen == current { styles.current_tab } else { styles.muted },
  })

  ui.styled_text(runs, wraps: false)
}

fn totals(board: Board, title: Str) {
  costs = board.assessment
  parts = "contracts {costs.contract_cost.with_commas()} + converters {costs.converter_cost.with_commas()}"
  ui.styled_text(
    [
      Run { text: "{unicode.truncate_start(title, max_title_width)}  ", style: styles.notice },
      Run { text: "Total {costs.total.with_commas()}", style: styles.heading },
      Run { text: " = {parts}" },
    ],
    wraps: false,
  )
}

// This is one row, above the overfilled waves, which may take several.
fn clashes(board: Board) {
  moves = board.assessment.clashes
  if moves.is_empty() { return }
  ui.label(wording.clashes(board.programme.value, board.current.plan, moves), style: styles.clash)
}

// The count comes first, so that it's seen however narrow the terminal is.
fn overfilled_waves(board: Board) {
  waves = board.assessment.overfilled
  if waves.is_empty() {
    return ui.label("Every wave is within the trainers' capacity.", style: styles.good)
  }

  count = waves.size.with_noun("wave", "waves")
  names = wording.waves(board.programme.value, waves)
  ui.column(
    height: :at_most(3),
    () => ui.text("! {count} overfilled: {names}", style: styles.overfilled),
  )
}

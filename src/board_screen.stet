// The board: a row for each move, and a column for each wave.
import unicode
import extra/term_ui as ui
import extra/tui { Run, Style }
import ./app { App }
import ./board { Board }
import ./quarter
import ./styles
import ./timeline { Timeline, compact }
import ./units { MoveId, Wave }

pub fn show(edit app: App) {
  ui.with_size((columns, _rows) => {
    // The last column is for the list's scrollbar.
    wave_count = app.board.programme.wave_count()
    grid = Timeline(columns - 1, wave_count, app.first_shown, app.selected_wave())
    app.first_shown = grid.first

    wave_headings(app.board, grid)
    count = app.board.programme.moves.size
    app.selected = ui.list("moves", count, app.selected, move => move_row(app.board, grid, move))
  })

  if ui.is_pressed(:left, help: "earlier") { app.shift_selected(-1) }
  if ui.is_pressed(:right, help: "later") { app.shift_selected(1) }
  if ui.is_pressed(:char('o'), help: "whole office") { app.gather_office() }
}

fn wave_headings(board: Board, grid: Timeline) {
  programme = board.programme
  earlier = if grid.first > 0 { "◂ {grid.first} " } else { "" }
  later = if grid.end < programme.wave_count() {
    "{programme.wave_count() - grid.end} ▸"
  } else {
    ""
  }

  grid.row(grid.split_label("Wave", earlier + later), styles.heading, wave => {
    when = programme.quarter_of(wave)
    name = "{quarter.year(when).last_bytes(2)}{quarter.short_name(when)}"
    marked(board, grid, wave, name, styles.heading)
  })

  grid.row("Trainers' places", styles.muted, wave => {
    grid.text(compact(programme.places[wave]), styles.muted)
  })

  grid.row("People booked", Style {}, wave => {
    marked(board, grid, wave, compact(board.assessment.booked[wave]), Style {})
  })
}

// A cell that has a ! if its wave is overfilled.
fn marked(board: Board, grid: Timeline, wave: Wave, text: Str, style: Style) -> Run {
  if board.assessment.overfilled.has(wave) {
    grid.text("!{text}", styles.overfilled)
  } else {
    grid.text(text, style)
  }
}

fn move_row(board: Board, grid: Timeline, move: MoveId) {
  programme = board.programme
  office = unicode.fit(programme.office_name(move), grid.label_width / 2 - 1)
  planned = board.current.plan[move]
  grid.row("{office} {programme.application_of(move).name}", Style {}, wave => {
    if wave < planned { return grid.bar("─", styles.old_software) }
    if wave > planned { return grid.bar("·", styles.new_software) }

    people = compact(programme.moves[move].people)
    if board.assessment.is_straggler(programme.value, move) {
      marked(board, grid, wave, "*{people}", styles.straggler)
    } else {
      marked(board, grid, wave, people, styles.moving)
    }
  })
}

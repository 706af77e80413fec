// The board: a row for each move, and a column for each wave.
import extra/term_ui as ui
import extra/tui { Run, Style }
import ./app { App }
import ./board { Board }
import ./quarter
import ./styles
import ./timeline { Timeline, compact, fit }
import ./units { MoveId, Wave }
import ./wording

// The rows that aren't moves or charges: the headings, the savings, the separator and the summary.
const fixed_rows = 7

pub fn show(edit app: App) {
  ui.with_size((columns, rows) => {
    // The last column is for the list's scrollbar.
    wave_count = app.board.programme.wave_count()
    grid = Timeline(columns - 1, wave_count, app.first_shown, app.selected_wave())
    app.first_shown = grid.first

    wave_headings(app.board, grid)
    count = app.board.programme.moves.size
    app.selected = ui.list("moves", count, app.selected, move => move_row(app.board, grid, move))
    savings_row(app.board, grid, app.selected)
    ui.separator()
    charge_rows(app.board, grid, app.selected, rows)
    selection_summary(app.board, app.selected)
  })

  if ui.is_pressed(:left, help: "earlier") { app.shift_selected(-1) }
  if ui.is_pressed(:right, help: "later") { app.shift_selected(1) }
  if ui.is_pressed(:char('o'), help: "whole office") { app.gather_office() }
  if ui.is_pressed(:char('p'), help: "pin") { app.toggle_pin() }
  if ui.is_pressed(:char('f'), help: "find") { app.ask_for_search() }

  // The line of keys has no room for this one at 80 columns.
  if ui.is_pressed(:char('>')) { app.slip() }
}

fn wave_headings(board: Board, grid: Timeline) {
  programme = board.programme
  earlier = if grid.first > 0 { "◂ {grid.first} " } else { "" }
  later = if grid.end < programme.wave_count() {
    "{programme.wave_count() - grid.end} ▸"
  } else {
    ""
  }

  grid.row(grid.split_label("Wave", earlier + later), styles.heading, wave => {
    marked(board, grid, wave, short_wave_name(board, wave), styles.heading)
  })

  grid.row("Trainers' places", styles.muted, wave => {
    grid.text(compact(programme.places[wave]), styles.muted)
  })

  grid.row("People booked", Style {}, wave => {
    marked(board, grid, wave, compact(board.assessment.booked[wave]), Style {})
  })
}

// A cell that has a ! if its wave is overfilled.
fn marked(board: Board, grid: Timeline, wave: Wave, text: Str, style: Style) -> Run {
  if board.assessment.overfilled.has(wave) {
    grid.text("!{text}", styles.overfilled)
  } else {
    grid.text(text, style)
  }
}

fn move_row(board: Board, grid: Timeline, move: MoveId) {
  programme = board.programme
  office = programme.office_of(move)
  name = fit(office.short_name else office.name, grid.label_width / 2 - 1)
  planned = board.current.plan[move]

  // The marks are in the label, since the move's cell may be scrolled out of sight.
  is_clash = board.assessment.clashes.has(move)
  marks = "{if is_clash { "#" } else { "" }}{if board.is_pinned(move) { "@" } else { "" }}"
  label = grid.marked_label("{name} {programme.application_of(move).name}", marks)
  grid.row(label, if is_clash { styles.clash } else { Style {} }, wave => {
    if wave < planned { return grid.bar("─", styles.old_software) }
    if wave > planned { return grid.bar("·", styles.new_software) }

    people = compact(programme.moves[move].people)
    if board.assessment.is_straggler(programme.value, move) {
      marked(board, grid, wave, "*{people}", styles.straggler)
    } else {
      marked(board, grid, wave, people, styles.moving)
    }
  })
}

// What the total would gain or lose if the selected move were in each wave.
fn savings_row(board: Board, grid: Timeline, selected: MoveId) {
  grid.row("Cost of moving it", styles.heading, wave => {
    if wave == board.current.plan[selected] { return grid.text("here", styles.heading) }
    change = board.cost_of_moving(selected, wave)
    if change < 0 { return grid.text("-{compact(-change)}", styles.good) }
    if change > 0 { return grid.text("+{compact(change)}", styles.bad) }
    grid.text("same", styles.muted)
  })
}

// Shows every contract and converter if they take at most half of the room, and otherwise those of
// the selected move.
fn charge_rows(board: Board, grid: Timeline, selected: MoveId, rows: Size) {
  programme = board.programme
  application = programme.application_of(selected)
  shows_all = 2 * (programme.contracts.size + programme.converters.size) <= rows - fixed_rows
  for id in 0..programme.contracts.size {
    is_related = application.contract == id
    if shows_all or is_related { contract_row(board, grid, id, Style { bold: is_related }) }
  }

  for id in 0..programme.converters.size {
    is_related = application.converter == id
    if shows_all or is_related { converter_row(board, grid, id, Style { bold: is_related }) }
  }
}

fn contract_row(board: Board, grid: Timeline, id: Size, style: Style) {
  end = board.assessment.contracts[id].end
  label = grid.split_label(board.programme.contracts[id].name, short_wave_name(board, end))
  grid.row(label, style, wave => {
    if wave < end { return grid.bar("━", styles.old_software) }
    if wave > end { return grid.text("") }
    Run { text: "━".repeat(grid.cell_width - 3) + "end", style: styles.old_software }
  })
}

fn converter_row(board: Board, grid: Timeline, id: Size, style: Style) {
  charge = board.assessment.converters[id]
  quarters = charge.quarter_count().with_noun("qtr", "qtrs")
  grid.row(grid.split_label(board.programme.converters[id].name, quarters), style, wave => {
    if charge.runs[wave] { grid.bar("═", styles.converter) } else { grid.text("") }
  })
}

// Wave names have to fit a cell, so they leave out the century, as in 27Q3.
fn short_wave_name(board: Board, wave: Wave) -> Text {
  when = board.programme.wave_quarter(wave)
  "{quarter.year(when).last_bytes(2)}{quarter.short_name(when)}"
}

fn selection_summary(board: Board, move: MoveId) {
  programme = board.programme.value
  people = wording.people(programme.moves[move].people)
  day = quarter.first_day(programme.wave_quarter(board.current.plan[move]))
  ui.label("{wording.move(programme, move)}: {people}, on the new software from {day}.")

  id = programme.application_of(move).contract
  (contract, charge) = (programme.contracts[id], board.assessment.contracts[id])
  end = programme.end_date(charge.end)
  if charge.missed_end is some(missed) and charge.stragglers.has(move) {
    others = charge.stragglers.size - 1
    who = if others == 0 { "Alone it" } else { "With {others} more, it" }
    ui.label(
      "* {who} keeps {contract.name} past {programme.end_date(missed)}, to {end}.",
      style: styles.old_software,
    )
  } else {
    ui.label("{contract.name} ends on {end}.", style: styles.muted)
  }
}

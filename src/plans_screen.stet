// Compares the saved plans with each other, and the selected one with the board's.
import unicode
import extra/term_ui as ui
import extra/tui { Style }
import ./app { App }
import ./board { Board }
import ./details
import ./shelf { SavedPlan }
import ./styles
import ./units { Money }
import ./wording

// The marks come first, so that a narrow terminal can't cut them off. The last column is only shown
// if some plan has a clash.
const columns = [
  ui.TableColumn { title: "", width: :fixed(2) },
  ui.TableColumn { title: "Plan, cheapest first" },
  ui.TableColumn { title: "Total", width: :fit, align: :right },
  ui.TableColumn { title: "Against board", width: :fit, align: :right },
  ui.TableColumn { title: "Overfilled", width: :fit, align: :right },
  ui.TableColumn { title: "Clashes", width: :fit, align: :right },
]

pub fn show(edit app: App) {
  if app.shelf().plans.is_empty() {
    ui.label("No plan has been saved yet. Press s to save the one that's on the board.")
    return ui.spacer()
  }

  order = app.shelf().cheapest_first()
  has_clashes = app.shelf().plans.any(saved => not saved.assessment.clashes.is_empty())
  app.selected_plan = ui.table_list(
    "plans",
    columns[..columns.size - Int(not has_clashes)],
    order.size,
    app.selected_plan,
    height: :percent(30),
    (row, column) => { cell(app.board, app.shelf().plans[order[row]].value, column) },
  )

  at = order[app.selected_plan]
  saved = app.shelf().plans[at]
  details.show(saved.stored.name, comparison(app.board, saved.value))
  if ui.is_pressed(:enter, help: "open") { app.ask_to_open(at) }
  if ui.is_pressed(:char('d'), help: "delete") { app.question = :delete(at) }
}

fn cell(board: Board, saved: SavedPlan, column: Size) {
  (overfilled, clashes) = (saved.assessment.overfilled.size, saved.assessment.clashes.size)
  cells: [Text; 6] = [
    "{if overfilled > 0 { "!" } else { "" }}{if clashes > 0 { "#" } else { "" }}",
    saved.title(),
    saved.assessment.total.with_commas(),
    difference(saved.assessment.total, board.assessment.total),
    if overfilled > 0 { overfilled.with_noun("wave", "waves") } else { "none" },
    if clashes > 0 { clashes.with_commas() } else { "none" },
  ]
  style = if overfilled > 0 or clashes > 0 { styles.bad } else { Style {} }
  ui.label(cells[column], style: style, align: columns[column].align)
}

fn difference(cost: Money, baseline: Money) -> Text {
  if cost == baseline { return "same" }
  "{if cost > baseline { "+" } else { "" }}{(cost - baseline).with_commas()}"
}

fn comparison(board: Board, saved: SavedPlan) -> List<Text> {
  programme = board.programme.value
  var lines = List<Text>()
  if not saved.assessment.overfilled.is_empty() {
    lines.push("! Overfilled: {wording.waves(programme, saved.assessment.overfilled)}")
  }

  clashes = saved.assessment.clashes
  if not clashes.is_empty() { lines.push(wording.clashes(programme, saved.plan, clashes)) }
  if saved.adjusted > 0 { lines.push(wording.adjusted(saved.adjusted)) }

  var rows: List<List<Text>> = [["", "", "Cost", "Against board"]]
  for id, charge in saved.assessment.contracts {
    rows.push([
      programme.contracts[id].name,
      "ends {programme.end_date(charge.end)}",
      charge.cost.with_commas(),
      difference(charge.cost, board.assessment.contracts[id].cost),
    ])
  }

  for id, charge in saved.assessment.converters {
    rows.push([
      programme.converters[id].name,
      "runs {charge.quarter_count().with_noun("quarter", "quarters")}",
      charge.cost.with_commas(),
      difference(charge.cost, board.assessment.converters[id].cost),
    ])
  }

  for line in unicode.format_table(rows, [:left, :left, :right, :right]).lines() {
    lines.push(line)
  }

  // The rest of the clashes come last, as there may be thousands.
  for move in clashes.last_items(max(clashes.size - 1, 0)) {
    lines.push("# Also {wording.clash(programme, saved.plan, move)}")
  }

  lines
}

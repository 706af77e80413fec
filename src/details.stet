// The panel below a table, which explains the selected row.
import extra/term_ui as ui
import ./styles

// The table has the arrows, so Space and b scroll this.
pub fn show(title: Str, lines: [Text]) {
  // Each title starts at the top. It's the planner's text, so alone it could be a table's name.
  name = "details of {title}"
  ui.panel(title, height: :fill, padding: (1, 0), border_style: styles.muted, () => {
    ui.scroll_list(name, lines.size, takes_focus: false, at => ui.text(lines[at]))
  })

  // A line that wraps counts as visible when any of it is, so this can't say that nothing is left.
  (first, end) = ui.visible_items(name)
  page = max(end - first - 1, 1)
  if ui.is_pressed(:char(' '), help: "more") { ui.scroll_by(name, page) }
  if ui.is_pressed(:char('b'), help: "back") { ui.scroll_by(name, -page) }
}

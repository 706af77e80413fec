// The panel below a table, which explains the selected row.
import extra/term_ui as ui
import ./styles

// The table has the arrows, so Space and b scroll this.
pub fn show(title: Str, lines: [Text]) {
  ui.panel(title, height: :fill, padding: (1, 0), border_style: styles.muted, () => {
    ui.scroll_list(title, lines.size, takes_focus: false, at => ui.text(lines[at]))
  })

  (first, end) = ui.visible_items(title)
  page = max(end - first - 1, 1)
  if end < lines.size and ui.is_pressed(:char(' '), help: "more") { ui.scroll_by(title, page) }
  if first > 0 and ui.is_pressed(:char('b'), help: "back") { ui.scroll_by(title, -page) }
}

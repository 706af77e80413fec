type WordCount = Int where 1 <= it <= 12
type Lines = List<WordCount> where it.size <= 12
type Rows = Int where 4 <= it <= 14

// Draws the panel below a table that has the focus, as the screens do.
fn screen_after(edit session: ui.Session, keys: Str, title: Str, lines: [Text]) -> Text {
  session.send_keys(keys, uses_alt: false)
  frame = session.render((edit provider) => with ui.View = edit provider {
    _ = ui.list("table", 1, 0, height: :fixed(1), _ => ui.label("row"))
    show(title, lines)
  })

  frame.text()
}

test "every word comes into view with Space, and again with b" (counts: Lines, rows: Rows) {
  // A title is the planner's text, so it may be any widget's name.
  title = each("Title", "table")
  words = List.filled_by(counts.size, at => List.filled_by(counts[at], word => "w{at}x{word}z"))
  lines = words.map(in_line => in_line.join(" "))

  var session = ui.Session.new((30, Int(rows)))
  for key in [" ", "b"] {
    // No line has more rows than words.
    var seen = screen_after(edit session, "", title, lines)
    for _ in 0..words.sum(in_line => in_line.size) {
      seen += screen_after(edit session, key, title, lines)
    }

    for in_line in words { expect in_line.filter(word => not seen.contains(word)) == [] }
  }
}

// The board's grid: a label on the left of each row, and a cell for each wave that fits.
import printf
import unicode
import extra/term_ui as ui
import extra/tui { Run, Style }
import ./units { Wave }

const min_label_width = 25
const max_label_width = 44
const min_cell_width = 6
const max_cell_width = 9

// It shows the waves from `first` up to, but not including, `end`.
pub data Timeline { label_width: Size, cell_width: Size, first: Wave, end: Wave }

// Scrolls as little from `first` as it takes to show `focus`.
pub fn Timeline.new(columns: Int, wave_count: Size, first: Wave, focus: Wave) -> Timeline {
  require focus < wave_count
  claim result.first <= focus < result.end <= wave_count

  spare = columns - wave_count * min_cell_width
  label_width = spare.clamp(min_label_width, max_label_width)
  cell_width = ((columns - label_width) / wave_count).clamp(min_cell_width, max_cell_width)
  shown = ((columns - label_width) / cell_width).clamp(1, wave_count)
  start = min(first, wave_count - shown).clamp(max(focus - shown + 1, 0), focus)
  Timeline { label_width, cell_width, first: start, end: start + shown }
}

// Cuts or pads a name to this width. A control character is measured as nothing but drawn as
// something, so it's replaced first.
pub fn fit(name: Str, columns: Int) -> Text {
  unicode.fit(printf.replace_control_chars(name), columns)
}

pub fn Timeline.row(self, label: Str, style: Style, cell: fn(Wave) -> Run) {
  var runs: List<Run> = [Run { text: fit(label, @label_width - 1) + " ", style }]
  for wave in @first..@end { runs.push(cell(wave)) }
  ui.styled_text(runs, wraps: false)
}

// A label with one text on its left and another on its right.
pub fn Timeline.split_label(self, left: Str, right: Str) -> Text {
  width = max(@label_width - 2 - unicode.display_width(right), 1)
  "{fit(left, width)} {right}"
}

// A label that ends in these marks, which take the place of its end if it's long.
pub fn Timeline.marked_label(self, label: Str, marks: Str) -> Text {
  fit(label, @label_width - 1 - marks.size) + marks
}

pub fn Timeline.text(self, text: Str, style: Style = Style {}) -> Run {
  Run { text: unicode.pad_start(text, @cell_width), style }
}

pub fn Timeline.bar(self, glyph: Str, style: Style) -> Run {
  Run { text: glyph.repeat(@cell_width), style }
}

// Writes a number in at most four columns, rounded down, as in 950, 12k or 1.2M.
pub fn compact(number: Int) -> Text {
  require number >= 0

  if number < 10_000 { return "{number}" }
  var tenths = number / 100
  for unit in ["k", "M", "G", "T", "P"] {
    if tenths < 100 { return "{tenths / 10}.{tenths % 10}{unit}" }
    if tenths < 10_000 { return "{tenths / 10}{unit}" }
    tenths /= 1000
  }

  "{tenths / 10}.{tenths % 10}E"
}

expect [9999, 10_000, 999_999, 1_250_000].map(compact) == ["9999", "10k", "999k", "1.2M"]

test "a compact number fits its cell" (number: Int) {
  if number >= 0 { expect compact(number).size <= 4 }
}

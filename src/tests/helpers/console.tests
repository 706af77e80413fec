// The keys as a terminal sends them, and a way to read what it shows.
pub const left = "\x1b[D"
pub const right = "\x1b[C"
pub const up = "\x1b[A"
pub const down = "\x1b[B"
pub const home = "\x1b[H"
pub const end = "\x1b[F"

// Returns the first line that starts with this text, with single spaces between its words.
pub fn line(screen: Str, start: Str) -> Text {
  lines = screen.lines().map(each_line => each_line.words().list().join(" "))
  lines.first_where(each_line => each_line.starts_with(start)) else panic("no {start} in {screen}")
}

// Keys for generated tests to pick from. `f` is left out, since a search is slow.
pub const all_keys = [
  left,
  right,
  down,
  up,
  end,
  "\x1b",
  "\r",
  "\t",
  "4",
  "5",
  " ",
  "o",
  ">",
  "p",
  "u",
  "r",
  "s",
  "s\r",
  "d",
  "y",
  "n",
  "w",
]

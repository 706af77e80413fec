// Phrases that several screens share.
import ./programme { Programme }
import ./stored_plan { MoveNames }
import ./units { Money, MoveId, People, Plan, Wave }

// Names waves that are in order, and joins neighbors, as in "2027-Q3 to 2028-Q1, 2028-Q4".
pub fn waves(programme: Programme, listed: [Wave]) -> Text {
  var spans = List<(Wave, Wave)>()
  for wave in listed {
    if spans.last() is some((first, last)) and last + 1 == wave {
      spans[spans.size - 1] = (first, wave)
    } else {
      spans.push((wave, wave))
    }
  }

  spans.map(((first, last)) => span(programme, first, last)).join(", ")
}

pub fn span(programme: Programme, first: Wave, last: Wave) -> Text {
  if first == last { return programme.wave_name(first) }
  "{programme.wave_name(first)} to {programme.wave_name(last)}"
}

pub fn move(programme: Programme, id: MoveId) -> Text {
  "{programme.office_name(id)} / {programme.application_of(id).name}"
}

// Counts a plan's clashes, and names the first.
pub fn clashes(programme: Programme, plan: Plan, listed: [MoveId]) -> Text {
  require not listed.is_empty()

  first = clash(programme, plan, listed[0])
  if listed.size == 1 { return "# 1 clash with a blackout: {first}" }
  "# {listed.size.with_commas()} clashes with blackouts, first {first}"
}

pub fn clash(programme: Programme, plan: Plan, id: MoveId) -> Text {
  "{move(programme, id)} in {programme.wave_name(plan[id])}"
}

pub fn people(count: People) -> Text { Int(count).with_noun("person", "people") }

// Says how many of a stored plan's moves weren't in any of the programme's waves.
pub fn adjusted(count: Size) -> Text {
  if count == 0 { return "" }
  "The programme has changed, so {count.with_noun("move was", "moves were")} given a new wave."
}

pub const searching = "Searching for a better plan…"

pub fn found(changed: Size, before: Money, after: Money) -> Text {
  "Better plan: {move_count(changed)} changed, and {total_change(before, after)}."
}

pub fn slipped(count: Size, before: Money, after: Money) -> Text {
  "{move_count(count)} slipped, and {total_change(before, after)}."
}

fn move_count(count: Size) -> Text {
  if count == 1 { "1 move" } else { "{count.with_commas()} moves" }
}

fn total_change(before: Money, after: Money) -> Text {
  "the total went from {before.with_commas()} to {after.with_commas()}"
}

pub fn left_behind(count: Size) -> Text {
  "{count.with_noun("pinned move was", "pinned moves were")} left behind."
}

pub fn lost_pins(count: Size) -> Text {
  match count {
    0 => ""
    1 => "1 move lost its pin, because its quarter changed."
    else => "{count.with_commas()} moves lost their pins, because their quarters changed."
  }
}

// Warns of the moves that a saved plan will lose if it's replaced. The names have a line of their
// own, so that they're the only part that a dialog can be too narrow for.
pub fn dropped(moves: [MoveNames]) -> List<Text> {
  (office, application) = moves.first() else return []
  [
    "{move_count(moves.size)} will be dropped from it,",
    "which the programme no longer has{if moves.size == 1 { ":" } else { ", such as" }}",
    "{office} / {application}",
  ]
}

// Warns of the files that are beside the timetables. The name comes last, so that it's the only
// part that a line can be too short for.
pub fn out_of_date(file_names: [Text]) -> Text {
  match file_names {
    [] => ""
    [only] => "Warning: 1 other file may be out of date: {only}"
    [first, ..] =>
      "Warning: {file_names.size.with_commas()} other files may be out of date, first {first}"
  }
}

// Phrases that are used in several places. Words that only one screen or dialog has are in its own
// file, and the notices are in notices.stet.
import ./programme { Programme }
import ./units { MoveId, People, Plan, Wave }

// Names waves that are in order, and joins neighbors, as in "2027-Q3 to 2028-Q1, 2028-Q4".
pub fn waves(programme: Programme, listed: [Wave]) -> Text {
  var spans = List<(Wave, Wave)>()
  for wave in listed {
    if spans.last() is some((first, last)) and last + 1 == wave {
      spans[spans.size - 1] = (first, wave)
    } else {
      spans.push((wave, wave))
    }
  }

  spans.map(((first, last)) => span(programme, first, last)).join(", ")
}

pub fn span(programme: Programme, first: Wave, last: Wave) -> Text {
  if first == last { return programme.wave_name(first) }
  "{programme.wave_name(first)} to {programme.wave_name(last)}"
}

pub fn move(programme: Programme, id: MoveId) -> Text {
  "{programme.office_name(id)} / {programme.application_of(id).name}"
}

// Counts a plan's clashes, and names the first.
pub fn clashes(programme: Programme, plan: Plan, listed: [MoveId]) -> Text {
  require not listed.is_empty()

  first = clash(programme, plan, listed[0])
  if listed.size == 1 { return "# 1 clash with a blackout: {first}" }
  "# {listed.size.with_commas()} clashes with blackouts, first {first}"
}

pub fn clash(programme: Programme, plan: Plan, id: MoveId) -> Text {
  "{move(programme, id)} in {programme.wave_name(plan[id])}"
}

pub fn move_count(count: Size) -> Text {
  if count == 1 { "1 move" } else { "{count.with_commas()} moves" }
}

pub fn people(count: People) -> Text { Int(count).with_noun("person", "people") }

// Says how many of a stored plan's moves weren't in any of the programme's waves.
pub fn adjusted(count: Size) -> Text {
  if count == 0 { return "" }
  "The programme has changed, so {count.with_noun("move was", "moves were")} given a new wave."
}

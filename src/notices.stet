// The notices and the warnings at the foot of the screen, which say what came of a key or a save.
import ./title { TitleEnding }
import ./units { Money }
import ./wording

// Moving, pinning and slipping

pub const pinned = "This move is pinned, so it stays where it is. Press p to unpin it."
pub const no_earlier_wave = "There's no earlier wave."
pub const no_later_wave = "There's no later wave."
pub const nothing_to_undo = "There's nothing to undo."
pub const nothing_to_redo = "There's nothing to redo."

pub const slip_refused =
  "There's no later wave, so nothing slipped. One can be added to trainer_places."

pub fn slipped(count: Size, before: Money, after: Money) -> Text {
  "{wording.move_count(count)} slipped, and {total_change(before, after)}."
}

pub fn left_behind(count: Size) -> Text {
  "{count.with_noun("pinned move was", "pinned moves were")} left behind."
}

pub fn lost_pins(count: Size) -> Text {
  match count {
    0 => ""
    1 => "1 move lost its pin, because its quarter changed."
    else => "{count.with_commas()} moves lost their pins, because their quarters changed."
  }
}

// The search

pub const searching = "Searching for a better plan…"
pub const called_off = "The search was called off, so the plan is unchanged."
pub const nothing_better = "The search found nothing better, so the plan is unchanged."

pub fn better_plan(changed: Size, before: Money, after: Money) -> Text {
  "Better plan: {wording.move_count(changed)} changed, and {total_change(before, after)}."
}

fn total_change(before: Money, after: Money) -> Text {
  "the total went from {before.with_commas()} to {after.with_commas()}"
}

// Saved plans and the draft

pub fn saved(name: Str) -> Text { "Saved \"{name}\"." }

pub fn deleted(name: Str) -> Text { "Deleted \"{name}\"." }

pub fn name_refused(ending: TitleEnding) -> Text {
  "Not saved: a name can't end in \"{ending.text}\", which marks a changed plan."
}

pub fn plans_not_saved(reason: Str) -> Text { "Failed: {reason}" }

pub fn draft_not_saved(reason: Str) -> Text { "Not saved: {reason}" }

// Timetables

pub fn timetables_written(count: Size, folder: Path) -> Text {
  "Wrote {count.with_noun("timetable", "timetables")} in {folder.display()}/timetables."
}

pub fn timetables_not_written(reason: Str) -> Text {
  "Failed, so some timetables may be missing or out of date: {reason}"
}

pub fn timetables_not_listed(reason: Str) -> Text {
  "Warning: couldn't look for old timetables: {reason}"
}

// Warns of the files that are beside the timetables. The name comes last, so that it's the only
// part that a line can be too short for.
pub fn out_of_date(file_names: [Text]) -> Text {
  match file_names {
    [] => ""
    [only] => "Warning: 1 other file may be out of date: {only}"
    [first, ..] =>
      "Warning: {file_names.size.with_commas()} other files may be out of date, first {first}"
  }
}

// What a title adds to a plan's name, when the plan isn't just as it was saved under that name.

pub table TitleEnding | text: Str {
  adjusted            | "(adjusted)"  // An edit to the programme has given some moves a new wave.
  draft               | "(draft)"     // It differs in some other way, or was never saved.
}

pub fn TitleEnding.after(self, name: Str) -> Text { "{name} {@text}" }

// A name that has one of the endings could pass for another plan's title.
pub fn TitleEnding.found_in(name: Str) -> TitleEnding? {
  TitleEnding.all.first_where(ending => name.ends_with(ending.text))
}

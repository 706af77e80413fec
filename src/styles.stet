// Color only repeats what a mark or a word says, so that the screens also work without it.
import extra/tui { Style }

pub const heading = Style { bold: true }
pub const muted = Style { dim: true }
pub const good = Style { color: :green }
pub const overfilled = Style { color: :white, background: :red, bold: true }

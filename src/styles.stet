// Color only repeats what a mark or a word says, so that the screens also work without it.
import extra/tui { Style }

pub const heading = Style { bold: true }
pub const current_tab = Style { bold: true, reverse: true }
pub const muted = Style { dim: true }
pub const good = Style { color: :green }
pub const bad = Style { color: :red }
pub const overfilled = Style { color: :white, background: :red, bold: true }
pub const clash = Style { color: :white, background: :magenta, bold: true }
pub const notice = Style { color: :cyan, bold: true }
pub const old_software = Style { color: :yellow }
pub const new_software = Style { color: :green, dim: true }
pub const moving = Style { color: :white, background: :blue, bold: true }
pub const straggler = Style { color: :black, background: :yellow }
pub const converter = Style { color: :magenta }

// What the colors mean. Words say the same, for a terminal that has no colors.
import extra/tui { Style }

pub const plain = Style {}
pub const muted = Style { dim: true }
pub const heading = Style { bold: true }
pub const selected = Style { reverse: true }
pub const suggestion = Style { color: :white, background: :numbered(238) }
pub const valve = Style { color: :cyan, bold: true }
pub const pipe = Style { color: :magenta, bold: true }
pub const unknown_name = Style { color: :red, underline: true }
pub const alarm = Style { color: :red, bold: true }
pub const caution = Style { color: :yellow }

// The colors that the screens share. Nothing is shown by color alone.
import extra/tui { Style }

pub const plain = Style {}
pub const strong = Style { bold: true }
pub const muted = Style { dim: true }
pub const heading = Style { color: :cyan, bold: true }
pub const warning = Style { color: :red, bold: true }
pub const settled = Style { color: :green }
pub const current = Style { color: :cyan, bold: true, reverse: true }

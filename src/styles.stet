// The styles that the screens share. Color is never the only sign of anything.
import extra/tui { Style }

pub const plain = Style {}
pub const bold = Style { bold: true }
pub const muted = Style { dim: true }
pub const good = Style { color: :green, bold: true }
pub const bad = Style { color: :red, bold: true }
pub const accent = Style { color: :cyan, bold: true }
pub const offer = Style { color: :yellow, bold: true }
pub const coupon = Style { color: :magenta, bold: true }

pub fn badge(style: Style) -> Style { Style { ..style, reverse: true } }

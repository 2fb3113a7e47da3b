// The game's colors. They're mid-tones, so that they show on both dark and light terminals.
import extra/tui { Color, Run, Style }

pub const blue: Color = :numbered(25)
pub const bright_blue: Color = :numbered(39)
pub const orange: Color = :numbered(172)
pub const yellow: Color = :numbered(220)
pub const gray: Color = :numbered(240)
pub const light_gray: Color = :numbered(247)

pub const plain = Style {}
pub const strong = Style { bold: true }
pub const faint = Style { color: :numbered(244) }
pub const accent = Style { color: bright_blue, bold: true }
pub const staked = Style { color: :numbered(170), bold: true }
pub const success = Style { color: :numbered(35), bold: true }
pub const warning = Style { color: :numbered(203), bold: true }
pub const exciting = Style { color: orange, bold: true }

pub fn run(text: Str, style: Style = plain) -> Run { Run { text, style } }

// The game's colors. Nothing is shown by color alone, so it can be played without them.
import extra/tui { Color, Style }
import ./vote { Head }

pub const night: Color = :numbered(233)
pub const cream: Color = :numbered(230)
pub const faint: Color = :numbered(246)
pub const alarm: Color = :numbered(203)

pub table of_head(head: Head) -> Color {
  :lion    => :numbered(220)
  :goat    => :numbered(219)
  :serpent => :numbered(86)
}

pub fn ink(color: Color) -> Style { Style { color, background: night } }
pub fn bold(color: Color) -> Style { Style { color, background: night, bold: true } }

// The game's colors. Nothing is shown by color alone, so it can be played without them.
import extra/tui { Color }

pub const lion: Color = :numbered(220)
pub const goat: Color = :numbered(219)
pub const serpent: Color = :numbered(86)
pub const night: Color = :numbered(233)
pub const cream: Color = :numbered(230)
pub const faint: Color = :numbered(246)

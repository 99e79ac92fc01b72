// Draws a garden from above, with five columns and two rows for each spot.
import extra/tui { Color, Frame, Style }
import ./garden { Garden, Tile }
import ./grid { Direction, Spot }
import ./palette

const spot_columns = 5
const spot_rows = 2

// The size includes the wall.
pub const columns = grid.width * spot_columns + 2
pub const rows = grid.height * spot_rows + 2

const wall: Color = :numbered(137)
const hedge_shade: Color = :numbered(22)
const fur: Color = :numbered(94)

// Two rows of a drawing, each with its color. A space leaves what's under it.
data Sprite { top: Str, top_color: u8, bottom: Str, bottom_color: u8 }

fn Sprite.new(top: Str, top_color: u8, bottom: Str, bottom_color: u8) -> Sprite {
  Sprite { top, top_color, bottom, bottom_color }
}

table sprite_of(tile: Tile) -> Sprite {
  :lawn       => Sprite("", 0, "", 0)
  :hedge      => Sprite("▒▓▒▒▓", 28, "▒▒▒▓▒", 28)
  :peacock    => Sprite(`\ooo/`, 39, " <)_ ", 33)
  :daisy      => Sprite("  *  ", 231, ` \|/ `, 71)
  :rose       => Sprite(" (@) ", 205, ` \|/ `, 71)
  :warm_stone => Sprite("  ~  ", 180, " ▄█▄ ", 180)
  :hot_stone  => Sprite(" ≈≈≈ ", 208, " ███ ", 202)
}

pub table arrow(direction: Direction) -> Str {
  :north => "↑"
  :east  => "→"
  :south => "↓"
  :west  => "←"
}

// The lawn is mown in squares, which makes distances easy to count.
fn lawn_at(spot: Spot) -> Color {
  :numbered(if (spot.x + spot.y) % 2 == 0 { 234 } else { 235 })
}

// Writes `text` at an offset within a spot.
fn put(edit frame: Frame, spot: Spot, column: Int, row: Int, text: Str, style: Style) {
  frame.put(1 + spot.x * spot_columns + column, 1 + spot.y * spot_rows + row, text, style)
}

fn draw_sprite(edit frame: Frame, spot: Spot, sprite: Sprite, background: Color) {
  for row, (line, color) in [(sprite.top, sprite.top_color), (sprite.bottom, sprite.bottom_color)] {
    style = Style { color: :numbered(color), background }
    for column, char in line.char_list() {
      if char != ' ' { put(edit frame, spot, column, row, "{char}", style) }
    }
  }
}

pub fn draw_garden(edit frame: Frame, garden: Garden) {
  stone = Style { color: wall, background: palette.night }
  frame.put(0, 0, "▄".repeat(columns), stone)
  for row in 1..rows - 1 { frame.put(0, row, "█".repeat(columns), stone) }
  frame.put(0, rows - 1, "▀".repeat(columns), stone)

  for spot in grid.spots() {
    tile = garden.at(spot)
    background = if tile == :hedge { hedge_shade } else { lawn_at(spot) }
    for row in 0..spot_rows { put(edit frame, spot, 0, row, "     ", Style { background }) }
    draw_sprite(edit frame, spot, sprite_of(tile), background)
  }
}

pub fn draw_chimera(edit frame: Frame, spot: Spot, heading: Direction) {
  body = Style { color: palette.cream, background: fur, bold: true }
  put(edit frame, spot, 0, 0, "G    ", Style { ..body, color: palette.goat })
  put(edit frame, spot, 2, 0, "L", Style { ..body, color: palette.lion })
  put(edit frame, spot, 4, 0, "S", Style { ..body, color: palette.serpent })
  put(edit frame, spot, 0, 1, "╰─{arrow(heading)}─╯", body)
}

// The tail takes only the top row, so that a flower or a stone under it still shows.
pub fn draw_tail(edit frame: Frame, spot: Spot) {
  style = Style { color: palette.night, background: palette.lion, bold: true }
  put(edit frame, spot, 0, 0, "~~~~§", style)
}

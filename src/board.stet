// Draws a garden from above, with five columns and two rows for each spot.
import extra/tui { Color, Frame, Style }
import ./chase { Chase }
import ./garden { Garden, Tile }
import ./grid { Direction, Spot }
import ./neighbors { Neighbor }
import ./palette
import ./words

const spot_columns = 5
const spot_rows = 2

pub const top = 2

// The size includes the wall.
pub const columns = grid.width * spot_columns + 2
pub const rows = grid.height * spot_rows + 2

const wall: Color = :numbered(137)
const hedge_shade: Color = :numbered(22)
const fur: Color = :numbered(94)

// Two rows of a drawing, each with its color. A space leaves what's under it.
data Sprite { upper: Str, upper_color: u8, lower: Str, lower_color: u8 }

fn Sprite.new(upper: Str, upper_color: u8, lower: Str, lower_color: u8) -> Sprite {
  Sprite { upper, upper_color, lower, lower_color }
}

// The tail covers the upper row and a trick's label the lower, so each row has to name its tile.
table sprite_of(tile: Tile) -> Sprite {
  :lawn       => Sprite("", 0, "", 0)
  :hedge      => Sprite("▒▓▒▒▓", 28, "▒▒▒▓▒", 28)
  :peacock    => Sprite(`\ooo/`, 39, " <)_ ", 33)
  :daisy      => Sprite("  *  ", 231, ` \|/ `, 71)
  :rose       => Sprite(" (@) ", 205, " @|@ ", 71)
  :warm_stone => Sprite("  ~  ", 180, " ▄█▄ ", 180)
  :hot_stone  => Sprite(" ≈≈≈ ", 208, " ███ ", 202)
}

// The lawn is mown in squares, which makes distances easy to count.
fn lawn_at(spot: Spot) -> Color {
  :numbered(if (spot.x + spot.y) % 2 == 0 { 234 } else { 235 })
}

// Writes `text` at an offset within a spot.
fn put(edit frame: Frame, spot: Spot, column: Int, row: Int, text: Str, style: Style) {
  frame.put(1 + spot.x * spot_columns + column, top + 1 + spot.y * spot_rows + row, text, style)
}

fn draw_sprite(edit frame: Frame, spot: Spot, sprite: Sprite, background: Color) {
  for row, (line, color) in [
    (sprite.upper, sprite.upper_color),
    (sprite.lower, sprite.lower_color),
  ] {
    style = Style { color: :numbered(color), background }
    for column, char in line.char_list() {
      if char != ' ' { put(edit frame, spot, column, row, "{char}", style) }
    }
  }
}

fn draw_garden(edit frame: Frame, garden: Garden) {
  stone = Style { color: wall, background: palette.night }
  frame.put(0, top, "▄".repeat(columns), stone)
  for row in 1..rows - 1 { frame.put(0, top + row, "█".repeat(columns), stone) }
  frame.put(0, top + rows - 1, "▀".repeat(columns), stone)

  for spot in grid.spots() {
    tile = garden.at(spot)
    background = if tile == :hedge { hedge_shade } else { lawn_at(spot) }
    for row in 0..spot_rows { put(edit frame, spot, 0, row, "     ", Style { background }) }
    draw_sprite(edit frame, spot, sprite_of(tile), background)
  }
}

fn draw_chimera(edit frame: Frame, spot: Spot, heading: Direction) {
  body = Style { color: palette.cream, background: fur, bold: true }
  put(edit frame, spot, 0, 0, "G    ", Style { ..body, color: palette.of_head(:goat) })
  put(edit frame, spot, 2, 0, "L", Style { ..body, color: palette.of_head(:lion) })
  put(edit frame, spot, 4, 0, "S", Style { ..body, color: palette.of_head(:serpent) })
  put(edit frame, spot, 0, 1, "╰─{words.arrow(heading)}─╯", body)
}

// The tail takes only the top row, so that a flower or a stone under it still shows. It coils
// up when it's about to hop, and hangs from the three mouths once it's caught.
fn draw_tail(edit frame: Frame, chase: Chase) {
  style = Style { color: palette.night, background: palette.of_head(:lion), bold: true }
  row = if chase.ending() == :caught { 1 } else { 0 }
  put(edit frame, chase.tail, 0, row, if chase.is_tail_rested { `/\/\§` } else { "~~~~§" }, style)
}

// Each head's marks have their own part of a spot, so that both show when they look the same way.
table mark_offset(neighbor: Neighbor, direction: Direction) -> (Int, Int) {
  :goat    | :north or :south => (0, 0)
  :serpent | :north or :south => (4, 0)
  :goat    | :east or :west   => (2, 0)
  :serpent | :east or :west   => (2, 1)
}

// Draws arrows along a head's line of sight, and brackets around the thing that it wants.
fn draw_gaze(edit frame: Frame, chase: Chase, neighbor: Neighbor) {
  lure = chase.intention(neighbor).lure else return
  (column, row) = mark_offset(neighbor, lure.direction)
  for distance in 1..=lure.distance {
    spot = chase.chimera.away(lure.direction, distance) else panic("a lure is outside the walls")
    style = Style { color: palette.of_head(neighbor.head), background: lawn_at(spot), bold: true }
    if distance == lure.distance {
      put(edit frame, spot, 0, 1, "[", style)
      put(edit frame, spot, spot_columns - 1, 1, "]", style)
    } else if chase.garden.at(spot) == :lawn {
      put(edit frame, spot, column, row, words.arrow(lure.direction), style)
    }
  }
}

// Labels the thing that the lion is about to hide or roar away.
fn draw_trick(edit frame: Frame, chase: Chase) {
  style = Style { color: palette.night, background: palette.alarm, bold: true }
  if chase.roar_target() is some(spot) { put(edit frame, spot, 0, 1, "ROAR!", style) }
  if chase.block_target() is some(spot) { put(edit frame, spot, 0, 1, "BLOCK", style) }
}

pub fn draw(edit frame: Frame, chase: Chase) {
  draw_garden(edit frame, chase.garden)
  for neighbor in Neighbor.all { draw_gaze(edit frame, chase, neighbor) }
  draw_trick(edit frame, chase)
  draw_chimera(edit frame, chase.chimera, chase.heading)
  draw_tail(edit frame, chase)
}

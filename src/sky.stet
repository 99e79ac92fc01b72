// Draws the strip of sky above the garden, where the sun sinks toward the palace.
import extra/tui { Color, Frame, Style }
import ./palette

// From afternoon blue, through purple, to the red of sunset.
const day_colors: [u8; 7] = [25, 61, 97, 96, 131, 130, 124]
const dusk: Color = :numbered(17)

const palace = [" ▄ ▟▙ ▄ ", "▟█▄██▄█▙"]
const palace_columns = 8
const sun = "-(O)-"

// `daylight` is the steps that are left, out of the `day` that the garden began with.
pub fn draw(edit frame: Frame, title: Str, daylight: Size, day: Size) {
  require daylight <= day and day > 0

  spent = day - daylight
  background = if daylight == 0 {
    dusk
  } else {
    Color.numbered(day_colors[spent * day_colors.size / day])
  }

  lettering = Style { color: palette.cream, background, bold: true }
  horizon = frame.columns - palace_columns
  for row, line in palace {
    frame.put(0, row, " ".repeat(frame.columns), lettering)
    frame.put(horizon, row, line, Style { color: palette.night, background })
  }

  clock: Text = if daylight == 0 {
    "Sunset"
  } else {
    "Sunset in {daylight.with_noun("step", "steps")}"
  }

  frame.put(1, 0, title, lettering)
  frame.put(horizon - 1 - clock.size, 0, clock, lettering)

  if daylight > 0 {
    // Each dot is a place where the sun has yet to stand.
    for step in reverse spent..day {
      column = (step + 1) * (horizon - sun.size) / day
      style = Style { ..lettering, color: palette.of_head(:lion) }
      if step == spent {
        frame.put(column, 1, sun, style)
      } else {
        frame.put(column + 2, 1, "·", style)
      }
    }
  }
}

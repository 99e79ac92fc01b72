// Lays out each screen on 80 columns by 24 rows.
import extra/tui { Frame }
import ./app { App }
import ./board
import ./palette { bold, ink }
import ./panel
import ./sky
import ./words

pub const columns = 80
pub const rows = 24

const report_row = board.top + board.rows

pub fn blank(size: (Int, Int)) -> Frame {
  var frame = Frame.new(size)
  for row in 0..frame.rows {
    frame.put(0, row, " ".repeat(frame.columns), ink(palette.cream))
  }

  frame
}

fn draw_keys(edit frame: Frame, keys: [(Str, Str)]) {
  var column = 1
  for (key, action) in keys {
    frame.put(column, rows - 1, key, bold(palette.cream))
    column += key.char_count() + 1
    frame.put(column, rows - 1, action, ink(palette.faint))
    column += action.char_count() + 2
  }
}

pub fn play(app: App) -> Frame {
  var frame = blank((columns, rows))
  now = app.race.now
  sky.draw(edit frame, "The palace garden", now.daylight, app.race.day())
  board.draw(edit frame, now)
  panel.draw_heads(edit frame, now)
  if app.refusal is some(refusal) {
    frame.put(1, report_row, words.excuse(refusal), ink(palette.alarm))
  } else if words.trick(now) is some(trick) {
    frame.put(1, report_row, "{trick} Now vote.", ink(palette.of_head(:lion)))
  } else if app.race.steps.last() is some(step) {
    frame.put(1, report_row, words.report(step), ink(palette.cream))
  }

  match now.ending() {
    none => panel.draw_forecast(edit frame, now)
    some(:caught) => frame.put(1, report_row + 1, "Caught it!", bold(palette.of_head(:lion)))
    some(:sunset) => frame.put(1, report_row + 1, "The sun has set.", bold(palette.alarm))
  }

  draw_keys(edit frame, [
    ("←↑↓→", "vote"),
    ("g/s", "block Goat/Serpent"),
    ("r", "roar"),
    ("q", "quit"),
  ])
  frame
}

// Lays out each screen on 80 columns by 24 rows.
import extra/tui { Frame, Style }
import ./app { App }
import ./board
import ./chase { Chase, Ending }
import ./levels
import ./palette { bold, ink }
import ./panel
import ./sky
import ./words

pub const columns = 80
pub const rows = 24

const gold = palette.of_head(:lion)
const report_row = board.top + board.rows

pub fn blank(size: (Int, Int)) -> Frame {
  var frame = Frame.new(size)
  for row in 0..frame.rows {
    frame.put(0, row, " ".repeat(frame.columns), ink(palette.cream))
  }

  frame
}

fn draw_keys(edit frame: Frame, keys: [(Str, Str)]) {
  var column = 1
  for (key, action) in keys {
    frame.put(column, rows - 1, key, bold(palette.cream))
    column += key.char_count() + 1
    frame.put(column, rows - 1, action, ink(palette.faint))
    column += action.char_count() + 2
  }
}

fn draw_lines(edit frame: Frame, column: Int, top: Int, text: Str, style: Style) {
  for row, line in text.lines() { frame.put(column, top + row, line, style) }
}

// The sky, the garden and the heads, at one moment of the app's race.
fn scene(app: App, chase: Chase) -> Frame {
  var frame = blank((columns, rows))
  sky.draw(
    edit frame,
    "{app.level + 1}. {levels.all[app.level].name}",
    chase.daylight,
    app.race.day(),
  )
  board.draw(edit frame, chase)
  panel.draw_heads(edit frame, chase)
  frame
}

fn play(app: App) -> Frame {
  now = app.race.now
  var frame = scene(app, now)
  panel.draw_forecast(edit frame, now)
  if app.race.steps.last() is some(step) {
    frame.put(1, report_row, words.report(step), ink(palette.cream))
  }

  if app.refusal is some(refusal) {
    frame.put(1, report_row + 1, words.excuse(refusal), ink(palette.alarm))
  } else if words.trick(now) is some(trick) {
    frame.put(1, report_row + 1, "{trick} Now vote.", ink(gold))
  }

  draw_lines(edit frame, 1, report_row + 2, levels.all[app.level].tip, ink(palette.faint))
  draw_keys(edit frame, [
    ("←↑↓→", "vote"),
    ("g/s", "block"),
    ("r", "roar"),
    ("n", "new try"),
    ("q", "quit"),
  ])
  frame
}

fn outcome(app: App, ending: Ending) -> Frame {
  var frame = scene(app, app.race.now)
  match ending {
    :caught => {
      frame.put(1, report_row, "Caught it! All three heads take the credit.", bold(gold))
      score = "That took {app.race.steps.size} steps, and par is {levels.all[app.level].par}."
      frame.put(1, report_row + 1, score, ink(palette.cream))
    }
    :sunset => {
      frame.put(
        1,
        report_row,
        "The sun has set, and the tail is still at large.",
        bold(palette.alarm),
      )
      frame.put(1, report_row + 1, "Each head blames the other two.", ink(palette.cream))
    }
  }

  onward = if ending == :caught { "go on" } else { "try again" }
  draw_keys(edit frame, [("Enter", onward), ("q", "quit")])
  frame
}

pub fn draw(app: App) -> Frame {
  if app.race.now.ending() is some(ending) { outcome(app, ending) } else { play(app) }
}

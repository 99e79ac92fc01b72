// Sets up small chases, and reads back what was drawn.
import extra/tui { Frame, Style }
import ./chase { Allowance, Chase, Trick }
import ./garden { Plan }
import ./grid { Direction }

pub fn chase_in(drawing: Str, trick: Trick? = none) -> Chase {
  var chase = Chase(Plan(drawing), 9, Allowance { blocks: 1, roars: 1 })
  if trick is some(chosen) { expect chase.prepare(chosen) is none }
  chase
}

// This doesn't call `words.arrow`, so that the tests check it.
pub fn arrow(direction: Direction) -> Str { ["↑", "→", "↓", "←"][Int(direction)] }

// Returns exactly `width` cells of one row.
pub fn text_at(frame: Frame, column: Int, row: Int, width: Int) -> Text {
  text = frame.text()
  cells = (text.lines().get(row) else "").char_list()
  List.filled_by(width, offset => "{cells.get(column + offset) else ' '}").join("")
}

// Returns the rest of a row, without the spaces at its end.
pub fn line_at(frame: Frame, column: Int, row: Int) -> Text {
  text_at(frame, column, row, frame.columns - column).trim_end()
}

pub fn style_at(frame: Frame, column: Int, row: Int) -> Style {
  frame.runs()[row].flat_map(run => List.filled(run.text.char_count(), run.style))[column]
}

// Which screen is shown, and what each key does.
import extra/term_ui as ui
import extra/tui { Key }
import ./app { App }
import ./grid { Direction }
import ./screens

table keys_for(direction: Direction) -> [Key; 2] {
  :north => [:up, :char('k')]
  :east  => [:right, :char('l')]
  :south => [:down, :char('j')]
  :west  => [:left, :char('h')]
}

fn pressed_direction() -> Direction? {
  for direction in Direction.all {
    for key in keys_for(direction) {
      if ui.is_pressed(key) { return direction }
    }
  }

  none
}

fn handle_play_keys(edit app: App) {
  if pressed_direction() is some(direction) { app.vote(direction) }
  if ui.is_pressed(:char('g')) { app.toggle_block(:goat) }
  if ui.is_pressed(:char('s')) { app.toggle_block(:serpent) }
  if ui.is_pressed(:char('r')) { app.aim_roar() }
  if ui.is_pressed(:char('n')) { app.enter(app.level) }
  if ui.is_pressed(:enter) { app.move_on() }
}

// This runs again after every key or timer, so the state changes only inside a handler.
pub fn show(edit app: App) {
  if ui.is_pressed(:char('q')) { ui.quit() }

  ui.with_size((columns, rows) => {
    // The game waits while it can't be seen, so that no vote is cast blind.
    if columns < screens.columns or rows < screens.rows {
      ui.text("The garden needs {screens.columns} columns and {screens.rows} rows. q quits.")
      return
    }

    handle_play_keys(edit app)

    ui.canvas((edit frame) => {
      frame.put_frame(0, 0, screens.blank((columns, rows)))
      frame.put_frame((columns - screens.columns) / 2, (rows - screens.rows) / 2, screens.draw(app))
    })
  })
}

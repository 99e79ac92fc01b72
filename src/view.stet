// Which screen is shown, and what each key does.
import extra/term_ui as ui
import extra/tui { Key }
import ./app { App }
import ./grid { Direction }
import ./replay { Replay }
import ./screens

pub const replay_pace = 600ms

table keys_for(direction: Direction) -> [Key; 2] {
  :north => [:up, :char('k')]
  :east  => [:right, :char('l')]
  :south => [:down, :char('j')]
  :west  => [:left, :char('h')]
}

fn pressed_direction() -> Direction? {
  for direction in Direction.all {
    for key in keys_for(direction) {
      if ui.is_pressed(key) { return direction }
    }
  }

  none
}

fn handle_list_keys(edit app: App) {
  if pressed_direction() is some(direction) { app.browse(direction.dy) }
  if ui.is_pressed(:enter) { app.open_selected() }
  if ui.is_pressed(:char('p')) { app.watch_best() }
}

fn handle_race_keys(edit app: App) {
  if pressed_direction() is some(direction) { app.vote(direction) }
  if ui.is_pressed(:char('g')) { app.toggle_block(:goat) }
  if ui.is_pressed(:char('s')) { app.toggle_block(:serpent) }
  if ui.is_pressed(:char('r')) { app.aim_roar() }
  if ui.is_pressed(:char('a')) { app.ask() }
  if ui.is_pressed(:char('u')) { app.take_back() }
  if ui.is_pressed(:char('n')) { app.enter(app.level) }
  if ui.is_pressed(:enter) { app.move_on() }
  if ui.is_pressed(:char('p')) { app.watch_replay() }
  if ui.is_pressed(:escape) { app.show_list() }
}

fn handle_replay_keys(edit film: Replay) {
  match pressed_direction() {
    some(:east) => film.forward()
    some(:west) => film.back()
    some(:south) => film.next_wrong_turn()
    some(:north) => film.previous_wrong_turn()
    none => {}
  }

  if ui.is_pressed(:char(' ')) { film.toggle_playing() }
  if film.is_playing and ui.every("replay", replay_pace) { film.tick() }
}

fn handle_rules_keys(edit app: App) {
  match pressed_direction() {
    some(:west | :north) => app.turn_rules_to(:chase)
    some(:east | :south) => app.turn_rules_to(:help)
    none => {}
  }

  if ui.is_pressed(:escape) or ui.is_pressed(:enter) { app.close_rules() }
}

// Bests aren't saved, so quitting loses them.
fn handle_quit_keys(edit app: App) {
  if app.is_confirming_quit {
    if ui.is_pressed(:char('y')) { ui.quit() }
    if ui.is_pressed(:char('n')) or ui.is_pressed(:escape) { app.close_quit_question() }
  } else if ui.is_pressed(:char('q')) {
    if app.has_any_best() { app.open_quit_question() } else { ui.quit() }
  }
}

// Only the first handler that asks for a key gets it.
fn handle_keys(edit app: App) {
  handle_quit_keys(edit app)
  if app.is_confirming_quit { return }

  if ui.is_pressed(:char('?')) { app.toggle_rules() }

  if app.rules_page is not none {
    handle_rules_keys(edit app)
    return
  }

  match edit app.screen {
    :list => handle_list_keys(edit app)
    :race => handle_race_keys(edit app)
    :replay(viewing) => {
      handle_replay_keys(edit viewing.film)
      if ui.is_pressed(:char('a')) { app.ask_in_replay() }
      if ui.is_pressed(:escape) or ui.is_pressed(:char('p')) { app.close_replay() }
      if ui.is_pressed(:enter) { app.play_on() }
    }
  }
}

// This runs again after every key or timer, so the state changes only inside a handler.
pub fn show(edit app: App) {
  ui.with_size((columns, rows) => {
    // The game waits while it can't be seen, so that no vote is cast blind.
    if columns < screens.columns or rows < screens.rows {
      ui.text("The garden needs {screens.columns} columns and {screens.rows} rows. q quits.")
      if ui.is_pressed(:char('q')) { ui.quit() }
      return
    }

    handle_keys(edit app)
    ui.canvas((edit frame) => {
      frame.put_frame(0, 0, screens.blank((columns, rows)))
      frame.put_frame((columns - screens.columns) / 2, (rows - screens.rows) / 2, screens.draw(app))
    })
  })
}

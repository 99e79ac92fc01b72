// What the screen shows, and what each key does.
import extra/term_ui as ui
import ./app { App }
import ./board

// This runs again after every key or timer, so the state changes only inside a handler.
pub fn show(edit app: App) {
  ui.canvas(height: :fixed(board.rows), (edit frame) => {
    board.draw_garden(edit frame, app.plan.garden)
    board.draw_tail(edit frame, app.plan.tail)
    board.draw_chimera(edit frame, app.plan.chimera, app.plan.heading)
  })

  if ui.is_pressed(:char('q'), help: "quit") { ui.quit() }
  ui.key_help()
}

// What the screen shows, and what each key does.
import extra/term_ui as ui
import ./board
import ./rehearsal { Rehearsal }

// This runs again after every key or timer, so change the state only inside a handler, such as
// `if ui.is_pressed(…)` or `if ui.every(…)`.
pub fn show(edit rehearsal: Rehearsal) {
  rehearsal.go_to(board.show(rehearsal))
  if ui.is_pressed(:char('q'), help: "quit") { ui.quit() }
  ui.key_help()
}

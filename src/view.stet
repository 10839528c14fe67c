// What the screen shows, and what each key does.
import extra/term_ui as ui
import ./app { App }
import ./board
import ./dialogs
import ./keys { hints, is_typed, notice }

// How long each step stays on the screen while an example plays.
const pace = 2s

// This runs again after every key or timer, so change the state only inside a handler, such as
// `if ui.is_pressed(…)` or `if ui.every(…)`.
pub fn show(edit app: App) {
  // Any key clears the notice and stops the play. Space does no more, or it would start it again.
  ui.intercept_keys(event => {
    app.notice.clear()
    replace(edit app.is_playing, false) and event is :key(:char(' '), _)
  })

  app.rehearsal.go_to(board.show(app.rehearsal))
  footer(app)
  rehearsing_keys(edit app)
  editing_keys(edit app)
  if is_typed('k') { app.keep(:stay) }
  if is_typed('o') { app.browse() }
  if is_typed('?') { app.dialog = :help }
  if is_typed('p') { app.preview_cue_card() }
  if is_typed('q') { app.ask_or_depart(:quit) }
  if app.is_playing and ui.every("play", pace) { app.advance() }
  dialogs.show(edit app)
  if app.is_quitting { ui.quit() }
}

fn footer(app: App) {
  // These keys don't work under a dialog. Their rows are kept, so that the table doesn't move.
  if app.dialog is not :closed {
    return ui.column(height: :fixed(2), () => {})
  }

  if not app.notice.is_empty() {
    notice(app.notice)
  } else if app.is_playing {
    hints([("Playing…", "press Space to pause")])
  } else {
    hints([
      ("↑↓", "step"),
      ("←→", "other choice"),
      ("Space", "play"),
      ("r", "random"),
      ("s", "spoiler"),
      ("a", "add"),
      ("Enter", "change"),
    ])
  }

  hints([
    ("f", "fit"),
    ("x", "remove"),
    ("u", "undo"),
    ("k", "keep"),
    ("o", "notebook"),
    ("b", "book"),
    ("p", "cue card"),
    ("?", "help"),
    ("q", "quit"),
  ])
}

fn rehearsing_keys(edit app: App) {
  if ui.is_pressed(:left) { app.try_another_choice(-1) }
  if ui.is_pressed(:right) { app.try_another_choice(1) }
  if is_typed(' ') { app.play() }
  if is_typed('r') { app.play_random_spectator() }
  if is_typed('s') { app.play_spoiler() }
}

fn editing_keys(edit app: App) {
  if is_typed('a') { app.dialog = :move_menu }
  if ui.is_pressed(:enter) { app.begin_changing() }
  if is_typed('f') { app.fit_finale() }
  if is_typed('x') or ui.is_pressed(:delete) { app.remove_move() }
  if is_typed('[') { app.shift_move(-1) }
  if is_typed(']') { app.shift_move(1) }
  if is_typed('u') { app.undo() }
  if is_typed('n') { app.dialog = :naming("", none) }
  if is_typed('b') { app.dialog = :book }
}

// What the screen shows, and what each key does.
import extra/term_ui as ui
import ./packet { Packet }
import ./spread

// This runs again after every key or timer, so change the state only inside a handler, such as
// `if ui.is_pressed(…)` or `if ui.every(…)`.
pub fn show(packet: Packet) {
  ui.panel("The packet, top card first", padding: (1, 0), () => spread.show(packet))
  if ui.is_pressed(:char('q'), help: "quit") { ui.quit() }
  ui.key_help()
}

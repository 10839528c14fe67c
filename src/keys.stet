// Helpers for single-key commands.
import extra/term_ui as ui
import extra/tui { Run, Style }

// A letter works with Caps Lock on too.
pub fn is_typed(letter: Char) -> Bool {
  ui.is_pressed(:char(letter)) or ui.is_pressed(:char(letter.upper_ascii()))
}

// Shows each key beside what it does.
pub fn hints(pairs: [(Str, Str)]) {
  var runs = List<Run>()
  for (key, action) in pairs {
    gap = if runs.is_empty() { "" } else { "  " }
    runs.push(Run { text: "{gap}{key}", style: Style { color: :cyan, bold: true } })
    runs.push(Run { text: " {action}" })
  }

  ui.styled_text(runs)
}

// Shows the reply to the last key, if there is one.
pub fn notice(reply: Str) {
  if not reply.is_empty() { ui.text(reply, style: Style { bold: true, reverse: true }) }
}

// The toy on a screen of 80 by 24. A Session runs the view with no terminal.
import extra/term_ui as ui
import extra/tui
import ./app { App }
import ./notebook { Notebook }
import ./trick { Trick }
import ./view

pub const up = "\x1b[A"
pub const down = "\x1b[B"
pub const right = "\x1b[C"
pub const left = "\x1b[D"
pub const escape = "\x1b"
pub const home = "\x1b[H"
pub const end = "\x1b[F"

// Every desk has this notebook, on the test's own disk.
pub fn club() -> Notebook { Notebook { folder: "club" } }

pub fn kept() -> List<Trick> { club().contents().pages.map(page => page.trick) }

pub fn put(tricks: [Trick]) {
  for trick in tricks { expect club().keep(trick) == :kept }
}

pub data Desk { app: App, session: ui.Session }

pub fn Desk.new(trick: Trick) -> Desk {
  Desk { app: App.new(trick, club()), session: ui.Session.new((80, 24)) }
}

pub fn Desk.frame(edit self) -> tui.Frame {
  edit app = @app
  @session.render((edit provider) => with ui.View = edit provider { view.show(edit app) })
}

// Types the keys, and returns the text on the screen.
pub fn Desk.press(edit self, typed: Str) -> Text {
  @session.send_keys(typed, uses_alt: false)
  @frame().text()
}

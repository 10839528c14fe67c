// The toy on a screen of 80 by 24. A Session runs the view with no terminal.
import io
import extra/term_ui as ui
import extra/tui
import ./app { App }
import ./book
import ./cue_card
import ./notebook { Notebook }
import ./trick { Trick }
import ./trick_file
import ./view

pub const up = "\x1b[A"
pub const down = "\x1b[B"
pub const right = "\x1b[C"
pub const left = "\x1b[D"
pub const escape = "\x1b"
pub const home = "\x1b[H"
pub const end = "\x1b[F"
pub const delete = "\x1b[3~"

// What `b7au` and `b7aw` make. They have the same name, and as many cards and moves.
pub const dealing = Trick { ..book.blank, moves: [:down_under] + book.blank.moves }
pub const turning = Trick { ..book.blank, moves: [:turn_packet] + book.blank.moves }

// Two more of one name, which a question tells apart by their cards.
pub const ours = Trick { ..book.blank, name: "Ours" }
pub const theirs = Trick { ..ours, size: 9 }

// Every desk has this notebook, on the test's own disk. It's two folders down, so that a test can
// put something in the way of either.
pub fn club() -> Notebook { Notebook.new("club/tricks") }

pub fn kept() -> List<Trick> { club().contents().pages.map(page => page.trick) }

pub fn put(tricks: [Trick]) {
  for trick in tricks { expect club().keep(trick) == :kept }
}

// Puts a file in the notebook by hand, as when it comes from another member's.
pub fn copy_in(file: Str, trick: Trick) {
  io.make_folders("club/tricks")
  io.save("club/tricks/{file}", trick_file.encode(trick))
}

pub data Desk { app: App, session: ui.Session }

pub fn Desk.new(trick: Trick) -> Desk {
  Desk { app: App.new(trick, club()), session: ui.Session.new((80, 24)) }
}

pub fn Desk.frame(edit self) -> tui.Frame {
  edit app = @app
  @session.render((edit provider) => with ui.View = edit provider { view.show(edit app) })
}

// Types the keys, and returns the text on the screen.
pub fn Desk.press(edit self, typed: Str) -> Text {
  @session.send_keys(typed, uses_alt: false)
  @frame().text()
}

// Gives a play the time for that many steps, and returns the text on the screen.
pub fn Desk.wait(edit self, steps: Int) -> Text {
  for _ in 0..steps {
    @session.advance(2s)
    _ = @press("")
  }

  @press("")
}

// The cue card's words, with its wrapped lines joined up.
pub fn Desk.card(self) -> Text {
  cue_card.lines(@app.rehearsal).join(" ").words().list().join(" ")
}

pub fn screen_after(trick: Trick, typed: Str) -> Text {
  var desk = Desk.new(trick)
  desk.press(typed)
}

// The boxes that open over the table.
part notebook_dialogs

import printf
import extra/term_ui as ui
import extra/tui { Style }
import ./app { App, Departure, Draft, Listing, Sequel }
import ./book
import ./cue_card
import ./deal { Deal }
import ./keys { hints, is_typed, notice }
import ./move { Move }
import ./notebook { Clash, Page }
import ./trick { Trick }
import ./words

const usual_width = cue_card.width + 6

// For a sentence that the usual width would break just before its end.
const wide_width = 80

const move_menu: List<(Char, Text, Move)> = [
  ('p', "Pick a card", :counted(:choose, :anything)),
  ('c', "Cut the packet", :counted(:cut, :anything)),
  ('d', "Deal into piles, and stack them", :deal(Deal { piles: 2, gather: :first_on_top })),
  ('f', "Deal off some cards, and drop the rest on top", :counted(:count_off, :exactly(2))),
  ('u', "Deal one down and one under", :down_under),
  ('b', "Bury the top card", :counted(:bury, :exactly(2))),
  ('t', "Turn the top cards over as one", :counted(:turn_top, :exactly(2))),
  ('o', "Turn one card over", :counted(:turn_one, :exactly(1))),
  ('e', "Turn every second card over", :turn_every_second),
  ('w', "Turn the whole packet over", :turn_packet),
]

const key_guide = [
  ("↑ ↓", "Step through the trick"),
  ("← →", "Try another of the spectator's choices at this step"),
  ("Space", "Play the example, or pause it"),
  ("r", "Play a spectator who chooses at random"),
  ("s", "Play a spectator who spoils the trick"),
  ("a", "Add a move below this line"),
  ("Enter", "Change this move, the packet's size or the finale"),
  ("f", "Fit the finale's number to how the example ends"),
  ("x", "Remove this move"),
  ("[ ]", "Make this move earlier, or later"),
  ("u", "Undo the last change"),
  ("n", "Name the trick"),
  ("k", "Keep the trick in the notebook"),
  ("o", "Open a trick from the notebook, or remove one"),
  ("b", "Open a trick from the book, or start a new one"),
  ("p", "See the cue card, and print it"),
  ("q", "Quit"),
]

pub fn show(edit app: App) {
  match app.dialog {
    :closed => {}
    :move_menu => choose_move(edit app)
    :form(draft) => form(edit app, draft)
    :book => choose_trick(edit app)
    :naming(_, sequel) => name_trick(edit app, sequel)
    :help => help(edit app)
    :cue_card(is_only_copy) => preview(edit app, is_only_copy)
    :leaving(departure) => confirm_leaving(edit app, departure)
    :name_is_taken(clash, sequel) => resolve_clash(edit app, clash, sequel)
    :notebook(listing) => list_notebook(edit app, listing)
    :no_notebook(why) => explain_no_notebook(edit app, why)
    :removing(page, row) => confirm_removing(edit app, page, row)
  }
}

// A box that Esc dismisses. The first handler to ask for a key gets it, so `content` mustn't ask
// for Esc.
fn closable(edit app: App, title: Str, width: Size = usual_width, content: fn(edit App)) {
  ui.dialog(title, title, :fixed(width), () => ui.column(padding: (1, 0), () => {
    content(edit app)
    if ui.is_pressed(:escape) { app.dismiss_dialog() }
  }))
}

fn choose_move(edit state: App) {
  closable(edit state, "Add a move", (edit app) => {
    for (letter, title, move) in move_menu {
      hints([("{letter} ", title)])
      if is_typed(letter) { app.begin_adding(move) }
    }

    ui.separator()
    hints([("Esc", "never mind")])
  })
}

fn form(edit state: App, draft: Draft) {
  closable(edit state, if draft.is_new { "New move" } else { "Change this line" }, (edit app) => {
    ui.text(draft.line.text(), style: Style { bold: true })
    ui.separator()
    for row, (field, value) in draft.line.fields() {
      is_selected = row == draft.row
      ui.row(() => {
        ui.label(field.label, width: :fixed(22))
        ui.label(if is_selected { "< {value} >" } else { "  {value}" }, style: Style {
          reverse: is_selected,
        })
      })
    }

    ui.separator()
    hints([("←→", "change"), ("↑↓", "other setting"), ("Enter", "done"), ("Esc", "never mind")])
    if ui.is_pressed(:left) { app.nudge_field(-1) }
    if ui.is_pressed(:right) { app.nudge_field(1) }
    if ui.is_pressed(:up) { app.select_field(-1) }
    if ui.is_pressed(:down) { app.select_field(1) }
    if ui.is_pressed(:enter) { app.accept_draft() }
  })
}

fn choose_trick(edit state: App) {
  closable(edit state, "The book of tricks", (edit app) => {
    for index, trick in book.tricks {
      digit = Char(u8('1' + index))
      hints([("{digit} ", "{trick.name.pad_end(40)}{trick.size} cards")])
      if is_typed(digit) { app.ask_or_depart(:book(trick)) }
    }

    ui.separator()
    hints([("Esc", "never mind")])
  })
}

fn name_trick(edit state: App, after_keeping: Sequel?) {
  (accept, dismiss) = if after_keeping is none {
    ("done", "never mind")
  } else {
    ("keep it", "keep nothing")
  }

  closable(edit state, "Name the trick", (edit app) => {
    if edit app.dialog is :naming(typed, _)
        and ui.text_input("name", edit typed, app.rehearsal.trick.name) {
      app.rename(typed)
      if after_keeping is some(sequel) { app.keep(sequel) }
    }

    ui.separator()
    hints([("Enter", accept), ("Esc", dismiss)])
  })
}

fn help(edit state: App) {
  closable(edit state, "Keys", (edit app) => {
    for (key, action) in key_guide { hints([(key.pad_end(6), action)]) }
    ui.separator()
    ui.text(
      "In a trick, \"they\" are your spectator. Piles are dealt one card at a time, from pile 1, and no card is turned over as it's dealt."
    )
    hints([("Esc", "back to the table")])
    if ui.is_pressed(:enter) or is_typed('?') { app.dialog = :closed }
  })
}

// Only the card scrolls, so that a long one can't hide the keys or what's said about keeping it.
fn preview(edit state: App, is_only_copy: Bool) {
  with_scroll_bar = usual_width + 1
  closable(edit state, "Cue card", with_scroll_bar, (edit app) => {
    hints([("Enter", "print it and quit"), ("k", "keep"), ("PgDn", "see more"), ("Esc", "back")])
    notice(app.notice)
    if is_only_copy {
      ui.text("This trick isn't kept, and printing quits. Press k to keep it.", style: Style {
        bold: true,
      })
    }

    ui.scroll("card", () => for line in cue_card.lines(app.rehearsal) { ui.label(line) })
    if is_typed('k') { app.keep(:cue_card) }
    if ui.is_pressed(:enter) { app.print_from_preview() }
  })
}

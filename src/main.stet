// cardtricks [FOLDER]
//
// A table for rehearsing self-working card tricks.
import cli
import io
import screen_io { ScreenIo }
import settings
import terminal
import extra/term_ui as ui
import ./app { App }
import ./book
import ./cue_card
import ./notebook { Notebook }
import ./view

// Invent self-working card tricks, and see whether a spectator can spoil them.
data Options {
  notebook: cli.File?,  // where tricks are kept, if not in your own data folder
}

Options is cli.Cli { notebook as "FOLDER" }

// How long the program has to finish after a signal such as SIGTERM.
const time_to_stop = 5s

// Every command is a single key, so the terminal keeps the mouse, and Esc never begins an Alt key.
const options = ui.Options { uses_mouse: false, uses_alt: false }

// Rule 12 in NOTES.md. package.stet has to allow any read, so these claims keep the whole toy to
// the notebook's folder. Apart from looking along that folder's path, it reaches files only through
// an open io.Folder, which no name or link can lead out of.
claim never uses files except [
  Notebook.walk_to_folder,
  io.Folder.open_to_read,
  io.Folder.open_to_edit,
  io.Folder.open_or_create,
  io.Folder.list_names,
  io.Folder.open,
  io.File.read_exact,
  io.Folder.read,
  io.Folder.lock,
  io.Folder.sync,
  io.Folder.save,
  io.Folder.save_new,
  io.Folder.remove,
]

// The only folder that it opens is the notebook's.
claim before io.Folder.open_to_read(path) { is_notebooks_folder(path) }
claim before io.Folder.open_to_edit(path) { is_notebooks_folder(path) }
claim before io.Folder.open_or_create(path) { is_notebooks_folder(path) }

spec fn is_notebooks_folder(path: Path) -> Bool {
  any Notebook.walk_to_folder(_) returned found { found.path.bytes == path.bytes }
}

fn usual_folder() -> Path? {
  settings.path("XDG_DATA_HOME/cardtricks")
    else settings.path("LOCALAPPDATA/cardtricks")
    else settings.path("HOME/.local/share/cardtricks")
}

// Takes over the terminal, runs the view until it ends, and then puts the terminal back. Standard
// output is left for the cue card, so that it can be piped to a printer.
fn run_on_screen(edit app: App) -> ui.Ending {
  (ending, received) = terminal.take_over_output(() => {
    terminal.full_screen(time_to_stop, screen => with ScreenIo = screen.io() {
      ui.run(edit app, options, (edit draft, edit provider) => with ui.View = edit provider {
        view.show(edit draft)
      })
    })
  })

  // If a signal stopped the program, it exits by that signal once main has returned.
  if received is some(signal) { Signals.exit_with_signal(signal) }
  ending
}

fn main() -> u8 {
  // A cue card may be a trick's only record, so one that can't be printed goes to standard error.
  claim after io.write_stdout(card) failed _ {
    any io.print_error(shown) returned _ { shown.bytes == card }
  }

  given = cli.read<Options>("cardtricks") catch e { return cli.report(e) }
  folder = given.notebook?.path() else usual_folder()
  var app = App.new(book.nine_cards, Notebook.new(folder))
  ending = run_on_screen(edit app) catch e {
    return io.report(1, "cardtricks: can't use the terminal: {e}")
  }

  if app.wants_cue_card {
    card = cue_card.lines(app.rehearsal).join("\n") + "\n"
    io.write_stdout(card) catch e {
      io.print_error(card)
      return io.report(1, "cardtricks: can't print the cue card: {e}")
    }
  }

  match ending {
    :quit => 0
    :interrupted => 130  // as a shell reports Ctrl-C
  }
}

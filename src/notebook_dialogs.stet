// The boxes that are about the notebook.
part of dialogs

// As much of a name as leaves room for a question's keys, even if its words wrap badly.
const question_name_width = 400

fn counts(trick: Trick) -> Text {
  "{words.card_count(trick.size)}, {trick.moves.size.with_noun("move", "moves")}"
}

fn confirm_leaving(edit state: App, departure: Departure) {
  (title, go_ahead) = if departure is :quit {
    ("Quit?", "just quit")
  } else {
    ("Replace your trick?", "just open")
  }

  closable(edit state, title, (edit app) => {
    name = words.quoted_name(app.rehearsal.trick, question_name_width)
    ui.text("{name} isn't saved. The notebook can keep it for you.")
    ui.separator()
    hints([("k", "keep it first"), ("p", "print it and quit"), ("y", go_ahead), ("Esc", "stay")])
    if is_typed('k') { app.keep(:depart(departure)) }
    if is_typed('p') { app.print_and_quit() }
    if is_typed('y') { app.depart(departure) }
  })
}

fn resolve_clash(edit state: App, clash: Clash, sequel: Sequel) {
  (title, width) = match clash {
    :replaceable(_) => ("Replace the kept trick?", usual_width)
    :namesakes(_) | :is_being_opened => ("Give yours another name?", wide_width)
  }

  closable(edit state, title, width, (edit app) => {
    notice(app.notice)
    name = words.quoted_name(app.rehearsal.trick, question_name_width)
    ui.text(match clash {
      :replaceable(page) => "The notebook already has a different {name} ({counts(page.trick)})."
      :namesakes(count) => "The notebook has {count} tricks called {name}."
      :is_being_opened => "You're opening a different {name}, so yours needs another name."
    })

    ui.separator()
    var answers: List<(Str, Str)> = [("n", "give mine another name"), ("Esc", "keep nothing")]
    if clash is :replaceable(_) { answers.insert(0, ("y", "replace it")) }
    hints(answers)
    if clash is :replaceable(page) and is_typed('y') { app.keep(sequel, page) }
    if is_typed('n') { app.dialog = :naming("", sequel) }
  })
}

fn list_notebook(edit state: App, listing: Listing) {
  pages = listing.contents.pages
  closable(edit state, "The notebook", (edit app) => {
    notice(app.notice)
    if pages.is_empty() {
      lack = if listing.contents.damaged.is_empty() { "is empty" } else { "has nothing to open" }
      ui.text("The notebook {lack}. To keep a trick, press k at the table.")
      damage(listing.contents.damaged)
      ui.separator()
      return hints([("Esc", "back to the table")])
    }

    row = ui.list("pages", pages.size, listing.row, index => ui.row(gap: 2, () => {
      ui.label(pages[index].trick.name, width: :fill)
      ui.label(counts(pages[index].trick))
    }))

    if edit app.dialog is :notebook(shown) { shown.row = row }

    damage(listing.contents.damaged)
    ui.separator()
    hints([("↑↓", "select"), ("Enter", "open"), ("x", "remove"), ("Esc", "back to the table")])
    if ui.is_pressed(:enter) { app.pick_from_notebook(pages[row]) }
    if is_typed('x') or ui.is_pressed(:delete) { app.ask_to_remove(pages[row], row) }
  })
}

fn damage(files: [Text]) {
  first = printf.replace_control_chars(files.first() else return)
  ui.separator()
  ui.text(
    if files.size == 1 {
      "1 damaged file can't be opened, and is left alone: {first}"
    } else {
      "{files.size} damaged files can't be opened, and are left alone. One is {first}"
    }
  )
}

fn explain_no_notebook(edit state: App, why: Str) {
  closable(edit state, "The notebook", wide_width, (edit app) => {
    ui.text("Couldn't read the notebook: {why}.")
    if app.notebook.folder is some(folder) { ui.text("Its folder is {folder.display()}") }
    ui.separator()
    hints([("Esc", "back to the table")])
  })
}

fn confirm_removing(edit state: App, page: Page, row: Size) {
  closable(edit state, "Remove the kept trick?", (edit app) => {
    name = words.quoted_name(page.trick, question_name_width)
    ui.text("Remove {name} ({counts(page.trick)}) from the notebook for good?")
    ui.separator()
    hints([("y", "remove it"), ("Esc", "leave it")])
    if is_typed('y') { app.remove_page(page, row) }
  })
}

// The boxes that are about the notebook.
part of dialogs

fn counts(trick: Trick) -> Text {
  "{words.card_count(trick.size)}, {trick.moves.size.with_noun("move", "moves")}"
}

fn confirm_overwriting(edit state: App, page: Page) {
  closable(edit state, "Replace the kept trick?", (edit app) => {
    notice(app.notice)
    ui.text(
      "The notebook already has a different {quoted_name(page.trick)} ({counts(page.trick)})."
    )
    ui.separator()
    hints([("y", "replace it"), ("n", "give mine another name"), ("Esc", "keep nothing")])
    if is_typed('y') { app.keep(page) }
    if is_typed('n') { app.dialog = :renaming("") }
  })
}

fn rename_and_keep(edit state: App) {
  closable(edit state, "Name the trick", (edit app) => {
    if edit app.dialog is :renaming(typed)
        and ui.text_input("name", edit typed, app.rehearsal.trick.name) {
      app.rename(typed)
      app.keep()
    }

    ui.separator()
    hints([("Enter", "keep it"), ("Esc", "keep nothing")])
  })
}

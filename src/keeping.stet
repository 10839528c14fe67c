// What the user can do with the notebook.
part of app

// The most of a name that leaves `Kept "NAME".` on one row of a dialog.
const name_columns = 56

pub fn quoted_name(trick: Trick) -> Text { "\"{unicode.truncate(trick.name, name_columns)}\"" }

// `agreed` is the page that the member has said may be replaced.
pub fn App.keep(edit self, agreed: Page? = none) {
  @dialog = :closed
  outcome = @notebook.keep(@rehearsal.trick, agreed) catch trouble {
    @notice = "Couldn't keep it: {trouble.why}."
    return
  }

  match outcome {
    :kept => @notice = "Kept {quoted_name(@rehearsal.trick)}."
    :name_is_taken(page) => {
      @dialog = :name_is_taken(page)
      if agreed is not none { @notice = "Someone has just changed it." }
    }
  }
}

// Keeping tricks in the notebook, and seeing that none goes unkept without a word.
part of app

// As much of a name as leaves `Kept "NAME".` on one row of the footer.
const reply_name_width = 72

// `agreed` is the page that the member has said may be replaced.
pub fn App.keep(edit self, sequel: Sequel, agreed: Page? = none) {
  // Unless it's kept, the trick stays on the table and the toy goes on running.
  claim Notebook.keep(trick: old @rehearsal.trick) returned :kept
    or (@rehearsal == old @rehearsal and @is_quitting == old @is_quitting)
  claim if sequel is not :depart(_) { @rehearsal == old @rehearsal and @past == old @past }

  // The only file that's written over holds a trick of another name than the one being opened.
  claim before io.Folder.save(_, file, _) {
    if sequel is :depart(:notebook(picked)) {
      last notebook.contents_of returned found
        and any page in found.pages { page.file == file and page.trick.name != picked.trick.name }
    }
  }

  name_being_opened: Text? = if sequel is :depart(:notebook(picked)) {
    picked.trick.name
  } else {
    none
  }

  outcome = @notebook.keep(@rehearsal.trick, agreed, name_being_opened) catch trouble {
    @reply("Couldn't keep it: {trouble.why}.")
    return @return_from_keeping(sequel)
  }

  match outcome {
    :kept => {
      @reply("Kept {words.quoted_name(@rehearsal.trick, reply_name_width)}.")
      @return_from_keeping(sequel)
      if sequel is :depart(departure) { @depart(departure) }
    }
    :name_is_taken(clash) => {
      @dialog = :name_is_taken(clash, sequel)
      if clash is :replaceable(_) and agreed is not none { @reply("Someone has just changed it.") }
    }
  }
}

fn App.return_from_keeping(edit self, sequel: Sequel) {
  if sequel is :cue_card { @preview_cue_card() } else { @dialog = :closed }
}

// Whether the trick on the table is neither one of the book's nor in the notebook.
fn App.has_only_copy(self) -> Bool {
  not book.tricks.has(@rehearsal.trick) and not @notebook.holds(@rehearsal.trick)
}

pub fn App.ask_or_depart(edit self, departure: Departure) {
  claim book.tricks.has(old @rehearsal.trick)
    or Notebook.holds(trick: old @rehearsal.trick) returned true
    or (@dialog is :leaving(_)
      and @rehearsal == old @rehearsal
      and @is_quitting == old @is_quitting)

  if @has_only_copy() { @dialog = :leaving(departure) } else { @depart(departure) }
}

pub fn App.depart(edit self, departure: Departure) {
  match departure {
    :quit => @is_quitting = true
    :book(trick) => @open(trick)
    :notebook(page) => @open_page(page)
  }
}

pub fn App.preview_cue_card(edit self) { @dialog = :cue_card(@has_only_copy()) }

// Another toy may have taken the kept copy away since the preview came up. The warning comes first.
pub fn App.print_from_preview(edit self) {
  if @dialog is :cue_card(false) and @has_only_copy() {
    @dialog = :cue_card(true)
  } else {
    @print_and_quit()
  }
}

pub fn App.print_and_quit(edit self) { (@wants_cue_card, @is_quitting) = (true, true) }

// Looking through the notebook.
part of app

// The notebook as it was when its list came up. It's frozen because each key copies the App.
pub data Listing { contents: Frozen<Contents>, row: Size }

// Reads the notebook afresh, and selects that row or the last.
pub fn App.browse(edit self, row: Size = 0) {
  contents = @notebook.contents() catch trouble {
    @dialog = :no_notebook(trouble.why)
    return
  }

  last = max(contents.pages.size - 1, 0)
  @dialog = :notebook(Listing { contents: Frozen.of(contents), row: min(row, last) })
}

// The page as it is now. If it has gone since it was listed, the list comes back and says so.
fn App.find_again(edit self, page: Page) -> Page? {
  current = @notebook.reread(page)
  if current is none {
    name = words.quoted_name(page.trick, reply_name_width)
    @reply("{name} is no longer in the notebook.")
    @browse()
  }

  current
}

pub fn App.pick_from_notebook(edit self, page: Page) {
  if @find_again(page) is not none { @ask_or_depart(:notebook(page)) }
}

fn App.open_page(edit self, page: Page) {
  if @find_again(page) is some(current) { @open(current.trick) }
}

pub fn App.ask_to_remove(edit self, page: Page, row: Size) {
  if @find_again(page) is some(current) { @dialog = :removing(current, row) }
}

// The list comes back at `row`, which the page had.
pub fn App.remove_page(edit self, page: Page, row: Size) {
  is_removed = @notebook.remove(page) catch trouble {
    @reply("Couldn't remove it: {trouble.why}.")
    return @browse(row)
  }

  @reply(
    if is_removed {
      "Removed {words.quoted_name(page.trick, reply_name_width)}."
    } else {
      "Someone has just changed or removed it, so nothing was done."
    }
  )

  @browse(row)
}

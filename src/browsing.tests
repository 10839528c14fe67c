// The notebook's list, as a member uses it from the keys.
import file_details
import io
import system { FakeDisk, FakeLog }
import extra/term_ui as ui
import ./book
import ./desk {
  Desk, club, copy_in, dealing, delete, down, end, escape, home, kept, put, right, up,
}
import ./notebook { Notebook }
import ./onlooker { listed, reply_on }
import ./trick { Trick }

with Fs, Disk, FileInfo, FileControl = FakeDisk.new(), Log = FakeLog.new()

const almost = Trick { ..book.nearly, name: "almost" }
const hummer = book.baby_hummer

fn Desk.selected(edit self) -> Text { ui.highlighted_text(@frame()) }

test "an empty notebook says so, and how to keep a trick" {
  var desk = Desk.new(book.blank)
  before = desk.press("")
  expect desk.press("o").contains("The notebook is empty. To keep a trick, press k at the table.")
  expect desk.press("{down}{end}\rxy{escape}") == before and not Fs.is_folder("club")
}

test "the list gives each trick's name and numbers, and starts from the first" {
  put([hummer, almost, book.blank])
  var desk = Desk.new(book.nine_cards)
  expect listed(desk.press("o"))
    == ["almost 15 cards, 4 moves", "Baby Hummer 4 cards, 9 moves", "My New Trick 8 cards, 1 move"]

  (keys, trick) = each(
    ("", almost),
    (down, hummer),
    (end, book.blank),
    (end + up, hummer),
    (end + home, almost),
    ("{end}{escape}o", almost),
  )
  _ = desk.press("{keys}\r")
  expect desk.app.rehearsal.trick == trick and desk.app.dialog is :closed
}

test "a long list scrolls, and leaves room for the damaged files and the keys" {
  put(List.filled_by(30, index => Trick { ..almost, name: "Trick {index.zero_pad(2)}" }))
  for file in ["w".repeat(255), "x"] { Fs.files["club/tricks/{file}"] = [] }
  var desk = Desk.new(book.blank)
  _ = desk.press("o")
  for index in 0..30 {
    screen = desk.press("")
    expect desk.selected().contains("Trick {index.zero_pad(2)}")
    expect screen.contains("2 damaged files") and screen.contains("www")
    expect screen.contains("Esc back to the table")
    _ = desk.press(down)
  }
}

test "a trick opens at its start with the middle choices, and u brings back the one before" {
  put([almost])
  before = each(book.nine_cards, almost)
  var desk = Desk.new(before), fresh = Desk.new(almost)
  expect desk.press("{down}{right}o\r") == fresh.press("")
  expect desk.app.rehearsal.example == fresh.app.rehearsal.example
  _ = desk.press("u")
  expect desk.app.rehearsal.trick == before
}

test "a trick that has been replaced since it was listed opens as it is now" {
  put([almost])
  newer = Trick { ..almost, size: 16 }
  var desk = Desk.new(book.blank), other = Desk.new(newer)
  _ = desk.press("o")
  _ = other.press("ky")
  _ = desk.press("\r")
  expect desk.app.rehearsal.trick == newer
}

test "the trick that's being opened is spared even if it has changed since it was picked" {
  put([almost])
  newer = Trick { ..almost, size: 16 }
  var desk = Desk.new(Trick { ..almost, size: 17 }), other = Desk.new(newer)
  _ = desk.press("o\r")
  _ = other.press("ky")
  expect desk.press("ky").contains("You're opening a different") and kept() == [newer]
  _ = desk.press("nMine\r")
  expect desk.app.rehearsal.trick == newer
}

test "a trick that's damaged after it was listed isn't opened" {
  copy_in("almost-1.txt", almost)
  put([hummer])
  mine = Trick { ..book.blank, name: "Mine" }
  (before, after) = each(("o", "\r"), ("o\r", "y"))
  var desk = Desk.new(mine)
  _ = desk.press(before)
  Fs.files["club/tricks/almost-1.txt"].truncate(50)
  screen = desk.press(after)
  expect screen.contains("\"almost\" is no longer in the notebook.")
  expect screen.contains("1 damaged file") and screen.contains("almost-1.txt")
  expect listed(screen) == ["Baby Hummer 4 cards, 9 moves"] and desk.app.rehearsal.trick == mine
}

test "a notebook that has only damaged files isn't called empty" {
  Fs.files["club/tricks/torn"] = ['{']
  var desk = Desk.new(book.blank)
  screen = desk.press("o")
  expect screen.contains("torn") and screen.contains("press k") and not screen.contains("empty")
}

test "the list says why the folder can't be read" {
  put([almost])
  Fs.denied = ["club/tricks"]
  var desk = Desk.new(book.blank)
  expect desk.press("o").contains("Couldn't read the notebook: permission was denied.")
  expect desk.press("{escape}b2").starts_with(" The Twenty-One")
}

test "if a file is in the way of the notebook, the list says so and names the folder" {
  Fs.files["club"] = ['x']
  var desk = Desk.new(book.nine_cards)
  desk.app.notebook = Notebook.new("club")
  rows = desk.press("o").lines()
  reason = rows.find_where(row => row.contains("a file is in the way")) else panic("it didn't say")
  expect rows[reason + 1].contains("Its folder is club ")
}

const leads_nowhere = "a link to the notebook's folder leads nowhere."

test "a link to a folder that has gone isn't an empty notebook, and nor is a folder beneath it" {
  put([dealing])
  file_details.make_symlink("club/tricks", "link")
  is_beneath = each(false, true)
  var desk = Desk.new(book.nine_cards)
  desk.app.notebook = Notebook.new(if is_beneath { "link/sub" } else { "link" })
  io.rename("club", "unplugged")
  expect desk.press("o").contains("Couldn't read the notebook: {leads_nowhere}")
  expect desk.press("{escape}b7awk").contains("Couldn't keep it: {leads_nowhere}")
  expect desk.press("q").contains("isn't saved") and io.list_names(".") == ["link", "unplugged"]

  io.rename("unplugged", "club")
  screen = desk.press("{escape}o")
  expect screen.contains("The notebook is empty.") == is_beneath
  expect listed(screen) == if is_beneath { [] } else { ["My New Trick 8 cards, 2 moves"] }
}

test "x asks by name, y removes and Esc doesn't, and either goes back to the list" {
  put([almost, hummer, book.blank])
  var desk = Desk.new(hummer)
  table = desk.press(down.repeat(4) + right)
  list = desk.press("o{down}")
  expect desk.press("x").contains("Remove \"Baby Hummer\" (4 cards, 9 moves)")
  expect desk.press(escape) == list and desk.selected().contains("Baby Hummer")

  expect listed(desk.press("xy")) == ["almost 15 cards, 4 moves", "My New Trick 8 cards, 1 move"]
  expect kept() == [almost, book.blank] and desk.selected().contains("My New Trick")
  expect desk.press("xyxy").contains("The notebook is empty.") and Fs.files.is_empty()
  expect desk.press(escape) == table and desk.press("u").contains("nothing to undo")
}

test "a long name is cut short in a reply, and whole in the question that Delete asks" {
  var desk = Desk.new(book.nine_cards)
  shortened = "\"{"z".repeat(71)}…\""
  expect reply_on(desk.press("n{"z".repeat(100)}\rk")) == "Kept {shortened}."

  (_, question) = desk.press("o{delete}").cut_text("╭ Remove the kept trick? ─")
  expect question?.count("z") == 100

  // The reply is wider than the list, so it wraps.
  (_, some(list)) = desk.press("y").cut_text("╭ The notebook ─") else panic("there's no list")
  expect list.contains("Removed") and list.contains("\"zzz") and list.contains("z…\".")
  expect list.count("z") == 71 and list.contains("The notebook is empty.")
}

test "the book asks about a trick that has been removed, and k puts it back" {
  var desk = Desk.new(almost)
  expect desk.press("koxy{escape}b1").contains("isn't saved") and kept().is_empty()
  expect desk.press("k").starts_with(" Three Piles, Twice") and kept() == [almost]
}

test "x asks about the trick as it is now, and y removes no other" {
  put([almost])
  var desk = Desk.new(book.blank), other = Desk.new(Trick { ..almost, size: 16 })
  _ = desk.press("o")
  _ = other.press("ky")
  expect desk.press("x").contains("Remove \"almost\" (16 cards")
  _ = other.press("\r{right}\rky")
  screen = desk.press("y")
  expect screen.contains("nothing was done") and listed(screen) == ["almost 17 cards, 4 moves"]
}

test "the list says why a trick couldn't be removed" {
  put([almost])
  _lock = io.lock("club/tricks/")
  var desk = Desk.new(book.blank)
  screen = desk.press("oxy")
  expect screen.contains("Couldn't remove it: the notebook is busy") and kept() == [almost]
}

test "another trick that has taken the selected one's file isn't opened or removed" {
  copy_in("almost-1.txt", almost)
  var desk = Desk.new(book.blank)
  _ = desk.press("o")
  copy_in("almost-1.txt", Trick { ..almost, name: "ALMOST" })
  expect desk.press(each("\r", "x")).contains("\"almost\" is no longer in the notebook.")
}

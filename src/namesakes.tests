// Keeping a trick when the notebook has others of its name.
import io
import system { FakeDisk, FakeLog }
import ./book
import ./desk { Desk, club, copy_in, dealing, down, end, escape, kept, put, turning }
import ./notebook { Notebook, Page }
import ./onlooker { listed }
import ./trick { Trick }
import ./trick_file { decode }

with Fs, Disk, FileInfo, FileControl = FakeDisk.new(), Log = FakeLog.new()

const usual_question = "The notebook already has a different \"My New Trick\""
const has_two = "The notebook has 2 tricks called \"My New Trick\"."

fn offers_only_n_and_escape(screen: Str) -> Bool {
  screen.contains("│  n give mine another name  Esc keep nothing  ")
}

test "changing one of two namesakes replaces neither, and n keeps it under another name" {
  (file, to_turning) = each(("my-new-trick-2.txt", down), ("copy.txt", ""))
  copy_in("my-new-trick-1.txt", dealing)
  copy_in(file, turning)
  before = copy Fs.files
  var desk = Desk.new(book.nine_cards)
  _ = desk.press("o{to_turning}\r")
  expect desk.app.rehearsal.trick == turning

  screen = desk.press("aek")
  expect screen.contains(has_two) and offers_only_n_and_escape(screen)
  expect desk.press("y") == screen and Fs.files == before
  expect desk.press("nTurned\r").contains("Kept \"Turned\".")
  expect listed(desk.press("o"))
    == ["My New Trick 8 cards, 2 moves", "My New Trick 8 cards, 2 moves", "Turned 8 cards, 3 moves"]
  for path, contents in before { expect Fs.files[path] == contents }
}

test "a namesake is kept already, and can be replaced once the other has been removed" {
  copy_in("my-new-trick-1.txt", dealing)
  copy_in("my-new-trick-2.txt", turning)
  var desk = Desk.new(book.nine_cards)
  expect desk.press("o\rk").contains("Kept \"My New Trick\".") and Fs.files.size == 2

  table = desk.press("ae")
  expect desk.press("qk").contains(has_two)
  expect desk.press(escape) == table and not desk.session.has_quit()
  expect desk.press("o{down}xy{escape}k").contains(usual_question)
  _ = desk.press("y")
  expect kept() == [desk.app.rehearsal.trick] and kept()[0].moves.size == 3
}

test "y replaces nothing if a namesake arrives while the usual question is up" {
  copy_in("my-new-trick-1.txt", dealing)
  var desk = Desk.new(book.nine_cards)
  expect desk.press("o\raek").contains(usual_question)
  copy_in("my-new-trick-2.txt", turning)
  before = copy Fs.files
  screen = desk.press("y")
  expect Fs.files == before and screen.contains(has_two) and not screen.contains("Someone")
}

test "identical namesakes are counted too, wherever k is taken" {
  for file in ["a", "b", "c"] { copy_in(file, dealing) }
  var desk = Desk.new(turning)
  (keys, back_at) = each(
    ("k", "q quit"),
    ("pk", "Cue card"),
    ("qk", "q quit"),
    ("b1k", "q quit"),
    ("o\rk", "q quit"),
  )

  screen = desk.press(keys)
  expect screen.contains("The notebook has 3 tricks called \"My New Trick\".")
  expect desk.press("y") == screen and desk.press("n\r") == screen
  expect desk.press(escape).contains(back_at) and desk.app.rehearsal.trick == turning
  expect kept() == List.filled(3, dealing) and not desk.session.has_quit()
}

const is_being_opened = "You're opening a different \"My New Trick\", so yours needs another name."

const other = Trick { ..book.blank, name: "Other" }

test "keeping first never replaces the trick that's being opened" {
  put([dealing])
  var desk = Desk.new(book.nine_cards)
  screen = desk.press("b7awo\rk")
  expect desk.press("y") == screen and kept() == [dealing]
  expect screen.contains(is_being_opened) and offers_only_n_and_escape(screen)
  expect desk.press("n\r") == screen

  turned = Trick { ..turning, name: "Turned" }
  expect desk.press("nTurned\r").contains("at the start")
  expect kept() == [dealing, turned] and desk.app.rehearsal.trick == dealing
  _ = desk.press("u")
  expect desk.app.rehearsal.trick == turned
}

test "taking the name of the trick that's being opened doesn't replace it either" {
  put([dealing, other])
  var desk = Desk.new(turning)
  expect desk.press("o{down}\rknOther\ry").contains("You're opening a different \"Other\", so")
  expect kept() == [dealing, other]

  // It's only spared while it's being opened.
  expect desk.press("{escape}ky").contains("Kept \"Other\".")
  expect kept() == [dealing, Trick { ..turning, name: "Other" }]
}

test "keeping first may replace a trick that isn't the one being opened" {
  put([dealing, other])
  var desk = Desk.new(turning)
  expect desk.press("o{down}\rk").contains(usual_question)
  _ = desk.press("y")
  expect kept() == [turning, other] and desk.app.rehearsal.trick == other
}

type Answer = yes | rename(Text) | someone_copies_in(Trick)

const shelves: List<List<Trick>> = [
  [dealing],
  [other],
  [dealing, other],
  [dealing, turning],
  [dealing, other, other],
]

const series_of_answers: List<List<Answer>> = [
  [:yes],
  [:rename(""), :yes],
  [:rename(other.name), :yes],
  [:rename(other.name), :rename(dealing.name), :yes],
  [:someone_copies_in(dealing), :yes],
  [:someone_copies_in(other), :rename(other.name), :yes],
]

test "however k is reached and answered, just a sole namesake that isn't being opened goes" {
  for index, trick in each(shelves) { copy_in("{index}", trick) }
  var before = club().contents().pages, desk = Desk.new(Trick { ..book.blank, size: 9 })
  (keys, picked): (Text, Page?) = each(
    ("k", none),
    ("pk", none),
    ("qk", none),
    ("b1k", none),
    ("o\rk", before.first()),
    ("o{end}\rk", before.last()),
  )

  var screen = desk.press(keys)
  for answer in each(series_of_answers) {
    if not screen.contains("Esc keep nothing") { break }
    mine = desk.app.rehearsal.trick
    match answer {
      :yes => screen = desk.press("y")
      :rename(name) => screen = desk.press("n{name}\r")
      :someone_copies_in(trick) => {
        copy_in("copy", trick)
        before.push(Page { file: "copy", trick })
      }
    }

    for page in before {
      is_sole_namesake = before.filter(found => found.trick.name == mine.name) == [page]
      goes = answer is :yes and is_sole_namesake and picked != page
      expect decode(io.read("club/tricks/{page.file}")) == if goes { mine } else { page.trick }
    }
  }

  if picked is some(page) and desk.app.dialog is :closed {
    expect desk.app.rehearsal.trick == page.trick
  }
}

test "a namesake's file can be copied in from another notebook under its own name" {
  var mine = Desk.new(book.nine_cards), friends = Desk.new(book.nine_cards)
  friends.app.notebook = Notebook.new("friend")
  _ = mine.press("b7auk")
  _ = friends.press("b7awk")
  (file, shared_file) = (io.list_names("club/tricks")[0], io.list_names("friend")[0])
  io.copy_file("friend/{shared_file}", "club/tricks/{shared_file}")
  expect kept().size == 2 and kept().has(dealing) and kept().has(turning)
  expect file.starts_with("my-new-trick") and shared_file.starts_with("my-new-trick")

  for row, trick in kept() {
    expect listed(mine.press("b1o")).size == 2
    _ = mine.press("{down.repeat(row)}\r")
    expect mine.app.rehearsal.trick == trick
  }
}

// Keeping a trick in the notebook, as a member does it from the keys.
import system { FakeDisk, FakeLog }
import ./book
import ./desk { Desk, down, end, escape, kept, ours, put, right, theirs }
import ./trick { Trick }

with Fs, Disk, FileInfo, FileControl = FakeDisk.new(), Log = FakeLog.new()

test "k keeps the trick once, and leaves the step, the example and undo as they were" {
  var desk = Desk.new(book.nearly)
  before = desk.press("nMine\r" + down + right)
  past = copy desk.app.past
  for key in ["k", "K"] { expect desk.press(key).contains("\nKept \"Mine\".") }
  expect kept() == [Trick { ..book.nearly, name: "Mine" }]
  expect desk.press("z") == before and desk.app.past == past
}

test "editing and undo never change the notebook" {
  var desk = Desk.new(ours)
  _ = desk.press("awk")
  files = copy Fs.files
  _ = desk.press("aunOther\rxuuuu")
  expect desk.app.rehearsal.trick == ours and Fs.files == files
}

test "if a different trick has the name, y replaces it, and Esc keeps nothing" {
  put([theirs])
  var desk = Desk.new(ours)
  before = desk.press("")
  expect desk.press("k").contains("already has a different \"Ours\" (9 cards, 1 move).")
  expect desk.press(each("", "nOther") + escape) == before and kept() == [theirs]
  expect desk.press("ky").contains("Kept \"Ours\".") and kept() == [ours]
}

test "n gives my trick another name and tries again, keeping the example" {
  other = Trick { ..theirs, name: "Other" }
  put([theirs, other])
  var desk = Desk.new(ours)
  expect desk.press("{down}{right}kn\r").contains("a different \"Ours\"")
  expect desk.press("nOther\r").contains("a different \"Other\"")
  screen = desk.press("n yank \r")
  expect screen.contains("Kept \"yank\".") and screen.contains("They choose the 5th card.")
  expect kept() == [other, theirs, Trick { ..ours, name: "yank" }]
}

test "the box for a name offers to keep the trick only if keeping led to it" {
  var desk = Desk.new(book.nine_cards)
  naming = desk.press("n")
  expect naming.contains("╭ Name the trick ─") and naming.contains("Enter done  Esc never mind")
  expect desk.press("Mine\r").starts_with(" Mine ") and kept().is_empty()

  keeping = desk.press("kawkn")
  expect keeping.contains("╭ Name the trick ─")
  expect keeping.contains("Enter keep it  Esc keep nothing")
}

test "y asks again if the other trick has changed since the question" {
  put([theirs])
  var first = Desk.new(ours), second = Desk.new(Trick { ..ours, size: 10 })
  _ = first.press("k")
  _ = second.press("ky")
  screen = first.press("y")
  expect screen.contains("Someone has just changed it.") and screen.contains("10 cards")
  expect kept() == [second.app.rehearsal.trick]
  expect first.press("y").contains("Kept") and kept() == [ours]
}

test "if keeping fails, the toy says why, and the trick stays on the table" {
  Fs.free_bytes = 0
  var desk = Desk.new(ours)
  screen = desk.press("k")
  expect screen.contains("Couldn't keep it: the disk is full.") and not screen.contains("Kept")
  expect desk.app.rehearsal.trick == ours and kept().is_empty()
}

test "a long name doesn't push a whole deck off the screen" {
  long = Trick { ..book.twenty_one, name: "z".repeat(300), size: 52 }
  var desk = Desk.new(long)
  before = desk.press(end).lines()
  after = desk.press("k").lines()
  expect after[..22] == before[..22] and after[22].starts_with("Kept \"zzz")
  expect after[22].trim().ends_with("z…\".") and kept() == [long]
}

test "each question shows the end of a long name, and its keys however long that is" {
  (keys, last_hint) = each(("awq", "Esc stay"), ("awk", "Esc keep nothing"), ("ox", "Esc leave it"))
  (name, is_whole) =
    each(("z".repeat(300) + " Two", true), ("{"w".repeat(32)} ".repeat(99) + "Two", false))
  var desk = Desk.new(Trick { ..ours, name })
  screen = desk.press("k{keys}")
  expect screen.contains(last_hint) and screen.contains("Two\"") == is_whole
}

test "a trick comes back under any name that can be typed or pasted" (typed: Text) {
  var desk = Desk.new(ours)
  desk.app.rename(typed)
  expect desk.press("k").contains("Kept \"") and kept() == [desk.app.rehearsal.trick]
}

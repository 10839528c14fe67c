// The notebook, as a member uses it from the keys.
import system { FakeDisk, FakeLog }
import ./book
import ./desk { Desk, down, end, escape, kept, ours, put, right, theirs }
import ./trick { Trick }

with Fs, Disk, FileInfo, FileControl = FakeDisk.new(), Log = FakeLog.new()

const asks_to_replace = "Replace the kept trick?"

test "k keeps the trick once, and leaves the step, the example and undo as they were" {
  var desk = Desk.new(book.nearly)
  before = desk.press("nMine\r" + down + right)
  past = copy desk.app.past
  for key in ["k", "K"] { expect desk.press(key).contains("\nKept \"Mine\".") }
  expect kept() == [Trick { ..book.nearly, name: "Mine" }]
  expect desk.press("z") == before and desk.app.past == past
}

test "editing and undo never change the notebook" {
  var desk = Desk.new(ours)
  _ = desk.press("awk")
  files = copy Fs.files
  _ = desk.press("aunOther\rxuuuu")
  expect desk.app.rehearsal.trick == ours and Fs.files == files
}

test "if a different trick has the name, y replaces it, and Esc keeps nothing" {
  put([theirs])
  var desk = Desk.new(ours)
  before = desk.press("")
  expect desk.press("k").contains("already has a different \"Ours\" (9 cards, 1 move).")
  expect desk.press(each("", "nOther") + escape) == before and kept() == [theirs]
  expect desk.press("ky").contains("Kept \"Ours\".") and kept() == [ours]
}

test "n gives my trick another name and tries again, keeping the example" {
  other = Trick { ..theirs, name: "Other" }
  put([theirs, other])
  var desk = Desk.new(ours)
  expect desk.press("{down}{right}kn\r").contains("a different \"Ours\"")
  expect desk.press("nOther\r").contains("a different \"Other\"")
  screen = desk.press("n yank \r")
  expect screen.contains("Kept \"yank\".") and screen.contains("They choose the 5th card.")
  expect kept() == [other, theirs, Trick { ..ours, name: "yank" }]
}

test "the box for a name offers to keep the trick only if keeping led to it" {
  var desk = Desk.new(book.nine_cards)
  naming = desk.press("n")
  expect naming.contains("╭ Name the trick ─") and naming.contains("Enter done  Esc never mind")
  expect desk.press("Mine\r").starts_with(" Mine ") and kept().is_empty()

  keeping = desk.press("kawkn")
  expect keeping.contains("╭ Name the trick ─")
  expect keeping.contains("Enter keep it  Esc keep nothing")
}

test "y asks again if the other trick has changed since the question" {
  put([theirs])
  var first = Desk.new(ours), second = Desk.new(Trick { ..ours, size: 10 })
  _ = first.press("k")
  _ = second.press("ky")
  screen = first.press("y")
  expect screen.contains("Someone has just changed it.") and screen.contains("10 cards")
  expect kept() == [second.app.rehearsal.trick]
  expect first.press("y").contains("Kept") and kept() == [ours]
}

test "if keeping fails, the toy says why, and the trick stays on the table" {
  Fs.free_bytes = 0
  var desk = Desk.new(ours)
  screen = desk.press("k")
  expect screen.contains("Couldn't keep it: the disk is full.") and not screen.contains("Kept")
  expect desk.app.rehearsal.trick == ours and kept().is_empty()
}

test "a long name doesn't push a whole deck off the screen" {
  long = Trick { ..book.twenty_one, name: "z".repeat(300), size: 52 }
  var desk = Desk.new(long)
  before = desk.press(end).lines()
  after = desk.press("k").lines()
  expect after[..22] == before[..22] and after[22].starts_with("Kept \"zzz")
  expect after[22].trim().ends_with("z…\".") and kept() == [long]
}

// Whether the trick on the table has made way for what `keys` asked for.
fn has_departed(desk: Desk, keys: Str) -> Bool {
  if keys == "q" { desk.session.has_quit() } else { desk.app.rehearsal.trick == book.nine_cards }
}

test "nothing is asked about a trick that's in the notebook just as it stands" {
  keys = each("q", "b1")
  (edits, asks) = each(("", false), ("aw", true), ("awu", false), ("nours\r", true))
  var desk = Desk.new(ours)
  expect desk.press("k{edits}{keys}").contains("isn't saved") == asks
  expect has_departed(desk, keys) != asks
}

test "the question says whether the trick would go by quitting, or for another" {
  var desk = Desk.new(book.nine_cards)
  quitting = desk.press("awq")
  expect quitting.contains("╭ Quit? ─") and quitting.contains("y just quit")
  opening = desk.press("{escape}b2")
  expect opening.contains("╭ Replace your trick? ─") and opening.contains("y just open")
}

test "k at the question keeps the trick, and then goes ahead" {
  keys = each("q", "b1")
  is_taken = each(false, true)
  if is_taken { put([theirs]) }
  var desk = Desk.new(ours)
  question = desk.press(keys)
  expect question.contains("k keep it first") and not question.contains("cue card")
  expect desk.press("k").contains(asks_to_replace) == is_taken
  if is_taken { _ = desk.press(each("y", "nMine\r")) }

  expect has_departed(desk, keys) and not desk.app.wants_cue_card
  expect kept().any(trick => trick.size == ours.size)
}

test "if it isn't kept after all, I'm back at the table with it" {
  put([theirs])
  Fs.free_bytes = 0
  keys = each("q", "b1")
  answer = each(escape, "n{escape}", "y")
  var desk = Desk.new(ours)
  before = desk.press(down + right)
  expect desk.press("{keys}k{answer}").contains("Couldn't keep it") == (answer == "y")
  expect desk.press("z") == before and not desk.session.has_quit() and kept() == [theirs]

  // What was given up isn't carried out by a later keep.
  Fs.free_bytes = 1_000_000
  expect desk.press("ky").contains("Kept") and not has_departed(desk, keys)
}

test "two toys go by what's in the notebook at that moment" {
  var first = Desk.new(ours), second = Desk.new(Trick { ..book.blank, size: 9 })
  expect first.press("k").contains("Kept \"Ours\".")
  expect second.press("nOurs\rk").contains(asks_to_replace)
  _ = second.press("y")
  expect first.press("q").contains("isn't saved") and not first.session.has_quit()
  _ = second.press("q")
  expect second.session.has_quit()
}

test "q asks if the kept copy has been damaged, or can't be read" {
  var desk = Desk.new(ours)
  _ = desk.press("k")
  if each(false, true) { Fs.files[Fs.files.keys()[0]] = ['{'] } else { Fs.denied = ["club/tricks"] }
  expect desk.press("q").contains("isn't saved")
}

const warning = "This trick isn't kept"

test "the cue card's screen warns of just a trick that would be lost" {
  (keys, warns) = each(("", false), ("aw", true), ("awk", false), ("awkau", true))
  var desk = Desk.new(book.blank)
  expect desk.press("{keys}p").contains(warning) == warns
  _ = desk.press("\r")
  expect desk.session.has_quit() and desk.app.wants_cue_card
}

test "k at the cue card comes back to it, however that ends" {
  put([theirs])
  (keys, has_room, is_kept) = each(
    ("y", true, true),
    ("nMine\r", true, true),
    (escape, true, false),
    ("n{escape}", true, false),
    ("y", false, false),
  )

  if not has_room { Fs.free_bytes = 0 }
  var desk = Desk.new(ours)
  screen = desk.press("pk{keys}")
  expect screen.contains("Cue card") and not desk.session.has_quit()
  expect kept().has(desk.app.rehearsal.trick) == is_kept
  expect screen.contains("Kept \"") == is_kept and screen.contains(warning) != is_kept
  expect screen.contains("Couldn't keep it") != has_room
}

test "a long cue card scrolls, and doesn't hide what's said about keeping it" {
  var desk = Desk.new(Trick { ..ours, moves: List.filled(30, :turn_packet) })
  expect not desk.press("p").contains("30  Turn")
  screen = desk.press("\x1b[6~".repeat(2))
  expect screen.contains("30  Turn") and screen.contains(warning) and screen.contains("Esc back")
  expect screen.contains("=".repeat(62)) and desk.press("k").contains("Kept \"Ours\".")
}

test "if the kept copy goes while the cue card is up, the warning comes before the printing" {
  var desk = Desk.new(ours), other = Desk.new(book.blank)
  expect not desk.press("kp").contains(warning)
  _ = other.press("oxy")
  expect desk.press("\r").contains(warning) and not desk.session.has_quit()
  _ = desk.press("\r")
  expect desk.session.has_quit() and desk.app.wants_cue_card
}

test "each question shows the end of a long name, and its keys however long that is" {
  (keys, last_hint) = each(("awq", "Esc stay"), ("awk", "Esc keep nothing"), ("ox", "Esc leave it"))
  (name, is_whole) =
    each(("z".repeat(300) + " Two", true), ("{"w".repeat(32)} ".repeat(99) + "Two", false))
  var desk = Desk.new(Trick { ..ours, name })
  screen = desk.press("k{keys}")
  expect screen.contains(last_hint) and screen.contains("Two\"") == is_whole
}

test "a trick comes back under any name that can be typed or pasted" (typed: Text) {
  var desk = Desk.new(ours)
  desk.app.rename(typed)
  expect desk.press("k").contains("Kept \"") and kept() == [desk.app.rehearsal.trick]
}

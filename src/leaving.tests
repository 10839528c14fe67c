// Asking or warning before a member's only copy of a trick goes.
import system { FakeDisk, FakeLog }
import extra/tui
import ./book
import ./desk { Desk, down, end, escape, kept, ours, put, right, screen_after, theirs }
import ./trick { Trick }

with Fs, Disk, FileInfo, FileControl = FakeDisk.new(), Log = FakeLog.new()

const asks_to_replace = "Replace the kept trick?"

test "q and the book ask first if anything about the trick is one's own" {
  (keys, asks) =
    each(("", false), ("nMine\r", true), ("\r{right}\r", true), ("{end}\r{right}\r", true))
  var desk = Desk.new(book.nine_cards)
  expect desk.press("{keys}q").contains("isn't saved") == asks and desk.session.has_quit() != asks

  screen = screen_after(book.nine_cards, "{keys}b2")
  expect screen.contains("isn't saved") == asks and screen.starts_with(" The Twenty-One") != asks
}

test "the book asks before it takes one's own trick, and Esc keeps it as it was" {
  var desk = Desk.new(book.nine_cards)
  expect desk.press("b7").starts_with(" My New Trick") and desk.app.dialog is :closed
  before = desk.press("nMy Best\r" + down + right)
  expect before.contains("after move 1") and before.contains("They choose the 5th card.")

  expect desk.press("b1").contains("\"My Best\" isn't saved.")
  expect desk.press(escape) == before

  expect desk.press("b1y").starts_with(" Three Piles, Twice") and desk.app.dialog is :closed
  expect desk.press("u").starts_with(" My Best")
}

test "the book's question shows its keys, however long the name is" {
  screen = screen_after(Trick { ..book.blank, name: "Very ".repeat(500) }, "b1")
  expect screen.contains("\"Very Very") and screen.contains("Esc stay")
}

// Whether the trick on the table has made way for what `keys` asked for.
fn has_departed(desk: Desk, keys: Str) -> Bool {
  if keys == "q" { desk.session.has_quit() } else { desk.app.rehearsal.trick == book.nine_cards }
}

test "nothing is asked about a trick that's in the notebook just as it stands" {
  keys = each("q", "b1")
  (edits, asks) = each(("", false), ("aw", true), ("awu", false), ("nours\r", true))
  var desk = Desk.new(ours)
  expect desk.press("k{edits}{keys}").contains("isn't saved") == asks
  expect has_departed(desk, keys) != asks
}

test "the notebook asks before it takes my only copy" {
  almost = Trick { ..book.nearly, name: "almost" }
  put([almost])
  mine = Trick { ..book.blank, name: "Mine" }
  (answer, on_table, in_notebook) = each(
    (escape, mine, List.filled(1, almost)),
    ("p", mine, List.filled(1, almost)),
    ("y", almost, List.filled(1, almost)),
    ("k", almost, List.filled(1, almost) + [mine]),
  )

  var desk = Desk.new(mine)
  expect desk.press("o\r").contains("\"Mine\" isn't saved.")
  _ = desk.press(answer)
  expect desk.app.rehearsal.trick == on_table and kept() == in_notebook
  expect desk.session.has_quit() == (answer == "p") and desk.app.wants_cue_card == (answer == "p")
}

test "the question says whether the trick would go by quitting, or for another" {
  var desk = Desk.new(book.nine_cards)
  quitting = desk.press("awq")
  expect quitting.contains("╭ Quit? ─") and quitting.contains("y just quit")
  opening = desk.press("{escape}b2")
  expect opening.contains("╭ Replace your trick? ─") and opening.contains("y just open")
}

test "k at the question keeps the trick, and then goes ahead" {
  keys = each("q", "b1")
  is_taken = each(false, true)
  if is_taken { put([theirs]) }
  var desk = Desk.new(ours)
  question = desk.press(keys)
  expect question.contains("k keep it first") and not question.contains("cue card")
  expect desk.press("k").contains(asks_to_replace) == is_taken
  if is_taken { _ = desk.press(each("y", "nMine\r")) }

  expect has_departed(desk, keys) and not desk.app.wants_cue_card
  expect kept().any(trick => trick.size == ours.size)
}

test "if it isn't kept after all, I'm back at the table with it" {
  put([theirs])
  Fs.free_bytes = 0
  keys = each("q", "b1")
  answer = each(escape, "n{escape}", "y")
  var desk = Desk.new(ours)
  before = desk.press(down + right)
  expect desk.press("{keys}k{answer}").contains("Couldn't keep it") == (answer == "y")
  expect desk.press("z") == before and not desk.session.has_quit() and kept() == [theirs]

  // What was given up isn't carried out by a later keep.
  Fs.free_bytes = 1_000_000
  expect desk.press("ky").contains("Kept") and not has_departed(desk, keys)
}

test "two toys go by what's in the notebook at that moment" {
  var first = Desk.new(ours), second = Desk.new(Trick { ..book.blank, size: 9 })
  expect first.press("k").contains("Kept \"Ours\".")
  expect second.press("nOurs\rk").contains(asks_to_replace)
  _ = second.press("y")
  expect first.press("q").contains("isn't saved") and not first.session.has_quit()
  _ = second.press("q")
  expect second.session.has_quit()
}

test "q asks if the kept copy has been damaged, or can't be read" {
  var desk = Desk.new(ours)
  _ = desk.press("k")
  if each(false, true) { Fs.files[Fs.files.keys()[0]] = ['{'] } else { Fs.denied = ["club/tricks"] }
  expect desk.press("q").contains("isn't saved")
}

const warning = "This trick isn't kept"

test "the cue card's screen warns of just a trick that would be lost" {
  (keys, warns) = each(("", false), ("aw", true), ("awk", false), ("awkau", true))
  var desk = Desk.new(book.blank)
  expect desk.press("{keys}p").contains(warning) == warns
  _ = desk.press("\r")
  expect desk.session.has_quit() and desk.app.wants_cue_card
}

test "k at the cue card comes back to it, however that ends" {
  put([theirs])
  (keys, has_room, is_kept) = each(
    ("y", true, true),
    ("nMine\r", true, true),
    (escape, true, false),
    ("n{escape}", true, false),
    ("y", false, false),
  )

  if not has_room { Fs.free_bytes = 0 }
  var desk = Desk.new(ours)
  screen = desk.press("pk{keys}")
  expect screen.contains("Cue card") and not desk.session.has_quit()
  expect kept().has(desk.app.rehearsal.trick) == is_kept
  expect screen.contains("Kept \"") == is_kept and screen.contains(warning) != is_kept
  expect screen.contains("Couldn't keep it") != has_room
}

test "a long cue card scrolls, and doesn't hide what's said about keeping it" {
  var desk = Desk.new(Trick { ..ours, moves: List.filled(30, :turn_packet) })
  expect not desk.press("p").contains("30  Turn")
  screen = desk.press("\x1b[6~".repeat(2))
  expect screen.contains("30  Turn") and screen.contains(warning) and screen.contains("Esc back")
  expect screen.contains("=".repeat(62)) and desk.press("k").contains("Kept \"Ours\".")
}

test "if the kept copy goes while the cue card is up, the warning comes before the printing" {
  var desk = Desk.new(ours), other = Desk.new(book.blank)
  expect not desk.press("kp").contains(warning)
  _ = other.press("oxy")
  expect desk.press("\r").contains(warning) and not desk.session.has_quit()
  _ = desk.press("\r")
  expect desk.session.has_quit() and desk.app.wants_cue_card
}

// Whether the screen says that this key prints and quits.
fn offers_to_print(screen: Str, event: tui.Event) -> Bool {
  match event {
    :key(:enter, _) => screen.contains("Enter print it and quit")
    :key(:char(letter), _) => screen.contains(" {letter.lower_ascii()} print it and quit")
    else => false
  }
}

// Tries every key that the screen listens for, and goes on from each screen that's new. No edit or
// undo can turn this trick into one of the book's, since none of those has its name. Each key finds
// the notebook as the keys before it left it.
test "whatever is pressed, one's own trick only goes if it's kept, or by a key that says so" {
  var desks = List<(Desk, Map<Text, List<u8>>)>(), seen = Set<Text>()
  put([book.baby_hummer])
  desks.push((Desk.new(Trick { ..book.blank, name: "My Best" }), Fs.files))
  for _ in 0..3 {
    for (reached, files) in replace(edit desks, []) {
      var before = copy reached
      screen = before.press("")
      if seen.has("{screen}{files}") { continue }
      seen.add("{screen}{files}")

      for event in before.session.active_events() {
        var desk = copy before
        Fs.files = files
        desk.session.send_event(event)
        _ = desk.press("")
        is_replaced = book.tricks.has(desk.app.rehearsal.trick)
        if is_replaced or desk.session.has_quit() {
          is_printed =
            desk.app.wants_cue_card and not is_replaced and offers_to_print(screen, event)
          expect is_printed
            or kept().has(before.app.rehearsal.trick)
            or (screen.contains("isn't saved") and event is :key(:char('y' | 'Y'), _))
        } else {
          desks.push((desk, Fs.files))
        }
      }
    }
  }
}

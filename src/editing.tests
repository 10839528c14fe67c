// Changing a trick from the keys, and undoing that.
import system { FakeDisk, FakeLog }
import ./app { App }
import ./book
import ./desk { Desk, club, delete, down, end, escape, left, right, screen_after, up }
import ./onlooker { reply_on }
import ./trick { Trick }

with Fs, Disk, FileInfo, FileControl = FakeDisk.new(), Log = FakeLog.new()

test "a trick is invented from the keys, and checked at each edit" {
  var desk = Desk.new(book.blank)
  expect desk.press(end + "ad" + down + left + down).contains("Put their card's pile on top.")
  expect desk.press("\r").contains("CAN BE SPOILED")
  expect desk.press("ad" + right + right + down + left + down + left + "\r").contains("only at 2")
  expect desk.press("ac" + right + "\r").contains("CERTAIN")
}

test "the README's first puzzle goes as it's shown" {
  var desk = Desk.new(book.nine_cards)
  opened = desk.press("b6")
  expect opened.starts_with(" Nearly Fifteen") and opened.contains("CAN BE SPOILED")

  _ = desk.press("s")
  is_patient = each(true, false)
  ending = if is_patient { desk.wait(5) } else { desk.press(end) }
  expect ending.contains("Spoiled! Their card is 9th from the top.")

  deal = "Deal 3 piles. Put their card's pile in the middle."
  (_, form) = desk.press("ad{right}{down}{left}").cut_text("New move")
  expect (form else panic("no form is open")).lines()[1].contains(deal)

  mended = desk.press("\r")
  expect mended.contains("5  {deal}")
  expect mended.contains("CERTAIN  It works in all 210 ways that they can choose.")
}

test "the packet's size and the finale can be changed" {
  var desk = Desk.new(book.twenty_one)
  expect desk.press("\r" + right.repeat(6) + "\r").contains("CAN BE SPOILED")
  expect desk.press(end + "\r" + down + right.repeat(3) + "\r").contains("CERTAIN")
  expect desk.app.rehearsal.trick == Trick { ..book.twenty_one, size: 27, finale: :chosen_at(14) }
}

test "Esc drops a draft" {
  var desk = Desk.new(book.twenty_one)
  _ = desk.press("\r" + right + escape)
  expect desk.app.rehearsal.trick == book.twenty_one and desk.press("u").contains("nothing to undo")
}

test "moves are removed and reordered, and undo brings back each verdict" {
  var desk = Desk.new(book.twenty_one)
  expect desk.press(down + "]").contains("Move 1 needs a card to be chosen first.")
  expect desk.press("[[").contains("can't go any further")
  expect desk.press(down + "x").contains("CAN BE SPOILED")
  expect desk.press("u").contains("CERTAIN") and desk.press("u").contains("UNFINISHED")
  expect desk.press("u").contains("after move 1") and desk.app.rehearsal.trick == book.twenty_one
}

test "Delete removes a move, as x does" {
  var desk = Desk.new(book.nine_cards)
  screen = desk.press(down.repeat(2) + delete)
  expect not screen.contains("They cut") and screen.contains("CERTAIN  It works in all 9 ways")
  expect desk.press("u").contains("CERTAIN  It works in all 72 ways")
}

test "the start and the finale can't be removed or moved, and trying leaves nothing to undo" {
  var desk = Desk.new(book.nine_cards)
  _ = desk.press(each("", end))
  expect reply_on(desk.press("x")) == "Only a move can be removed."
  for key in ["[", "]"] {
    expect reply_on(desk.press(key)) == "Only a move can change places."
  }

  expect reply_on(desk.press("u")) == "There's nothing to undo."
}

test "a move with no settings is added at once" {
  expect screen_after(book.blank, "aw").contains("1  Turn the whole packet over.")
  expect screen_after(book.blank, "aw\r").contains("no settings")
}

test "each trick in the book opens by its number, and undo goes back" {
  index = each(0..book.tricks.size)
  mine = Trick { ..book.blank, name: "Mine" }
  var desk = Desk.new(mine)
  expect desk.press("b{index + 1}y").contains(book.tricks[index].name)
  expect desk.app.rehearsal.trick == book.tricks[index] and desk.app.dialog is :closed
  _ = desk.press("u")
  expect desk.app.rehearsal.trick == mine
}

test "the book opens the trick that's on the table on the middle choices, with nothing to undo" {
  var desk = Desk.new(book.nine_cards)
  expect desk.press("b6{down}{left}").contains("They choose the 7th card.")
  expect desk.press("b6{down}").contains("They choose the 8th card.")
  expect desk.press("u").starts_with(" Three Piles, Twice")
}

test "a name may have any letters in it, and a blank one changes nothing" {
  expect screen_after(book.blank, "n  Zoë's quick six \r").starts_with(" Zoë's quick six  ")
  expect screen_after(book.blank, "n  \r").starts_with(" My New Trick")
}

test "a name can't put control codes on the cue card" {
  var app = App.new(book.blank, club())
  app.rename("Red\x1b[31m\x07")
  expect not app.rehearsal.trick.name.bytes.any(byte => byte < ' ')
}

test "a move is changed where it stands, and the others are left alone" {
  var desk = Desk.new(book.spelling), moves = copy book.spelling.moves
  _ = desk.press(down.repeat(3) + "\r" + up + right + "\r")
  moves[2] = :counted(:count_off, :exactly(3))
  expect desk.app.rehearsal.trick == Trick { ..book.spelling, moves }
}

test "an edit puts the example's spectator back on the middle choices" {
  var desk = Desk.new(book.nine_cards)
  _ = desk.press(down + right + down + left)
  expect desk.app.rehearsal.example == [6, 3, 1, 1]
  _ = desk.press("aw")
  expect desk.app.rehearsal.example == [5, 4, 1, 1, 1]
}

// What the toy says and does when a trick has too many choices to follow.
import system { FakeDisk, FakeLog }
import ./book
import ./cue_card
import ./desk { Desk, down, end, left, right, screen_after, up }
import ./move { Move }
import ./performer { example_fails, may_work }
import ./samples { ten_pile_deal, ten_piles }
import ./trick { Trick }

with Fs, Disk, FileInfo, FileControl = FakeDisk.new(), Log = FakeLog.new()

test "past too many choices, the example goes on but no places are marked" {
  moves: List<Move> = [:counted(:choose, :anything), ten_pile_deal]
  screen = screen_after(Trick { ..book.twenty_one, moves }, down.repeat(2))
  expect screen.contains("UNCHECKED") and screen.contains("too many choices to say where")
  expect screen.contains("★") and not screen.contains("▲")
}

test "an unchecked trick says that its example fails, and plays and prints it" {
  var desk = Desk.new(ten_piles)
  expect desk.press("").contains("\n UNCHECKED  {example_fails}\n")
  expect desk.press(down + "s").contains("at the start")
  expect desk.wait(3).contains("Spoiled! Their card is 6th from the top.")
  expect cue_card.lines(desk.app.rehearsal).join("\n").ends_with("""
    UNCHECKED. Too many choices to follow, but this example fails.
    For example:
         1  They choose the 5th card.
         2  The piles are stacked 10, 1, 2, 3, 4, 5, 6, 7, 9, 8
            from the top.
    Finale  Their card is 6th from the top.
    ==============================================================
    """)
}

test "what's said of an unchecked trick keeps up with its example" {
  var desk = Desk.new(ten_piles)
  expect desk.press(end + "\r" + down + right.repeat(5) + "\r").contains(may_work)
  expect desk.press("s").contains("no spoiler to show")
  (screen, card) = (desk.press(up.repeat(2)), desk.card())
  expect card.contains(may_work) and not card.contains("For example")

  expect desk.press(right).contains(example_fails)
  expect desk.card().contains("{example_fails} For example: 1 They choose the 6th card.")
  expect desk.card().contains("Finale Their card is 7th from the top. ===")
  expect desk.press(left) == screen and desk.card() == card
}

test "an unchecked trick that no example spoils always may or may not work" {
  var desk = Desk.new(Trick { ..ten_piles, finale: :face_up(0) })
  for _ in 0..20 {
    expect desk.press("r").contains("UNCHECKED  {may_work}") and desk.card().contains(may_work)
  }
}

test "naming a trick keeps the example that spoils it, and the step" {
  var desk = Desk.new(Trick { ..ten_piles, finale: :chosen_at(6) })
  expect desk.press(down + right + end).contains("Spoiled! Their card is 7th from the top.")
  card = desk.card()

  screen = desk.press("nTen Piles\r")
  expect screen.starts_with(" Ten Piles") and screen.contains("at the finale")
  expect screen.contains("Spoiled! Their card is 7th from the top.")
  expect desk.card() == card.replace("My New Trick", "Ten Piles")
}

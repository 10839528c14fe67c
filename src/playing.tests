// Stepping through a trick, and playing its example, a random spectator or a spoiler.
import system { FakeDisk, FakeLog }
import ./app { App }
import ./book
import ./desk { Desk, club, down, end, left, right, screen_after }
import ./onlooker { reply_on }
import ./trick { Trick }

with Fs, Disk, FileInfo, FileControl = FakeDisk.new(), Log = FakeLog.new()

test "a trick is only played as far as its flaw" {
  trick = Trick { ..book.twenty_one, size: 2 }
  expect screen_after(trick, down).contains("it could be anywhere")
  expect screen_after(trick, down.repeat(2)).contains("can't be played this far")
  expect screen_after(Trick { ..trick, size: 9 }, end).contains("The finale can't be shown yet.")
}

test "the arrows go round the spectator's choices" {
  expect screen_after(book.nine_cards, down.repeat(2) + right).contains("They cut 5 cards")
  expect screen_after(book.nine_cards, down.repeat(2) + left.repeat(4)).contains("They cut 8 cards")
  expect screen_after(book.nine_cards, down.repeat(3) + right).contains("has no choice")
}

test "s plays out a spoiler, which ends in a finale that fails" {
  var desk = Desk.new(book.nearly)
  expect desk.press(down.repeat(2) + left.repeat(3) + end).contains("Ta-da!")
  expect desk.press(each("s", "S")).contains("at the start")
  expect desk.wait(1).contains("They choose the 1st card.")
  expect desk.wait(4).contains("Spoiled! Their card is 9th from the top.")
  expect not desk.app.is_playing
}

test "a certain trick has no spoiler, and the next key clears the notice" {
  expect screen_after(book.nine_cards, "s").contains("No spectator can spoil")
  expect not screen_after(book.nine_cards, "s" + down).contains("No spectator can spoil")
}

test "Space plays, pauses and plays on" {
  var desk = Desk.new(book.nine_cards)
  _ = desk.press(" ")
  expect desk.wait(2).contains("after move 2")
  _ = desk.press(" ")
  expect desk.wait(2).contains("after move 2")
  _ = desk.press(" ")
  expect desk.wait(9).contains("Ta-da!")
}

test "Space at the finale plays from the start" {
  var desk = Desk.new(book.nine_cards)
  screen = desk.press("{end} ")
  expect screen.contains("at the start") and reply_on(screen).starts_with("Playing…")
  desk.session.advance(1999ms)
  expect desk.press("") == screen
  desk.session.advance(1ms)
  expect desk.press("").contains("after move 1")
}

test "random spectators differ, and none spoils a certain trick" {
  var desk = Desk.new(book.baby_hummer), examples = Set<List<Int>>()
  for _ in 0..20 {
    _ = desk.press("r")
    expect desk.wait(10).contains("Ta-da!")
    examples.add(desk.app.rehearsal.example)
  }

  expect examples.size > 1
}

test "a random spectator may make any choice, at each move" {
  var app = App.new(Trick { ..book.nine_cards, size: 3 }, club()), examples = Set<List<Int>>()
  for _ in 0..200 {
    app.play_random_spectator()
    examples.add(app.rehearsal.example)
  }

  expect examples.size == 3 * 2
}

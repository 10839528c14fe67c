// Fitting the finale to the example, as a member does it from the keys.
import system { FakeDisk, FakeLog }
import ./book
import ./desk { Desk, down, end, escape, home, kept, left, right }
import ./model
import ./onlooker { reply_on }
import ./samples { Sample, ten_piles }
import ./trick { Trick }

with Fs, Disk, FileInfo, FileControl = FakeDisk.new(), Log = FakeLog.new()

const always_works = "Fitted. The trick now works every time."
const others_spoil = "Fitted, but other choices spoil it."
const too_many = "Fitted, but there are too many other choices to check."
const no_number = "This finale has no number to fit."
const no_ending = "There's no ending to fit yet."

// The keys that change the packet's size, while the start is selected.
fn resize(from: Int, to: Int) -> Text {
  arrow = if to > from { right } else { left }
  "\r{arrow.repeat((to - from).abs())}\r"
}

test "f fits the Twenty-One Card Trick to 27 cards, and u undoes just that" {
  var desk = Desk.new(book.nine_cards)
  before = desk.press("b2{resize(21, 27)}")
  expect before.contains("CAN BE SPOILED") and before.contains("at the start")
  expect before.contains("Hold 27 cards") and before.contains("Their card is 11th from the top.")

  screen = desk.press(each("f", "F"))
  expect screen.contains("at the finale") and screen.contains("Finale  Their card is 14th from")
  expect screen.contains("CERTAIN  It works in all 27 ways") and reply_on(screen) == always_works
  expect desk.press("u") == before
}

test "f keeps the example's choices, and says if others spoil the trick" {
  var desk = Desk.new(book.nine_cards)
  screen = desk.press("b6{down}{left}f")
  expect screen.contains("Ta-da! Their card is 9th from the top.")
  expect screen.contains("CAN BE SPOILED") and reply_on(screen) == others_spoil
  expect desk.press(home + down).contains("They choose the 7th card.")

  expect desk.press("s").contains("Playing…")
  ending = desk.press(end)
  expect ending.contains("Spoiled! Their card is") and not ending.contains("! Their card is 9th")
}

test "a fitted count of face-up cards reaches the cue card, and not the notebook" {
  var desk = Desk.new(book.nine_cards)
  screen = desk.press("b4{resize(10, 12)}kf")
  expect screen.contains("Finale  Exactly 6 cards are face up.")
  expect screen.contains("CERTAIN  It works in all 1,331 ways")

  card = desk.press("p")
  expect card.contains("Exactly 6 cards are") and card.contains("CERTAIN. It works in all 1,331")
  _ = desk.press(escape)
  expect desk.press("q").contains("isn't saved") and not desk.session.has_quit()
  expect kept() == [Trick { ..book.hummers_ten, size: 12, finale: :face_up(5) }]
}

test "a finale that needs more cards than there are is fitted too" {
  var desk = Desk.new(book.nine_cards)
  expect desk.press("b2{resize(21, 9)}").contains("UNFINISHED  The finale needs 11 cards")
  screen = desk.press("f")
  expect screen.contains("Finale  Their card is 5th from the top.")
  expect screen.contains("CERTAIN  It works in all 9 ways")
}

test "a finale that fits already is shown, and adds nothing to undo" {
  var desk = Desk.new(book.nine_cards)
  screen = desk.press("f")
  expect screen.contains("at the finale") and screen.contains("Finale  Their card is 5th from")
  expect reply_on(screen) == always_works
  expect reply_on(desk.press("u")) == "There's nothing to undo."
  expect desk.press("b3").starts_with(" Baby Hummer")
}

test "the odd one out has no number to fit, even if the trick can't be played" {
  var desk = Desk.new(book.nine_cards)
  screen = desk.press("b3{resize(4, each(4, 3))}f")
  expect reply_on(screen) == no_number and screen.contains("at the start")
}

test "with no card chosen, only a count of face-up cards can be fitted" {
  var desk = Desk.new(book.nine_cards)
  expect reply_on(desk.press("b7{down}xf")) == no_ending
  expect desk.press("\r{left}\r").contains("Finale  Exactly 4 cards are face up.")
  screen = desk.press("f")
  expect screen.contains("Finale  Exactly 0 cards are face up.") and screen.contains("CERTAIN")
}

test "there's no ending to fit if a move can't be played" {
  var desk = Desk.new(book.nine_cards)
  screen = desk.press("b4{resize(10, 5)}f")
  expect reply_on(screen) == no_ending and screen.contains("at the start")
  expect screen.contains("UNFINISHED  Move 7 needs 6 cards")
}

test "f doesn't say that an unchecked trick works every time, though s has no spoiler" {
  var desk = Desk.new(ten_piles)
  screen = desk.press("f")
  expect screen.contains("Ta-da! Their card is 6th") and screen.contains("UNCHECKED")
  expect reply_on(screen) == too_many and desk.press("s").contains("no spoiler to show")
  expect desk.press(home + down + right + end).contains("Spoiled! Their card is 7th")
}

test "f stops the play, whether or not it can fit" {
  var desk = Desk.new(each(book.nearly, book.baby_hummer))
  expect desk.press("r").contains("Playing…")
  _ = desk.press("f")
  expect not desk.app.is_playing
}

test "f fits nothing from under a dialog" {
  var desk = Desk.new(book.blank)
  _ = desk.press(each("a", "\r", "n", "b", "o", "p", "?") + "f")
  expect desk.app.rehearsal.trick == book.blank and desk.app.rehearsal.step == 0
}

// Presses f at that step, with a random spectator's choices on the table.
fn expect_to_fit_as_the_model_does(trick: Trick, step: Size) {
  var desk = Desk.new(trick)
  _ = desk.press("r" + down.repeat(step))
  before = copy desk.app.rehearsal
  screen = desk.press("f")
  after = copy desk.app.rehearsal

  if trick.replay(before.example) is some(ending)
      and model.fitted(model.held(ending), trick.finale) is some(finale) {
    expect after.trick == Trick { ..trick, finale } and after.example == before.example
    expect screen.contains("Ta-da!")
    expect reply_on(screen)
      == if desk.press("s").contains("Playing…") {
        others_spoil
      } else if screen.contains("\n CERTAIN ") {
        always_works
      } else {
        too_many
      }
  } else {
    expect reply_on(screen) == if trick.finale is :odd_one_out { no_number } else { no_ending }
    expect after == before
  }

  expect desk.press("u").contains("nothing to undo") == (after.trick == trick)
  expect desk.app.rehearsal.trick == trick
}

test "f fits any trick as the model does, from any step" (sample: Sample, step: u8) {
  set_time_limit(120s)  // A few samples have hundreds of thousands of choices.
  for trick in sample.tricks() + sample.tricks_past_the_limit() {
    expect_to_fit_as_the_model_does(trick, step % (trick.moves.size + 2))
  }
}

test "f reaches the top and the bottom of a whole deck, and all of it face up" {
  deck = Trick { ..book.blank, size: 52, finale: :chosen_at(2) }
  (trick, promise) = each(
    (Trick { ..deck, moves: [:counted(:choose, :exactly(1))] }, "Their card is on top."),
    (Trick { ..deck, moves: [:counted(:choose, :exactly(52))] }, "Their card is 52nd from"),
    (Trick { ..deck, moves: [:turn_packet], finale: :face_up(0) }, "Exactly 52 cards are"),
  )

  var desk = Desk.new(trick)
  screen = desk.press("f")
  expect screen.contains("Finale  {promise}") and reply_on(screen) == always_works
}

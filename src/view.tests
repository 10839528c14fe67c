// A Session runs the view with no terminal.
import ./book
import ./cards
import ./deal { Deal }
import ./move { Move }
import ./trick { Trick }

const down = "\x1b[B"
const end = "\x1b[F"

fn screen_after(trick: Trick, keys: Str) -> Text {
  var rehearsal = Rehearsal.new(trick), session = ui.Session.new((80, 24))
  session.send_keys(keys)
  frame = session.render((edit provider) => with ui.View = edit provider { show(edit rehearsal) })
  frame.text()
}

test "a few cards are drawn large" {
  expect screen_after(book.nine_cards, "").contains("│A♠ │ │2♥ │ │3♣ │")
}

test "every card of a whole deck is on the screen, with the verdict" {
  screen = screen_after(Trick { ..book.twenty_one, size: 52 }, down)
  for card in 0..52 { expect screen.contains(cards.name(card)) }
  expect screen.contains("CAN BE SPOILED") and screen.contains("They choose any card")
}

test "a step shows the example's chosen card, among the places where it could be" {
  screen = screen_after(book.nine_cards, down.repeat(3))
  expect screen.contains("│                     ▲     ▲     ★    ")
  expect screen.contains("★ their card, the 5♠    ▲ it could be at 4 to 6")
}

test "the finale is shown, and the verdict" {
  screen = screen_after(book.baby_hummer, end)
  expect screen.contains("Ta-da! Their card, the 4♦, is the only one face")
  expect screen.contains("CERTAIN  It works in all 27 ways")
}

test "past too many choices, the example goes on but no places are marked" {
  moves: List<Move> = [:counted(:choose, :anything), :deal(Deal { piles: 10, gather: :any_order })]
  screen = screen_after(Trick { ..book.twenty_one, moves }, down.repeat(2))
  expect screen.contains("UNCHECKED") and screen.contains("too many choices to say where")
  expect screen.contains("★") and not screen.contains("▲")
}

test "a trick is only played as far as its flaw" {
  trick = Trick { ..book.twenty_one, size: 2 }
  expect screen_after(trick, down).contains("it could be anywhere")
  expect screen_after(trick, down.repeat(2)).contains("can't be played this far")
  expect screen_after(Trick { ..trick, size: 9 }, end).contains("The finale can't be shown yet.")
}

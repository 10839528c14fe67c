// What the table draws.
import system { FakeDisk, FakeLog }
import extra/tui
import ./book
import ./cards
import ./deal { Deal }
import ./desk { Desk, club, down, end, screen_after }
import ./move { Limits, Move }
import ./onlooker
import ./samples { ten_pile_deal }
import ./trick { Trick }
import ./trick_file

with Fs, Disk, FileInfo, FileControl = FakeDisk.new(), Log = FakeLog.new()

test "the title is one unbroken bar" {
  var app = App.new(book.blank, club()), session = ui.Session.new((80, 24))
  frame = session.render((edit provider) => with ui.View = edit provider { show(edit app) })
  expect frame.runs()[0].all(run => run.style.reverse)
}

test "a few cards are drawn large" {
  expect screen_after(book.nine_cards, "").contains("│A♠ │ │2♥ │ │3♣ │")
}

test "every card of a whole deck is on the screen, with the verdict" {
  screen = screen_after(Trick { ..book.twenty_one, size: 52 }, down)
  for card in 0..52 { expect screen.contains(cards.name(card)) }
  expect screen.contains("CAN BE SPOILED") and screen.contains("They choose any card")
}

test "a long list of places doesn't push a whole deck's last marks off the screen" {
  moves: List<Move> = [
    :counted(:choose, :between(Limits { least: 1, most: 35 })),
    :deal(Deal { piles: 2, gather: :first_on_top }),
    :deal(Deal { piles: 9, gather: :first_on_top }),
  ]
  screen = screen_after(Trick { ..book.blank, size: 52, moves }, down.repeat(3))
  expect screen.contains("│  ▲   ▲       ▲   ▲       ★       ▲   ▲       ▲   ▲       ▲   ▲  ")
}

test "a window that's too small for the packet says so" {
  var desk = Desk.new(Trick { ..book.blank, size: 52 })
  desk.session.resize((70, 24))
  expect desk.press(down).contains("Enlarge the window to see all 52 cards.")
}

test "a packet that's too wide is split evenly" {
  expect screen_after(book.twenty_one, "").contains("│ 12  13  14  15  16  17  18  19  20  21    ")
}

test "a step shows the example's chosen card, among the places where it could be" {
  screen = screen_after(book.nine_cards, down.repeat(3))
  expect screen.contains("│                     ▲     ▲     ★    ")
  expect screen.contains("★ their card, the 5♠    ▲ it could be at 4 to 6")
}

test "the finale is shown, and the verdict" {
  screen = screen_after(book.baby_hummer, end)
  expect screen.contains("Ta-da! Their card is the only one face")
  expect screen.contains("CERTAIN  It works in all 27 ways")
}

test "the footer offers the table's keys, in the last two rows of 80 by 24" {
  expect screen_after(book.blank, "").lines()[22..] == [
    "↑↓ step  ←→ other choice  Space play  r random  s spoiler  a add  Enter change",
    "f fit  x remove  u undo  k keep  o notebook  b book  p cue card  ? help  q quit",
  ]
}

test "the table's keys aren't offered under a dialog" {
  expect screen_after(book.blank, "").contains("u undo")
  expect not screen_after(book.blank, "a").contains("u undo")
}

test "the help explains every key, and fits in 80 by 24" {
  guide = [
    "↑ ↓    Step through the trick",
    "← →    Try another of the spectator's choices at this step",
    "Space  Play the example, or pause it",
    "r      Play a spectator who chooses at random",
    "s      Play a spectator who spoils the trick",
    "a      Add a move below this line",
    "Enter  Change this move, the packet's size or the finale",
    "f      Fit the finale's number to how the example ends",
    "x      Remove this move",
    "[ ]    Make this move earlier, or later",
    "u      Undo the last change",
    "n      Name the trick",
    "k      Keep the trick in the notebook",
    "o      Open a trick from the notebook, or remove one",
    "b      Open a trick from the book, or start a new one",
    "p      See the cue card, and print it",
    "q      Quit",
  ]

  rows = screen_after(book.blank, "?").lines()
  for index, line in guide { expect rows[1 + index].contains(line) }
  expect rows[22].contains("Esc back to the table")
}

test "Enter or a second ? closes the help, and does no more" {
  var desk = Desk.new(book.nine_cards)
  before = desk.press("")
  expect desk.press("?").contains("Step through the trick")
  expect desk.press(each("\r", "?")) == before and desk.app.dialog is :closed
}

test "no keys break the table, on a screen of any size" (choices: List<u8>, columns: u8, rows: u8) {
  var desk = Desk.new(book.baby_hummer)
  desk.session.resize((Int(columns), Int(rows)))
  _ = desk.press("")
  for choice in choices.first_items(40) {
    events = desk.session.active_events()
    desk.session.send_event(events[choice % events.size])
    _ = desk.wait(1)
    rehearsal = desk.app.rehearsal
    expect trick_file.is_allowed(rehearsal.trick)
    expect rehearsal.packet() is not none or rehearsal.report.verdict is :unplayable(_)
  }
}

test "only a certain trick is called unspoilable, and only its verdict is green" {
  (trick, word, color) = each(
    (book.nine_cards, " CERTAIN ", tui.Color.green),
    (book.nearly, " CAN BE SPOILED ", tui.Color.red),
    (Trick { ..book.hummers_ten, moves: [ten_pile_deal] }, " UNCHECKED ", tui.Color.yellow),
    (Trick { ..book.blank, moves: [] }, " UNFINISHED ", tui.Color.yellow),
  )

  var desk = Desk.new(trick)
  expect desk.frame().runs()[21][0].text == word and desk.frame().runs()[21][0].style.color == color
  expect desk.press("").contains("Press s to watch") == (trick == book.nearly)
  expect desk.press("s").contains("No spectator can spoil") == (trick == book.nine_cards)
}

test "a free deal or turn says \"one or more\" in the list, in its form and on the cue card" {
  (action, sentence, verdict) = each(
    (
      move.Action.count_off,
      "They deal off one or more cards, and drop the rest on top.",
      "CERTAIN  It works in all 8 ways",
    ),
    (move.Action.turn_top, "They turn over one or more top cards as one.", "CAN BE SPOILED"),
  )

  moves: List<Move> = [:counted(:choose, :exactly(1)), :counted(action, :anything)]
  var desk = Desk.new(Trick { ..book.blank, moves, finale: :chosen_at(8) })
  expect desk.press(down.repeat(2)).contains(verdict)
  expect onlooker.moves_on(desk.frame())[2] == "2 {sentence} 8 ways"

  (_, form) = desk.press("\r").cut_text("Change this line")
  expect (form else panic("no form is open")).contains(sentence)
  expect desk.card().contains(sentence)
}

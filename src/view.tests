// What the table draws.
import system { FakeDisk, FakeLog }
import extra/tui
import ./book
import ./cards
import ./checker
import ./cue_card
import ./deal { Deal }
import ./desk { Desk, club, down, end, left, right, screen_after, up }
import ./model { Held }
import ./move { Limits, Move }
import ./onlooker { reply_on }
import ./performer
import ./samples { Sample, ten_pile_deal, ten_piles }
import ./trick { Trick }
import ./trick_file
import ./words

with Fs, Disk, FileInfo, FileControl = FakeDisk.new(), Log = FakeLog.new()

const example_fails = "Too many choices to follow, but this example fails."
const may_work = "There are too many choices to follow. It may or may not work."

test "the title is one unbroken bar" {
  var app = App.new(book.blank, club()), session = ui.Session.new((80, 24))
  frame = session.render((edit provider) => with ui.View = edit provider { show(edit app) })
  expect frame.runs()[0].all(run => run.style.reverse)
}

test "a few cards are drawn large" {
  expect screen_after(book.nine_cards, "").contains("│A♠ │ │2♥ │ │3♣ │")
}

test "every card of a whole deck is on the screen, with the verdict" {
  screen = screen_after(Trick { ..book.twenty_one, size: 52 }, down)
  for card in 0..52 { expect screen.contains(cards.name(card)) }
  expect screen.contains("CAN BE SPOILED") and screen.contains("They choose any card")
}

test "a long list of places doesn't push a whole deck's last marks off the screen" {
  moves: List<Move> = [
    :counted(:choose, :between(Limits { least: 1, most: 35 })),
    :deal(Deal { piles: 2, gather: :first_on_top }),
    :deal(Deal { piles: 9, gather: :first_on_top }),
  ]
  screen = screen_after(Trick { ..book.blank, size: 52, moves }, down.repeat(3))
  expect screen.contains("│  ▲   ▲       ▲   ▲       ★       ▲   ▲       ▲   ▲       ▲   ▲  ")
}

test "a window that's too small for the packet says so" {
  var desk = Desk.new(Trick { ..book.blank, size: 52 })
  desk.session.resize((70, 24))
  expect desk.press(down).contains("Enlarge the window to see all 52 cards.")
}

test "a packet that's too wide is split evenly" {
  expect screen_after(book.twenty_one, "").contains("│ 12  13  14  15  16  17  18  19  20  21    ")
}

test "a step shows the example's chosen card, among the places where it could be" {
  screen = screen_after(book.nine_cards, down.repeat(3))
  expect screen.contains("│                     ▲     ▲     ★    ")
  expect screen.contains("★ their card, the 5♠    ▲ it could be at 4 to 6")
}

test "the finale is shown, and the verdict" {
  screen = screen_after(book.baby_hummer, end)
  expect screen.contains("Ta-da! Their card is the only one face")
  expect screen.contains("CERTAIN  It works in all 27 ways")
}

test "past too many choices, the example goes on but no places are marked" {
  moves: List<Move> = [:counted(:choose, :anything), ten_pile_deal]
  screen = screen_after(Trick { ..book.twenty_one, moves }, down.repeat(2))
  expect screen.contains("UNCHECKED") and screen.contains("too many choices to say where")
  expect screen.contains("★") and not screen.contains("▲")
}

test "a trick is only played as far as its flaw" {
  trick = Trick { ..book.twenty_one, size: 2 }
  expect screen_after(trick, down).contains("it could be anywhere")
  expect screen_after(trick, down.repeat(2)).contains("can't be played this far")
  expect screen_after(Trick { ..trick, size: 9 }, end).contains("The finale can't be shown yet.")
}

test "the arrows go round the spectator's choices" {
  expect screen_after(book.nine_cards, down.repeat(2) + right).contains("They cut 5 cards")
  expect screen_after(book.nine_cards, down.repeat(2) + left.repeat(4)).contains("They cut 8 cards")
  expect screen_after(book.nine_cards, down.repeat(3) + right).contains("has no choice")
}

test "s plays out a spoiler, which ends in a finale that fails" {
  var desk = Desk.new(book.nearly)
  expect desk.press(down.repeat(2) + left.repeat(3) + end).contains("Ta-da!")
  expect desk.press(each("s", "S")).contains("at the start")
  expect desk.wait(1).contains("They choose the 1st card.")
  expect desk.wait(4).contains("Spoiled! Their card is 9th from the top.")
  expect not desk.app.is_playing
}

test "a certain trick has no spoiler, and the next key clears the notice" {
  expect screen_after(book.nine_cards, "s").contains("No spectator can spoil")
  expect not screen_after(book.nine_cards, "s" + down).contains("No spectator can spoil")
}

test "Space plays, pauses and plays on" {
  var desk = Desk.new(book.nine_cards)
  _ = desk.press(" ")
  expect desk.wait(2).contains("after move 2")
  _ = desk.press(" ")
  expect desk.wait(2).contains("after move 2")
  _ = desk.press(" ")
  expect desk.wait(9).contains("Ta-da!")
}

test "Space at the finale plays from the start" {
  var desk = Desk.new(book.nine_cards)
  screen = desk.press("{end} ")
  expect screen.contains("at the start") and reply_on(screen).starts_with("Playing…")
  desk.session.advance(1999ms)
  expect desk.press("") == screen
  desk.session.advance(1ms)
  expect desk.press("").contains("after move 1")
}

test "random spectators differ, and none spoils a certain trick" {
  var desk = Desk.new(book.baby_hummer), examples = Set<List<Int>>()
  for _ in 0..20 {
    _ = desk.press("r")
    expect desk.wait(10).contains("Ta-da!")
    examples.add(desk.app.rehearsal.example)
  }

  expect examples.size > 1
}

test "the footer offers the table's keys, in the last two rows of 80 by 24" {
  expect screen_after(book.blank, "").lines()[22..] == [
    "↑↓ step  ←→ other choice  Space play  r random  s spoiler  a add  Enter change",
    "f fit  x remove  u undo  k keep  o notebook  b book  p cue card  ? help  q quit",
  ]
}

test "the table's keys aren't offered under a dialog" {
  expect screen_after(book.blank, "").contains("u undo")
  expect not screen_after(book.blank, "a").contains("u undo")
}

test "the help explains every key, and fits in 80 by 24" {
  guide = [
    "↑ ↓    Step through the trick",
    "← →    Try another of the spectator's choices at this step",
    "Space  Play the example, or pause it",
    "r      Play a spectator who chooses at random",
    "s      Play a spectator who spoils the trick",
    "a      Add a move below this line",
    "Enter  Change this move, the packet's size or the finale",
    "f      Fit the finale's number to how the example ends",
    "x      Remove this move",
    "[ ]    Make this move earlier, or later",
    "u      Undo the last change",
    "n      Name the trick",
    "k      Keep the trick in the notebook",
    "o      Open a trick from the notebook, or remove one",
    "b      Open a trick from the book, or start a new one",
    "p      See the cue card, and print it",
    "q      Quit",
  ]

  rows = screen_after(book.blank, "?").lines()
  for index, line in guide { expect rows[1 + index].contains(line) }
  expect rows[22].contains("Esc back to the table")
}

test "Enter or a second ? closes the help, and does no more" {
  var desk = Desk.new(book.nine_cards)
  before = desk.press("")
  expect desk.press("?").contains("Step through the trick")
  expect desk.press(each("\r", "?")) == before and desk.app.dialog is :closed
}

test "no keys break the table, on a screen of any size" (choices: List<u8>, columns: u8, rows: u8) {
  var desk = Desk.new(book.baby_hummer)
  desk.session.resize((Int(columns), Int(rows)))
  _ = desk.press("")
  for choice in choices.first_items(40) {
    events = desk.session.active_events()
    desk.session.send_event(events[choice % events.size])
    _ = desk.wait(1)
    rehearsal = desk.app.rehearsal
    expect trick_file.is_allowed(rehearsal.trick)
    expect rehearsal.packet() is not none or rehearsal.report.verdict is :unplayable(_)
  }
}

// Expects the marks and the legend to give these places, which are none past the limit on choices.
fn expect_places(frame: tui.Frame, possible: List<Bool>?) {
  seen = onlooker.cards_on(frame)
  others: Text = if possible is some(marks) {
    expect seen.map(one => one.is_marked or one.card.is_chosen) == marks
    listed = words.places(marks)
    count = seen.count(one => one.is_marked or one.card.is_chosen)
    "▲ it could be "
      + if listed.size <= 100 { listed } else { "in any of the {count} marked places" }
  } else {
    expect not seen.any(one => one.is_marked)
    "? too many choices to say where else it could be"
  }

  expect onlooker.legend_on(frame) == match seen.first_where(one => one.card.is_chosen) {
    some(theirs) => "★ their card, the {cards.name(theirs.card.name)} {others}"
    none => "No card has been chosen."
  }
}

// Goes from the start to the finale, or to a flaw, by `next_step`. A member does what each step
// tells of with their own cards, which have to match the screen's. Returns whether it worked.
fn follow_by_hand(edit desk: Desk, next_step: fn(edit Desk)) -> Bool? {
  trick = desk.app.rehearsal.trick
  places = desk.app.rehearsal.report.places
  flaw = trick.first_flaw()
  var hand = List.filled_by(trick.size, name => Held { name })
  for moves in 0..=(flaw?.moves_before else trick.moves.size) {
    frame = desk.frame()
    if moves > 0 {
      hand = performer.carried_out(hand, onlooker.narration_on(frame))
    }

    expect frame.text().contains(if moves == 0 { "at the start," } else { "after move {moves}," })
    expect onlooker.cards_on(frame).map(one => one.card) == hand
    expect_places(frame, places.get(moves))
    next_step(edit desk)
  }

  frame = desk.frame()
  narration = onlooker.narration_on(frame)
  if flaw is not none {
    expect narration.contains("can't be")
    return none
  }

  works = model.is_success(hand, trick.finale)
  (cheer, outcome) = narration.cut_text("! ")
  expect cheer == if works { "Ta-da" } else { "Spoiled" }
  expect performer.is_true_of(hand, outcome else panic("it has no outcome"))
  expect onlooker.cards_on(frame).map(one => one.card) == hand
  expect_places(frame, places.get(trick.moves.size))
  works
}

fn expect_screen_to_be_true(trick: Trick, other_choices: Size) {
  var desk = Desk.new(trick)
  verdict = desk.app.rehearsal.report.verdict
  works = follow_by_hand(edit desk, (edit stepping) => {
    _ = stepping.press(down + right.repeat(other_choices))
  })

  if verdict is :certain { expect works == true }
  if verdict is :unchecked {
    said = if works == true { may_work } else { example_fails }
    for _ in 0..=desk.app.rehearsal.finale_step() {
      expect desk.press("").contains("\n UNCHECKED  {said}\n")
      _ = desk.press(up)
    }
  }

  has_spoiler = verdict is :spoiled(_) or works == false
  expect desk.press(end + "s").contains("Playing…") == has_spoiler
  if has_spoiler {
    expect follow_by_hand(edit desk, (edit playing) => { _ = playing.wait(1) }) == false
  }
}

test "an example and a spoiler go on the screen as they do by hand" (
  sample: Sample,
  other_choices: samples.Number,
) {
  set_time_limit(120s)  // A few samples have hundreds of thousands of choices.
  for trick in sample.tricks() { expect_screen_to_be_true(trick, other_choices - 1) }
}

test "that holds past the limit, where the screen says whether the example fails" (
  sample: Sample,
  other_choices: samples.Number,
) {
  for trick in sample.tricks_past_the_limit() { expect_screen_to_be_true(trick, other_choices - 1) }
}

test "that holds for a trick that passes the limit partway" {
  set_time_limit(120s)
  sample = Sample { size: 50, is_chosen: true, picks: [19, 19, 127], number: 1 }
  trick = sample.tricks()[0]
  expect checker.check(trick).verdict is :unchecked
  expect_screen_to_be_true(trick, 0)
}

test "that holds for the book's tricks, and for their moves on a whole deck" {
  trick = each(book.tricks)
  expect_screen_to_be_true(Trick { ..trick, size: each(trick.size, 52) }, 1)
}

type Columns = Int where 44 <= it <= 140
type Rows = Int where 14 <= it <= 40
type Deals = List<deal.PileCount> where it.size <= 3

// They choose among the top cards, and the deals then scatter the places where that card could be.
fn scattering(size: cards.PacketSize, most: move.Count, deals: [deal.PileCount]) -> Trick {
  var moves: List<Move> = [:counted(:choose, :between(Limits { least: 1, most: min(most, size) }))]
  for piles in deals {
    moves.push(:deal(Deal { piles: min(piles, size), gather: :first_on_top }))
  }

  Trick { ..book.blank, size, moves }
}

// Each card on the screen is whole and has its mark, and the screen says so if any are left out.
fn expect_nothing_to_be_hidden(trick: Trick, columns: Columns, rows: Rows) {
  var desk = Desk.new(trick)
  desk.session.resize((columns, rows))
  screen = desk.press(end)
  hand = model.held(desk.app.rehearsal.packet() else panic("it can be played"))
  marks = desk.app.rehearsal.possible_places() else panic("it has few choices")
  seen = onlooker.cards_on(desk.frame())
  expect seen.map(one => one.card) == hand[..seen.size]
  expect seen.map(one => one.is_marked or one.card.is_chosen) == marks[..seen.size]
  expect screen.contains("Enlarge the window") == (seen.size < trick.size)
  if columns >= 80 and rows >= 24 {
    expect seen.size == trick.size and screen.contains(words.promise(trick.finale))
    expect_places(desk.frame(), marks)
  }
}

test "a window shows every card and mark, or says that it's too small" (
  size: cards.PacketSize,
  most: move.Count,
  deals: Deals,
  columns: Columns,
  rows: Rows,
) {
  expect_nothing_to_be_hidden(scattering(size, most, deals), columns, rows)
}

test "80 by 24 is never too small, however a whole deck's places are scattered" {
  for most in 5..=50 by 5 {
    for first in 2..=10 {
      for second in 2..=10 {
        expect_nothing_to_be_hidden(scattering(52, most, [first, second]), 80, 24)
      }
    }
  }
}

test "only a certain trick is called unspoilable, and only its verdict is green" {
  (trick, word, color) = each(
    (book.nine_cards, " CERTAIN ", tui.Color.green),
    (book.nearly, " CAN BE SPOILED ", tui.Color.red),
    (Trick { ..book.hummers_ten, moves: [ten_pile_deal] }, " UNCHECKED ", tui.Color.yellow),
    (Trick { ..book.blank, moves: [] }, " UNFINISHED ", tui.Color.yellow),
  )

  var desk = Desk.new(trick)
  expect desk.frame().runs()[21][0].text == word and desk.frame().runs()[21][0].style.color == color
  expect desk.press("").contains("Press s to watch") == (trick == book.nearly)
  expect desk.press("s").contains("No spectator can spoil") == (trick == book.nine_cards)
}

test "a free deal or turn says \"one or more\" in the list, in its form and on the cue card" {
  (action, sentence, verdict) = each(
    (
      move.Action.count_off,
      "They deal off one or more cards, and drop the rest on top.",
      "CERTAIN  It works in all 8 ways",
    ),
    (move.Action.turn_top, "They turn over one or more top cards as one.", "CAN BE SPOILED"),
  )

  moves: List<Move> = [:counted(:choose, :exactly(1)), :counted(action, :anything)]
  var desk = Desk.new(Trick { ..book.blank, moves, finale: :chosen_at(8) })
  expect desk.press(down.repeat(2)).contains(verdict)
  expect onlooker.moves_on(desk.frame())[2] == "2 {sentence} 8 ways"

  (_, form) = desk.press("\r").cut_text("Change this line")
  expect (form else panic("no form is open")).contains(sentence)
  expect desk.card().contains(sentence)
}

test "a random spectator may make any choice, at each move" {
  var app = App.new(Trick { ..book.nine_cards, size: 3 }, club()), examples = Set<List<Int>>()
  for _ in 0..200 {
    app.play_random_spectator()
    examples.add(app.rehearsal.example)
  }

  expect examples.size == 3 * 2
}

test "an unchecked trick says that its example fails, and plays and prints it" {
  var desk = Desk.new(ten_piles)
  expect desk.press("").contains("\n UNCHECKED  {example_fails}\n")
  expect desk.press(down + "s").contains("at the start")
  expect desk.wait(3).contains("Spoiled! Their card is 6th from the top.")
  expect cue_card.lines(desk.app.rehearsal).join("\n").ends_with("""
    UNCHECKED. Too many choices to follow, but this example fails.
    For example:
         1  They choose the 5th card.
         2  The piles are stacked 10, 1, 2, 3, 4, 5, 6, 7, 9, 8
            from the top.
    Finale  Their card is 6th from the top.
    ==============================================================
    """)
}

test "what's said of an unchecked trick keeps up with its example" {
  var desk = Desk.new(ten_piles)
  expect desk.press(end + "\r" + down + right.repeat(5) + "\r").contains(may_work)
  expect desk.press("s").contains("no spoiler to show")
  (screen, card) = (desk.press(up.repeat(2)), desk.card())
  expect card.contains(may_work) and not card.contains("For example")

  expect desk.press(right).contains(example_fails)
  expect desk.card().contains("{example_fails} For example: 1 They choose the 6th card.")
  expect desk.card().contains("Finale Their card is 7th from the top. ===")
  expect desk.press(left) == screen and desk.card() == card
}

test "an unchecked trick that no example spoils always may or may not work" {
  var desk = Desk.new(Trick { ..ten_piles, finale: :face_up(0) })
  for _ in 0..20 {
    expect desk.press("r").contains("UNCHECKED  {may_work}") and desk.card().contains(may_work)
  }
}

test "naming a trick keeps the example that spoils it, and the step" {
  var desk = Desk.new(Trick { ..ten_piles, finale: :chosen_at(6) })
  expect desk.press(down + right + end).contains("Spoiled! Their card is 7th from the top.")
  card = desk.card()

  screen = desk.press("nTen Piles\r")
  expect screen.starts_with(" Ten Piles") and screen.contains("at the finale")
  expect screen.contains("Spoiled! Their card is 7th from the top.")
  expect desk.card() == card.replace("My New Trick", "Ten Piles")
}

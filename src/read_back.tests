// Reads the example back off the screen, and compares it with a member's own cards.
import system { FakeDisk, FakeLog }
import extra/tui
import ./book
import ./cards
import ./checker
import ./deal { Deal }
import ./desk { Desk, down, end, right, up }
import ./model { Held }
import ./move { Limits, Move }
import ./onlooker
import ./performer { example_fails, may_work }
import ./samples { Sample }
import ./trick { Trick }
import ./words

with Fs, Disk, FileInfo, FileControl = FakeDisk.new(), Log = FakeLog.new()

// Expects the marks and the legend to give these places, which are none past the limit on choices.
fn expect_places(frame: tui.Frame, possible: List<Bool>?) {
  seen = onlooker.cards_on(frame)
  others: Text = if possible is some(marks) {
    expect seen.map(one => one.is_marked or one.card.is_chosen) == marks
    listed = words.places(marks)
    count = seen.count(one => one.is_marked or one.card.is_chosen)
    "▲ it could be "
      + if listed.size <= 100 { listed } else { "in any of the {count} marked places" }
  } else {
    expect not seen.any(one => one.is_marked)
    "? too many choices to say where else it could be"
  }

  expect onlooker.legend_on(frame) == match seen.first_where(one => one.card.is_chosen) {
    some(theirs) => "★ their card, the {cards.name(theirs.card.name)} {others}"
    none => "No card has been chosen."
  }
}

// Goes from the start to the finale, or to a flaw, by `next_step`. A member does what each step
// tells of with their own cards, which have to match the screen's. Returns whether it worked.
fn follow_by_hand(edit desk: Desk, next_step: fn(edit Desk)) -> Bool? {
  trick = desk.app.rehearsal.trick
  places = desk.app.rehearsal.report.places
  flaw = trick.first_flaw()
  var hand = List.filled_by(trick.size, name => Held { name })
  for moves in 0..=(flaw?.moves_before else trick.moves.size) {
    frame = desk.frame()
    if moves > 0 {
      hand = performer.carried_out(hand, onlooker.narration_on(frame))
    }

    expect frame.text().contains(if moves == 0 { "at the start," } else { "after move {moves}," })
    expect onlooker.cards_on(frame).map(one => one.card) == hand
    expect_places(frame, places.get(moves))
    next_step(edit desk)
  }

  frame = desk.frame()
  narration = onlooker.narration_on(frame)
  if flaw is not none {
    expect narration.contains("can't be")
    return none
  }

  works = model.is_success(hand, trick.finale)
  (cheer, outcome) = narration.cut_text("! ")
  expect cheer == if works { "Ta-da" } else { "Spoiled" }
  expect performer.is_true_of(hand, outcome else panic("it has no outcome"))
  expect onlooker.cards_on(frame).map(one => one.card) == hand
  expect_places(frame, places.get(trick.moves.size))
  works
}

fn expect_screen_to_be_true(trick: Trick, other_choices: Size) {
  var desk = Desk.new(trick)
  verdict = desk.app.rehearsal.report.verdict
  works = follow_by_hand(edit desk, (edit stepping) => {
    _ = stepping.press(down + right.repeat(other_choices))
  })

  if verdict is :certain { expect works == true }
  if verdict is :unchecked {
    said = if works == true { may_work } else { example_fails }
    for _ in 0..=desk.app.rehearsal.finale_step() {
      expect desk.press("").contains("\n UNCHECKED  {said}\n")
      _ = desk.press(up)
    }
  }

  has_spoiler = verdict is :spoiled(_) or works == false
  expect desk.press(end + "s").contains("Playing…") == has_spoiler
  if has_spoiler {
    expect follow_by_hand(edit desk, (edit playing) => { _ = playing.wait(1) }) == false
  }
}

test "an example and a spoiler go on the screen as they do by hand" (
  sample: Sample,
  other_choices: samples.Number,
) {
  set_time_limit(120s)  // A few samples have hundreds of thousands of choices.
  for trick in sample.tricks() { expect_screen_to_be_true(trick, other_choices - 1) }
}

test "an unchecked trick's example goes as it does by hand, and the screen says if it fails" (
  sample: Sample,
  other_choices: samples.Number,
) {
  for trick in sample.tricks_past_the_limit() { expect_screen_to_be_true(trick, other_choices - 1) }
}

test "a trick that passes the limit partway goes on the screen as it does by hand" {
  set_time_limit(120s)
  free_turn: Move = :counted(:turn_top, :anything)
  free_stacking: Move = :deal(Deal { piles: 3, gather: :any_order })
  moves: List<Move> = [:counted(:choose, :anything), free_turn, free_turn, free_stacking]
  trick = Trick { name: "Sample", size: 50, moves, finale: :chosen_at(1) }
  expect checker.check(trick).verdict is :unchecked
  expect_screen_to_be_true(trick, 0)
}

test "the book's tricks go on the screen as they do by hand, with a whole deck too" {
  trick = each(book.tricks)
  expect_screen_to_be_true(Trick { ..trick, size: each(trick.size, 52) }, 1)
}

type Columns = Int where 44 <= it <= 140
type Rows = Int where 14 <= it <= 40
type Deals = List<deal.PileCount> where it.size <= 3

// They choose among the top cards, and the deals then scatter the places where that card could be.
fn scattering(size: cards.PacketSize, most: move.Count, deals: [deal.PileCount]) -> Trick {
  var moves: List<Move> = [:counted(:choose, :between(Limits { least: 1, most: min(most, size) }))]
  for piles in deals {
    moves.push(:deal(Deal { piles: min(piles, size), gather: :first_on_top }))
  }

  Trick { ..book.blank, size, moves }
}

// Each card on the screen is whole and has its mark, and the screen says so if any are left out.
fn expect_nothing_to_be_hidden(trick: Trick, columns: Columns, rows: Rows) {
  var desk = Desk.new(trick)
  desk.session.resize((columns, rows))
  screen = desk.press(end)
  hand = model.held(desk.app.rehearsal.packet() else panic("it can be played"))
  marks = desk.app.rehearsal.possible_places() else panic("it has few choices")
  seen = onlooker.cards_on(desk.frame())
  expect seen.map(one => one.card) == hand[..seen.size]
  expect seen.map(one => one.is_marked or one.card.is_chosen) == marks[..seen.size]
  expect screen.contains("Enlarge the window") == (seen.size < trick.size)
  if columns >= 80 and rows >= 24 {
    expect seen.size == trick.size and screen.contains(words.promise(trick.finale))
    expect_places(desk.frame(), marks)
  }
}

test "a window shows every card and mark, or says that it's too small" (
  size: cards.PacketSize,
  most: move.Count,
  deals: Deals,
  columns: Columns,
  rows: Rows,
) {
  expect_nothing_to_be_hidden(scattering(size, most, deals), columns, rows)
}

test "80 by 24 is never too small, however a whole deck's places are scattered" {
  for most in 5..=50 by 5 {
    for first in 2..=10 {
      for second in 2..=10 {
        expect_nothing_to_be_hidden(scattering(52, most, [first, second]), 80, 24)
      }
    }
  }
}

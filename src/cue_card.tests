import ./book
import ./deal { Deal }
import ./model { Held }
import ./performer
import ./samples { Sample, ten_pile_deal }
import ./move
import ./checker

fn card_of(trick: Trick) -> Text { lines(Rehearsal.new(trick)).join("\n") }

test "a card has the moves, the finale and the verdict" {
  expect card_of(book.spelling) == """
    ==============================================================
    The Nine Card Speller
    ==============================================================
     Start  Hold 9 cards face down.
         1  They peek at the 3rd card, and remember it.
         2  They deal off 3 to 5 cards, and drop the rest on top.
         3  Deal off 2 cards, and drop the rest on top.
         4  They deal off 5 to 8 cards, and drop the rest on top.
    Finale  Their card is 5th from the top.
    --------------------------------------------------------------
    CERTAIN. It works in all 12 ways that they can choose.
    ==============================================================
    """
}

test "a trick that can be spoiled says how" {
  expect card_of(book.nearly).ends_with("""
    CAN BE SPOILED. Some choices make the finale fail.
    For example:
         1  They choose the 1st card.
         2  They cut 1 card to the bottom.
    Finale  Their card is 9th from the top.
    ==============================================================
    """)
}

test "an unchecked trick says so, and long lines wrap" {
  trick = Trick { ..book.hummers_ten, name: "Very ".repeat(20), moves: [ten_pile_deal] }

  card = card_of(trick)
  expect card.contains("UNCHECKED") and not card.contains("CERTAIN")
  expect card.lines().all(line => line.size <= width) and card.count("Very") == 20
}

test "a name with no spaces stays within the card, and keeps every letter" {
  name = each(
    "Pick-a-Card-Any-Card-and-I-Will-Find-It-in-the-Middle-of-the-Packet",
    "https://example.org/magic_club/tricks/three_piles_twice_with_a_free_cut",
    "W".repeat(130),
    "三つの山".repeat(10),
  )

  card = lines(Rehearsal.new(Trick { ..book.blank, name }))
  expect card.all(line => unicode.display_width(line) <= width)
  expect card.join("").contains(name)
}

test "a spoiler gives the spectator's order of the piles" {
  shuffle: move.Move = :deal(Deal { piles: 3, gather: :any_order })
  moves: List<move.Move> = [:counted(:choose, :exactly(7)), shuffle]
  expect card_of(Trick { ..book.blank, moves }).contains("""
    For example:
         2  The piles are stacked 2, 1, 3 from the top.
    Finale  Their card is 4th from the top.
    """)
}

// With the other two piles the other way round, their card would be 4th.
test "a card says how to stack the other piles, since a certain trick can depend on it" {
  moves: List<move.Move> = [:counted(:choose, :exactly(2)), book.nine_cards.moves[2]]
  expect card_of(Trick { ..book.nine_cards, size: 7, moves }).contains("""
         2  Deal 3 piles. Put their card's pile in the middle.
    Finale  Their card is 5th from the top.
      Note  When you place their card's pile, keep the other piles
            in order, first on top.
    --------------------------------------------------------------
    CERTAIN.
    """)
}

// The labeled lines of part of a card, in order. One that was wrapped is joined up again.
fn entries(part: Str) -> Map<Text, Text> {
  var found = Map<Text, Text>(), label = ""
  for line in part.lines() {
    if not line[..6].is_blank() {
      label = line[..6].trim()
      expect not found.has(label)
    }

    edit text = found.get_or_insert(label, "")
    text = "{text} {line[8..]}".trim()
  }

  found
}

// Has a member read the card, and play any spoiler on it by hand. Before it's printed, each of the
// example's choices is moved along by `offset`.
fn expect_card_to_be_true(trick: Trick, offset: Int = 0) {
  var rehearsal = Rehearsal.new(trick)
  for index in 0..trick.moves.size { rehearsal.shift_choice(index, offset) }
  card = lines(rehearsal).join("\n")
  [_, title, body, _] = card.split_text("=".repeat(width)) else panic("it has three rules")
  [top, bottom] = body.split_text("-".repeat(width) + "\n") else panic("it has two parts")
  steps = entries(top.trim_chars("\n"))
  numbers = List.filled_by(trick.moves.size, index => "{index + 1}")
  expect title.trim() == trick.name
  expect steps.keys().filter(label => label != "Note") == ["Start"] + numbers + ["Finale"]
  expect steps["Start"] == "Hold {trick.size} cards face down."
  expect numbers.map(number => performer.move_meant_by(steps[number])) == trick.moves
  expect performer.finale_meant_by(steps["Finale"]) == trick.finale
  expect steps.has("Note") == trick.moves.any(move => {
    move is :deal(Deal { piles: 3..=10, gather: :chosen_pile_at(_) })
  })

  verdict = checker.check(trick).verdict
  (_, example) = bottom.cut_text("For example:\n")
  expect bottom.starts_with(performer.word_for(verdict) + ". ")

  on_table = trick.replay(rehearsal.example).map(packet => model.held(packet))
  is_seen_to_fail =
    verdict is :unchecked and on_table is some(cards) and not model.is_success(cards, trick.finale)
  expect (example is not none) == (verdict is :spoiled(_) or is_seen_to_fail)
  expect bottom.contains("this example fails") == is_seen_to_fail
  expect bottom.contains("It may or may") == (verdict is :unchecked and not is_seen_to_fail)

  // A move that the example leaves out has to be one with nothing to choose.
  story = entries(example else return)
  var hand = List.filled_by(trick.size, name => Held { name })
  for number in numbers {
    hand = performer.carried_out(hand, story.get(number) else steps[number])
  }

  expect not model.is_success(hand, trick.finale)
  expect performer.is_true_of(hand, story["Finale"])
  if is_seen_to_fail { expect on_table == hand }
}

test "a card gives its trick and verdict, and its spoiler fails when played by hand" (
  sample: Sample,
) {
  set_time_limit(120s)  // A few samples have hundreds of thousands of choices.
  for trick in sample.tricks() { expect_card_to_be_true(trick) }
}

test "an unchecked trick's card is true, whatever the example is" (sample: Sample, offset: u32) {
  for trick in sample.tricks_past_the_limit() { expect_card_to_be_true(trick, offset) }
}

test "a card is true of each small move, between a choice and a deal" {
  for index in 0..model.small_moves.size {
    for trick in Sample { size: 7, is_chosen: true, picks: [u16(index)], number: 2 }.tricks() {
      expect_card_to_be_true(Trick { ..trick, moves: trick.moves + book.nine_cards.moves[1..3] })
    }
  }
}

test "a card is true of each trick in the book, and of one whose lines wrap" {
  for trick in book.tricks { expect_card_to_be_true(trick) }

  long: move.Move = :counted(:count_off, :between(move.Limits { least: 10, most: 20 }))
  trick = Trick { ..book.twenty_one, moves: book.twenty_one.moves + List.filled(9, long) }
  expect card_of(trick).contains("\n        top.\n")
  expect_card_to_be_true(trick)
}

import ./book
import ./deal { Deal }

fn card_of(trick: Trick) -> Text { lines(Rehearsal.new(trick)).join("\n") }

test "a card has the moves, the finale and the verdict" {
  expect card_of(book.spelling) == """
    ==============================================================
    The Nine Card Speller
    ==============================================================
     Start  Hold 9 cards face down.
         1  They peek at the 3rd card, and remember it.
         2  They deal off 3 to 5 cards, and drop the rest on top.
         3  Deal off 2 cards, and drop the rest on top.
         4  They deal off 5 to 8 cards, and drop the rest on top.
    Finale  Their card is 5th from the top.
    --------------------------------------------------------------
    CERTAIN. It works in all 12 ways that they can choose.
    ==============================================================
    """
}

test "a trick that can be spoiled says how" {
  expect card_of(book.nearly).ends_with("""
    CAN BE SPOILED. Some choices make the finale fail.
    For example:
         1  They choose the 1st card.
         2  They cut 1 card to the bottom.
    Finale  Their card is 9th from the top.
    ==============================================================
    """)
}

test "an unchecked trick says so, and long lines wrap" {
  trick = Trick {
    ..book.hummers_ten,
    name: "Very ".repeat(20),
    moves: [:deal(Deal { piles: 10, gather: :any_order })],
  }

  card = card_of(trick)
  expect card.contains("UNCHECKED") and not card.contains("CERTAIN")
  expect card.lines().all(line => line.size <= width) and card.count("Very") == 20
}

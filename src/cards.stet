// Playing cards. A packet of n cards holds the cards 0 to n - 1.

pub const deck_size = 52

pub type Card = Int where 0 <= it < deck_size
pub type PacketSize = Int where 2 <= it <= deck_size

const ranks = ["A", "2", "3", "4", "5", "6", "7", "8", "9", "10", "J", "Q", "K"]
const suits = ["♠", "♥", "♣", "♦"]

// Both the rank and the suit advance with each card, so that neighbors are easy to tell apart. No
// name repeats, because 13 and 4 have no common factor.
pub fn name(card: Card) -> Text { "{ranks[card % 13]}{suits[card % 4]}" }

pub fn is_red(card: Card) -> Bool { card % 2 == 1 }

expect name(0) == "A♠" and name(9) == "10♥" and name(51) == "K♦"

test "every card has a name of its own, and the color of its suit" {
  names = List.filled_by(deck_size, card => name(card))
  expect Set.of(names).size == deck_size
  for card, text in names {
    expect is_red(card) == (text.ends_with("♥") or text.ends_with("♦"))
  }
}

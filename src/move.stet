// The moves of a trick, what a spectator may choose in each, and what it does to each place.
//
// A *choice* is the number that a move is made with, such as how many cards are cut. A move that
// leaves nothing to the spectator has just one.
import ./cards { PacketSize, deck_size }
import ./deal { Deal }

pub type Count = Int where 1 <= it <= deck_size

pub type Move = counted(Action, Amount) | deal(Deal) | down_under | turn_packet | turn_every_second

// Something that's done with a number, n.
pub type Action =
  | choose     // The spectator remembers the nth card, and forgets any earlier one.
  | cut        // The top n cards go to the bottom.
  | turn_top   // The top n cards are turned over together, which reverses their order.
  | turn_one   // The nth card is turned over where it lies.
  | count_off  // n cards are dealt into a pile, and the rest are dropped on top.
  | bury       // The top card is pushed in, to become the nth.

// The magician sets an exact amount. The others are up to the spectator.
pub type Amount = exactly(Count) | between(Limits) | anything

pub data Limits { least: Count, most: Count } where least <= most

// What a spectator may choose. The claims use this, and not the range that the code works out.
pub spec fn offers(move: Move, size: Int, choice: Int) -> Bool {
  match move {
    :counted(_, :exactly(count)) => choice == count
    :counted(_, :between(limits)) => limits.least <= choice <= limits.most
    :counted(action, :anything) =>
      choice >= 1 and (choice < size or (choice == size and action != :cut))
    :deal(dealing) if dealing.gather is :any_order => 1 <= choice <= deal.orders(dealing.piles)
    :deal(_) | :down_under | :turn_packet | :turn_every_second => choice == 1
  }
}

// The first and the last of a move's choices.
pub fn Move.choice_range(self, size: PacketSize) -> (Int, Int) {
  claim 1 <= result.0 <= result.1
  claim every choice: Int {
    offers(self, size, choice) == (result.0 <= choice <= result.1)
  }

  match self {
    :counted(_, :exactly(count)) => (count, count)
    :counted(_, :between(limits)) => (limits.least, limits.most)
    :counted(:cut, :anything) => (1, size - 1)  // A real cut leaves cards in both halves.
    :counted(_, :anything) => (1, size)
    :deal(dealing) => (1, dealing.choice_count())
    :down_under | :turn_packet | :turn_every_second => (1, 1)
  }
}

pub fn Move.choice_count(self, size: PacketSize) -> Int {
  // The count of ways and the limit on choices rest on this being just as many as are offered.
  claim every choice: Int {
    offers(self, size, choice) == (0 <= choice - @choice_range(size).0 < result)
  }

  (first, last) = @choice_range(size)
  last - first + 1
}

pub fn Move.cards_needed(self) -> Count {
  match self {
    :counted(_, :exactly(count)) => count
    :counted(_, :between(limits)) => limits.most
    :deal(dealing) => dealing.piles
    :counted(_, :anything) | :down_under | :turn_packet | :turn_every_second => 1
  }
}

pub fn Move.needs_chosen_card(self) -> Bool {
  self is :deal(dealing) and dealing.gather is :chosen_pile_at(_)
}

pub fn Move.allows(self, size: PacketSize, choice: Int) -> Bool {
  (first, last) = @choice_range(size)
  @cards_needed() <= size and first <= choice <= last
}

// For each place after the move, the place that its card comes from.
pub fn Move.sources(self, size: PacketSize, choice: Int, chosen_at: Int?) -> List<Int> {
  require @allows(size, choice)

  claim is_permutation(result, range_list(0, size))

  places = List.filled_by(size, place => place)
  match self {
    :counted(:choose | :turn_one, _) | :turn_every_second => places
    :counted(:cut, _) => places[choice..] + places[..choice]
    :counted(:turn_top, _) => places[..choice].reversed() + places[choice..]
    :counted(:count_off, _) => places[choice..] + places[..choice].reversed()
    :counted(:bury, _) => places[1..choice] + places[..1] + places[choice..]
    :deal(dealing) => dealing.sources(size, choice, chosen_at)
    :down_under => deal.down_under_sources(size)
    :turn_packet => places.reversed()
  }
}

// Whether the move turns over the card that starts at this place.
pub fn Move.turns(self, choice: Int, place: Int) -> Bool {
  match self {
    :counted(:turn_top, _) => place < choice
    :counted(:turn_one, _) => place + 1 == choice
    :turn_packet => true
    :turn_every_second => place % 2 == 1
    :counted(:choose | :cut | :count_off | :bury, _) | :deal(_) | :down_under => false
  }
}

// A packet of cards in the hand. Places count from 0, which is the top.
import ./cards { Card, PacketSize }
import ./move { Move }

// All that a move or a finale depends on: which places hold a face-up card, and which holds the
// chosen one. The cards' names are left out, so many packets share one layout.
pub data Layout { faces_up: Faces, chosen_at: Int? }
  where not (chosen_at is some(place) and (place < 0 or place >= faces_up.size))

pub type Faces = List<Bool> where 2 <= it.size <= cards.deck_size

pub fn Layout.fresh(size: PacketSize) -> Layout {
  // Every run starts here, so this has to be the packet that the cue card tells a member to hold.
  claim result.faces_up.size == size and result.chosen_at is none
  claim every is_up in result.faces_up { not is_up }

  Layout { faces_up: List.filled(size, false), chosen_at: none }
}

pub fn Layout.size(self) -> PacketSize { @faces_up.size }

// Returns none if the move can't be made with that choice.
pub fn Layout.after(self, move: Move, choice: Int) -> Layout? {
  claim never panics
  claim terminates
  claim (result is not none)
    == (move.allows(@size(), choice) and not (move.needs_chosen_card() and @chosen_at is none))

  // There's a chosen card once one has been chosen, and it's never lost track of.
  claim if result is some(next) {
    next.faces_up.size == @faces_up.size
      and (next.chosen_at is not none) == (@chosen_at is not none or move is :counted(:choose, _))
  }

  if not move.allows(@size(), choice) { return none }
  if move.needs_chosen_card() and @chosen_at is none { return none }

  sources = move.sources(@size(), choice, @chosen_at)
  chosen_source: Int? = if move is :counted(:choose, _) { choice - 1 } else { @chosen_at }

  // Every place is a source, so the chosen card is found.
  prove if chosen_source is some(place) { sources.has(place) } by {
    prove if chosen_source is some(place) { range_list(0, @faces_up.size)[place] == place }
  }

  Layout {
    faces_up: sources.map(source => @faces_up[source] != move.turns(choice, source)),
    chosen_at: if chosen_source is some(source) { sources.find(source) } else { none },
  }
}

pub type Packet { pub readonly cards: List<Card>, pub readonly layout: Layout }
  claim @cards.size == @layout.faces_up.size

// A packet in order and face down, from which no card has been chosen.
pub fn Packet.fresh(size: PacketSize) -> Packet {
  Packet { cards: List.filled_by(size, place => Card(place)), layout: Layout.fresh(size) }
}

// Returns none if the move can't be made with that choice.
pub fn Packet.after(self, move: Move, choice: Int) -> Packet? {
  // No move loses or duplicates a card.
  claim if result is some(next) { is_permutation(next.cards, @cards) }

  claim result?.layout == @layout.after(move, choice)

  // The chosen card stays the same card, unless the move chooses another.
  claim if result is some(next) and not move is :counted(:choose, _) {
    next.chosen_card() == @chosen_card()
  }

  // Choosing the nth card makes that one the chosen card.
  claim if result is some(next) and move is :counted(:choose, _) {
    next.chosen_card() == @cards.get(choice - 1)
  }

  layout = try @layout.after(move, choice)
  sources = move.sources(@layout.size(), choice, @layout.chosen_at)

  // Every place is the source of exactly one, so each card is kept.
  proof permutation_map(sources, range_list(0, @cards.size), source => @cards[source])

  Packet { cards: sources.map(source => @cards[source]), layout }
}

pub fn Packet.chosen_card(self) -> Card? { @cards[try @layout.chosen_at] }

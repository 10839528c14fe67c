// A packet of cards in the hand. Places count from 0, which is the top.
import ./cards { Card, PacketSize, deck_size }

// All that a move or a finale depends on: which places hold a face-up card, and which holds the
// chosen one. The cards' names are left out, so many packets share one layout.
pub data Layout { faces_up: List<Bool>, chosen_at: Int? }

pub fn Layout.fresh(size: PacketSize) -> Layout {
  Layout { faces_up: List.filled(size, false), chosen_at: none }
}

pub type Packet { pub readonly cards: List<Card>, pub readonly layout: Layout }
  claim @cards.size == @layout.faces_up.size and @cards.size <= deck_size

// A packet in order and face down, from which no card has been chosen.
pub fn Packet.fresh(size: PacketSize) -> Packet {
  Packet { cards: List.filled_by(size, place => Card(place)), layout: Layout.fresh(size) }
}

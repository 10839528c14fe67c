// A trick is a packet, some moves and a finale. A *run* of it is a list with a choice for each move
// so far.
import ./cards { PacketSize, deck_size }
import ./move { Count, Move }
import ./packet { Layout, Packet }

pub type FaceUpCount = Int where 0 <= it <= deck_size

// What the magician promises.
pub type Finale =
  | chosen_at(Count)      // The chosen card is the nth from the top.
  | odd_one_out           // The chosen card faces one way, and all the others the other.
  | face_up(FaceUpCount)  // Exactly this many cards are face up.

pub fn Finale.works(self, layout: Layout) -> Bool {
  match self {
    :chosen_at(number) => layout.chosen_at == number - 1
    :odd_one_out => layout.chosen_at is some(place)
      and layout.faces_up.count(is_up => is_up == layout.faces_up[place]) == 1
    :face_up(count) => layout.faces_up.count(is_up => is_up) == count
  }
}

fn Finale.cards_needed(self) -> Int {
  match self {
    :chosen_at(count) => count
    :odd_one_out => 1
    :face_up(count) => count
  }
}

pub data Trick { name: Text, size: PacketSize, moves: List<Move>, finale: Finale }

// Why a trick can't be performed at all. `moves_before` it can be, and if that's all of them, the
// finale is at fault.
pub data Flaw { moves_before: Size, lack: Lack }
pub type Lack = cards(needed: Int) | chosen_card

pub fn Trick.first_flaw(self) -> Flaw? {
  claim if result is some(flaw) { flaw.moves_before <= @moves.size }

  var has_chosen = false
  for index, move in @moves {
    if move.cards_needed() > @size {
      return Flaw { moves_before: index, lack: :cards(move.cards_needed()) }
    }

    if move.needs_chosen_card() and not has_chosen {
      return Flaw { moves_before: index, lack: :chosen_card }
    }

    if move is :counted(:choose, _) { has_chosen = true }
  }

  if @finale.cards_needed() > @size {
    return Flaw { moves_before: @moves.size, lack: :cards(@finale.cards_needed()) }
  }

  if @finale is :chosen_at(_) | :odd_one_out and not has_chosen {
    return Flaw { moves_before: @moves.size, lack: :chosen_card }
  }

  none
}

// How many ways the whole trick can go, or none if that's too many for an Int.
pub fn Trick.run_count(self) -> Int? {
  var count = 1
  for move in @moves { count = try count.checked_mul(move.choice_count(@size)) }
  count
}

// Whether a spectator could make these choices, in the trick's first moves.
pub spec fn is_run(trick: Trick, run: [Int]) -> Bool {
  run.size <= trick.moves.size
    and every i in 0..run.size { move.offers(trick.moves[i], trick.size, run[i]) }
}

// The layout that `replay` leaves.
pub spec fn layout_after(trick: Trick, run: [Int]) -> Layout? {
  choice = run.last() else return Layout.fresh(trick.size)
  before = try layout_after(trick, run[..run.size - 1])
  before.after(try trick.moves.get(run.size - 1), choice)
}

// Plays a run on a fresh packet. Returns none if one of its moves can't be made with its choice.
pub fn Trick.replay(self, run: [Int]) -> Packet? {
  // The packet still has each of the cards that it began with, once.
  claim if result is some(packet) { is_permutation(packet.cards, range_list(0, @size)) }
  claim result?.layout == layout_after(self, run)

  var packet = Packet.fresh(@size)
  for index, choice in run {
    invariant layout_after(self, run[..index]) == packet.layout

    packet = try packet.after(try @moves.get(index), choice)
  }

  packet
}

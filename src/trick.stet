// A trick is a packet, some moves and a finale. A *run* of it is a list with a choice for each move
// so far.
import json { Json }
import ./cards { PacketSize, deck_size }
import ./move { Count, Move }
import ./packet { Layout, Packet }

pub type FaceUpCount = Int where 0 <= it <= deck_size

// What the magician promises.
pub type Finale =
  | chosen_at(Count)      // The chosen card is the nth from the top.
  | odd_one_out           // The chosen card faces one way, and all the others the other.
  | face_up(FaceUpCount)  // Exactly this many cards are face up.

pub fn Finale.works(self, layout: Layout) -> Bool {
  // Their card is the odd one out just when every other card faces the other way.
  claim if self is :odd_one_out {
    result
      == (layout.chosen_at is some(place) and every other, is_up in layout.faces_up {
        other == place or is_up != layout.faces_up[place]
      })
  }

  match self {
    :chosen_at(number) => layout.chosen_at == number - 1
    :odd_one_out => layout.chosen_at is some(place)
      and layout.faces_up.count(is_up => is_up == layout.faces_up[place]) == 1
    :face_up(count) => layout.faces_up.count(is_up => is_up) == count
  }
}

pub spec fn is_same_kind(one: Finale, other: Finale) -> Bool {
  match one {
    :chosen_at(_) => other is :chosen_at(_)
    :odd_one_out => other is :odd_one_out
    :face_up(_) => other is :face_up(_)
  }
}

// The same kind of promise, with the number that this layout has. Returns none if the promise has
// no number, or is about a card that hasn't been chosen.
pub fn Finale.fitted_to(self, layout: Layout) -> Finale? {
  claim match result {
    some(finale) => is_same_kind(self, finale) and finale.works(layout)
    none => self is :odd_one_out or (self is :chosen_at(_) and layout.chosen_at is none)
  }

  match self {
    :chosen_at(_) => :chosen_at((try layout.chosen_at) + 1)
    :odd_one_out => none
    :face_up(_) => :face_up(layout.faces_up.count(is_up => is_up))
  }
}

fn Finale.cards_needed(self) -> Int {
  match self {
    :chosen_at(count) => count
    :odd_one_out => 1
    :face_up(count) => count
  }
}

pub data Trick { name: Text, size: PacketSize, moves: List<Move>, finale: Finale }

// The notebook's files spell out the names of these fields, and of all the fields and cases below.
pub Trick is Json { is_saved = true }

// Why a trick can't be performed at all. `moves_before` it can be, and if that's all of them, the
// finale is at fault.
pub data Flaw { moves_before: Size, lack: Lack }
pub type Lack = cards(needed: Int) | chosen_card

// Whether one of the trick's first moves has a card chosen.
pub spec fn has_chosen_by(trick: Trick, moves: Int) -> Bool {
  any index, move in trick.moves { index < moves and move is :counted(:choose, _) }
}

// Whether the move at that index lacks this, or the finale if the index is just past the moves. The
// claims use this, and not the code's `cards_needed` and `needs_chosen_card`.
pub spec fn lacks(trick: Trick, index: Int, lack: Lack) -> Bool {
  match lack {
    :cards(needed) => needed > trick.size and match trick.moves.get(index) {
      some(:counted(_, :exactly(count))) => needed == count
      some(:counted(_, :between(limits))) => needed == limits.most
      some(:deal(dealing)) => needed == dealing.piles
      some(_) => false
      none => match trick.finale {
        :chosen_at(number) => needed == number
        :face_up(count) => needed == count
        :odd_one_out => false
      }
    }
    :chosen_card => not has_chosen_by(trick, index) and match trick.moves.get(index) {
      some(move) => move is :deal(dealing) and dealing.gather is :chosen_pile_at(_)
      none => trick.finale is not :face_up(_)
    }
  }
}

// Nothing is lacking before that index.
pub spec fn is_sound_before(trick: Trick, end: Int) -> Bool {
  every index in 0..end {
    every lack: Lack { not lacks(trick, index, lack) }
  }
}

// No move lacks anything, and nor does the finale.
pub spec fn is_finished(trick: Trick) -> Bool { is_sound_before(trick, trick.moves.size + 1) }

pub spec fn is_first_flaw(trick: Trick, flaw: Flaw) -> Bool {
  flaw.moves_before <= trick.moves.size
    and lacks(trick, flaw.moves_before, flaw.lack)
    and is_sound_before(trick, flaw.moves_before)
}

pub fn Trick.first_flaw(self) -> Flaw? {
  claim (result is none) == is_finished(self)
  claim if result is some(flaw) { is_first_flaw(self, flaw) }

  var has_chosen = false
  for index, move in @moves {
    invariant has_chosen == has_chosen_by(self, index)

    // No earlier move lacks anything, so a flaw that's found here is the first.
    invariant is_sound_before(self, index)

    if move.cards_needed() > @size {
      return Flaw { moves_before: index, lack: :cards(move.cards_needed()) }
    }

    if move.needs_chosen_card() and not has_chosen {
      return Flaw { moves_before: index, lack: :chosen_card }
    }

    if move is :counted(:choose, _) { has_chosen = true }
  }

  if @finale.cards_needed() > @size {
    return Flaw { moves_before: @moves.size, lack: :cards(@finale.cards_needed()) }
  }

  if @finale is :chosen_at(_) | :odd_one_out and not has_chosen {
    return Flaw { moves_before: @moves.size, lack: :chosen_card }
  }

  none
}

// How many ways the trick's first moves can go.
pub spec fn ways(trick: Trick, moves: Int) -> Int {
  claim result >= 1

  if moves <= 0 { return 1 }
  move = trick.moves.get(moves - 1) else return ways(trick, moves - 1)
  ways(trick, moves - 1) * move.choice_count(trick.size)
}

pub proof fn ways_only_grow(trick: Trick, few: Int, many: Int) {
  require few <= many

  claim ways(trick, few) <= ways(trick, many)
}

// How many ways the whole trick can go, or none if that's too many for an Int.
pub fn Trick.run_count(self) -> Int? {
  claim match result {
    some(count) => count == ways(self, @moves.size)
    none => ways(self, @moves.size) > Int.max_value()
  }

  var count = 1
  for index, move in @moves {
    invariant count == ways(self, index)

    proof ways_only_grow(self, index + 1, @moves.size)
    count = try count.checked_mul(move.choice_count(@size))
  }

  count
}

// Whether a spectator could make these choices, in the trick's first moves.
pub spec fn is_run(trick: Trick, run: [Int]) -> Bool {
  run.size <= trick.moves.size
    and every i in 0..run.size { move.offers(trick.moves[i], trick.size, run[i]) }
}

// The layout that `replay` leaves.
pub spec fn layout_after(trick: Trick, run: [Int]) -> Layout? {
  choice = run.last() else return Layout.fresh(trick.size)
  before = try layout_after(trick, run[..run.size - 1])
  before.after(try trick.moves.get(run.size - 1), choice)
}

// Plays a run on a fresh packet. Returns none if one of its moves can't be made with its choice.
pub fn Trick.replay(self, run: [Int]) -> Packet? {
  // The packet still has each of the cards that it began with, once.
  claim if result is some(packet) { is_permutation(packet.cards, range_list(0, @size)) }
  claim result?.layout == layout_after(self, run)

  var packet = Packet.fresh(@size)
  for index, choice in run {
    invariant layout_after(self, run[..index]) == packet.layout

    packet = try packet.after(try @moves.get(index), choice)
  }

  packet
}

// A trick is never held up for nothing: whatever the spectator has chosen, a move that lacks
// something can't be made, and a finale that lacks something can't work.
pub proof fn a_flaw_is_real(trick: Trick, run: [Int], lack: Lack) {
  require is_run(trick, run), lacks(trick, run.size, lack)

  claim every choice: Int { layout_after(trick, run + [choice]) is none }
  claim if run.size == trick.moves.size and layout_after(trick, run) is some(layout) {
    not trick.finale.works(layout)
  }

  layout_has_chosen(trick, run)
}

// A move that lacks nothing can be made, whatever the spectator has chosen and chooses now.
pub proof fn no_flaw_is_missed(trick: Trick, run: [Int], choice: Int) {
  require run.size < trick.moves.size, is_sound_before(trick, run.size + 1)
  require move.offers(trick.moves[run.size], trick.size, choice)

  claim if layout_after(trick, run) is some(layout) {
    layout.after(trick.moves[run.size], choice) is not none
  }

  layout_has_chosen(trick, run)
  prove not lacks(trick, run.size, :chosen_card)
  prove not lacks(trick, run.size, :cards(trick.moves[run.size].cards_needed()))
}

// A run keeps the packet's size, and has a chosen card just when one of its moves chose one.
pub proof fn layout_has_chosen(trick: Trick, run: [Int]) {
  claim if layout_after(trick, run) is some(layout) {
    layout.faces_up.size == trick.size
      and (layout.chosen_at is not none) == has_chosen_by(trick, run.size)
  }

  if run.size > 0 { layout_has_chosen(trick, run[..run.size - 1]) }
}

// Tricks for the tests to share.
import ./book
import ./cards
import ./deal { Deal }
import ./model { small_moves }
import ./move { Move }
import ./trick { Finale, Trick }

// Its 3,628,800 orders are too many to follow, so a finished trick that has it is unchecked.
pub const ten_pile_deal: Move = :deal(Deal { piles: 10, gather: :any_order })

pub const ten_piles = Trick {
  ..book.blank,
  size: 10,
  moves: [:counted(:choose, :anything), ten_pile_deal],
}

pub type Picks = List<u16> where it.size <= 4
pub type Number = Int where 1 <= it <= 4

// Tricks that are generated field by field nearly all need more cards than they have, so these are
// put together from small parts.
pub data Sample { size: cards.PacketSize, is_chosen: Bool, picks: Picks, number: Number }

// The sample's moves, with each kind of finale.
pub fn Sample.tricks(self) -> List<Trick> {
  var moves = @picks.map(pick => small_moves[pick % small_moves.size])
  if @is_chosen { moves.insert(0, :counted(:choose, :anything)) }
  finales: List<Finale> = [:chosen_at(@number), :odd_one_out, :face_up(@number - 1)]
  finales.map(finale => Trick { name: "Sample", size: @size, moves, finale })
}

// The same after a deal that has too many choices, so that those without a flaw are unchecked.
pub fn Sample.tricks_past_the_limit(self) -> List<Trick> {
  @tricks().map(trick => Trick {
    ..trick,
    size: max(trick.size, 10),
    moves: [ten_pile_deal] + trick.moves,
  })
}

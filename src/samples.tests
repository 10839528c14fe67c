// Generated tricks. Tricks that are generated field by field nearly all need more cards than they
// have, so these are put together from small parts.
import ./cards
import ./deal { Deal }
import ./model { small_moves }
import ./trick { Finale, Trick }

pub type Picks = List<u16> where it.size <= 4
pub type Number = Int where 1 <= it <= 4

pub data Sample { size: cards.PacketSize, is_chosen: Bool, picks: Picks, number: Number }

// The sample's moves, with each kind of finale.
pub fn Sample.tricks(self) -> List<Trick> {
  var moves = @picks.map(pick => small_moves[pick % small_moves.size])
  if @is_chosen { moves.insert(0, :counted(:choose, :anything)) }
  finales: List<Finale> = [:chosen_at(@number), :odd_one_out, :face_up(@number - 1)]
  finales.map(finale => Trick { name: "Sample", size: @size, moves, finale })
}

// The same after a deal that has too many choices, so that those without a flaw are unchecked.
pub fn Sample.tricks_past_the_limit(self) -> List<Trick> {
  @tricks().map(trick => Trick {
    ..trick,
    size: max(trick.size, 10),
    moves: [:deal(Deal { piles: 10, gather: :any_order })] + trick.moves,
  })
}

// Dealing the whole packet out. Each card is laid on top of the one before it, so a deal reverses
// the order of the cards in a pile.
import ./cards { PacketSize }

pub const max_piles = 10

pub type PileCount = Int where 2 <= it <= max_piles
pub type Level = Int where 1 <= it <= max_piles

// How the piles are stacked up again.
pub type Gather =
  | first_on_top
  | last_on_top
  | any_order              // The spectator decides.
  | chosen_pile_at(Level)  // The others keep their order, around the pile with the chosen card.

// The cards go round the piles one at a time, from the first pile to the last.
pub data Deal { piles: PileCount, gather: Gather }
  where not (gather is :chosen_pile_at(level) and level > piles)

// How many orders there are to stack this many piles in.
pub spec fn orders(piles: Int) -> Int {
  claim result >= 1

  if piles <= 0 { 1 } else { piles * orders(piles - 1) }
}

pub fn Deal.choice_count(self) -> Int {
  claim result == if @gather is :any_order { orders(@piles) } else { 1 }
  claim result <= 3_628_800 by { cases @piles }

  var count = 1
  if @gather is :any_order {
    for piles in 0..@piles { count *= piles + 1 }
  }

  count
}

// Whether that's enough to tell how the piles are stacked.
fn Deal.can_stack(self, choice: Int, chosen_at: Int?) -> Bool {
  choice >= 1 and (@gather is not :chosen_pile_at(_) or (chosen_at is some(place) and place >= 0))
}

// The piles as they're stacked, from the top down. Choices count from 1, and piles from 0.
pub fn Deal.stack(self, choice: Int, chosen_at: Int?) -> List<Int> {
  require @can_stack(choice, chosen_at)

  claim never panics
  claim terminates

  // Each pile is stacked once.
  claim is_permutation(result, range_list(0, @piles))
  claim every pile in result { 0 <= pile < @piles }

  var piles = List.filled_by(@piles, pile => pile)
  match @gather {
    :first_on_top => {}
    :last_on_top => piles.reverse()
    :any_order => {
      // Each digit of the choice, in a base that falls by one each time, picks the next pile.
      var digits = choice - 1
      for level in 0..@piles {
        piles.swap(level, level + digits % (@piles - level))
        digits /= @piles - level
      }
    }
    :chosen_pile_at(level) => {
      place = chosen_at else panic("a card has to be chosen before its pile can be")
      pile = piles.remove(place % @piles)
      piles.insert(level - 1, pile)
    }
  }

  piles
}

// For each place after the piles are stacked, the place that its card comes from.
pub fn Deal.sources(self, size: PacketSize, choice: Int, chosen_at: Int?) -> List<Int> {
  require @can_stack(choice, chosen_at)

  claim never panics
  claim terminates
  claim is_permutation(result, range_list(0, size))

  var levels = List.filled(@piles, 0)
  for level, pile in @stack(choice, chosen_at) {
    prove 0 <= pile < levels.size
    levels[pile] = level
  }

  var places = List.filled_by(size, place => place)
  places.sort_by_int(place => levels[place % @piles] * size - place)
  places
}

// The same for the down-under deal: one card goes down on the table, the next goes under the
// packet, and so on until all are on the table.
pub fn down_under_sources(size: PacketSize) -> List<Int> {
  claim is_permutation(result, range_list(0, size))

  var hand = List.filled_by(size, place => place), pile = List<Int>()
  while not hand.is_empty() {
    invariant is_permutation(pile + hand, range_list(0, size))

    pile.insert(0, hand.remove(0))
    if not hand.is_empty() { hand.push(hand.remove(0)) }
  }

  pile
}

test "the spectator's choices are all the orders of the piles, once each" {
  (piles, orders) =
    each((2, 2), (3, 6), (4, 24), (5, 120), (6, 720), (7, 5040), (8, 40320), (9, 362880))
  deal = Deal { piles, gather: :any_order }
  stacks = List.filled_by(deal.choice_count(), index => deal.stack(index + 1, none))
  expect stacks.size == orders and Set.of(stacks).size == orders
  expect stacks.all(stack => stack.sorted() == List.filled_by(piles, pile => pile))
}

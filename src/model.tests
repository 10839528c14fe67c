// A slow model of the toy, which handles one card at a time and tries each run separately. It
// shares only the types of a trick with the real code.
import ./book
import ./checker
import ./deal { Deal, Gather }
import ./move { Action, Amount, Limits, Move }
import ./packet { Packet }
import ./trick { Finale, Trick }

pub data Held { name: Int, is_up: Bool = false, is_chosen: Bool = false }

fn turned(card: Held) -> Held { Held { ..card, is_up: not card.is_up } }

pub fn with_number(cards: [Held], action: Action, number: Int) -> List<Held> {
  var hand = copy cards, pile = List<Held>()
  match action {
    :choose => for place in 0..hand.size { hand[place].is_chosen = place + 1 == number }
    :cut => for _ in 0..number { hand.push(hand.remove(0)) }
    :turn_top => for _ in 0..number { pile.insert(0, turned(hand.remove(0))) }
    :turn_one => hand[number - 1] = turned(hand[number - 1])
    :count_off => for _ in 0..number { pile.insert(0, hand.remove(0)) }
    :bury => hand.insert(number - 1, hand.remove(0))
  }

  if action is :turn_top { pile + hand } else { hand + pile }
}

fn every_stacking(piles: [List<Held>]) -> List<List<Held>> {
  if piles.is_empty() { return [[]] }
  var stacks = List<List<Held>>()
  for index, top in piles {
    for rest in every_stacking(piles[..index] + piles[index + 1..]) { stacks.push(top + rest) }
  }

  stacks
}

pub fn in_piles(cards: [Held], count: Size) -> List<List<Held>> {
  var piles = List.filled(count, List<Held>())
  for index, card in cards { piles[index % count].insert(0, card) }
  piles
}

fn dealt(cards: [Held], dealing: Deal) -> List<List<Held>> {
  if cards.size < dealing.piles { return [] }
  var piles = in_piles(cards, dealing.piles)
  match dealing.gather {
    :first_on_top => {}
    :last_on_top => piles.reverse()
    :any_order => return every_stacking(piles)
    :chosen_pile_at(level) => {
      theirs = piles.find_where(pile => pile.any(card => card.is_chosen)) else return []
      piles.insert(level - 1, piles.remove(theirs))
    }
  }

  [piles.flat_map(pile => pile)]
}

// Every packet that the move could leave. There are none if it can't be made.
pub fn outcomes(cards: [Held], move: Move) -> List<List<Held>> {
  match move {
    :counted(action, amount) => {
      (least, most) = match amount {
        :exactly(count) => (Int(count), Int(count))
        :between(limits) => (Int(limits.least), Int(limits.most))
        :anything => (1, if action is :cut { cards.size - 1 } else { cards.size })
      }

      if most > cards.size { return [] }
      List.filled_by(most - least + 1, index => with_number(cards, action, least + index))
    }
    :deal(dealing) => dealt(cards, dealing)
    :down_under => {
      var hand = Deque<Held>(), pile = List<Held>(), is_down = true
      for card in cards { hand.push_back(card) }
      while hand.pop_front() is some(card) {
        if is_down { pile.insert(0, card) } else { hand.push_back(card) }
        is_down = not is_down
      }

      [pile]
    }
    :turn_packet => [with_number(cards, :turn_top, cards.size)]
    :turn_every_second => {
      var hand = copy cards
      for place in 1..hand.size by 2 { hand[place] = turned(hand[place]) }
      [hand]
    }
  }
}

pub fn is_success(cards: [Held], finale: Finale) -> Bool {
  match finale {
    :chosen_at(number) => cards[number - 1].is_chosen
    :odd_one_out => cards.any(theirs => {
      theirs.is_chosen and cards.all(other => other.is_chosen or other.is_up != theirs.is_up)
    })
    :face_up(count) => cards.filter(card => card.is_up).size == count
  }
}

// Tries each number in the finale, until one is true of the cards.
pub fn fitted(cards: [Held], finale: Finale) -> Finale? {
  candidates: List<Finale> = match finale {
    :chosen_at(_) => List.filled_by(cards.size, place => Finale.chosen_at(place + 1))
    :odd_one_out => []
    :face_up(_) => List.filled_by(cards.size + 1, count => Finale.face_up(count))
  }

  candidates.first_where(candidate => is_success(cards, candidate))
}

fn can_show(cards: [Held], finale: Finale) -> Bool {
  has_chosen = cards.any(card => card.is_chosen)
  match finale {
    :chosen_at(number) => has_chosen and number <= cards.size
    :odd_one_out => has_chosen
    :face_up(count) => count <= cards.size
  }
}

// A real packet in the model's terms.
pub fn held(packet: Packet) -> List<Held> {
  List.filled_by(packet.cards.size, place => Held {
    name: packet.cards[place],
    is_up: packet.layout.faces_up[place],
    is_chosen: packet.layout.chosen_at == place,
  })
}

fn real_packet(trick: Trick, run: [Int]) -> List<Held> {
  held(trick.replay(run) else panic("the run can't be played"))
}

fn expect_agreement(trick: Trick) {
  report = checker.check(trick)
  var packets: List<List<Held>> = [List.filled_by(trick.size, name => Held { name })]
  var runs: List<List<Int>> = [[]]
  for index, move in trick.moves {
    packets = packets.flat_map(cards => outcomes(cards, move))
    if packets.is_empty() {
      expect report.verdict is :unplayable(flaw) and flaw.moves_before == index
      return
    }

    (first, last) = move.choice_range(trick.size)
    runs = runs.flat_map(run => List.filled_by(last - first + 1, extra => run + [first + extra]))
    expect runs.size == packets.size
    expect Set.of(runs.map(run => real_packet(trick, run))) == Set.of(packets)
    expect report.places[index + 1]
      == List.filled_by(trick.size, place => packets.any(cards => cards[place].is_chosen))
  }

  if not can_show(packets[0], trick.finale) {
    expect report.verdict is :unplayable(flaw) and flaw.moves_before == trick.moves.size
  } else if packets.all(cards => is_success(cards, trick.finale)) {
    expect report.verdict is :certain
  } else {
    expect report.verdict is :spoiled(run) and not is_success(real_packet(trick, run), trick.finale)
  }
}

// The moves whose numbers are at most `most`.
pub fn moves_up_to(most: Int) -> List<Move> {
  var moves: List<Move> = [:down_under, :turn_packet, :turn_every_second]
  var amounts: List<Amount> = [:anything]
  for count in 1..=most {
    amounts.push(:exactly(count))
    if count > 1 {
      amounts.push(:between(Limits { least: count - 1, most: count }))
    }
  }

  for action in Action.all {
    for amount in amounts { moves.push(:counted(action, amount)) }
  }

  for piles in 2..=min(most, 10) {
    var gathers: List<Gather> = [:first_on_top, :last_on_top, :any_order]
    for level in 1..=piles { gathers.push(:chosen_pile_at(level)) }
    for gather in gathers { moves.push(:deal(Deal { piles, gather })) }
  }

  moves
}

pub const small_moves: List<Move> = moves_up_to(4)

type SmallSize = Int where 2 <= it <= 7
type SmallNumber = Int where 1 <= it <= 4
type Picks = List<u16> where it.size <= 3

test "small tricks agree with the model" (
  size: SmallSize,
  is_chosen: Bool,
  picks: Picks,
  number: SmallNumber,
) {
  var moves = picks.map(pick => small_moves[pick % small_moves.size])
  if is_chosen { moves.insert(0, :counted(:choose, :anything)) }
  finales: List<Finale> = [:chosen_at(number), :odd_one_out, :face_up(number - 1)]
  for finale in finales { expect_agreement(Trick { name: "", size, moves, finale }) }
}

test "every pair of small moves agrees with the model" {
  for first in small_moves {
    for second in small_moves {
      moves: List<Move> = [:counted(:choose, :anything), first, second]
      expect_agreement(Trick { name: "", size: 5, moves, finale: :odd_one_out })
    }
  }
}

test "each move agrees with the model on a large packet" {
  moves: List<Move> = [:counted(:choose, :anything), :turn_every_second, each(small_moves)]
  expect_agreement(Trick { name: "", size: each(21, 52), moves, finale: :chosen_at(1) })
}

test "the book agrees with the model" {
  for trick in book.tricks { expect_agreement(trick) }
}

// The model lists every order of the piles, which is too slow for more than five. The orders of up
// to nine are counted in deal.stet.
test "moves with large numbers, and deals of up to ten piles, agree with the model" {
  size = each(10, 23, 52)
  for move in moves_up_to(size) {
    if move is :deal(Deal { piles: 6..=10, gather: :any_order }) { continue }

    // Only a deal depends on which card was chosen.
    amount: Amount = if move is :deal(_) { :anything } else { :exactly(size - 1) }
    moves: List<Move> = [:counted(:choose, amount), :turn_every_second, move]
    expect_agreement(Trick { name: "", size, moves, finale: :chosen_at(size) })
  }
}

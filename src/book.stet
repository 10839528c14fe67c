// Tricks to start from.
import ./deal { Deal }
import ./move { Action, Count, Limits, Move }
import ./trick { Trick }

fn exactly(action: Action, count: Count) -> Move { :counted(action, :exactly(count)) }

fn between(action: Action, least: Count, most: Count) -> Move {
  require least <= most

  :counted(action, :between(Limits { least, most }))
}

const choose_any: Move = :counted(:choose, :anything)
const cut_anywhere: Move = :counted(:cut, :anything)
const their_pile_in_the_middle: Move = :deal(Deal { piles: 3, gather: :chosen_pile_at(2) })

pub const nine_cards = Trick {
  name: "Three Piles, Twice",
  size: 9,
  moves: [choose_any, cut_anywhere, their_pile_in_the_middle, their_pile_in_the_middle],
  finale: :chosen_at(5),
}

pub const twenty_one = Trick {
  name: "The Twenty-One Card Trick",
  size: 21,
  moves: [choose_any, their_pile_in_the_middle, their_pile_in_the_middle, their_pile_in_the_middle],
  finale: :chosen_at(11),
}

// By Charles Hudson, on Bob Hummer's principle.
pub const baby_hummer = Trick {
  name: "Baby Hummer",
  size: 4,
  moves: [
    exactly(:choose, 4),
    exactly(:cut, 1),
    exactly(:turn_top, 1),
    cut_anywhere,
    exactly(:turn_top, 2),
    cut_anywhere,
    exactly(:turn_top, 2),
    cut_anywhere,
    :turn_every_second,
  ],
  finale: :odd_one_out,
}

pub const hummers_ten = Trick {
  name: "Hummer's Ten Cards",
  size: 10,
  moves: [
    exactly(:turn_top, 2),
    cut_anywhere,
    exactly(:turn_top, 4),
    cut_anywhere,
    exactly(:turn_top, 2),
    cut_anywhere,
    exactly(:turn_top, 6),
    :turn_every_second,
  ],
  finale: :face_up(5),
}

// By Jim Steinmeyer. The spectator spells any card's name, such as THREE, OF, CLUBS.
pub const spelling = Trick {
  name: "The Nine Card Speller",
  size: 9,
  moves: [
    exactly(:choose, 3),
    between(:count_off, 3, 5),
    exactly(:count_off, 2),
    between(:count_off, 5, 8),
  ],
  finale: :chosen_at(5),
}

// A puzzle: it works for most spectators, and one more move makes it certain.
pub const nearly = Trick {
  name: "Nearly Fifteen (can you mend it?)",
  size: 15,
  moves: [choose_any, cut_anywhere, their_pile_in_the_middle, their_pile_in_the_middle],
  finale: :chosen_at(8),
}

pub const blank = Trick {
  name: "My New Trick",
  size: 8,
  moves: [choose_any],
  finale: :chosen_at(1),
}

pub const tricks: List<Trick> = [
  nine_cards,
  twenty_one,
  baby_hummer,
  hummers_ten,
  spelling,
  nearly,
  blank,
]

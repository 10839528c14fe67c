// The settings of one line of a trick, each of which is changed with the left and right arrows.
import ./cards { PacketSize, deck_size }
import ./deal { Deal, Gather, max_piles }
import ./move { Action, Amount, Limits, Move }
import ./trick { Finale }
import ./words

pub type Line = start(PacketSize) | move(Move) | finale(Finale)

pub table Field | label: Str {
  cards         | "Cards in the packet"
  who           | "Who decides"
  number        | "Number"
  least         | "At least"
  most          | "At most"
  piles         | "Piles"
  gather        | "Stacking"
  level         | "Their pile goes"
  promise       | "You promise"
}

pub fn Line.text(self) -> Text {
  match self {
    :start(size) => words.start(size)
    :move(move) => words.instruction(move)
    :finale(finale) => words.promise(finale)
  }
}

// Each field with its value in words. Changing one never removes it, or one above it.
pub fn Line.fields(self) -> List<(Field, Text)> {
  match self {
    :start(size) => [(:cards, "{size}")]
    :move(:counted(_, :exactly(count))) => [(:who, "you"), (:number, "{count}")]
    :move(:counted(_, :between(limits))) => [
      (:who, "they do, within limits"),
      (:least, "{limits.least}"),
      (:most, "{limits.most}"),
    ]
    :move(:counted(_, :anything)) => [(:who, "they do, freely")]
    :move(:deal(dealing)) => {
      piles: (Field, Text) = (:piles, "{dealing.piles}")
      match dealing.gather {
        :first_on_top => [piles, (:gather, "first pile on top")]
        :last_on_top => [piles, (:gather, "last pile on top")]
        :any_order => [piles, (:gather, "they decide")]
        :chosen_pile_at(level) => [
          piles,
          (:gather, "by their card's pile"),
          (:level, words.ordinal(level)),
        ]
      }
    }
    :move(:down_under | :turn_packet | :turn_every_second) => []
    :finale(:chosen_at(number)) => [(:promise, "where their card is"), (:number, "{number}")]
    :finale(:odd_one_out) => [(:promise, "the odd one out")]
    :finale(:face_up(count)) => [(:promise, "how many are face up"), (:number, "{count}")]
  }
}

pub type Nudge = Int where -1 <= it <= 1

// A number stops at the end of its range, and a list of options goes round.
pub fn Line.nudged(self, field: Field, offset: Nudge, size: PacketSize) -> Line {
  match self {
    :start(cards) => :start((cards + offset).clamp(2, deck_size))
    :move(:counted(action, amount)) =>
      :move(:counted(action, nudged_amount(amount, field, offset, size)))
    :move(:deal(dealing)) => :move(:deal(nudged_deal(dealing, field, offset, size)))
    :move(:down_under | :turn_packet | :turn_every_second) => self
    :finale(finale) => :finale(nudged_finale(finale, field, offset, size))
  }
}

fn neighbor<T: Copy>(options: [T], index: Int, offset: Nudge) -> T {
  options[(index + offset).floor_mod(options.size)]
}

fn nudged_amount(amount: Amount, field: Field, offset: Nudge, size: PacketSize) -> Amount {
  options: List<Amount> = [:anything, :exactly(1), :between(Limits { least: 1, most: 2 })]
  match amount {
    :anything => neighbor(options, 0, offset)
    :exactly(_) if field is :who => neighbor(options, 1, offset)
    :exactly(count) => :exactly((count + offset).clamp(1, size))
    :between(_) if field is :who => neighbor(options, 2, offset)

    // Each limit pushes the other ahead of it, so that the spectator always has a choice.
    :between(limits) if field is :least => {
      least = (limits.least + offset).clamp(1, size - 1)
      :between(Limits { least, most: max(limits.most, least + 1) })
    }
    :between(limits) => {
      most = (limits.most + offset).clamp(2, size)
      :between(Limits { least: min(limits.least, most - 1), most })
    }
  }
}

fn nudged_deal(dealing: Deal, field: Field, offset: Nudge, size: PacketSize) -> Deal {
  piles = if field is :piles {
    (dealing.piles + offset).clamp(2, min(size, max_piles))
  } else {
    dealing.piles
  }

  options: List<Gather> = [
    :first_on_top,
    :last_on_top,
    :any_order,
    :chosen_pile_at((piles + 1) / 2),
  ]
  gather: Gather = match (field, dealing.gather) {
    (:gather, :first_on_top) => neighbor(options, 0, offset)
    (:gather, :last_on_top) => neighbor(options, 1, offset)
    (:gather, :any_order) => neighbor(options, 2, offset)
    (:gather, :chosen_pile_at(_)) => neighbor(options, 3, offset)
    (:level, :chosen_pile_at(level)) => :chosen_pile_at((level + offset).clamp(1, piles))
    (_, :chosen_pile_at(level)) => :chosen_pile_at(min(level, piles))
    else => dealing.gather
  }

  Deal { piles, gather }
}

fn nudged_finale(finale: Finale, field: Field, offset: Nudge, size: PacketSize) -> Finale {
  options: List<Finale> = [:chosen_at(1), :odd_one_out, :face_up(size / 2)]
  match finale {
    :chosen_at(_) if field is :promise => neighbor(options, 0, offset)
    :chosen_at(number) => :chosen_at((number + offset).clamp(1, size))
    :odd_one_out => neighbor(options, 1, offset)
    :face_up(_) if field is :promise => neighbor(options, 2, offset)
    :face_up(count) => :face_up((count + offset).clamp(0, size))
  }
}

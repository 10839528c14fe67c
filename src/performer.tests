// A member who has only the toy's words to go on, and does what they say with the model's cards.
// Each sentence is written out again here with its meaning, so don't share these with words.stet.
import ./checker { Verdict }
import ./deal { Deal }
import ./model { Held }
import ./move { Limits, Move }
import ./trick { Finale }

// Takes the numbers out of a sentence. Each leaves a #, or #th if it was an ordinal.
pub fn split_numbers(sentence: Str) -> (Text, List<Int>) {
  var shape = "", numbers = List<Int>()
  for char in sentence.chars {
    if char.to_digit(10) is some(digit) {
      if not shape.ends_with("#") {
        shape.add("#")
        numbers.push(0)
      }

      numbers[numbers.size - 1] = numbers[numbers.size - 1] * 10 + digit
    } else {
      shape.push_char(char)
    }
  }

  (shape.replace("#st", "#th").replace("#nd", "#th").replace("#rd", "#th"), numbers)
}

pub fn move_meant_by(sentence: Str) -> Move {
  (shape, numbers) = split_numbers(sentence)
  match shape {
    "Deal one down and one under, until all are down." => :down_under
    "Turn the whole packet over." => :turn_packet
    "Turn over every second card, keeping the order." => :turn_every_second

    "They peek at the #th card, and remember it." => :counted(:choose, :exactly(numbers[0]))
    "They choose any card from #th to #th, and remember it." => :counted(:choose, between(numbers))
    "They choose any card, and remember it." => :counted(:choose, :anything)

    "Cut # card from the top to the bottom." if numbers == [1] => :counted(:cut, :exactly(1))
    "Cut # cards from the top to the bottom." => :counted(:cut, :exactly(numbers[0]))
    "They cut # to # cards from the top to the bottom." => :counted(:cut, between(numbers))
    "They cut anywhere." => :counted(:cut, :anything)

    "Turn the top card over." => :counted(:turn_top, :exactly(1))
    "Turn the top # cards over as one." => :counted(:turn_top, :exactly(numbers[0]))
    "They turn the top # to # cards over as one." => :counted(:turn_top, between(numbers))
    "They turn over one or more top cards as one." => :counted(:turn_top, :anything)

    "Turn the #th card over where it lies." => :counted(:turn_one, :exactly(numbers[0]))
    "They turn over any one card from #th to #th." => :counted(:turn_one, between(numbers))
    "They turn over any one card where it lies." => :counted(:turn_one, :anything)

    "Deal off # card, and drop the rest on top." if numbers == [1] =>
      :counted(:count_off, :exactly(1))
    "Deal off # cards, and drop the rest on top." => :counted(:count_off, :exactly(numbers[0]))
    "They deal off # to # cards, and drop the rest on top." =>
      :counted(:count_off, between(numbers))
    "They deal off one or more cards, and drop the rest on top." => :counted(:count_off, :anything)

    "Push the top card in, so that it's #th." => :counted(:bury, :exactly(numbers[0]))
    "They push the top card in, anywhere from #th to #th." => :counted(:bury, between(numbers))
    "They push the top card in anywhere, or leave it." => :counted(:bury, :anything)

    else => {
      stacking = shape.strip_prefix("Deal # piles. ") else panic("what does this mean? {sentence}")
      :deal(Deal { piles: numbers[0], gather: gather_meant_by(stacking, numbers) })
    }
  }
}

// The least and the most that a spectator could take a counted move's sentence to allow. This goes
// by the plain sense of its words, and not by the move that they stand for.
pub fn numbers_allowed_by(sentence: Str, size: Int) -> (Int, Int) {
  (shape, numbers) = split_numbers(sentence)
  match numbers {
    [only] => (only, only)
    [least, most] => (least, most)
    _ if shape.contains("any number") => (0, size)
    _ if shape.contains("one or more") => (1, size)
    _ if shape.contains("any card") or shape.contains("any one card") => (1, size)
    _ if shape.contains("in anywhere, or leave it") => (1, size)
    _ if shape.contains("cut anywhere") => (1, size - 1)
    _ if shape == "Turn the top card over." => (1, 1)
    else => panic("how many does this allow? {sentence}")
  }
}

fn between(numbers: [Int]) -> move.Amount {
  :between(Limits { least: numbers[0], most: numbers[1] })
}

fn gather_meant_by(shape: Str, numbers: [Int]) -> deal.Gather {
  piles = numbers[0]
  match shape {
    "Stack them in order, first on top." => :first_on_top
    "Stack them in order, last on top." => :last_on_top
    "They stack them in any order." => :any_order
    "Put their card's pile on top." => :chosen_pile_at(1)
    "Put their card's pile in the middle." if piles % 2 == 1 => :chosen_pile_at(piles / 2 + 1)
    "Put their card's pile at the bottom." => :chosen_pile_at(piles)
    "Put their card's pile #th from the top." => :chosen_pile_at(numbers[1])
    else => panic("what does this mean? {shape}")
  }
}

pub fn finale_meant_by(sentence: Str) -> Finale {
  (shape, numbers) = split_numbers(sentence)
  match shape {
    "Their card is on top." => :chosen_at(1)
    "Their card is #th from the top." => :chosen_at(numbers[0])
    "Their card is the only one facing its way." => :odd_one_out
    "Exactly # card is face up." if numbers == [1] => :face_up(1)
    "Exactly # cards are face up." => :face_up(numbers[0])
    else => panic("what does this mean? {sentence}")
  }
}

// Does what a sentence tells of. That has to leave nothing to choose.
pub fn carried_out(cards: [Held], sentence: Str) -> List<Held> {
  (shape, numbers) = split_numbers(sentence)
  action: move.Action = match shape {
    "They choose the #th card." => :choose
    "They cut # card to the bottom." | "They cut # cards to the bottom." => :cut
    "They turn over # card from the top." | "They turn over # cards from the top." => :turn_top
    "They turn over the #th card." => :turn_one
    "They deal off # card." | "They deal off # cards." => :count_off
    "They put the top card #th." => :bury
    _ if shape.replace("#, ", "") == "The piles are stacked # from the top." => {
      piles = model.in_piles(cards, numbers.size)
      return numbers.flat_map(number => piles[number - 1])
    }
    else => {
      [only] = model.outcomes(cards, move_meant_by(sentence)) else {
        panic("this can't be done in just one way: {sentence}")
      }

      return only
    }
  }

  model.with_number(cards, action, numbers[0])
}

// Whether the cards show what a sentence about the finale says that they do.
pub fn is_true_of(cards: [Held], sentence: Str) -> Bool {
  (shape, numbers) = split_numbers(sentence)
  ups = cards.count(card => card.is_up)
  downs = cards.size - ups
  is_up = cards.first_where(card => card.is_chosen)?.is_up
  match shape.replace("others", "other") {
    "# card is face up." | "# cards are face up." => ups == numbers[0]
    "Their card is #th from the top." => cards[numbers[0] - 1].is_chosen
    "Their card is the only one face up." => is_up == true and ups == 1
    "Their card is the only one face down." => is_up == false and downs == 1
    "Their card is face up, like # other." => is_up == true and ups == numbers[0] + 1 and ups > 1
    "Their card is face down, like # other." =>
      is_up == false and downs == numbers[0] + 1 and downs > 1
    "No card was chosen." => is_up is none
    else => panic("what does this mean? {sentence}")
  }
}

pub table word_for(verdict: Verdict) -> Text {
  :certain       => "CERTAIN"
  :spoiled(_)    => "CAN BE SPOILED"
  :unchecked     => "UNCHECKED"
  :unplayable(_) => "UNFINISHED"
}

// What's said of an unchecked trick.
pub const example_fails = "Too many choices to follow, but this example fails."
pub const may_work = "There are too many choices to follow. It may or may not work."

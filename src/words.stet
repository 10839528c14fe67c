// Says what a trick does and how it turned out, for the screen and the cue card.
import unicode
import ./checker { Verdict }
import ./deal { Deal }
import ./move { Action, Amount, Move }
import ./packet { Layout }
import ./rehearsal { Rehearsal }
import ./trick { Finale, Flaw, Trick }

pub fn ordinal(number: Int) -> Text {
  suffix = match number % 10 {
    _ if number % 100 is 11..=13 => "th"
    1 => "st"
    2 => "nd"
    3 => "rd"
    else => "th"
  }

  "{number}{suffix}"
}

pub fn card_count(count: Int) -> Text { count.with_noun("card", "cards") }

// A name that takes more than `width` columns is cut short.
pub fn quoted_name(trick: Trick, width: Size) -> Text {
  "\"{unicode.truncate(trick.name, width)}\""
}

pub fn start(size: Int) -> Text { "Hold {size} cards face down." }

pub fn instruction(move: Move) -> Text {
  match move {
    :counted(action, amount) => counted(action, amount)
    :deal(dealing) => dealt(dealing)
    :down_under => "Deal one down and one under, until all are down."
    :turn_packet => "Turn the whole packet over."
    :turn_every_second => "Turn over every second card, keeping the order."
  }
}

fn counted(action: Action, amount: Amount) -> Text {
  match amount {
    :exactly(count) => match action {
      :choose => "They peek at the {ordinal(count)} card, and remember it."
      :cut => "Cut {card_count(count)} from the top to the bottom."
      :turn_top if count == 1 => "Turn the top card over."
      :turn_top => "Turn the top {count} cards over as one."
      :turn_one => "Turn the {ordinal(count)} card over where it lies."
      :count_off => "Deal off {card_count(count)}, and drop the rest on top."
      :bury => "Push the top card in, so that it's {ordinal(count)}."
    }
    :between(limits) => {
      counts = "{limits.least} to {limits.most}"
      places = "{ordinal(limits.least)} to {ordinal(limits.most)}"
      match action {
        :choose => "They choose any card from {places}, and remember it."
        :cut => "They cut {counts} cards from the top to the bottom."
        :turn_top => "They turn the top {counts} cards over as one."
        :turn_one => "They turn over any one card from {places}."
        :count_off => "They deal off {counts} cards, and drop the rest on top."
        :bury => "They push the top card in, anywhere from {places}."
      }
    }
    :anything => match action {
      :choose => "They choose any card, and remember it."
      :cut => "They cut anywhere."
      :turn_top => "They turn over one or more top cards as one."
      :turn_one => "They turn over any one card where it lies."
      :count_off => "They deal off one or more cards, and drop the rest on top."
      :bury => "They push the top card in anywhere, or leave it."
    }
  }
}

fn dealt(dealing: Deal) -> Text {
  stacking = match dealing.gather {
    :first_on_top => "Stack them in order, first on top."
    :last_on_top => "Stack them in order, last on top."
    :any_order => "They stack them in any order."
    :chosen_pile_at(level) => {
      place: Text = match level {
        1 => "on top"
        _ if level == dealing.piles => "at the bottom"
        _ if level * 2 - 1 == dealing.piles => "in the middle"
        else => "{ordinal(level)} from the top"
      }

      "Put their card's pile {place}."
    }
  }

  "Deal {dealing.piles} piles. {stacking}"
}

pub const other_piles =
  "When you place their card's pile, keep the other piles in order, first on top."

pub fn promise(finale: Finale) -> Text {
  match finale {
    :chosen_at(1) => "Their card is on top."
    :chosen_at(number) => "Their card is {ordinal(number)} from the top."
    :odd_one_out => "Their card is the only one facing its way."
    :face_up(count) => "Exactly {count.with_noun("card is", "cards are")} face up."
  }
}

// What happens when that move is made with that choice.
pub fn event(move: Move, choice: Int, before: Layout) -> Text {
  match move {
    :counted(_, :exactly(_)) | :down_under | :turn_packet | :turn_every_second => instruction(move)
    :counted(action, _) => match action {
      :choose => "They choose the {ordinal(choice)} card."
      :cut => "They cut {card_count(choice)} to the bottom."
      :turn_top => "They turn over {card_count(choice)} from the top."
      :turn_one => "They turn over the {ordinal(choice)} card."
      :count_off => "They deal off {card_count(choice)}."
      :bury => "They put the top card {ordinal(choice)}."
    }
    :deal(dealing) => {
      stack = dealing.stack(choice, before.chosen_at).map(pile => "{pile + 1}")
      "The piles are stacked {stack.join(", ")} from the top."
    }
  }
}

// What the audience sees at the finale.
pub fn outcome(finale: Finale, layout: Layout) -> Text {
  if finale is :face_up(_) {
    return "{layout.faces_up.count(is_up => is_up).with_noun("card is", "cards are")} face up."
  }

  place = layout.chosen_at else return "No card was chosen."
  if finale is :chosen_at(_) { return "Their card is {ordinal(place + 1)} from the top." }

  alike = layout.faces_up.count(is_up => is_up == layout.faces_up[place]) - 1
  facing = if layout.faces_up[place] { "face up" } else { "face down" }
  if alike == 0 { return "Their card is the only one {facing}." }
  "Their card is {facing}, like {alike.with_noun("other", "others")}."
}

// Lists the marked places, as in "at 2, 5 to 8".
pub fn places(marks: [Bool]) -> Text {
  if marks.all(is_marked => is_marked) { return "anywhere" }

  var stretches = List<Text>(), passed = 0
  for stretch in marks.chunks_by(is_marked => is_marked) {
    (first, last) = (passed + 1, passed + stretch.size)
    if stretch[0] {
      stretches.push(if first == last { "{first}" } else { "{first} to {last}" })
    }

    passed = last
  }

  only = if marks.count(is_marked => is_marked) == 1 { "only " } else { "" }
  "{only}at {stretches.join(", ")}"
}

pub table headline(verdict: Verdict) -> Str {
  :certain       => "CERTAIN"
  :spoiled(_)    => "CAN BE SPOILED"
  :unchecked     => "UNCHECKED"
  :unplayable(_) => "UNFINISHED"
}

pub fn explanation(rehearsal: Rehearsal) -> Text {
  trick = rehearsal.trick
  match rehearsal.report.verdict {
    :certain => match trick.run_count() {
      some(1) => "It works, and leaves nothing to the spectator."
      some(count) => "It works in all {count.with_commas()} ways that they can choose."
      none => "It works in all the billions of ways that they can choose."
    }
    :spoiled(_) => "Some choices make the finale fail."
    :unchecked if rehearsal.spoiler() is not none =>
      "Too many choices to follow, but this example fails."
    :unchecked => "There are too many choices to follow. It may or may not work."
    :unplayable(found) => flaw(trick, found)
  }
}

fn flaw(trick: Trick, found: Flaw) -> Text {
  is_finale = found.moves_before == trick.moves.size
  part: Text = if is_finale { "The finale" } else { "Move {found.moves_before + 1}" }
  match found.lack {
    :cards(needed) => "{part} needs {needed} cards, and the packet has {trick.size}."
    :chosen_card => "{part} needs a card to be chosen first."
  }
}

expect [1, 2, 3, 4, 11, 12, 13, 21, 52].map(ordinal).join(" ")
  == "1st 2nd 3rd 4th 11th 12th 13th 21st 52nd"

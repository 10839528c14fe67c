import ./book
import ./model
import ./move { Limits }
import ./packet { Packet }
import ./performer
import ./samples { ten_pile_deal }

fn explained(trick: Trick) -> Text { explanation(Rehearsal.new(trick)) }

test "a certain trick says how many ways it can go" {
  expect explained(book.baby_hummer) == "It works in all 27 ways that they can choose."

  cuts = List.filled(20, Move.counted(:cut, :anything))
  trick = Trick { name: "", size: 52, moves: cuts, finale: :face_up(0) }
  expect explained(trick) == "It works in all the billions of ways that they can choose."
}

test "a flaw says which part lacks what" {
  expect explained(Trick { ..book.twenty_one, size: 2 })
    == "Move 2 needs 3 cards, and the packet has 2."
  expect explained(Trick { ..book.blank, moves: [] })
    == "The finale needs a card to be chosen first."
}

test "an outcome tells what the cards show, whatever was promised" {
  packet = book.baby_hummer.replay([4, 1]) else panic("it can be played")
  expect outcome(:chosen_at(1), packet.layout) == "Their card is 3rd from the top."
  expect outcome(:odd_one_out, packet.layout) == "Their card is face down, like 3 others."
  expect outcome(:face_up(2), packet.layout) == "0 cards are face up."
}

test "a deal tells how the piles were stacked" {
  packet = book.twenty_one.replay([4]) else panic("it can be played")
  expect event(book.twenty_one.moves[1], 1, packet.layout)
    == "The piles are stacked 2, 1, 3 from the top."
}

test "neighboring places are listed together" {
  expect places([true, false, true, true, true, false]) == "at 1, 3 to 5"
  expect places([false, true]) == "only at 2" and places([true, true]) == "anywhere"
}

test "a list of places names the marked ones, and no others" (marks: packet.Faces) {
  if not marks.has(true) or not marks.has(false) { return }

  var named = List.filled(marks.size, false)
  for stretch in places(marks).split(',') {
    (_, ends) = performer.split_numbers(stretch)
    for number in ends[0]..=ends[ends.size - 1] { named[number - 1] = true }
  }

  expect named == marks
}

test "every move's instruction means that move" {
  for move in model.moves_up_to(52) { expect performer.move_meant_by(instruction(move)) == move }
  for action in Action.all {
    for most in 1..=52 {
      for least in 1..=most {
        move: Move = :counted(action, :between(Limits { least, most }))
        expect performer.move_meant_by(instruction(move)) == move
      }
    }
  }
}

test "the numbers that an instruction allows are just those that are followed" {
  for size in 2..=52 {
    for move in model.moves_up_to(size) {
      if move is not :counted(_, _) { continue }
      expect performer.numbers_allowed_by(instruction(move), size) == move.choice_range(size)
    }
  }
}

test "every finale's promise means that finale" {
  var finales: List<Finale> = [:odd_one_out, :face_up(0)]
  for number in 1..=52 { finales.append([:chosen_at(number), :face_up(number)]) }
  for finale in finales { expect performer.finale_meant_by(promise(finale)) == finale }
}

fn after(packet: Packet, action: Action, number: Int) -> Packet {
  packet.after(:counted(action, :anything), number) else panic("it can be played")
}

// Of the orders of more than five piles, this tries about 120 that are spread over them all.
test "doing what an event tells of leaves the packet that the move left" {
  size = each(2, 3, 11, 52)
  before = after(after(Packet.fresh(size), :choose, size - 1), :turn_top, size / 2)
  for move in model.moves_up_to(size) {
    (first, last) = move.choice_range(size)
    for choice in first..=last by max((last - first) / 119, 1) {
      left = before.after(move, choice) else panic("it can be played")
      told = event(move, choice, before.layout)
      expect performer.carried_out(model.held(before), told) == model.held(left)
    }
  }
}

test "an outcome is true of the cards, however five of them lie" {
  finales: List<Finale> = [:chosen_at(2), :odd_one_out, :face_up(2)]
  for pattern in 0..32 {
    var packet = Packet.fresh(5)
    for place in 0..5 {
      if (pattern >> place) % 2 == 1 { packet = after(packet, :turn_one, place + 1) }
    }

    for number in 0..=5 {
      if number > 0 { packet = after(packet, :choose, number) }
      for finale in finales {
        expect performer.is_true_of(model.held(packet), outcome(finale, packet.layout))
      }
    }
  }
}

test "a verdict promises no more than was checked" {
  expect explained(Trick { name: "", size: 10, moves: [ten_pile_deal], finale: :face_up(0) })
    == "There are too many choices to follow. It may or may not work."

  fixed = Trick { name: "", size: 3, moves: [:down_under], finale: :face_up(0) }
  expect explained(fixed) == "It works, and leaves nothing to the spectator."
  expect explained(Trick { ..fixed, moves: [:counted(:cut, :anything)] })
    == "It works in all 2 ways that they can choose."
}

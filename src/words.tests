import ./book

fn explained(trick: Trick) -> Text { explanation(trick, checker.check(trick).verdict) }

test "a certain trick says how many ways it can go" {
  expect explained(book.baby_hummer) == "It works in all 27 ways that they can choose."

  cuts = List.filled(20, Move.counted(:cut, :anything))
  trick = Trick { name: "", size: 52, moves: cuts, finale: :face_up(0) }
  expect explained(trick) == "It works in all the billions of ways that they can choose."
}

test "a flaw says which part lacks what" {
  expect explained(Trick { ..book.twenty_one, size: 2 })
    == "Move 2 needs 3 cards, and the packet has 2."
  expect explained(Trick { ..book.blank, moves: [] })
    == "The finale needs a card to be chosen first."
}

test "an outcome tells what the cards show, whatever was promised" {
  packet = book.baby_hummer.replay([4, 1]) else panic("it can be played")
  expect outcome(:chosen_at(1), packet.layout) == "Their card is 3rd from the top."
  expect outcome(:odd_one_out, packet.layout) == "Their card is face down, like 3 others."
  expect outcome(:face_up(2), packet.layout) == "0 cards are face up."
}

test "a deal tells how the piles were stacked" {
  packet = book.twenty_one.replay([4]) else panic("it can be played")
  expect event(book.twenty_one.moves[1], 1, packet.layout)
    == "The piles are stacked 2, 1, 3 from the top."
}

test "neighboring places are listed together" {
  expect places([true, false, true, true, true, false]) == "at 1, 3 to 5"
  expect places([false, true]) == "only at 2" and places([true, true]) == "anywhere"
}

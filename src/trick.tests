import ./book

fn finale_works(trick: Trick, run: [Int]) -> Bool {
  trick.replay(run) is some(packet) and trick.finale.works(packet.layout)
}

test "the twenty-one card trick finds any card" {
  number = each(1..=21)
  packet = book.twenty_one.replay([number, 1, 1, 1]) else panic("it can be played")
  expect packet.cards[10] == number - 1 and packet.chosen_card() == number - 1
  expect finale_works(book.twenty_one, [number, 1, 1, 1])
}

test "each finale tells a success from a failure" {
  layout = Layout { faces_up: [true, false, true], chosen_at: 1 }
  expect Finale.chosen_at(2).works(layout) and not Finale.chosen_at(each(1, 3)).works(layout)
  expect Finale.face_up(2).works(layout) and not Finale.face_up(each(1, 3)).works(layout)
  expect Finale.odd_one_out.works(layout)
  expect not Finale.odd_one_out.works(Layout { ..layout, chosen_at: 0 })
  expect not Finale.odd_one_out.works(Layout { faces_up: [true, false, false], chosen_at: 1 })
}

test "a run that's too long, or has a choice that wasn't offered, isn't played" {
  expect book.blank.replay([1, 1]) is none and book.blank.replay([9]) is none
}

test "no trick in the book has a flaw" {
  expect book.tricks.all(trick => trick.first_flaw() is none)
}

test "a move or a finale may lack cards, or a chosen card" {
  expect Trick { ..book.twenty_one, size: 2 }.first_flaw()
    == Flaw { moves_before: 1, lack: :cards(3) }
  expect Trick { ..book.twenty_one, size: 10 }.first_flaw()
    == Flaw { moves_before: 4, lack: :cards(11) }
  expect Trick { ..book.twenty_one, moves: book.twenty_one.moves.reversed() }.first_flaw()
    == Flaw { moves_before: 0, lack: :chosen_card }
  expect Trick { ..book.blank, moves: [] }.first_flaw()
    == Flaw { moves_before: 0, lack: :chosen_card }
}

import ./deal { Deal, Gather }
import ./move { Limits }

// Writes each card as its first place, from 1, with ^ if it's face up and * if it's the chosen one.
fn picture(packet: Packet) -> Text {
  var words = List<Text>()
  for place, card in packet.cards {
    face = if packet.layout.faces_up[place] { "^" } else { "" }
    mark = if packet.layout.chosen_at == place { "*" } else { "" }
    words.push("{card + 1}{face}{mark}")
  }

  words.join(" ")
}

fn played(size: PacketSize, moves: [(Move, Int)]) -> Text {
  var packet = Packet.fresh(size)
  for (move, choice) in moves { packet = packet.after(move, choice) else return "refused" }
  picture(packet)
}

fn free(action: move.Action, choice: Int) -> (Move, Int) { (:counted(action, :anything), choice) }

test "each move does what hands would do" {
  expect played(5, [free(:choose, 2)]) == "1 2* 3 4 5"
  expect played(5, [free(:cut, 2)]) == "3 4 5 1 2"
  expect played(5, [free(:turn_top, 3)]) == "3^ 2^ 1^ 4 5"
  expect played(5, [free(:turn_one, 4)]) == "1 2 3 4^ 5"
  expect played(5, [free(:count_off, 3)]) == "4 5 3 2 1"
  expect played(5, [free(:bury, 3)]) == "2 3 1 4 5"
  expect played(5, [free(:turn_one, 1), (:turn_packet, 1)]) == "5^ 4^ 3^ 2^ 1"
  expect played(5, [(:turn_every_second, 1)]) == "1 2^ 3 4^ 5"
}

test "the chosen card is followed, until another is chosen" {
  expect played(4, [free(:choose, 1), free(:turn_top, 2), free(:cut, 1)]) == "1^* 3 4 2^"
  expect played(4, [free(:choose, 1), free(:cut, 1), free(:choose, 2)]) == "2 3* 4 1"
}

test "a choice that the move doesn't offer is refused" {
  expect played(4, [free(:cut, each(-1, 0, 4, 5))]) == "refused"
  expect played(4, [(:counted(:cut, :between(Limits { least: 2, most: 3 })), each(1, 4))])
    == "refused"
  expect played(4, [(:counted(:cut, :between(Limits { least: 2, most: 5 })), 2)]) == "refused"
  expect played(4, [(:counted(:cut, :exactly(2)), 3)]) == "refused"
}

fn three_piles(gather: Gather, choice: Int = 1) -> (Move, Int) {
  (:deal(Deal { piles: 3, gather }), choice)
}

test "piles may be uneven, and are stacked as the deal says" {
  expect played(7, [three_piles(:first_on_top)]) == "7 4 1 5 2 6 3"
  expect played(7, [three_piles(:last_on_top)]) == "6 3 5 2 7 4 1"
  expect played(7, [three_piles(:any_order, 2)]) == "5 2 7 4 1 6 3"
  expect played(7, [free(:choose, 4), three_piles(:chosen_pile_at(2))]) == "5 2 7 4* 1 6 3"
  expect played(7, [free(:choose, 6), three_piles(:chosen_pile_at(1))]) == "6* 3 7 4 1 5 2"
}

test "a deal needs a card for each pile, and a chosen card if it looks for one" {
  expect played(2, [three_piles(:first_on_top)]) == "refused"
  expect played(7, [three_piles(:chosen_pile_at(2))]) == "refused"
}

test "the last card of a down-under deal ends on top" {
  expect played(8, [(:down_under, 1)]) == "8 4 6 2 7 5 3 1"
  expect played(5, [(:down_under, 1)]) == "2 4 5 3 1"
}

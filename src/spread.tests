import ./cards { PacketSize }
import ./model
import ./move { Action }
import ./onlooker

fn drawn(packet: Packet, possible: List<Bool>?, columns: Int) -> Frame {
  var session = ui.Session.new((columns, 60))
  session.render((edit provider) => with ui.View = edit provider { show(packet, possible) })
}

// The spectator makes each move, with its number brought into range.
fn packet_after(size: PacketSize, moves: [(Action, u8)]) -> Packet {
  var packet = Packet.fresh(size)
  for (action, number) in moves {
    packet = packet.after(:counted(action, :anything), 1 + number % (size - 1))
      else panic("it can be played")
  }

  packet
}

test "cards are drawn in their order, and only a face-down one has a pattern" {
  // The ace is chosen, and the top two cards are turned over as one.
  packet = packet_after(4, [(:choose, 0), (:turn_top, 1)])
  possible: List<Bool> = [false, true, false, true]
  expect drawn(packet, possible, 23).text().trim_end().lines() == [
    "  1     2     3     4",
    "╭───╮ ╭───╮ ╭───╮ ╭───╮",
    "│2♥ │ │A♠ │ │3♣ │ │4♦ │",
    "│   │ │   │ │░░░│ │░░░│",
    "╰───╯ ╰───╯ ╰───╯ ╰───╯",
    "        ★           ▲",
  ]
  expect drawn(packet, possible, 22).text().trim_end().lines() == [
    " 1   2   3   4",
    "2♥  A♠  3♣  4♦",
    "        ░░░ ░░░",
    "     ★       ▲",
  ]
}

type Columns = Int where 15 <= it <= 320

test "any packet can be read back from its picture" (
  size: PacketSize,
  moves: List<(Action, u8)>,
  marked: Set<u8>?,
  columns: Columns,
) {
  packet = packet_after(size, moves)
  possible = marked.map(numbers => {
    List.filled_by(size, place => numbers.any(number => number % size == place))
  })

  seen = onlooker.cards_on(drawn(packet, possible, columns))
  expect seen.map(one => one.card) == model.held(packet)
  for place, one in seen {
    expect one.is_marked == (possible is some(marks) and marks[place] and not one.card.is_chosen)
  }
}

test "a packet of each size can be read back, with both faces showing" {
  moves: List<(Action, u8)> = [(:choose, 7), (:turn_top, 29), (:cut, 11), (:count_off, 18)]
  for size in 2..=cards.deck_size {
    packet = packet_after(size, moves)
    expect onlooker.cards_on(drawn(packet, none, 76)).map(one => one.card) == model.held(packet)
  }
}

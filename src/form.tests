// Nudges the field in each row by that much, in a packet of 5.
fn after_nudges(take line: Line, nudges: [(Size, Int)]) -> Text {
  var current = line
  for (row, total) in nudges {
    for _ in 0..total.abs() {
      current = current.nudged(current.fields()[row].0, total.sign(), 5)
    }
  }

  current.text()
}

const cut: Line = :move(:counted(:cut, :anything))
const piles: Line = :move(:deal(Deal { piles: 3, gather: :first_on_top }))

test "numbers stop at the size of the packet, or of the deck" {
  expect after_nudges(cut, [(0, 1), (1, 9)]) == "Cut 5 cards from the top to the bottom."
  expect after_nudges(:start(5), [(0, 99)]) == "Hold 52 cards face down."
  expect after_nudges(:start(5), [(0, -9)]) == "Hold 2 cards face down."
  expect after_nudges(:finale(:odd_one_out), [(0, 1), (1, -9)]) == "Exactly 0 cards are face up."
}

test "a limit pushes the other one along" {
  expect after_nudges(cut, [(0, -1), (1, 9)]).starts_with("They cut 4 to 5 cards")
  expect after_nudges(cut, [(0, -1), (1, 9), (2, -2)]).starts_with("They cut 2 to 3 cards")
}

test "their pile stays among the piles when there are fewer" {
  expect after_nudges(piles, [(1, -1), (2, 5), (0, -1)])
    == "Deal 2 piles. Put their card's pile at the bottom."
}

test "a nudge keeps its field in its row, for any line" (
  line: Line,
  row: u8,
  offset: Nudge,
  size: PacketSize,
) {
  fields = line.fields()
  if fields.is_empty() { return }
  at = row % fields.size
  expect line.nudged(fields[at].0, offset, size).fields()[at].0 == fields[at].0
}

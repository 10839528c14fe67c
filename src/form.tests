// Nudges the field in each row by that much, in a packet of 5.
fn after_nudges(take line: Line, nudges: [(Size, Int)]) -> Text {
  var current = line
  for (row, total) in nudges {
    for _ in 0..total.abs() {
      current = current.nudged(current.fields()[row].0, total.sign(), 5)
    }
  }

  current.text()
}

const cut: Line = :move(:counted(:cut, :anything))
const piles: Line = :move(:deal(Deal { piles: 3, gather: :first_on_top }))

test "numbers stop at the size of the packet, or of the deck" {
  expect after_nudges(cut, [(0, 1), (1, 9)]) == "Cut 5 cards from the top to the bottom."
  expect after_nudges(:start(5), [(0, 99)]) == "Hold 52 cards face down."
  expect after_nudges(:start(5), [(0, -9)]) == "Hold 2 cards face down."
  expect after_nudges(:finale(:odd_one_out), [(0, 1), (1, -9)]) == "Exactly 0 cards are face up."
}

test "a limit pushes the other one along" {
  expect after_nudges(cut, [(0, -1), (1, 9)]).starts_with("They cut 4 to 5 cards")
  expect after_nudges(cut, [(0, -1), (1, 9), (2, -2)]).starts_with("They cut 2 to 3 cards")
}

test "their pile stays among the piles when there are fewer" {
  expect after_nudges(piles, [(1, -1), (2, 5), (0, -1)])
    == "Deal 2 piles. Put their card's pile at the bottom."
}

test "a nudge keeps its field in its row, for any line" (
  line: Line,
  row: u8,
  offset: Nudge,
  size: PacketSize,
) {
  fields = line.fields()
  if fields.is_empty() { return }
  at = row % fields.size
  expect line.nudged(fields[at].0, offset, size).fields()[at].0 == fields[at].0
}

// Every line that the arrows lead to from this one.
fn reachable(take first: Line, size: PacketSize) -> Set<Line> {
  var found = Set.of([first]), waiting: List<Line> = [first]
  while waiting.pop() is some(line) {
    for (field, _) in line.fields() {
      for offset in [-1, 1] {
        next = line.nudged(field, offset, size)
        if not found.has(next) {
          found.add(next)
          waiting.push(next)
        }
      }
    }
  }

  found
}

test "the arrows reach every setting that the packet has cards for, and no other" {
  size = each(3, 12)
  var cuts = Set.of([cut]), deals = Set<Line>()
  var finales = Set.of([Line.finale(:odd_one_out), :finale(:face_up(0))])
  for number in 1..=size {
    cuts.add(:move(:counted(:cut, :exactly(number))))
    for least in 1..number {
      cuts.add(:move(:counted(:cut, :between(Limits { least, most: number }))))
    }

    finales.add(:finale(:chosen_at(number)))
    finales.add(:finale(:face_up(number)))
  }

  for count in 2..=min(size, 10) {
    var gathers: List<Gather> = [:first_on_top, :last_on_top, :any_order]
    for level in 1..=count { gathers.push(:chosen_pile_at(level)) }
    for gather in gathers { deals.add(:move(:deal(Deal { piles: count, gather }))) }
  }

  expect reachable(cut, size) == cuts and reachable(piles, size) == deals
  expect reachable(:finale(:odd_one_out), size) == finales
}

// What the form shows each time that the right arrow is pressed in this row, until it goes round.
fn options_in(take first: Line, row: Size) -> List<Text> {
  var line = first, shown = List<Text>()
  loop {
    text = line.fields().map(((field, value)) => "{field.label}: {value}").join("; ")
    if shown.has(text) { return shown }
    shown.push(text)
    line = line.nudged(line.fields()[row].0, 1, 6)
  }
}

test "each option is named for what it does" {
  expect options_in(cut, 0) == [
    "Who decides: they do, freely",
    "Who decides: you; Number: 1",
    "Who decides: they do, within limits; At least: 1; At most: 2",
  ]
  expect options_in(piles, 1) == [
    "Piles: 3; Stacking: first pile on top",
    "Piles: 3; Stacking: last pile on top",
    "Piles: 3; Stacking: they decide",
    "Piles: 3; Stacking: by their card's pile; Their pile goes: 2nd",
  ]
  expect options_in(:finale(:chosen_at(1)), 0) == [
    "You promise: where their card is; Number: 1",
    "You promise: the odd one out",
    "You promise: how many are face up; Number: 3",
  ]
}

import ./book
import ./deal
import ./move

// Every kind of move and amount, written out as members' notebooks have them.
const saved = """
  \{"name": "Zoë's ♠", "size": 9, "moves": [
    \{"counted": ["choose", "anything"]},
    \{"counted": ["cut", \{"between": \{"least": 2, "most": 4}}]},
    \{"counted": ["bury", \{"exactly": 7}]},
    \{"deal": \{"piles": 3, "gather": \{"chosen_pile_at": 2}}},
    "down_under"
  ], "finale": \{"chosen_at": 5}}
  """

test "a file says what its trick is" {
  expect decode(saved) == Trick {
    name: "Zoë's ♠",
    size: 9,
    moves: [
      :counted(:choose, :anything),
      :counted(:cut, :between(move.Limits { least: 2, most: 4 })),
      :counted(:bury, :exactly(7)),
      :deal(deal.Deal { piles: 3, gather: :chosen_pile_at(2) }),
      :down_under,
    ],
    finale: :chosen_at(5),
  }
}

test "the book's tricks come back, and so do unfinished ones and odd names" {
  trick = each(book.tricks)
  name = each(trick.name, "../up", "\"\\\{}", "z".repeat(300))
  changed = Trick { ..trick, name, size: each(trick.size, 2) }
  expect decode(encode(changed)) == changed
}

test "a file that's cut short anywhere is damaged" {
  contents = encode(each(book.tricks))
  for size in 0..contents.size { expect decode(contents.bytes[..size]) is none }
}

test "a file that describes something that the toy doesn't allow is damaged" {
  (good, bad) = each(
    (`"size": 9`, `"size": 1`),
    (`"size": 9`, `"size": 53`),
    (`"size": 9,`, ""),
    (`"size": 9`, `"size": 9, "size": 8`),
    (`"size": 9`, `"size": 9, "jokers": 2`),
    (`"least": 2`, `"least": 4`),
    (`"least": 2`, `"least": 5`),
    (`"exactly": 7`, `"exactly": 0`),
    (`"piles": 3`, `"piles": 11`),
    (`"chosen_pile_at": 2`, `"chosen_pile_at": 4`),
    (`"chosen_at": 5`, `"chosen_at": 53`),
    ("down_under", "riffle"),
    ("Zoë's ♠", ""),
    ("Zoë's ♠", " padded"),
    ("Zoë's ♠", `red\u001b[31m`),
    ("5}}", "5}} and more"),
  )

  expect saved.contains(good) and decode(saved.replace(good, bad)) is none
}

test "no name gives a file that's hidden, long or somewhere else" (name: Text) {
  file = new_name(Trick { ..book.blank, name }, [])
  expect file.size <= 60 and not file.starts_with("-") and not file.starts_with(".")
  expect file.bytes.all(byte => byte is 'a'..='z' | '0'..='9' | '-' | '.')
}

test "a new file takes the first number that no file of its stem has" {
  files: List<Text> = ["ours-1.txt", "ours-2-00012a7fc3ff.txt", "ours-too-3.txt", "ours-4.txt"]
  expect new_name(Trick { ..book.blank, name: "Ours" }, files).starts_with("ours-3-")
}

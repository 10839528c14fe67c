import file_details
import sim
import system { FakeDisk, FakeLog }
import tasks
import ./book
import ./desk { club, copy_in, kept, ours, theirs }

with Fs, Disk, FileInfo, FileControl = FakeDisk.new(), Log = FakeLog.new()

fn names() -> List<Text> { kept().map(trick => trick.name) }

fn taken_by(trick: Trick, agreed: Page? = none) -> Page {
  :name_is_taken(:replaceable(page)) = club().keep(trick, agreed) else panic("it didn't ask")
  page
}

test "the folder is made when a trick is first kept, and a trick is only kept once" {
  expect club().contents() == Contents {} and not io.exists("club")
  expect club().keep(ours) == :kept and club().keep(ours) == :kept
  expect kept() == [ours] and Fs.files.size == 1
  expect Fs.files.keys()[0].starts_with("club/tricks/ours-")
}

test "a file is named after its trick" {
  (name, start) = each(
    ("Fifteen Mended", "fifteen-mended-1"),
    ("../up", "up-1"),
    ("A/B", "a-b-1"),
    ("♠", "trick-1"),
    ("z".repeat(300), "z".repeat(40) + "-1"),
  )

  Random.bytes.answer_next([0x00, 0x01, 0x2a, 0x7f, 0xc3, 0xff])
  _ = club().keep(Trick { ..ours, name })
  expect io.list_names("club/tricks") == ["{start}-00012a7fc3ff.txt"]
}

test "names that differ only in capitals are listed in the order that they were kept" {
  copy_in("ours-1.txt", ours)
  later: List<Text> = ["ours", "OURS", "oUrs", "ourS", "OUrs"]
  for name in later { _ = club().keep(Trick { ..ours, name }) }
  expect names() == [ours.name] + later
}

test "tricks are listed alphabetically, whatever their capitals and accents" {
  for name in ["zebra", "Fifteen", "Émile", "almost", "Zoë"] {
    _ = club().keep(Trick { ..ours, name })
  }

  expect names() == ["almost", "Émile", "Fifteen", "zebra", "Zoë"]
}

test "names that differ at all are kept apart, even on a disk that ignores capitals" {
  Fs.ignores_case = each(false, true)
  long = "z".repeat(300)
  odd: List<Text> = ["../up", "a/b", "A/B", "a b", ".", "♠", "♥", "é", "e\u{301}", long, "{long}z"]
  for name in odd { expect club().keep(Trick { ..ours, name }) == :kept }
  expect names().sorted() == odd.sorted()
  expect io.list_names("club/tricks").size == odd.size and Fs.files.size == odd.size
}

test "a different trick with the same name is replaced only by agreement" {
  _ = club().keep(ours)
  page = taken_by(theirs)
  expect page.trick == ours and kept() == [ours]
  expect club().keep(theirs, page) == :kept and kept() == [theirs]
}

test "a file from before names had a random end still opens, and keeps its name" {
  copy_in("ours-1.txt", ours)
  expect kept() == [ours] and club().keep(theirs, taken_by(theirs)) == :kept
  expect club().contents() == Contents { pages: [Page { file: "ours-1.txt", trick: theirs }] }
}

test "agreeing to replace one trick isn't agreeing to replace what has taken its place" {
  _ = club().keep(ours)
  third = Trick { ..ours, size: 10 }
  page = taken_by(third)
  _ = club().keep(theirs, page)
  expect taken_by(third, page).trick == theirs and kept() == [theirs]

  io.save("club/tricks/{page.file}", "\{")
  expect club().keep(third, page) == :kept and kept() == [third]
  expect io.read_text("club/tricks/{page.file}") == "\{"
}

test "a file that's copied in is a page too, and neither of two namesakes is replaced" {
  _ = club().keep(ours)
  page = taken_by(theirs)
  io.save(
    "club/tricks/x",
    each("", "\u{feff}", "\r\n", " ".repeat(20).bytes) + trick_file.encode(theirs),
  )
  expect club().keep(theirs) == :kept and kept() == [ours, theirs]

  third = Trick { ..ours, size: 10 }
  expect club().keep(third, page) == :name_is_taken(:namesakes(2))
  expect kept() == [ours, theirs]
}

type Damage = cut_short | emptied | not_text | unreadable | made_a_folder | made_a_link

test "a damaged file is named, is left alone, and gets in no trick's way" {
  _ = club().keep(book.nearly)
  _ = club().keep(ours)
  damaged = taken_by(theirs).file
  path: Path = "club/tricks/{damaged}"
  whole = io.read(path)
  match each(Damage.all) {
    :cut_short => io.save(path, whole[..whole.size / 2])
    :emptied => io.save(path, "")
    :not_text => io.save(path, List.filled(100, u8(0xff)))
    :unreadable => Fs.denied = ["club/tricks/{damaged}"]
    :made_a_folder => {
      io.remove(path)
      io.make_folders(path)
    }
    :made_a_link => {
      io.rename(path, "club/elsewhere")
      file_details.make_symlink("../elsewhere", path)
    }
  }

  before = copy Fs.files
  expect club().contents().damaged == [damaged] and kept() == [book.nearly]
  expect club().keep(theirs) == :kept and kept() == [book.nearly, theirs]
  expect club().contents().damaged == [damaged]
  for file, contents in before { expect Fs.files[file] == contents }
}

test "hidden files aren't damage" {
  Fs.files["club/tricks/.DS_Store"] = [0]
  expect club().contents() == Contents {}
}

test "a file in the folder's place is reported, and left alone" {
  file = each("club", "club/tricks")
  Fs.files[file] = ['x']
  why = "a file is in the way of the notebook's folder"
  expect club().contents() fails Trouble { why }
  expect club().keep(ours) fails Trouble { why }
  expect not club().holds(ours) and Fs.files[file] == ['x']
}

// Every name on the disk, without following links.
fn everything() -> List<Text> { io.walk(".", _ => true).map(entry => entry.name) }

test "behind any links, a notebook is only empty if its folder can be reached or made" {
  _ = club().keep(ours)
  io.make_folders("home")
  file_details.make_symlink("club", "link")
  file_details.make_symlink("link", "chain")
  file_details.make_symlink("../club", "home/link")
  start = each("link", "./link", "/here/link", "chain", "home/link", "home/../link")
  (rest, has_ours) = each(
    ("", false),
    ("/", false),
    ("/.", false),
    ("/new", false),
    ("/new/deeper/", false),
    ("/tricks", true),
    ("//tricks/.", true),
    ("/../club/tricks", true),
  )

  linked = Notebook.new(system.any_path(start + rest))
  io.rename("club", "unplugged")
  before = everything()
  why = "a link to the notebook's folder leads nowhere"
  expect linked.contents() fails Trouble { why }
  expect linked.keep(ours) fails Trouble { why }
  expect linked.remove(Page { file: "ours-1.txt", trick: ours }) fails Trouble { why }
  expect not linked.holds(ours) and everything() == before

  io.rename("unplugged", "club")
  expect linked.contents().pages.map(page => page.trick) == if has_ours { [ours] } else { [] }
  expect linked.keep(ours) == :kept and linked.holds(ours)
}

test "a path that goes through a missing folder and back out isn't an empty notebook" {
  _ = club().keep(ours)
  astray = Notebook.new(system.any_path(each("gone/../club/tricks", "club/gone/../tricks")))
  expect astray.contents() fails Trouble { why: "no such file or folder" }
}

test "whichever call fails, a notebook that has a trick isn't read as empty" {
  _ = club().keep(ours)
  Fs.failing_calls = [each(0..20)]
  expect (club().contents() != Contents {}) catch _ { true }
}

test "a notebook isn't read as empty if the disk says for a moment that something is missing" {
  _ = club().keep(ours)
  match each(0..3) {
    0 => Disk.open.answer_next(:failed(:missing))
    1 => FileInfo.read_names.answer_next(:failed(:missing))
    else => Disk.read_at.answer_next(:failed(:missing))
  }

  expect (club().contents() != Contents {}) catch _ { true }
}

test "a full disk is reported, and the trick that was to be replaced stays" {
  _ = club().keep(ours)
  page = taken_by(theirs)
  Fs.free_bytes = 0
  expect club().keep(theirs, page) fails Trouble { why: "the disk is full" }
  expect club().contents() == Contents { pages: [page] }
}

test "a toy that's stuck with the notebook doesn't freeze the others for good" {
  _ = club().keep(ours)
  _lock = io.lock("club/tricks/")
  expect club().keep(book.blank) fails Trouble { why: "the notebook is busy, so try again" }
  expect kept() == [ours]
}

test "a trick that was called kept outlasts a power cut, even after a try that failed" {
  Fs.failing_changes = [each(0..12)]
  _ = club().keep(ours) catch _ { :kept }
  Fs.failing_changes = []
  if each(false, true) or not club().holds(ours) { expect club().keep(ours) == :kept }
  Disk.restart(each(0..10))
  expect kept() == [ours]
}

test "a page is removed only if it's still as it was" {
  _ = club().keep(book.nearly)
  _ = club().keep(ours)
  stale = taken_by(theirs)
  _ = club().keep(theirs, stale)
  expect not club().remove(stale) and kept() == [book.nearly, theirs]

  page = taken_by(ours)
  expect club().remove(page) and not club().remove(page) and kept() == [book.nearly]

  io.save("club/tricks/{page.file}", "\{")
  expect not club().remove(page) and club().contents().damaged == [page.file]
}

test "marking a file read-only doesn't protect it" {
  is_root = each(false, true)
  (Fs.user, Fs.ignores_modes) = (if is_root { 0 } else { 1000 }, is_root)
  _ = club().keep(ours)
  page = taken_by(theirs)
  file_details.chmod("club/tricks/{page.file}", 0o444)
  if is_root {
    expect club().keep(theirs, page) == :kept and kept() == [theirs]
  } else {
    expect club().keep(theirs, page) fails Trouble { why: "permission was denied" }
  }

  expect club().remove(club().contents().pages[0]) and kept().is_empty()
}

// meetings.tests races whole toys, but its runs are too long to try many orders.
test "of three who replace one page at once, just one does" {
  _ = club().keep(ours)
  page = taken_by(theirs)
  outcomes = simulate(only: [], () => {
    sim.set_max_delay(20ms)  // One that's held up for five seconds makes the others give up.
    tasks.map_index(3, index => club().keep(Trick { ..ours, size: 9 + index }, page))
  })

  winner = outcomes.find(:kept) else panic("none kept it")
  expect outcomes.count(outcome => outcome is :kept) == 1
  expect kept() == [Trick { ..ours, size: 9 + winner }]
}

// Members often start from the same trick, and a file keeps its name when its trick is replaced.
test "pooling notebooks' files loses no trick, however alike they began" {
  name = each("Ours", "♠", "z".repeat(300))
  is_changed_later = each(false, true)
  io.make_folders("club/tricks")
  var pooled = List<Trick>()
  for size in 2..=52 {
    (own, trick) = (Notebook.new("member-{size}"), Trick { ..ours, name, size })
    if is_changed_later { _ = own.keep(Trick { ..ours, name }) }
    expect own.keep(trick, own.contents().pages.first()) == :kept
    pooled.push(trick)

    file = own.contents().pages[0].file
    io.copy_file("member-{size}/{file}", "club/tricks/{file.lower_ascii()}")
  }

  expect kept().size == pooled.size and kept().sorted_by(trick => trick.size) == pooled
}

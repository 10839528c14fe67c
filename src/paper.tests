// Compares series of edits with the same edits made on paper. `Paper` is the model for app.stet, so
// it mustn't share that file's code.
import system { FakeDisk, FakeLog }
import ./book
import ./checker
import ./cue_card
import ./deal { Deal }
import ./desk { Desk, down, escape, left, right, screen_after, up }
import ./model
import ./move { Move }
import ./onlooker
import ./performer
import ./rehearsal
import ./trick { Trick }
import ./words

with Fs, Disk, FileInfo, FileControl = FakeDisk.new(), Log = FakeLog.new()

// The keys that add each move of the menu with its settings left alone, and what it's called there.
const additions: List<(Text, Text, Move)> = [
  ("p\r", "Pick a card", :counted(:choose, :anything)),
  ("c\r", "Cut the packet", :counted(:cut, :anything)),
  ("d\r", "Deal into piles", :deal(Deal { piles: 2, gather: :first_on_top })),
  ("f\r", "Deal off", :counted(:count_off, :exactly(2))),
  ("u", "Deal one down", :down_under),
  ("b\r", "Bury", :counted(:bury, :exactly(2))),
  ("t\r", "Turn the top cards", :counted(:turn_top, :exactly(2))),
  ("o\r", "Turn one card", :counted(:turn_one, :exactly(1))),
  ("e", "Turn every second card", :turn_every_second),
  ("w", "Turn the whole packet", :turn_packet),
]

type Edit =
  | go_up
  | go_down
  | choose_next
  | add(u8)
  | remove
  | earlier
  | later
  | shrink
  | fit
  | open(u8)
  | name(Name)
  | undo

type Name = blank | mine | spelling
type Edits = List<Edit> where it.size <= 12

// A trick on paper, with a finger on one of its lines, and the sheets that it replaced.
// `shifts` has the line of each move whose choice was moved on from the middle one, once each time.
data Paper { trick: Trick, line: Int = 0, past: List<(Trick, Int)> = [], shifts: List<Int> = [] }

fn Paper.example(self) -> List<Int> {
  List.filled_by(@trick.moves.size, index => {
    (first, last) = @trick.moves[index].choice_range(@trick.size)
    first + ((last - first) / 2 + @shifts.count(line => line == index + 1)) % (last - first + 1)
  })
}

// Makes the edit, and returns the keys that make it on the screen.
fn Paper.apply(edit self, change: Edit) -> Text {
  var trick = @trick, line = @line
  last = trick.moves.size
  keys: Text = match change {
    :go_up => {
      line = max(line - 1, 0)
      up
    }
    :go_down => {
      line = min(line + 1, last + 1)
      down
    }
    :choose_next => {
      @shifts.push(line)
      right
    }
    :add(pick) => {
      (typed, _, move) = additions[pick % additions.size]
      line = min(line + 1, last + 1)
      trick.moves.insert(line - 1, move)
      "a{typed}"
    }
    :remove => {
      if 1 <= line <= last { trick.moves.remove(line - 1) }
      "x"
    }
    :earlier => {
      if 2 <= line <= last {
        trick.moves.swap(line - 1, line - 2)
        line -= 1
      }

      "["
    }
    :later => {
      if 1 <= line < last {
        trick.moves.swap(line - 1, line)
        line += 1
      }

      "]"
    }
    :shrink => {
      keys = "{up.repeat(line)}\r{left}\r"
      (trick.size, line, @line) = (max(trick.size - 1, 2), 0, 0)
      keys
    }
    :fit => {
      if trick.replay(@example()) is some(ending)
          and model.fitted(model.held(ending), trick.finale) is some(finale) {
        (trick.finale, line) = (finale, last + 1)
      }

      "f"
    }
    :open(pick) => {
      (trick, line) = (book.tricks[pick % book.tricks.size], 0)
      @shifts.clear()
      "b{pick % book.tricks.size + 1}" + if book.tricks.has(@trick) { "" } else { "y" }
    }
    :name(:blank) => "n\r"
    :name(name) => {
      trick.name = if name is :mine { "Mine" } else { book.spelling.name }
      "n{trick.name}\r"
    }
    :undo => {
      if @past.pop() is some(sheet) {
        (@trick, @line) = sheet
        @shifts.clear()
      }

      return "u"
    }
  }

  if trick != @trick {
    @past.push((@trick, @line))
    if change is not :name(_) | :fit { @shifts.clear() }
  }

  (@trick, @line) = (trick, line)
  keys
}

fn listing(trick: Trick) -> List<Text> {
  var rows: List<Text> = ["Start {words.start(trick.size)}"]
  for index, move in trick.moves {
    ways = move.choice_count(trick.size)
    rows.push("{index + 1} {words.instruction(move)}" + if ways > 1 { " {ways} ways" } else { "" })
  }

  rows + ["Finale {words.promise(trick.finale)}"]
}

fn expect_edits_to_show(edits: [Edit]) {
  var desk = Desk.new(book.spelling), paper = Paper { trick: book.spelling }
  desk.session.resize((80, 60))
  for change in edits {
    screen = desk.press(paper.apply(change))
    trick = paper.trick
    expect desk.app.rehearsal.trick == trick and desk.app.rehearsal.step == paper.line
    expect desk.app.rehearsal.example == paper.example()
    expect onlooker.moves_on(desk.frame()) == listing(trick)

    fresh = rehearsal.Rehearsal.new(trick)
    verdict = checker.check(trick).verdict
    expect screen.contains("\n {performer.word_for(verdict)}  {words.explanation(fresh)}")

    preview = desk.press("p")
    for line in cue_card.lines(fresh) { expect preview.contains(line) }
    _ = desk.press(escape)
  }
}

test "after any edits, the moves, the verdict and the cue card are the trick's as it stands" (
  edits: Edits,
) {
  expect_edits_to_show(edits)
}

test "a choice outlasts naming and fitting, and no other edit or undo, even of one of those" {
  next: Edit =
    each(:add(0), :remove, :earlier, :later, :shrink, :fit, :open(4), :name(:blank), :undo)
  expect_edits_to_show([:go_down, :go_down, :choose_next, :name(:mine), next])
  expect_edits_to_show([:shrink, :go_down, :go_down, :choose_next, :fit, :go_up, :go_up, next])
}

test "each key of the menu adds its move, at the start, in the middle and at the finale" {
  for pick, (keys, title, _) in additions {
    expect screen_after(book.blank, "a").contains("{keys[..1]}  {title}")
    add: Edit = :add(u8(pick))
    expect_edits_to_show([add, :go_down, add, :later] + List.filled(4, Edit.go_down) + [add, :undo])
  }
}

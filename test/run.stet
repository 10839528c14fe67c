// Types into the built program, PROGRAM, on a terminal of its own, and checks what it draws.
//
// It takes a whole deck through a few hundred thousand choices, then past the limit, and prints the
// cue card. Then it prints others with standard output piped, as to a printer that works and to one
// that doesn't. It keeps a few hundred tricks in a real folder, and opens one in the next run.
// Last, it reaches that folder by links, which the limits in package.stet have to let it look at.
import exec
import file_details
import io
import net
import settings
import tasks
import extra/tui

const right = "\x1b[C"
const left = "\x1b[D"
const down = "\x1b[B"
const end = "\x1b[F"
const escape = "\x1b"

fn read_to_end(stream: net.Conn) -> List<u8> {
  var rest = List<u8>()
  while tasks.limit_waits(60s, () => stream.next()) is some(output) { rest.extend(output) }
  rest
}

// A running toy. `screen` is a terminal emulator, which has been given its output so far.
type Toy { child: exec.Child, terminal: net.ConnId, screen: tui.Pane }

// Runs the toy in `folder`, with its notebook at club/tricks below that, and waits for its table.
fn start(folder: Path, output: exec.Stdio) -> Toy {
  program = settings.program("PROGRAM") else panic("PROGRAM isn't set")
  options = exec.Start {
    input: :terminal,
    output,
    error: :terminal,
    folder,
    rows: 24,
    columns: 80,
    input_permit: exec.any_input(),
  }

  :started(child) = exec.start("{program} club/tricks", options) else panic("it didn't start")
  terminal = Exec.stream(child, :input) else panic("it has no terminal")
  var toy = Toy { child, terminal, screen: tui.Pane.new(80, 24, 0) }
  toy.wait_for("CERTAIN")
  toy
}

fn Toy.pipe(self) -> net.ConnId { Exec.stream(@child, :output) else panic("it has no pipe") }

fn Toy.press(self, keys: Str) { @terminal.add(keys.bytes) }

fn Toy.wait_for(edit self, text: Str) {
  while not @screen.frame(0).text().contains(text) {
    output = tasks.limit_waits(60s, () => @terminal.next()) catch _ { none }
    _ = @screen.push(output else panic("it didn't show {text}, but {@screen.frame(0).text()}"))
  }
}

// Presses a key that has to end the toy with that code. Returns the rest of its terminal's output.
fn Toy.quit_by(self, key: Str, exit_code: Int = 0) -> Text {
  @press(key)

  // Read to the end, since it can't end while the terminal's buffer is full.
  output = read_to_end(@terminal).utf8_lossy()
  if exec.wait_for_end(@child) != :exited(exit_code) { panic("it didn't exit with {exit_code}") }
  output
}

fn reach_the_limit(folder: Path) {
  var toy = start(folder, :terminal)

  // A new trick with 52 cards, of which the spectator chooses any.
  toy.press("b7\r{right.repeat(44)}\r")
  toy.wait_for("52 ways")

  // Seven piles in any order make 52 times 5,040 choices. The finale promises no cards face up.
  toy.press("{end}ad{right.repeat(5)}{down}{right}{right}\r")
  toy.press("{end}\r{left}{down}{left.repeat(26)}\r")
  toy.wait_for("It works in all 262,080 ways")

  // A promise of one card face up is fitted back to none.
  toy.press("\r{down}{right}\rf")
  toy.wait_for("Fitted. The trick now works every time.")

  // A second such deal is too many.
  toy.press("ad{right.repeat(5)}{down}{right}{right}\r")
  toy.wait_for("UNCHECKED")
  toy.press("f")
  toy.wait_for("Fitted, but there are too many other choices to check.")
  toy.press("p")
  toy.wait_for("print it and quit")
  if not toy.quit_by("\r").contains("Finale  Exactly 0 cards are face up.\r\n") {
    panic("it printed no cue card")
  }
}

// The pipe gets the card, and none of the screen.
fn print_to_a_pipe(folder: Path) {
  var toy = start(folder, :pipe)
  pipe = toy.pipe()
  toy.press("p")
  toy.wait_for("print it and quit")
  _ = toy.quit_by("\r")

  card = read_to_end(pipe).utf8_lossy()
  rule = "=".repeat(62)
  if not card.starts_with("{rule}\nThree Piles, Twice\n")
      or not card.ends_with("choose.\n{rule}\n") {
    panic("the pipe got {card}")
  }
}

// The card may be the trick's only record, so it's shown if it can't be printed.
fn print_to_a_closed_pipe(folder: Path) {
  var toy = start(folder, :pipe)
  _ = Net.close(toy.pipe())
  toy.press("awq")
  toy.wait_for("print it and quit")
  output = toy.quit_by("p", exit_code: 1)

  // This sequence leaves the terminal's alternate screen.
  (_, some(after)) = output.cut_text("\x1b[?1049l") else panic("the screen wasn't closed")
  if not after.contains("can't print the cue card") { panic("it didn't say what went wrong") }

  if not after.contains("1  Turn the whole packet over.\r\n") { panic("the trick was lost") }
}

// Starts the toy, types each series of keys and waits for its text, and then quits with no
// question.
fn visit(folder: Path, steps: [(Text, Text)]) {
  var toy = start(folder, :terminal)
  for (keys, text) in steps {
    toy.press(keys)
    toy.wait_for(text)
  }

  _ = toy.quit_by("q")
}

fn fill_the_notebook(folder: Path) {
  var steps: List<(Text, Text)> = [("b7{down}xn{"z".repeat(300)}\rk", "Kept \"zzz")]
  odd: List<Text> = ["../up", "a/b", "A/B", "Zoë's ♠"]
  for name in odd + List.filled_by(200, index => "Trick {(index + 1).zero_pad(3)}") {
    steps.push(("n{name}\rk", "Kept \"{name}\"."))
  }

  visit(folder, steps)
  if io.list_names("{folder}/club/tricks").size != 205 {
    panic("it didn't write a file for each trick")
  }

  visit(folder, [("o", "../up"), ("{end}\r", "zzz…  Card Trick Rehearsal Table")])
}

// Leaves a link in the place of the folder at `path`, and takes the folder away for one visit.
fn unplug(folder: Path, path: Path) {
  reason = "a link to the notebook's folder leads nowhere."
  io.rename(path, "{folder}/unplugged")
  file_details.make_symlink("{folder}/stick", path)
  visit(folder, [
    ("o", "Couldn't read the notebook: {reason}"),
    (escape, "q quit"),
    ("k", "Couldn't keep it: {reason}"),
  ])

  if io.exists("{folder}/stick") {
    panic("it made a folder in the place of the one that had gone")
  }

  io.rename("{folder}/unplugged", "{folder}/stick")
  visit(folder, [("o", "../up"), (escape, "q quit")])
  io.remove(path)
  io.rename("{folder}/stick", path)
}

fn main() {
  io.with_temp_folder(folder => {
    visit(folder, [("o", "The notebook is empty."), (escape, "q quit")])
    reach_the_limit(folder)
    print_to_a_pipe(folder)
    print_to_a_closed_pipe(folder)
    if not io.list_names(folder).is_empty() { panic("it wrote before any trick was kept") }

    fill_the_notebook(folder)
    if io.list_names("{folder}/club") != ["tricks"] { panic("it wrote outside the notebook") }

    unplug(folder, "{folder}/club/tricks")
    unplug(folder, "{folder}/club")
  })
}

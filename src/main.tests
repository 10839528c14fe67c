// These tests run the real main on a fake terminal. Time is simulated, so waiting takes no time.
import sockets { FakeSignals }
import system { FakeDisk, FakeEnv, FakeLog, FakeStdin, FakeStdout }
import unix { FakeTerminal }
import ./trick { Trick }
import ./rehearsal

with Env = FakeEnv.new(),
  Fs, Disk, FileInfo, FileControl = FakeDisk.new(),
  Log = FakeLog.new(),
  Signals = FakeSignals.new(),
  Stdin = FakeStdin { input: [], stays_open: true },
  Stdout, Console = FakeStdout.new(),
  Terminal = FakeTerminal.new()

test "q quits, and the terminal is put back" {
  // If the q were lost, the program would rightly keep running.
  run_as_written()
  Stdin.after(2s, "q")
  expect main() == 0 and Terminal.mode is :normal
  expect Stdout.out.contains("CERTAIN")
}

test "Ctrl-C isn't a success" {
  run_as_written()
  Stdin.after(1s, "\x03")
  expect main() == 130 and not Stdout.out.contains("=====")
}

test "the terminal is put back after SIGTERM" {
  run_as_written()  // If the signal were lost, the program would rightly keep running.
  Signals.after(1s, :term)
  _ = main()
  expect Terminal.mode is :normal and Signals.exit_signal == :term
}

test "it says so if there's no terminal" {
  Terminal.attached = false
  expect main() == 1 and Log.lines.any(line => line.contains("can't use the terminal"))
}

fn printed_after(keys: Str) -> Text {
  run_as_written()
  Stdin.after(1s, keys)
  Stdin.after(1m, "\x03")  // If the keys don't quit, the test fails and doesn't wait for ever.
  expect main() == 0 and Terminal.mode is :normal

  // This sequence leaves the terminal's alternate screen.
  (_, after) = Stdout.out.utf8_lossy().cut_text("\x1b[?1049l")
  after else panic("the screen wasn't closed")
}

test "the cue card is printed once the screen has closed" {
  expect printed_after("b2p\r").contains("The Twenty-One Card Trick\n")
}

test "quitting with a trick of one's own offers its cue card" {
  (keys, is_printed) = each(("awqp", true), ("awqy", false), ("awq\x1buq", false))
  expect printed_after(keys).contains("1  Turn the whole packet over.\n") == is_printed
}

test "p at the book's question prints one's own trick, and not the book's" {
  card = cue_card.lines(rehearsal.Rehearsal.new(Trick { ..book.blank, name: "My Best" }))
  too_late = each("", "y")
  printed = printed_after("b7nMy Best\rb1yub2p{too_late}")
  expect printed.ends_with(card.join("\n") + "\n") and not printed.contains("Twenty-One")
}

test "the whole card is printed, for the trick as it was last edited" {
  card = cue_card.lines(rehearsal.Rehearsal.new(Trick {
    ..book.twenty_one,
    moves: book.twenty_one.moves[..3],
  }))

  expect printed_after("b2\x1b[B\x1b[Bxp\r").ends_with(card.join("\n") + "\n")
}

test "the notebook is the folder that's named, or else in the user's data folder" {
  (arguments, variables, folder) = each(
    ("club", "HOME XDG_DATA_HOME", "club"),
    ("", "HOME XDG_DATA_HOME", "XDG_DATA_HOME/cardtricks"),
    ("", "HOME LOCALAPPDATA", "LOCALAPPDATA/cardtricks"),
    ("", "HOME", "HOME/.local/share/cardtricks"),
  )

  Env.arguments = arguments.words().map(word => copy word)
  for name in variables.words() { Env.vars[name] = "/here/{name}" }
  _ = printed_after("kq")
  expect Fs.files.size == 1 and Fs.files.keys()[0].starts_with("{folder}/three-piles-twice-")
}

test "the toy works without a home folder, and says why it can't keep a trick" {
  if each(false, true) { Env.vars["HOME"] = "" }
  run_as_written()
  Stdin.after(1s, "k")
  Stdin.after(2s, "q")
  expect main() == 0 and Fs.files.is_empty()
  expect Stdout.out.contains("Couldn't keep it: no folder was named")
}

// The claims in main.stet hold of any Notebook, so this checks that the toy uses no other.
test "the toy opens nothing outside the notebook that it was given" {
  Env.arguments = ["club/tricks"]
  for path in ["diary.txt", "club/diary.txt", "club/tricks/torn"] { Fs.files[path] = ['{'] }

  // These keep, replace, open and remove a trick, and then keep and print it.
  _ = printed_after("k" + "awky" + "b2o\r" + "oxy\x1b" + "pk\r")
  opened = Disk.open.calls.map(call => call.args.at) + Fs.read.calls.map(call => call.args.at)
  paths = opened.filter_map(at => if at is :path(path) { path.display() } else { none })
  expect Set.of(paths).keys() == ["club/tricks/."]
}

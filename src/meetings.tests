// The real main, run time after time on one simulated machine, and sometimes twice at once.
import sim
import extra/tui
import server/scenarios {
  HostProcess, becomes_true, main_host, power_loss, read_file, start_command, wait, write_file,
}
import ./desk { down, end, escape, left, right }
import ./main
import ./onlooker { listed }

fn at_the_club(story: fn()) { scenarios.run(main.main, autostart: false, story) }

fn screen(toy: HostProcess) -> Text {
  var pane = tui.Pane.new(80, 24, 0)
  _ = pane.push(toy.terminal_output().bytes)
  pane.frame(0).text()
}

// Types the keys, and returns the screen once they've had time to work.
fn press(toy: HostProcess, keys: Str) -> Text {
  toy.type_text(keys)
  wait(1s)
  screen(toy)
}

fn start() -> HostProcess {
  toy = start_command("club", has_terminal: true)
  expect becomes_true(5s, () => screen(toy).contains("Three Piles, Twice"))
  toy
}

// Returns what the toy printed once its screen had closed.
fn quit(toy: HostProcess, keys: Str) -> Text {
  toy.type_text(keys)
  expect toy.wait_for_exit(5s) == 0
  (_, after) = toy.terminal_output().cut_text("\x1b[?1049l")
  after else panic("the screen wasn't closed")
}

fn files() -> List<Text> { main_host().edit_disk(disk => disk.files.keys()) }

const fifteen_mended = "Fifteen Mended 15 cards, 5 moves"
const almost = "almost 15 cards, 4 moves"

fn mend_the_puzzle() {
  toy = start()
  expect press(toy, "o").contains("The notebook is empty.")
  expect not main_host().edit_disk(disk => disk.is_folder("club"))
  _ = press(toy, escape)
  _ = press(toy, "b6{end}ad{right}{down}{left}\rnFifteen Mended\r")
  for _ in 0..2 { expect press(toy, "k").contains("Kept \"Fifteen Mended\".") }
  _ = quit(toy, "q")

  next = start()
  expect listed(press(next, "o")) == [fifteen_mended]
  table = press(next, "\r")
  expect table.contains("at the start") and table.contains("CERTAIN  It works in all 210 ways")
  expect press(next, "u").starts_with(" Three Piles, Twice")
  _ = quit(next, "q")
}

fn keep_it_under_another_name() {
  toy = start()
  expect press(toy, "o\r{down.repeat(5)}xqk").contains("a different \"Fifteen Mended\"")
  table = press(toy, escape)
  expect table.contains("4  Deal") and not table.contains("5  Deal") and table.contains("q quit")
  expect not quit(toy, "qknalmost\r").contains("===")
}

fn keep_from_the_cue_card(toy: HostProcess) {
  expect listed(press(toy, "o")) == [almost, fifteen_mended]
  expect press(toy, "\r").contains("CAN BE SPOILED")
  expect press(toy, "{end}\r{down}{left}\rp").contains("This trick isn't kept")
  expect press(toy, "ky").contains("Kept \"almost\".") and files().size == 2
  _ = press(toy, escape)
  expect press(toy, "u").contains("Their card is 8th from the top.")
  for keys in ["q", "o\r", "o{down}\r"] {
    expect press(toy, keys).contains("\"almost\" isn't saved.")
    _ = press(toy, escape)
  }
}

fn remove_and_keep_again(toy: HostProcess) {
  expect press(toy, "o{down}\ry").starts_with(" Fifteen Mended")
  expect listed(press(toy, "o{down}xy")) == [almost]
  expect press(toy, escape).starts_with(" Fifteen Mended")
  expect press(toy, "b1").contains("isn't saved")
  expect press(toy, "k").starts_with(" Three Piles, Twice")
  expect listed(press(toy, "o")) == [almost, fifteen_mended]
  _ = press(toy, escape)
}

fn carry_on_after_damage() {
  path = files().first_where(file => file.starts_with("club/almost-")) else panic("it has no file")
  whole = read_file(path) else panic("its file can't be read")
  half = whole[..whole.size / 2]
  write_file(path, half)

  toy = start()
  list = press(toy, "o")
  expect listed(list) == [fifteen_mended]
  expect list.contains("1 damaged file") and list.contains(path.trim_prefix("club/"))
  expect press(toy, "\r").starts_with(" Fifteen Mended")
  expect listed(press(toy, "b7nalmost\rko")) == ["almost 8 cards, 1 move", fifteen_mended]
  expect read_file(path) == half
}

test "tricks are kept, replaced, removed and damaged, from one meeting to the next" with scenarios {
  at_the_club(() => {
    mend_the_puzzle()
    keep_it_under_another_name()
    toy = start()
    keep_from_the_cue_card(toy)
    remove_and_keep_again(toy)
    _ = quit(toy, "q")
    carry_on_after_damage()
  })
}

test "odd names come back whole" with scenarios {
  names: List<Text> = ["../up", "a/b", "A/B", "Zoë's ♠", "z".repeat(300)]
  at_the_club(() => {
    toy = start()
    _ = press(toy, "b7{down}x")
    for name in names { expect press(toy, "n{name}\rk").contains("Kept") }
    _ = quit(toy, "q")
    expect files().size == 5 and files().all(file => file.starts_with("club/"))

    for index, name in names {
      next = start()
      expect listed(press(next, "o")).size == 5
      expect press(next, "{down.repeat(index)}\r").contains("UNFINISHED")
      expect quit(next, "p\r").replace("\r\n", "").contains("={name}=")
    }
  })
}

test "two toys share a notebook" with scenarios {
  at_the_club(() => {
    (first, second) = (start(), start())
    expect press(first, "b7nOurs\rk").contains("Kept \"Ours\".")
    expect press(second, "b7\r{right}\rnOurs\rk").contains("a different \"Ours\"")
    _ = press(second, "y")
    expect press(first, "q").contains("isn't saved")
    _ = quit(second, "q")
  })
}

test "with a file for its folder, the toy says why it can't keep, and prints" with scenarios {
  at_the_club(() => {
    write_file("club", "minutes")
    toy = start()
    expect press(toy, "o").contains("Couldn't read the notebook: a file is in the way")
    _ = press(toy, escape)
    table = press(toy, "awqk")
    expect table.contains("Couldn't keep it: a file is in the way")
    expect table.contains("1  Turn the whole packet over.")
    expect quit(toy, "qp").contains("1  Turn the whole packet over.")
    expect read_file("club") == "minutes"
  })
}

test "a double tap on p prints nothing, and Enter or the question's p prints once" with scenarios {
  at_the_club(() => {
    toy = start()
    preview = press(toy, "b7aupp")
    expect not toy.terminal_output().contains("\x1b[?1049l") and press(toy, "p") == preview
    expect preview.contains("Cue card") and preview.contains("This trick isn't kept")
    card = quit(toy, "\r")
    expect card.count("My New Trick") == 1 and quit(start(), "b7auqp") == card
  })
}

// What the next meeting finds in the notebook, after a power cut. None of it may be damaged.
fn found_next_time() -> List<Text> {
  power_loss()
  list = press(start(), "o")
  expect not list.contains("damaged") and not list.contains("Couldn't")
  listed(list)
}

// The keys that put a trick of that many cards on the table, and name it Ours.
fn ours(size: Int) -> Text { "b7\r{right.repeat(size - 8)}\rnOurs\r" }

fn row(size: Int) -> Text { "Ours {size} cards, 1 move" }

test "whatever stops a keep, no trick is lost, and one that's called kept is there" with scenarios {
  set_time_limit(120s)
  (is_replacing, has_disk_errors) = (each(false, true), each(false, true))
  left_out: List<sim.FaultKind> = if has_disk_errors { [] } else { [:error] }
  at_the_club(() => {
    if is_replacing { _ = quit(start(), "{ours(8)}kq") }
    toy = start()
    _ = press(toy, ours(9))
    simulate(except: left_out, () => {
      toy.type_text(if is_replacing { "ky" } else { "k" })
      wait(1s)
    })

    wait(1m)  // A slow disk has finished by now.
    was_called_kept = toy.terminal_output().contains("Kept \"Ours\".")
    before: List<Text> = if is_replacing { [row(8)] } else { [] }
    found = found_next_time()

    // If the old file couldn't be read just then, it counted as damaged, and was left alone.
    has_both = is_replacing and has_disk_errors and found == [row(8), row(9)]
    expect found == [row(9)] or (found == before and not was_called_kept) or has_both

    // Nothing that was left behind gets in the way, but neither of two namesakes is replaced.
    _ = press(start(), "{ours(10)}ky")
    expect found_next_time() == if has_both { found } else { [row(10)] }
  })
}

test "whatever fails, q and k only quit once the trick is safe" with scenarios {
  at_the_club(() => {
    toy = start()
    _ = press(toy, ours(8))

    // If the first k fails, the second q may find a file that isn't safely on the disk.
    has_quit = simulate(() => {
      toy.type_text("qkq")
      toy.wait_for_exit(1m) == 0
    })

    found = found_next_time()
    expect found == [row(8)] or (found.is_empty() and not has_quit)
  })
}

test "of toys that keep under one name at once, one does and the rest ask" with scenarios {
  is_replacing = each(false, true)
  at_the_club(() => {
    if is_replacing { _ = quit(start(), "{ours(8)}kq") }
    toys = [start(), start(), start()]
    for index, toy in toys {
      _ = press(toy, ours(9 + index) + if is_replacing { "k" } else { "" })
    }

    simulate(only: [], () => {
      sim.set_max_delay(20ms)  // A toy that's held up for five seconds makes the others give up.
      for toy in toys {
        toy.type_text(if is_replacing { "y" } else { "k" })
      }

      wait(10s)
    })

    screens = toys.map(screen)
    winner = screens.find_where(text => text.contains("Kept \"Ours\".")) else panic("none kept it")
    expect screens.count(text => text.contains("a different \"Ours\" ({9 + winner} cards")) == 2
    expect found_next_time() == [row(9 + winner)]
  })
}

test "removing a trick never takes one that another toy is putting in its place" with scenarios {
  at_the_club(() => {
    (remover, keeper) = (start(), start())
    _ = press(remover, "{ours(8)}kox")
    _ = press(keeper, "{ours(9)}k")
    simulate(only: [], () => {
      sim.set_max_delay(20ms)
      for toy in [remover, keeper] { toy.type_text("y") }
      wait(10s)
    })

    expect screen(keeper).contains("Kept \"Ours\".") and found_next_time() == [row(9)]
  })
}

// What "too many choices" means. Only claims use this.
import ./move { Move, offers }
import ./packet { Layout }
import ./trick { Trick, is_run, layout_after, ways }

// What the move can leave from that layout, with the choices from `first` to `last`.
pub spec fn left_by(layout: Layout, move: Move, first: Size, last: Size) -> SpecSet<Layout> {
  claim every next: Layout {
    result.has(next) == any choice: Int {
      first <= choice <= last and layout.after(move, choice) == next
    }
  }

  claim result.size() <= max(last - first + 1, 0)
  decreases last

  if last < first { return SpecSet<Layout>() }
  earlier = if last == 0 { SpecSet<Layout>() } else { left_by(layout, move, first, last - 1) }
  if layout.after(move, last) is some(next) { earlier.with_key(next) } else { earlier }
}

// Every layout that the trick's first moves can leave.
pub spec fn layouts_after(trick: Trick, moves: Int) -> SpecSet<Layout> {
  if moves <= 0 { return SpecSet.of([Layout.fresh(trick.size)]) }
  move = trick.moves.get(moves - 1) else return SpecSet<Layout>()
  (first, last) = move.choice_range(trick.size)
  before = layouts_after(trick, moves - 1).keys()
  SpecSet.of(before.flat_map(layout => left_by(layout, move, first, last).keys()))
}

// Each of a move's choices counts once for each layout that the move could be made from.
pub spec fn choices_to_follow(trick: Trick, moves: Int) -> Int {
  if moves <= 0 { return 0 }
  move = trick.moves.get(moves - 1) else return choices_to_follow(trick, moves - 1)
  choices_to_follow(trick, moves - 1)
    + layouts_after(trick, moves - 1).size() * move.choice_count(trick.size)
}

pub proof fn count_only_grows(trick: Trick, few: Int, many: Int) {
  about choices_to_follow(trick, few), choices_to_follow(trick, many)

  require few <= many

  claim choices_to_follow(trick, few) <= choices_to_follow(trick, many)
}

// The next four lemmas show that `layouts_after` has the layouts of all the runs, and no others.
proof fn counted_after(trick: Trick, index: Int, layout: Layout, choice: Int) {
  require 0 <= index < trick.moves.size, layouts_after(trick, index).has(layout)
  require offers(trick.moves[index], trick.size, choice)

  claim if layout.after(trick.moves[index], choice) is some(next) {
    layouts_after(trick, index + 1).has(next)
  }

  move = trick.moves[index]
  (first, last) = move.choice_range(trick.size)
  prove layouts_after(trick, index).keys().has(layout)
  prove if layout.after(move, choice) is some(next) {
    left_by(layout, move, first, last).keys().has(next)
  }
}

proof fn counted_before(trick: Trick, index: Int, next: Layout) {
  require 0 <= index < trick.moves.size, layouts_after(trick, index + 1).has(next)

  claim any layout: Layout, choice: Int {
    layouts_after(trick, index).has(layout)
      and offers(trick.moves[index], trick.size, choice)
      and layout.after(trick.moves[index], choice) == next
  }

  move = trick.moves[index]
  (first, last) = move.choice_range(trick.size)
  before = layouts_after(trick, index).keys()
  prove before.flat_map(layout => left_by(layout, move, first, last).keys()).has(next)
  prove any layout in before { left_by(layout, move, first, last).has(next) }
  if before.first_where(layout => left_by(layout, move, first, last).has(next)) is some(found) {
    prove layouts_after(trick, index).has(found)
    prove any choice: Int {
      offers(move, trick.size, choice) and found.after(move, choice) == next
    }
  }
}

pub proof fn every_run_is_counted(trick: Trick, run: [Int]) {
  require is_run(trick, run)

  claim if layout_after(trick, run) is some(layout) { layouts_after(trick, run.size).has(layout) }

  if run.last() is some(choice) and layout_after(trick, run[..run.size - 1]) is some(before) {
    every_run_is_counted(trick, run[..run.size - 1])
    counted_after(trick, run.size - 1, before, choice)
  }
}

pub proof fn only_runs_are_counted(trick: Trick, moves: Int, next: Layout) {
  require 0 <= moves <= trick.moves.size, layouts_after(trick, moves).has(next)

  claim any run: List<Int> {
    run.size == moves and is_run(trick, run) and layout_after(trick, run) == next
  }

  if moves > 0 {
    counted_before(trick, moves - 1, next)
    move = trick.moves[moves - 1]
    prove every layout: Layout {
      if layouts_after(trick, moves - 1).has(layout) {
        any run: List<Int> {
          run.size == moves - 1 and is_run(trick, run) and layout_after(trick, run) == layout
        }
      }
    } by {
      only_runs_are_counted(trick, moves - 1, layout)
    }

    prove every run: List<Int>, choice: Int {
      if run.size == moves - 1
          and is_run(trick, run)
          and offers(move, trick.size, choice)
          and layout_after(trick, run) is some(layout) {
        is_run(trick, run + [choice])
          and layout_after(trick, run + [choice]) == layout.after(move, choice)
      }
    }
  }
}

// Following runs together never costs more than following each of them from start to finish would.
pub proof fn no_more_than_each_run_alone(trick: Trick, moves: Int) {
  require 0 <= moves <= trick.moves.size

  claim layouts_after(trick, moves).size() <= ways(trick, moves)
  claim choices_to_follow(trick, moves) <= moves * ways(trick, moves)

  if moves > 0 {
    no_more_than_each_run_alone(trick, moves - 1)
    move = trick.moves[moves - 1]
    (first, last) = move.choice_range(trick.size)
    before = layouts_after(trick, moves - 1).keys()
    few_are_left(before, move, first, last)
    prove before.size * (last - first + 1) <= ways(trick, moves)
  }
}

proof fn few_are_left(before: [Layout], move: Move, first: Size, last: Size) {
  require first <= last

  claim before.flat_map(layout => left_by(layout, move, first, last).keys()).size
    <= before.size * (last - first + 1)
}

// Follows every choice that a spectator could make, a move at a time.
//
// Runs that reach the same layout have the same future, so only one of them is followed further.
// That's why ten free cuts of a deck take thousands of steps, and not 51 to the power of 10.
import ./counting { choices_to_follow, layouts_after }
import ./move { Move }
import ./packet { Layout }
import ./trick {
  Flaw, Trick, is_finished, is_first_flaw, is_run, is_sound_before, layout_after, layout_has_chosen,
  no_flaw_is_missed, ways,
}

// How many choices are followed in one trick. It keeps the wait after an edit to about a second.
pub const max_choices = 500_000

pub type Verdict = certain | spoiled(run: List<Int>) | unchecked | unplayable(Flaw)

pub data Report {
  verdict: Verdict,
  // Item n says, for each place, whether the chosen card could be there after n moves. The list
  // stops where the trick has a flaw, or too many choices.
  places: List<List<Bool>>,
}

// Every layout that some number of moves can leave, each with one run that leaves it.
type Reached = Map<Layout, List<Int>>

// Whatever the spectator chooses in that many moves, the layout is among these.
spec fn is_complete(trick: Trick, moves: Int, reached: Reached) -> Bool {
  every run: List<Int> {
    if run.size == moves and is_run(trick, run) {
      layout_after(trick, run) is some(layout) and reached.has(layout)
    }
  }
}

// Each layout comes with choices that a spectator could make, and that lead to it.
spec fn is_genuine(trick: Trick, moves: Int, reached: Reached) -> Bool {
  every layout, run in reached {
    run.size == moves and is_run(trick, run) and layout_after(trick, run) == layout
  }
}

// A spectator could make these choices, and when they're replayed the finale fails.
pub spec fn spoils(trick: Trick, run: [Int]) -> Bool {
  run.size == trick.moves.size
    and is_run(trick, run)
    and layout_after(trick, run) is some(layout)
    and not trick.finale.works(layout)
}

// Some spectator's first choices leave the chosen card at that place.
pub spec fn could_be_at(trick: Trick, moves: Int, place: Int) -> Bool {
  any run: List<Int> {
    run.size == moves
      and is_run(trick, run)
      and layout_after(trick, run) is some(layout)
      and layout.chosen_at == place
  }
}

pub spec fn marks_are_right(trick: Trick, moves: Int, marks: [Bool]) -> Bool {
  marks.size == trick.size
    and every place, is_marked in marks { is_marked == could_be_at(trick, moves, place) }
}

pub fn check(trick: Trick, limit: Size = max_choices) -> Report {
  claim never panics
  claim terminates

  // In a certain trick, whatever the spectator chooses can be played, and the finale works.
  claim if result.verdict is :certain {
    every run: List<Int> {
      if run.size == trick.moves.size and is_run(trick, run) {
        layout_after(trick, run) is some(layout) and trick.finale.works(layout)
      }
    }
  }

  claim if result.verdict is :spoiled(run) { spoils(trick, run) }

  // A trick is unfinished just when something is lacking, and the first such thing is named.
  claim (result.verdict is :unplayable(_)) == not is_finished(trick)
  claim if result.verdict is :unplayable(flaw) { is_first_flaw(trick, flaw) }

  // Any other trick is unchecked just when it has too many choices.
  claim (result.verdict is :unchecked)
    == (is_finished(trick) and choices_to_follow(trick, trick.moves.size) > limit)

  // However the choices are counted, a trick with few ways to go is never left unchecked.
  claim if trick.moves.size * ways(trick, trick.moves.size) <= limit {
    result.verdict is not :unchecked
  } by {
    counting.no_more_than_each_run_alone(trick, trick.moves.size)
  }

  // A place is marked if the chosen card could be there, and only then.
  claim every moves, marks in result.places { marks_are_right(trick, moves, marks) }
  claim if result.verdict is :certain | :spoiled(_) { result.places.size == trick.moves.size + 1 }

  // Places are given for each step up to the first flaw or the limit, and for no others.
  claim every moves in 0..=trick.moves.size {
    (moves < result.places.size)
      == (is_sound_before(trick, moves) and choices_to_follow(trick, moves) <= limit)
  }

  flaw = trick.first_flaw()
  playable = flaw?.moves_before else trick.moves.size

  var reached = Reached()
  reached[Layout.fresh(trick.size)] = []
  var places: List<List<Bool>> = [chosen_places(trick, 0, reached)]
  var followed = 0
  for index in 0..playable {
    // No run is missed, which makes `certain` right.
    invariant is_complete(trick, index, reached)

    // No layout is made up, which makes a spoiler right.
    invariant is_genuine(trick, index, reached)

    invariant 0 <= followed <= limit
    invariant places.size == index + 1
    invariant followed == choices_to_follow(trick, index)

    proof each_layout_is_counted(trick, index, reached)
    proof counting.count_only_grows(trick, index + 1, trick.moves.size)

    // No move has more choices than ten piles have orders, so the total can't overflow.
    prove 1 <= trick.moves[index].choice_count(trick.size) <= 3_628_800
    followed += reached.size * trick.moves[index].choice_count(trick.size)
    if followed > limit { break }

    reached = follow(trick, index, reached)
    places.push(chosen_places(trick, index + 1, reached))
  }

  if flaw is some(found) { return Report { verdict: :unplayable(found), places } }
  if followed > limit { return Report { verdict: :unchecked, places } }
  Report { verdict: judge(trick, reached), places }
}

// The checker's layouts are the counted ones, so there are as many.
proof fn each_layout_is_counted(trick: Trick, moves: Int, reached: Reached) {
  require 0 <= moves <= trick.moves.size
  require is_complete(trick, moves, reached), is_genuine(trick, moves, reached)

  claim reached.size == layouts_after(trick, moves).size()

  counted = layouts_after(trick, moves).keys()
  prove every layout, run in reached { counted.has(layout) } by {
    counting.every_run_is_counted(trick, run)
  }

  prove every layout in counted { reached.has(layout) } by {
    counting.only_runs_are_counted(trick, moves, layout)
  }

  pigeonhole(reached.keys(), layout => layout, counted)
  pigeonhole(counted, layout => layout, reached.keys())
}

spec fn leads_into(layout: Layout, move: Move, first: Int, end: Int, next: Reached) -> Bool {
  every choice in first..end { layout.after(move, choice) is some(left) and next.has(left) }
}

// Makes the move at that index from every layout, with every choice.
fn follow(trick: Trick, index: Size, reached: Reached) -> Reached {
  require index < trick.moves.size
  proved require is_complete(trick, index, reached), is_genuine(trick, index, reached)
  proved require is_sound_before(trick, index + 1)

  claim never panics
  claim is_complete(trick, index + 1, result)
  claim is_genuine(trick, index + 1, result)

  move = trick.moves[index]
  (first, last) = move.choice_range(trick.size)
  var next = Reached()
  for layout, run in reached {
    invariant is_genuine(trick, index + 1, next)
    invariant every done, _ in reached {
      _rest.has(done) or leads_into(done, move, first, last + 1, next)
    }

    spec before = next
    for choice in first..last + 1 {
      invariant is_genuine(trick, index + 1, next)
      invariant every known, _ in before { next.has(known) }
      invariant leads_into(layout, move, first, choice, next)

      proof no_flaw_is_missed(trick, run, choice)
      left = layout.after(move, choice) else panic("a move with no flaw can be made")
      if not next.has(left) { next[left] = run + [choice] }
    }
  }

  next
}

fn chosen_places(trick: Trick, moves: Size, reached: Reached) -> List<Bool> {
  proved require is_complete(trick, moves, reached), is_genuine(trick, moves, reached)

  claim never panics
  claim marks_are_right(trick, moves, result)

  var places = List.filled(trick.size, false)
  for layout, _ in reached {
    invariant every done, _ in reached {
      if not _rest.has(done) and done.chosen_at is some(place) {
        place < places.size and places[place]
      }
    }

    proof layout_has_chosen(trick, reached[layout])
    if layout.chosen_at is some(place) { places[place] = true }
  }

  places
}

fn judge(trick: Trick, reached: Reached) -> Verdict {
  claim result is :certain | :spoiled(_)
  claim if result is :certain {
    every layout, _ in reached { trick.finale.works(layout) }
  }

  claim if result is :spoiled(spoiler) {
    any layout, run in reached { run == spoiler and not trick.finale.works(layout) }
  }

  for layout, run in reached {
    if not trick.finale.works(layout) { return :spoiled(run) }
  }

  :certain
}

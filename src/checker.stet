// Follows every choice that a spectator could make, a move at a time.
//
// Runs that reach the same layout have the same future, so only one of them is followed further.
// That's why ten free cuts of a deck take thousands of steps, and not 51 to the power of 10.
import ./packet { Layout }
import ./trick { Flaw, Trick }

// How many choices are followed in one trick. It keeps the wait after an edit to about a second.
pub const max_choices = 500_000

pub type Verdict = certain | spoiled(run: List<Int>) | unchecked | unplayable(Flaw)

pub data Report {
  verdict: Verdict,
  // Item n says, for each place, whether the chosen card could be there after n moves. The list
  // stops where the trick has a flaw, or too many choices.
  places: List<List<Bool>>,
}

// Every layout that some number of moves can leave, each with one run that leaves it.
type Reached = Map<Layout, List<Int>>

pub fn check(trick: Trick, limit: Size = max_choices) -> Report {
  flaw = trick.first_flaw()
  playable = flaw?.moves_before else trick.moves.size

  var reached = Reached()
  reached[Layout.fresh(trick.size)] = []
  var places: List<List<Bool>> = [chosen_places(reached, trick.size)]
  var followed = 0
  for index in 0..playable {
    (first, last) = trick.moves[index].choice_range(trick.size)
    followed += reached.size * (last - first + 1)
    if followed > limit { break }

    reached = follow(trick, index, reached)
    places.push(chosen_places(reached, trick.size))
  }

  if flaw is some(found) { return Report { verdict: :unplayable(found), places } }
  if followed > limit { return Report { verdict: :unchecked, places } }
  Report { verdict: judge(trick, reached), places }
}

// Makes the move at that index from every layout, with every choice.
fn follow(trick: Trick, index: Size, reached: Reached) -> Reached {
  move = trick.moves[index]
  (first, last) = move.choice_range(trick.size)
  var next = Reached()
  for layout, run in reached {
    for choice in first..last + 1 {
      left = layout.after(move, choice) else panic("a move with no flaw can be made")
      if not next.has(left) { next[left] = run + [choice] }
    }
  }

  next
}

fn chosen_places(reached: Reached, size: Size) -> List<Bool> {
  var places = List.filled(size, false)
  for layout, _ in reached {
    if layout.chosen_at is some(place) { places[place] = true }
  }

  places
}

fn judge(trick: Trick, reached: Reached) -> Verdict {
  for layout, run in reached {
    if not trick.finale.works(layout) { return :spoiled(run) }
  }

  :certain
}

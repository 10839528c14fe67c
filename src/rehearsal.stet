// A trick on the table: its verdict, one example of a spectator's choices, and how far that example
// has been stepped through.
import ./cards
import ./checker { Report, spoils }
import ./counting { choices_to_follow }
import ./move { Move }
import ./packet { Packet }
import ./trick { Trick, is_finished, is_run, is_same_kind, layout_after }

// Step 0 is the start, step n is just after move n, and the last step is the finale.
pub type Rehearsal {
  pub readonly trick: Trick,
  pub readonly report: Report,
  pub readonly example: List<Int>,
  pub readonly step: Size,
}
  // The verdict is never out of date.
  claim @report == checker.check(@trick)
  claim if @report.verdict is :spoiled(run) { spoils(@trick, run) }
  claim if @report.verdict is :certain {
    every run: List<Int> { not spoils(@trick, run) }
  }
  claim (@report.verdict is :unplayable(_)) == not is_finished(@trick)
  // The limit is written out as NOTES.md gives it, so that the checker's can't drift.
  claim (@report.verdict is :unchecked)
    == (is_finished(@trick) and choices_to_follow(@trick, @trick.moves.size) > 500_000)
  claim @example.size == @trick.moves.size and is_run(@trick, @example)
  claim @step <= @trick.moves.size + 1

// The example starts with each choice in the middle of its range.
pub fn Rehearsal.new(take trick: Trick) -> Rehearsal {
  example = trick.moves.map(move => middle_choice(move, trick.size))
  Rehearsal { report: checker.check(trick), trick, example, step: 0 }
}

fn middle_choice(move: Move, size: cards.PacketSize) -> Int {
  (first, last) = move.choice_range(size)
  first + (last - first) / 2
}

// Checking again gives the same report, but it's what proves that the report isn't out of date.
pub fn Rehearsal.rename(edit self, take name: Text) {
  @trick.name = name
  @report = checker.check(@trick)
}

// The example can be played to its end, and has there what the finale's number is about.
pub spec fn can_be_fitted(rehearsal: Rehearsal) -> Bool {
  ending = layout_after(rehearsal.trick, rehearsal.example) else return false
  match rehearsal.trick.finale {
    :chosen_at(_) => ending.chosen_at is not none
    :odd_one_out => false
    :face_up(_) => true
  }
}

pub spec fn example_works(rehearsal: Rehearsal) -> Bool {
  layout_after(rehearsal.trick, rehearsal.example) is some(ending)
    and rehearsal.trick.finale.works(ending)
}

// Gives the finale the number that the example ends with, and goes to the finale. Returns false if
// there's no such number.
pub fn Rehearsal.fit_finale(edit self) -> Bool {
  claim result == can_be_fitted(old self)
  claim if result { example_works(self) and @step == @finale_step() } else { self == old self }

  // Only the finale's number changes.
  claim @trick == Trick { ..old @trick, finale: @trick.finale }
  claim is_same_kind(old @trick.finale, @trick.finale) and @example == old @example

  ending = @trick.replay(@example) else return false
  finale = @trick.finale.fitted_to(ending.layout) else return false
  if finale != @trick.finale {
    @trick.finale = finale
    @report = checker.check(@trick)
  }

  @step = @finale_step()
  true
}

pub fn Rehearsal.finale_step(self) -> Size { @trick.moves.size + 1 }

pub fn Rehearsal.go_to(edit self, step: Size) {
  require step <= @finale_step()

  @step = step
}

// Moves the example's choice along its range. After the last choice comes the first.
pub fn Rehearsal.shift_choice(edit self, index: Size, offset: Int) {
  require index < @trick.moves.size

  (first, last) = @trick.moves[index].choice_range(@trick.size)
  @example[index] = first + (@example[index] - first + offset).floor_mod(last - first + 1)
}

// Choices that are known to spoil the trick. The checker looks for none in an unchecked trick, but
// the example may happen to be one.
pub fn Rehearsal.spoiler(self) -> List<Int>? {
  claim if result is some(run) { spoils(@trick, run) }

  // An example that fails is never passed over, whatever the verdict on a finished trick.
  claim if is_finished(@trick) and spoils(@trick, @example) { result is not none }

  match @report.verdict {
    :spoiled(run) => run
    :unchecked => {
      packet = @trick.replay(@example) else panic("a finished trick can be played")
      if @trick.finale.works(packet.layout) { none } else { @example }
    }
    :certain | :unplayable(_) => none
  }
}

// Makes the spoiler the example, and goes back to the start. Returns false if there isn't one.
pub fn Rehearsal.load_spoiler(edit self) -> Bool {
  // An unchecked trick's spoiler is its own example, whenever that fails.
  claim result == match @report.verdict {
    :spoiled(_) => true
    :unchecked => spoils(@trick, old @example)
    :certain | :unplayable(_) => false
  }

  claim if @report.verdict is :unchecked { @example == old @example }
  claim @trick == old @trick

  // The example that's then played ends with a finale that fails.
  claim if result { spoils(@trick, @example) }

  @example = @spoiler() else return false
  @step = 0
  true
}

// The index of this step's move, or none at the start and the finale.
pub fn Rehearsal.move_index(self) -> Size? {
  if 1 <= @step <= @trick.moves.size { @step - 1 } else { none }
}

fn Rehearsal.moves_made(self) -> Size { min(@step, @trick.moves.size) }

// The example's packet at this step, or none if a flaw stops the trick before then.
pub fn Rehearsal.packet(self) -> Packet? { @trick.replay(@example[..@moves_made()]) }

// Where the chosen card could be at this step, or none if the checker didn't get this far.
pub fn Rehearsal.possible_places(self) -> List<Bool>? { @report.places.get(@moves_made()) }

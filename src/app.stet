// The state of the interface, and what the user can do to it.
import ./rehearsal { Rehearsal }
import ./trick { Trick }

pub data App {
  rehearsal: Rehearsal,
  // Whether the example is stepping forward by itself.
  is_playing: Bool = false,
  // A reply to the last key, such as why it did nothing.
  notice: Text = "",
}

pub fn App.new(take trick: Trick) -> App { App { rehearsal: Rehearsal.new(trick) } }

// Plays on from this step, or from the start if this is the finale.
pub fn App.play(edit self) {
  if @rehearsal.step == @rehearsal.finale_step() { @rehearsal.go_to(0) }
  @is_playing = true
}

pub fn App.advance(edit self) {
  if @rehearsal.step < @rehearsal.finale_step() { @rehearsal.go_to(@rehearsal.step + 1) }
  if @rehearsal.step == @rehearsal.finale_step() { @is_playing = false }
}

pub fn App.play_spoiler(edit self) {
  if @rehearsal.load_spoiler() { return @play() }
  @notice = if @rehearsal.report.verdict is :certain {
    "No spectator can spoil this trick."
  } else {
    "There's no spoiler to show, since the trick hasn't been checked."
  }
}

pub fn App.play_random_spectator(edit self) {
  for index in 0..@rehearsal.trick.moves.size {
    ways = @rehearsal.trick.moves[index].choice_count(@rehearsal.trick.size)
    @rehearsal.shift_choice(index, Random.below(ways))
  }

  @rehearsal.go_to(0)
  @play()
}

// Has the example's spectator make the next choice at this step, or the one before.
pub fn App.try_another_choice(edit self, offset: Int) {
  if @rehearsal.move_index() is some(index)
      and @rehearsal.trick.moves[index].choice_count(@rehearsal.trick.size) > 1 {
    @rehearsal.shift_choice(index, offset)
  } else {
    @notice = "The spectator has no choice at this step."
  }
}

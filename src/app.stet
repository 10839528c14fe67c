// The state of the interface, and what the user can do to it.
part browsing, keeping

import io
import printf
import unicode
import ./book
import ./checker { spoils }
import ./form { Line, Nudge }
import ./move { Move }
import ./notebook { Clash, Contents, Notebook, Page }
import ./rehearsal { Rehearsal, can_be_fitted, example_works }
import ./trick { Trick, is_same_kind }
import ./words

pub type Dialog =
  | closed
  | move_menu
  | form(Draft)
  | book
  | naming(typed: Text, Sequel?)  // With a sequel, the trick is kept once it has its name.
  | help
  | cue_card(is_only_copy: Bool)
  | leaving(Departure)
  | name_is_taken(Clash, Sequel)
  | notebook(Listing)
  | no_notebook(why: Text)
  | removing(Page, row: Size)

// A way for the trick on the table to go.
pub type Departure = quit | book(Trick) | notebook(Page)

// What follows once a trick has been kept.
pub type Sequel = stay | cue_card | depart(Departure)

// A line that's being set up. The trick doesn't change until it's accepted.
pub data Draft { line: Line, is_new: Bool, row: Size = 0 }

// What undo brings back. The trick is frozen because each key copies the App.
pub data Snapshot { trick: Frozen<Trick>, step: Size }

pub data App {
  rehearsal: Rehearsal,
  notebook: Notebook,
  // How things stood before each edit, for undo.
  past: List<Snapshot> = [],
  dialog: Dialog = :closed,
  // Whether the example is stepping forward by itself.
  is_playing: Bool = false,
  // A reply to the last key, such as why it did nothing.
  notice: Text = "",
  is_quitting: Bool = false,
  // Whether to print the cue card once the screen has closed.
  wants_cue_card: Bool = false,
}

pub fn App.new(take trick: Trick, take notebook: Notebook) -> App {
  App { rehearsal: Rehearsal.new(trick), notebook }
}

fn App.reply(edit self, take text: Text) { @notice = text }

// Leaves the dialog unanswered, and goes back to the table, the cue card or the notebook's list.
pub fn App.dismiss_dialog(edit self) {
  match @dialog {
    :name_is_taken(_, sequel) | :naming(_, some(sequel)) => @return_from_keeping(sequel)
    :removing(_, row) => @browse(row)
    else => @dialog = :closed
  }
}

// Plays on from this step, or from the start if this is the finale.
pub fn App.play(edit self) {
  if @rehearsal.step == @rehearsal.finale_step() { @rehearsal.go_to(0) }
  @is_playing = true
}

pub fn App.advance(edit self) {
  if @rehearsal.step < @rehearsal.finale_step() { @rehearsal.go_to(@rehearsal.step + 1) }
  if @rehearsal.step == @rehearsal.finale_step() { @is_playing = false }
}

pub fn App.play_spoiler(edit self) {
  if @rehearsal.load_spoiler() { return @play() }
  @reply(
    if @rehearsal.report.verdict is :certain {
      "No spectator can spoil this trick."
    } else {
      "There's no spoiler to show, since the trick hasn't been checked."
    }
  )
}

pub fn App.play_random_spectator(edit self) {
  for index in 0..@rehearsal.trick.moves.size {
    ways = @rehearsal.trick.moves[index].choice_count(@rehearsal.trick.size)
    @rehearsal.shift_choice(index, Random.below(ways))
  }

  @rehearsal.go_to(0)
  @play()
}

// Has the example's spectator make the next choice at this step, or the one before.
pub fn App.try_another_choice(edit self, offset: Int) {
  if @rehearsal.move_index() is some(index)
      and @rehearsal.trick.moves[index].choice_count(@rehearsal.trick.size) > 1 {
    @rehearsal.shift_choice(index, offset)
  } else {
    @reply("The spectator has no choice at this step.")
  }
}

fn App.snapshot(self) -> Snapshot {
  Snapshot { trick: Frozen.of(@rehearsal.trick), step: @rehearsal.step }
}

// Ends an edit. If that left the trick as it was `before`, there's nothing to undo.
fn App.save_for_undo(edit self, take before: Snapshot) {
  if before.trick.value != @rehearsal.trick { @past.push(before) }
}

// Puts the trick on the table at its start, with a new example, even if it's there already.
fn App.open(edit self, take trick: Trick) {
  before = @snapshot()
  @dialog = :closed
  @rehearsal = Rehearsal.new(trick)
  @save_for_undo(before)
}

// Every edit but naming and fitting comes through here. One that changes nothing keeps the example.
fn App.change_to(edit self, take trick: Trick, step: Size) {
  if trick != @rehearsal.trick { @open(trick) }
  @rehearsal.go_to(step)
}

pub fn App.undo(edit self) {
  before = @past.pop() else return @reply("There's nothing to undo.")
  @rehearsal = Rehearsal.new(before.trick)
  @rehearsal.go_to(before.step)
}

pub fn App.begin_adding(edit self, move: Move) {
  line: Line = :move(move)
  @dialog = :form(Draft { line, is_new: true })
  if line.fields().is_empty() { @accept_draft() }
}

pub fn App.begin_changing(edit self) {
  trick = @rehearsal.trick
  line: Line = match @rehearsal.move_index() {
    some(index) => :move(trick.moves[index])
    none if @rehearsal.step == 0 => :start(trick.size)
    none => :finale(trick.finale)
  }

  if line.fields().is_empty() { return @reply("This move has no settings to change.") }
  @dialog = :form(Draft { line, is_new: false })
}

pub fn App.select_field(edit self, offset: Nudge) {
  if edit @dialog is :form(draft) {
    draft.row = (draft.row + offset).floor_mod(draft.line.fields().size)
  }
}

pub fn App.nudge_field(edit self, offset: Nudge) {
  if edit @dialog is :form(draft) {
    (field, _) = draft.line.fields()[draft.row]
    draft.line = draft.line.nudged(field, offset, @rehearsal.trick.size)
  }
}

// A new move goes below the selected line, or last if that's the finale.
pub fn App.accept_draft(edit self) {
  :form(draft) = @dialog else return
  var trick = @rehearsal.trick, step = @rehearsal.step
  match draft.line {
    :start(size) => trick.size = size
    :move(move) if draft.is_new => {
      step = min(step, trick.moves.size) + 1
      trick.moves.insert(step - 1, move)
    }
    :move(move) => trick.moves[step - 1] = move
    :finale(finale) => trick.finale = finale
  }

  @dialog = :closed
  @change_to(trick, step)
}

pub fn App.remove_move(edit self) {
  index = @rehearsal.move_index() else return @reply("Only a move can be removed.")
  var trick = @rehearsal.trick
  trick.moves.remove(index)
  @change_to(trick, index + 1)
}

// Swaps the selected move with the one above or below it.
pub fn App.shift_move(edit self, offset: Nudge) {
  index = @rehearsal.move_index() else return @reply("Only a move can change places.")
  var trick = @rehearsal.trick
  other = index + offset
  if other < 0 or other >= trick.moves.size { return @reply("That move can't go any further.") }

  trick.moves.swap(index, other)
  @change_to(trick, other + 1)
}

pub fn App.fit_finale(edit self) {
  claim if can_be_fitted(old @rehearsal) {
    example_works(@rehearsal) and @rehearsal.step == @rehearsal.finale_step()
  } else {
    @rehearsal == old @rehearsal
  }

  claim @rehearsal.trick == Trick { ..old @rehearsal.trick, finale: @rehearsal.trick.finale }
  claim is_same_kind(old @rehearsal.trick.finale, @rehearsal.trick.finale)
  claim @rehearsal.example == old @rehearsal.example

  // No member is sent off to perform a trick that a spectator could spoil.
  claim if @notice == "Fitted. The trick now works every time." {
    @rehearsal.report.verdict is :certain
      and every run: List<Int> { not spoils(@rehearsal.trick, run) }
  }

  before = @snapshot()
  text = if @rehearsal.trick.finale is :odd_one_out {
    "This finale has no number to fit."
  } else if not @rehearsal.fit_finale() {
    "There's no ending to fit yet."
  } else {
    match @rehearsal.report.verdict {
      :certain => "Fitted. The trick now works every time."
      :spoiled(_) => "Fitted, but other choices spoil it."

      // It has no spoiler now, but only because none was looked for.
      :unchecked => "Fitted, but there are too many other choices to check."
      :unplayable(_) => panic("a trick whose example works is finished")
    }
  }

  @reply(text)
  @save_for_undo(before)
}

// A blank name leaves the old one.
pub fn App.rename(edit self, typed: Str) {
  // Only the name changes, so the same choices end the same way.
  claim @rehearsal.trick == Trick { ..old @rehearsal.trick, name: @rehearsal.trick.name }
  claim @rehearsal.example == old @rehearsal.example and @rehearsal.step == old @rehearsal.step

  @dialog = :closed
  name = printf.replace_control_chars(unicode.trim(typed))
  if name.is_empty() or name == @rehearsal.trick.name { return }
  before = @snapshot()
  @rehearsal.rename(name)
  @save_for_undo(before)
}

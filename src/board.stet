// The main screen: the moves, the example packet at the selected step, and the verdict.
import extra/term_ui as ui
import extra/tui { Color, Run, Style }
import ./cards
import ./checker { Verdict }
import ./packet { Packet }
import ./rehearsal { Rehearsal }
import ./spread
import ./words

const bold = Style { bold: true }

// A list of places this long keeps the legend to two rows, which is all that a whole deck leaves
// free at 80 by 24.
const max_list_width = 100

table verdict_color(verdict: Verdict) -> Color {
  :certain                     => :green
  :spoiled(_)                  => :red
  :unchecked or :unplayable(_) => :yellow
}

// Returns the step that's selected once the list has had its keys.
pub fn show(rehearsal: Rehearsal) -> Size {
  ui.row(gap: 2, padding: (1, 0), style: Style { reverse: true }, () => {
    ui.label(rehearsal.trick.name, style: bold, width: :fill)
    ui.label("Card Trick Rehearsal Table")
  })

  var step = rehearsal.step
  ui.panel("Moves", height: :fill, () => {
    step = ui.list("steps", rehearsal.finale_step() + 1, step, row => step_row(rehearsal, row))
  })

  ui.panel(packet_title(rehearsal), padding: (1, 0), () => example(rehearsal))
  verdict_line(rehearsal)
  step
}

fn step_row(rehearsal: Rehearsal, step: Size) {
  trick = rehearsal.trick
  ui.row(gap: 2, padding: (1, 0), () => {
    if step == 0 { return labeled("Start", words.start(trick.size)) }
    move = trick.moves.get(step - 1) else return labeled("Finale", words.promise(trick.finale))

    labeled("{step}", words.instruction(move))
    ways = move.choice_count(trick.size)
    if ways > 1 { ui.label("{ways.with_commas()} ways") }
  })
}

fn labeled(label: Str, text: Str) {
  ui.label(label, style: bold, align: :right, width: :fixed(6))
  ui.text(text, width: :fill)
}

fn packet_title(rehearsal: Rehearsal) -> Text {
  moment: Text = match rehearsal.step {
    0 => "at the start"
    _ if rehearsal.move_index() is none => "at the finale"
    else => "after move {rehearsal.step}"
  }

  "One example {moment}, top card first"
}

fn example(rehearsal: Rehearsal) {
  packet = rehearsal.packet() else return ui.text("The trick can't be played this far yet.")
  narration(rehearsal, packet)
  spread.show(packet, rehearsal.possible_places())
  legend(packet, rehearsal.possible_places())
}

fn narration(rehearsal: Rehearsal, packet: Packet) {
  trick = rehearsal.trick
  if rehearsal.step == 0 {
    return ui.text("A card with ░░░ is face down. Only you see its name.")
  }

  if rehearsal.move_index() is some(index) {
    before = trick.replay(rehearsal.example[..index]) else panic("the move after it was played")
    return ui.text(words.event(trick.moves[index], rehearsal.example[index], before.layout))
  }

  if rehearsal.report.verdict is :unplayable(_) { return ui.text("The finale can't be shown yet.") }
  works = trick.finale.works(packet.layout)
  ui.styled_text([
    Run {
      text: if works { "Ta-da! " } else { "Spoiled! " },
      style: Style { bold: true, color: if works { :green } else { :red } },
    },
    Run { text: words.outcome(trick.finale, packet.layout) },
  ])
}

fn legend(packet: Packet, possible: List<Bool>?) {
  card = packet.chosen_card() else return ui.text("No card has been chosen.")
  others: Text = if possible is some(marks) {
    " it could be {places_in_brief(marks)}"
  } else {
    " too many choices to say where else it could be"
  }

  ui.styled_text([
    Run { text: spread.chosen_mark, style: spread.chosen_style },
    Run { text: " their card, the {cards.name(card)}    " },
    Run {
      text: if possible is none { "?" } else { spread.possible_mark },
      style: spread.possible_style,
    },
    Run { text: others },
  ])
}

fn places_in_brief(marks: [Bool]) -> Text {
  listed = words.places(marks)
  if listed.size <= max_list_width { return listed }
  "in any of the {marks.count(is_marked => is_marked)} marked places"
}

fn verdict_line(rehearsal: Rehearsal) {
  verdict = rehearsal.report.verdict
  ui.styled_text([
    Run {
      text: " {words.headline(verdict)} ",
      style: Style { color: verdict_color(verdict), reverse: true, bold: true },
    },
    Run { text: " {words.explanation(rehearsal)}", style: bold },
    Run { text: if verdict is :spoiled(_) { " Press s to watch." } else { "" } },
  ])
}

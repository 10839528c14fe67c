// The card that a magician performs from. It's plain text, for any printer.
import unicode
import extra/tui { Run }
import ./move { Move }
import ./packet { Layout }
import ./rehearsal { Rehearsal }
import ./trick { Trick }
import ./words

pub const width = 62

pub fn lines(rehearsal: Rehearsal) -> List<Text> {
  trick = rehearsal.trick
  verdict = rehearsal.report.verdict

  var card: List<Text> = ["=".repeat(width)]
  card.append(paragraph("", trick.name))
  card.push("=".repeat(width))
  card.append(entry("Start", words.start(trick.size)))
  for index, move in trick.moves { card.append(entry("{index + 1}", words.instruction(move))) }
  card.append(entry("Finale", words.promise(trick.finale)))
  if trick.moves.any(leaves_piles_to_order) { card.append(entry("Note", words.other_piles)) }
  card.push("-".repeat(width))
  card.append(paragraph("", "{words.headline(verdict)}. {words.explanation(rehearsal)}"))
  if rehearsal.spoiler() is some(run) { card.append(spoiler(trick, run)) }
  card.push("=".repeat(width))
  card
}

// Such a move's instruction places one pile, and doesn't say how the others go.
fn leaves_piles_to_order(move: Move) -> Bool {
  move is :deal(dealing) and dealing.gather is :chosen_pile_at(_) and dealing.piles > 2
}

// Only the moves that leave something to the spectator are listed.
fn spoiler(trick: Trick, run: [Int]) -> List<Text> {
  var story: List<Text> = ["For example:"], layout = Layout.fresh(trick.size)
  for index, move in trick.moves {
    if move.choice_count(trick.size) > 1 {
      story.append(entry("{index + 1}", words.event(move, run[index], layout)))
    }

    layout = layout.after(move, run[index]) else panic("a spoiler can be played")
  }

  story + entry("Finale", words.outcome(trick.finale, layout))
}

fn entry(label: Str, text: Str) -> List<Text> { paragraph("{label.pad_start(6)}  ", text) }

// Wraps the text in the room to the right of `margin`.
fn paragraph(margin: Str, text: Str) -> List<Text> {
  rows = tui.wrap([Run { text }], width - margin.size)
  List.filled_by(rows.size, index => {
    indent = (if index == 0 { margin } else { "" }).pad_end(margin.size)
    indent + unicode.trim(rows[index].map(run => run.text).join(""))
  })
}

// Reads the cards off a screen, as a member would. It knows nothing of the code that drew them.
import extra/tui { Color, Frame, Run, Style }
import ./cards
import ./model { Held }

data Cell { text: Text, style: Style }

// `is_marked` says whether there's a ▲ below the card. A ★ makes it the chosen one.
pub data Seen { card: Held, is_marked: Bool }

const names: List<Text> = List.filled_by(cards.deck_size, card => cards.name(card))

const white: Color = :numbered(231)
const blue: Color = :numbered(25)
const red: Color = :numbered(160)
const black: Color = :numbered(16)

// Finds each card by the number above it, and expects those numbers to count up from 1.
pub fn cards_on(frame: Frame) -> List<Seen> {
  grid = frame.runs().map(runs => cells_of(runs, frame.columns))
  var seen = List<Seen>()
  for row, cells in grid {
    // The legend ends the cards. If it wraps, its last row may be just a number.
    if cells.map(cell => cell.text).join("").contains("★ their") { break }
    if not cells.all(cell => " │0123456789".contains(cell.text)) { continue }

    var digits = ""
    for column, cell in cells {
      if cell.text.to_int() is none { continue }
      digits.add(cell.text)
      if cells.get(column + 1)?.text.to_int() is not none { continue }

      expect replace(edit digits, "") == "{seen.size + 1}"
      seen.push(card_below(grid, row, column))
    }
  }

  seen
}

// A frame leaves off the blanks at the end of a row, so they're put back.
fn cells_of(runs: [Run], columns: Size) -> List<Cell> {
  var cells = runs.flat_map(run => {
    run.text.char_list().map(char => Cell { text: "{char}", style: run.style })
  })

  cells.grow_to(columns, Cell { text: " ", style: Style {} })
  cells
}

fn card_below(grid: [List<Cell>], row: Int, column: Int) -> Seen {
  border = if grid[row + 1][column].text == "─" { 1 } else { 0 }
  name = three_cells(grid[row + 1 + border], column).trim()
  body = three_cells(grid[row + 2 + border], column)
  mark = grid[row + 3 + 2 * border][column].text
  expect (body == "   " or body == "░░░") and " ▲★".contains(mark)

  // The colors tell the same story as the pattern.
  is_up = body == "   "
  style = grid[row + 1 + border][column].style
  is_red = name.ends_with("♥") or name.ends_with("♦")
  expect style.background == if is_up { white } else { blue }
  expect style.color == if not is_up { white } else if is_red { red } else { black }

  card = names.find(name) else panic("{name} isn't a card")
  Seen { card: Held { name: card, is_up, is_chosen: mark == "★" }, is_marked: mark == "▲" }
}

fn three_cells(cells: [Cell], middle: Int) -> Text {
  cells[middle - 1..middle + 2].map(cell => cell.text).join("")
}

// The rows inside the panel whose title begins so, without its border.
fn panel(frame: Frame, title: Str) -> List<Text> {
  (_, rest) = frame.text().cut_text("╭ {title}")
  (inside, _) = (rest else panic("there's no such panel")).cut_text("\n╰")
  inside.lines()[1..].map(row => row.replace("│", " ").replace("┃", " ").words().list().join(" "))
}

// The sentence above the cards.
pub fn narration_on(frame: Frame) -> Text { panel(frame, "One example")[0] }

// The words below the cards, however many rows they take.
pub fn legend_on(frame: Frame) -> Text {
  rows = panel(frame, "One example")
  first = rows.find_where(row => row.starts_with("★ their") or row.starts_with("No card"))
  rows[(first else panic("there's no legend"))..].join(" ")
}

pub fn moves_on(frame: Frame) -> List<Text> {
  panel(frame, "Moves").filter(row => not row.is_empty())
}

// The footer's first row, on a screen of 24 rows.
pub fn reply_on(screen: Str) -> Text { screen.lines()[22].trim() }

// The rows of the notebook's list, without the table that's behind it.
pub fn listed(screen: Str) -> List<Text> {
  screen.lines().filter_map(line => {
    inside = line.char_list()[min(7, line.char_count())..].first_items(66)
    row = inside.map(char => "{char}").join("").replace("┃", " ").words().list().join(" ")
    if row.contains(" cards, ") { row } else { none }
  })
}

// Draws a packet spread out on the table, with its top card at the left. A face-down card shows its
// name too, as if its back were glass.
import extra/term_ui as ui
import extra/tui { Frame, Style }
import ./cards { Card }
import ./packet { Packet }

const back_style = Style { color: :numbered(231), background: :numbered(25) }
const red_face_style = Style { color: :numbered(160), background: :numbered(231), bold: true }
const black_face_style = Style { color: :numbered(16), background: :numbered(231), bold: true }

pub const chosen_mark = "★"
pub const chosen_style = Style { color: :magenta, bold: true }
pub const possible_mark = "▲"
pub const possible_style = Style { color: :cyan, bold: true }

// Each card has its place's number above it, and a row for a mark below it.
table Scale | columns: Int | rows: Int {
  large     | 6            | 6
  small     | 4            | 4
}

// `possible` says where else the chosen card could be, if that's known.
pub fn show(packet: Packet, possible: List<Bool>?) {
  ui.with_size(height: :fit, (columns, _) => {
    size = packet.cards.size
    scale: Scale = if size * Scale.large.columns <= columns + 1 { :large } else { :small }

    // A packet that's too wide is split into bands of about the same length.
    bands = size.ceil_div(max((columns + 1) / scale.columns, 1))
    per_band = size.ceil_div(bands)
    ui.canvas(height: :fixed(bands * scale.rows), (edit frame) => {
      // In a window that's too small, whole bands are left out, and a row says so.
      shown_bands = if frame.rows >= bands * scale.rows {
        bands
      } else {
        (frame.rows - 1) / scale.rows
      }

      if shown_bands < bands {
        notice = "Enlarge the window to see all {size} cards."
        frame.put(0, shown_bands * scale.rows, notice, Style { bold: true, reverse: true })
      }

      for place in 0..min(shown_bands * per_band, size) {
        corner = (place % per_band * scale.columns, place / per_band * scale.rows)
        is_possible = possible is some(marks) and marks[place]
        draw_place(edit frame, corner, scale, packet, place, is_possible)
      }
    })
  })
}

fn draw_place(
  edit frame: Frame,
  corner: (Int, Int),
  scale: Scale,
  packet: Packet,
  place: Size,
  is_possible: Bool,
) {
  (left, top) = corner
  middle = left + (scale.columns - 1) / 2
  number = "{place + 1}"
  frame.put(middle + 1 - number.size, top, number, Style {})

  card = packet.cards[place]
  is_face_up = packet.layout.faces_up[place]
  for row, line in card_picture(card, is_face_up, scale) {
    frame.put(left, top + 1 + row, line, card_style(card, is_face_up))
  }

  bottom = top + scale.rows - 1
  if packet.layout.chosen_at == place {
    frame.put(middle, bottom, chosen_mark, chosen_style)
  } else if is_possible {
    frame.put(middle, bottom, possible_mark, possible_style)
  }
}

// A back has a pattern as well as a color, for terminals that have no colors.
fn card_picture(card: Card, is_face_up: Bool, scale: Scale) -> List<Text> {
  name = cards.name(card).pad_end(3)
  body = if is_face_up { "   " } else { "░░░" }
  match scale {
    :large => ["╭───╮", "│{name}│", "│{body}│", "╰───╯"]
    :small => [name, body]
  }
}

fn card_style(card: Card, is_face_up: Bool) -> Style {
  if not is_face_up { return back_style }
  if cards.is_red(card) { red_face_style } else { black_face_style }
}

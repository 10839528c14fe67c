// A Session runs the view with no terminal.
import ./cards { PacketSize }

fn screen_of(size: PacketSize) -> Text {
  var session = ui.Session.new((80, 24))
  frame =
    session.render((edit provider) => with ui.View = edit provider { show(Packet.fresh(size)) })
  frame.text()
}

test "a few cards are drawn large" { expect screen_of(3).contains("│A♠ │ │2♥ │ │3♣ │") }

test "every card of a whole deck is on the screen" {
  screen = screen_of(52)
  for card in 0..52 { expect screen.contains(cards.name(card)) }
}

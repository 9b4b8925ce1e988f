// Draws a panel's weave for a terminal, with two characters for each half cell.
import ./grid { Point, Port }
import ./panel { Panel }

// A puzzle has its question under it, since the answer is only unique with the symmetry and the
// repeat that the question names.
pub fn draw(panel: Panel) -> Text {
  outline = panel.outline
  var rows = List.filled(4 * outline.height + 1, List.filled(4 * outline.width + 1, Char(' ')))
  for index in 0..outline.port_count() {
    port = outline.port_at(index)
    if not outline.has_port(port) { continue }
    (near, far) = (port.spot, port.far_end().spot)
    rows[near.y + far.y][near.x + far.x] = diagonal(port.is_falling())
    rows[2 * near.y][2 * near.x] = spot_symbol(panel, near)
  }

  var text = ""
  for row in rows {
    var line = ""
    for symbol in row { line.push_char(symbol) }
    text.add("{line.trim_end()}\n")
  }

  if panel.has_dotted_walls() { text.add("{panel.question()}\n") }
  text
}

fn diagonal(is_falling: Bool) -> Char {
  if is_falling { '\u{2572}' } else { '\u{2571}' }
}

// A crossing shows the strand that's on top, which leaves a gap in the other.
fn spot_symbol(panel: Panel, spot: Point) -> Char {
  if not panel.outline.is_inner(spot) {
    return if spot.is_on_flat_side() { '─' } else { '│' }
  }

  match panel.mark_at(spot) {
    :blank | :crossing => diagonal(Port { spot, heading: 0 }.is_over())
    :flat => '━'
    :upright => '┃'
    :dotted_flat => '┅'
    :dotted_upright => '┇'
  }
}

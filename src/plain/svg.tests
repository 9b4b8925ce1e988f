// The plain way to draw a panel as SVG, which the program's way is compared with.
import markup
import ./design as plain_design
import /src/design { Design }
import /src/grid { Point, Port }
import /src/panel { Panel }

const pixels_per_half_cell = 24
const margin = 12
const caption_height = 28
const caption_char_width = 8  // generous for its font size
const paper = "#f7f1e1"
const ink = "#2b2118"
const ribbon_colors: List<Text> = ["#dfa633", "#4f9a8f", "#c9604a", "#7288c4", "#93ab4b", "#b074ab"]

// How far from a wall the middle of a ribbon turns.
const clearance = 0.5

data Vector { x: F64, y: F64 }

fn Vector.plus(self, other: Vector, times: F64) -> Vector {
  Vector { x: @x + other.x * times, y: @y + other.y * times }
}

fn Vector.halfway_to(self, other: Vector) -> Vector {
  Vector { x: (@x + other.x) / 2.0, y: (@y + other.y) / 2.0 }
}

fn Vector.in_pixels(self) -> Text {
  scale = F64(pixels_per_half_cell)
  "{(@x * scale).to_fixed(1)},{(@y * scale).to_fixed(1)}"
}

fn position(point: Point) -> Vector { Vector { x: F64(point.x), y: F64(point.y) } }

// Where a ribbon passes a spot, and the handle that gives its direction there.
data Waypoint { at: Vector, handle: Vector }

fn waypoint(design: Design, leaving: Port) -> Waypoint {
  center = position(leaving.spot)
  Vector { x, y } = position(leaving.far_end().spot).plus(center, -1.0)
  match design.choice_at(leaving.spot) {
    :crossing => Waypoint { at: center, handle: Vector { x: 0.28 * x, y: 0.28 * y } }
    :flat => Waypoint {
      at: center.plus(Vector { x: 0.0, y }, clearance),
      handle: Vector { x: 0.36 * x, y: 0.0 },
    }
    :upright => Waypoint {
      at: center.plus(Vector { x, y: 0.0 }, clearance),
      handle: Vector { x: 0.0, y: 0.36 * y },
    }
  }
}

// A cubic Bezier curve.
data Curve { start: Vector, pull_start: Vector, pull_end: Vector, end: Vector }

// Returns the curve of the segment that leaves by a port.
fn curve_from(design: Design, port: Port) -> Curve {
  (from, to) = (waypoint(design, port), waypoint(design, design.next(port)))
  Curve {
    start: from.at,
    pull_start: from.at.plus(from.handle, 1.0),
    pull_end: to.at.plus(to.handle, -1.0),
    end: to.at,
  }
}

fn Curve.first_half(self) -> Curve {
  pull_start = @start.halfway_to(@pull_start)
  between = @pull_start.halfway_to(@pull_end)
  pull_end = pull_start.halfway_to(between)
  end = pull_end.halfway_to(between.halfway_to(@pull_end.halfway_to(@end)))
  Curve { start: @start, pull_start, pull_end, end }
}

fn Curve.reversed(self) -> Curve {
  Curve { start: @end, pull_start: @pull_end, pull_end: @pull_start, end: @start }
}

fn Curve.command(self) -> Text {
  "C{@pull_start.in_pixels()} {@pull_end.in_pixels()} {@end.in_pixels()}"
}

fn loop_path(design: Design, strand: [Port]) -> Text {
  var path = "M{waypoint(design, strand[0]).at.in_pixels()}"
  for port in strand { path.add(curve_from(design, port).command()) }
  path + "Z"
}

// Returns the pieces of a strand that are on top, each from the middle of one segment to the next.
fn bridges_path(design: Design, strand: [Port]) -> Text {
  var path = ""
  for port in strand {
    if design.choice_at(port.spot).is_wall() or not port.is_over() { continue }
    rise = curve_from(design, port.through(:crossing)).first_half().reversed()
    fall = curve_from(design, port).first_half()
    path.add("M{rise.start.in_pixels()}{rise.command()}{fall.command()}")
  }

  path
}

// The color's round ends reach past the ink's square ones, which hides the seams of a bridge.
fn ribbon(path: Str, color: Str) -> Html {
  """
    <path d="{path}" stroke="{ink}" stroke-width="16"/>
    <path d="{path}" stroke="{color}" stroke-width="11" stroke-linecap="round"/>

    """
}

// Returns lines for the panel's solid walls, or for its dotted ones.
fn walls_path(panel: Panel, dotted: Bool) -> Text {
  var path = ""
  for spot in panel.outline.inner_spots() {
    mark = panel.mark_at(spot)
    along = match mark {
      :flat | :dotted_flat => Vector { x: 0.6, y: 0.0 }
      :upright | :dotted_upright => Vector { x: 0.0, y: 0.6 }
      :blank | :crossing => continue
    }

    if mark.is_dotted() != dotted { continue }
    center = position(spot)
    path.add("M{center.plus(along, -1.0).in_pixels()}L{center.plus(along, 1.0).in_pixels()}")
  }

  path
}

// Each strand has its own color, except in a puzzle, where that would give the answer away.
pub fn draw(panel: Panel) -> Text {
  design = panel.as_drawn()
  dotted = walls_path(panel, dotted: true)
  var loops = List<Html>(), bridges = List<Html>()
  for number, strand in plain_design.strands(design) {
    color = ribbon_colors[if dotted.is_empty() { number % ribbon_colors.size } else { 0 }]
    loops.push(ribbon(loop_path(design, strand), color))
    bridges.push(ribbon(bridges_path(design, strand), color))
  }

  var width = 2 * (panel.outline.width * pixels_per_half_cell + margin)
  var height = 2 * (panel.outline.height * pixels_per_half_cell + margin)
  var caption: Html = ""
  if not dotted.is_empty() {
    question = panel.question()
    width = max(width, question.size * caption_char_width + 2 * margin)
    height += caption_height
    caption = """
      <text x="{margin}" y="{height - margin}" font-family="serif" font-size="14" fill="{ink}">{question}</text>
      """
  }

  picture: Html = """
    <svg xmlns="http://www.w3.org/2000/svg" width="{width}" height="{height}" viewBox="0 0 {width} {height}">
    <rect width="{width}" height="{height}" fill="{paper}"/>
    <g fill="none" transform="translate({margin} {margin})">
    {loops}{bridges}<g stroke-linecap="round">
    <path d="{walls_path(panel, dotted: false)}" stroke="#b9ab8e" stroke-width="3"/>
    <path d="{dotted}" stroke="#ffffff" stroke-width="9"/>
    <path d="{dotted}" stroke="#b3122b" stroke-width="5" stroke-dasharray="0 7.1"/>
    </g></g>{caption}</svg>

    """
  picture.text()
}

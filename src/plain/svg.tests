// The plain way to draw a panel as SVG, which the program's way is compared with.
import markup
import ./design as plain_design
import /src/canvas { Limits }
import /src/design { Design }
import /src/grid { Point, Port }
import /src/panel { Panel }
import ./strand { next }

const pixels_per_half_cell = 24
const margin = 12
const caption_height = 28
const caption_char_width = 8  // generous for its font size
const paper = "#f7f1e1"
const ink = "#2b2118"
const ribbon_colors: List<Text> = ["#dfa633", "#4f9a8f", "#c9604a", "#7288c4", "#93ab4b", "#b074ab"]

// How far from a wall the middle of a ribbon turns.
const clearance = 0.5

data Vector { x: F64, y: F64 }

fn Vector.plus(self, other: Vector, times: F64) -> Vector {
  Vector { x: @x + other.x * times, y: @y + other.y * times }
}

fn Vector.halfway_to(self, other: Vector) -> Vector {
  Vector { x: (@x + other.x) / 2.0, y: (@y + other.y) / 2.0 }
}

fn Vector.in_pixels(self) -> Text {
  scale = F64(pixels_per_half_cell)
  "{(@x * scale).to_fixed(1)},{(@y * scale).to_fixed(1)}"
}

fn position(point: Point) -> Vector { Vector { x: F64(point.x), y: F64(point.y) } }

// Where a ribbon passes a spot, and the handle that gives its direction there.
data Waypoint { at: Vector, handle: Vector }

fn waypoint(design: Design, leaving: Port) -> Waypoint {
  center = position(leaving.spot)
  Vector { x, y } = position(leaving.far_end().spot).plus(center, -1.0)
  match design.choice_at(leaving.spot) {
    :crossing => Waypoint { at: center, handle: Vector { x: 0.28 * x, y: 0.28 * y } }
    :flat => Waypoint {
      at: center.plus(Vector { x: 0.0, y }, clearance),
      handle: Vector { x: 0.36 * x, y: 0.0 },
    }
    :upright => Waypoint {
      at: center.plus(Vector { x, y: 0.0 }, clearance),
      handle: Vector { x: 0.0, y: 0.36 * y },
    }
  }
}

// A cubic Bezier curve.
data Curve { start: Vector, pull_start: Vector, pull_end: Vector, end: Vector }

// Returns the curve of the segment that leaves by a port.
fn curve_from(design: Design, port: Port) -> Curve {
  (from, to) = (waypoint(design, port), waypoint(design, next(design, port)))
  Curve {
    start: from.at,
    pull_start: from.at.plus(from.handle, 1.0),
    pull_end: to.at.plus(to.handle, -1.0),
    end: to.at,
  }
}

fn Curve.first_half(self) -> Curve {
  pull_start = @start.halfway_to(@pull_start)
  between = @pull_start.halfway_to(@pull_end)
  pull_end = pull_start.halfway_to(between)
  end = pull_end.halfway_to(between.halfway_to(@pull_end.halfway_to(@end)))
  Curve { start: @start, pull_start, pull_end, end }
}

fn Curve.reversed(self) -> Curve {
  Curve { start: @end, pull_start: @pull_end, pull_end: @pull_start, end: @start }
}

fn Curve.command(self) -> Text {
  "C{@pull_start.in_pixels()} {@pull_end.in_pixels()} {@end.in_pixels()}"
}

// Cuts a strand at the first wall after each `length` segments.
fn parts_of(design: Design, strand: [Port], length: Int) -> List<List<Port>> {
  var parts: List<List<Port>> = [[]]
  for port in strand {
    if parts[parts.size - 1].size >= length and design.choice_at(port.spot).is_wall() {
      parts.push([])
    }

    parts[parts.size - 1].push(port)
  }

  parts
}

fn part_path(design: Design, part: [Port]) -> Text {
  var path = "M{waypoint(design, part[0]).at.in_pixels()}"
  for port in part { path.add(curve_from(design, port).command()) }
  path
}

// Returns the pieces of a strand that are on top, each from the middle of one segment to the next.
fn bridges_path(design: Design, strand: [Port]) -> Text {
  var path = ""
  for port in strand {
    if design.choice_at(port.spot).is_wall() or not port.is_over() { continue }
    rise = curve_from(design, port.through(:crossing)).first_half().reversed()
    fall = curve_from(design, port).first_half()
    path.add("M{rise.start.in_pixels()}{rise.command()}{fall.command()}")
  }

  path
}

// The color's round ends reach past the ink's square ones, which hides the seams of a bridge. The
// parts of a loop hide theirs by having round ends in the ink too.
fn ribbon(paths: [Text], color: Str, has_round_ink: Bool = false) -> List<Html> {
  var elements = List<Html>()
  for path in paths {
    if has_round_ink {
      elements.push(
        "<path d=\"{path}\" stroke=\"{ink}\" stroke-width=\"16\" stroke-linecap=\"round\"/>\n"
      )
    } else {
      elements.push("<path d=\"{path}\" stroke=\"{ink}\" stroke-width=\"16\"/>\n")
    }
  }

  for path in paths {
    elements.push(
      "<path d=\"{path}\" stroke=\"{color}\" stroke-width=\"11\" stroke-linecap=\"round\"/>\n"
    )
  }

  elements
}

// Returns lines for the panel's solid walls, or for its dotted ones, with `length` to a path.
fn wall_paths(panel: Panel, dotted: Bool, length: Int) -> List<Text> {
  var lines = List<Text>()
  for spot in panel.outline.inner_spots() {
    mark = panel.mark_at(spot)
    along = match mark {
      :flat | :dotted_flat => Vector { x: 0.6, y: 0.0 }
      :upright | :dotted_upright => Vector { x: 0.0, y: 0.6 }
      :blank | :crossing => continue
    }

    if mark.is_dotted() != dotted { continue }
    center = position(spot)
    lines.push("M{center.plus(along, -1.0).in_pixels()}L{center.plus(along, 1.0).in_pixels()}")
  }

  if lines.is_empty() { [""] } else { lines.chunks(length).map(chunk => chunk.join("")) }
}

fn with_blank_lines(picture: Str, unbroken_bytes: Int) -> Text {
  var broken = "", unbroken = 0
  for line in picture.lines() {
    broken.add("{line}\n")
    unbroken += line.size + 1
    if line.starts_with("<path") and unbroken >= unbroken_bytes {
      broken.add(" ".repeat(8000) + "\n")
      unbroken = 0
    }
  }

  broken
}

// Each strand has its own color, except in a puzzle, where that would give the answer away.
pub fn draw(panel: Panel, limits: Limits = Limits {}) -> Text {
  design = panel.as_drawn()
  dotted = wall_paths(panel, true, limits.path_length)
  is_puzzle = dotted != [""]
  var loops = List<Html>(), bridges = List<Html>()
  for number, strand in plain_design.strands(design) {
    color = ribbon_colors[if is_puzzle { 0 } else { number % ribbon_colors.size }]
    parts = parts_of(design, strand, limits.path_length)
    ending = if parts.size == 1 { "Z" } else { "" }
    loops.append(ribbon(parts.map(part => part_path(design, part) + ending), color, parts.size > 1))
    bridges.append(ribbon(parts.map(part => bridges_path(design, part)), color))
  }

  var walls = List<Html>()
  for path in wall_paths(panel, false, limits.path_length) {
    walls.push("<path d=\"{path}\" stroke=\"#b9ab8e\" stroke-width=\"3\"/>\n")
  }

  for path in dotted {
    walls.push("<path d=\"{path}\" stroke=\"#ffffff\" stroke-width=\"9\"/>\n")
  }

  for path in dotted {
    walls.push(
      "<path d=\"{path}\" stroke=\"#b3122b\" stroke-width=\"5\" stroke-dasharray=\"0 7.1\"/>\n"
    )
  }

  var width = 2 * (panel.outline.width * pixels_per_half_cell + margin)
  var height = 2 * (panel.outline.height * pixels_per_half_cell + margin)
  var caption: Html = ""
  if is_puzzle {
    question = panel.question()
    width = max(width, question.size * caption_char_width + 2 * margin)
    height += caption_height
    caption = """
      <text x="{margin}" y="{height - margin}" font-family="serif" font-size="14" fill="{ink}">{question}</text>
      """
  }

  picture: Html = """
    <svg xmlns="http://www.w3.org/2000/svg" width="{width}" height="{height}" viewBox="0 0 {width} {height}">
    <rect width="{width}" height="{height}" fill="{paper}"/>
    <g fill="none" transform="translate({margin} {margin})">
    {loops}{bridges}<g stroke-linecap="round">
    {walls}</g></g>{caption}</svg>

    """
  with_blank_lines(picture.text(), limits.unbroken_bytes)
}

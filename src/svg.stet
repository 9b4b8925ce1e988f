// Draws a panel as woven ribbons, in SVG.
//
// Each strand is drawn whole, as a dark band with a colored one on it. Then a short piece is drawn
// again over each crossing where it's on top. A segment's curve depends only on its heading and the
// choices at its ends, so all the shapes are worked out as the program is built. Lengths are in
// half cells until then.
import arrays
import ./design { Design }
import ./grid { Choice, Heading, Point, Port }
import ./panel { Panel }
import ./tracer { Tracer }
import ./pen { Dot, Pen, Place, Tenths, half_cell }

const pixels_per_half_cell = half_cell / 10
const margin = 12
const caption_height = 28
const caption_char_width = 8  // generous for its font size
const paper = "#f7f1e1"
const ink = "#2b2118"
const ribbon_colors: List<Text> = ["#dfa633", "#4f9a8f", "#c9604a", "#7288c4", "#93ab4b", "#b074ab"]

// How far from a wall the middle of a ribbon turns.
const clearance = 0.5

// How far a wall's line reaches on each side of its spot.
const wall_reach = 0.6

data Vector { x: F64, y: F64 }

fn Vector.plus(self, other: Vector, times: F64) -> Vector {
  Vector { x: @x + other.x * times, y: @y + other.y * times }
}

fn Vector.halfway_to(self, other: Vector) -> Vector {
  Vector { x: (@x + other.x) / 2.0, y: (@y + other.y) / 2.0 }
}

fn position(point: Point) -> Vector { Vector { x: F64(point.x), y: F64(point.y) } }

// Where a ribbon passes a spot, and the handle that gives its direction there.
data Waypoint { at: Vector, handle: Vector }

fn waypoint(leaving: Port, choice: Choice) -> Waypoint {
  center = position(leaving.spot)
  Vector { x, y } = position(leaving.far_end().spot).plus(center, -1.0)
  match choice {
    :crossing => Waypoint { at: center, handle: Vector { x: 0.28 * x, y: 0.28 * y } }
    :flat => Waypoint {
      at: center.plus(Vector { x: 0.0, y }, clearance),
      handle: Vector { x: 0.36 * x, y: 0.0 },
    }
    :upright => Waypoint {
      at: center.plus(Vector { x, y: 0.0 }, clearance),
      handle: Vector { x: 0.0, y: 0.36 * y },
    }
  }
}

// A cubic Bezier curve.
data Curve { start: Vector, pull_start: Vector, pull_end: Vector, end: Vector }

// Returns the curve of a segment, as measured from the top left corner of its half cell.
fn curve_of(heading: Heading, first: Choice, last: Choice) -> Curve {
  port = Port { spot: Point { x: 1 - heading % 2, y: 1 - heading / 2 }, heading }
  (from, to) = (waypoint(port, first), waypoint(port.far_end().through(last), last))
  Curve {
    start: from.at,
    pull_start: from.at.plus(from.handle, 1.0),
    pull_end: to.at.plus(to.handle, -1.0),
    end: to.at,
  }
}

fn Curve.first_half(self) -> Curve {
  pull_start = @start.halfway_to(@pull_start)
  between = @pull_start.halfway_to(@pull_end)
  pull_end = pull_start.halfway_to(between)
  end = pull_end.halfway_to(between.halfway_to(@pull_end.halfway_to(@end)))
  Curve { start: @start, pull_start, pull_end, end }
}

fn Curve.reversed(self) -> Curve {
  Curve { start: @end, pull_start: @pull_end, pull_end: @pull_start, end: @start }
}

fn Curve.points(self) -> [Vector; 4] { [@start, @pull_start, @pull_end, @end] }

fn tenths(length: F64) -> Tenths {
  (length * F64(half_cell)).round().to_int() else panic("a length is finite")
}

// Every distance from the corner of a half cell at which a point is drawn. The axes are alike.
const places: List<Tenths> = list_places()

fn list_places() -> List<Tenths> {
  var found: List<Tenths> = [0, tenths(wall_reach), tenths(1.0 - wall_reach)]
  for heading in 0..4 {
    for last in Choice.all {
      curve = curve_of(heading, :crossing, last)
      for point in curve.points() { found.push_unique(tenths(point.x)) }
      for point in curve.first_half().points() { found.push_unique(tenths(point.x)) }
    }
  }

  found
}

fn place_of(length: F64) -> Place {
  u8(places.find(tenths(length)) else panic("every place is listed"))
}

fn Vector.dot(self, prefix: u8) -> Dot { Dot { prefix, x: place_of(@x), y: place_of(@y) } }

fn Curve.command(self) -> [Dot; 3] { [@pull_start.dot('C'), @pull_end.dot(' '), @end.dot(' ')] }

// What's drawn for a segment. A bridge goes from the middle of one segment to the middle of the
// next, so it has the `rise` of the first and the `fall` of the second.
data Shape { start: [Dot; 1], whole: [Dot; 3], rise: [Dot; 4], fall: [Dot; 3] }

fn Shape.new(heading: Heading, from: Choice, to: Choice) -> Shape {
  curve = curve_of(heading, from, to)
  rise = curve_of(heading ^ 3, :crossing, from).first_half().reversed()
  [pull_start, pull_end, end] = rise.command()
  Shape {
    start: [curve.start.dot('M')],
    whole: curve.command(),
    rise: [rise.start.dot('M'), pull_start, pull_end, end],
    fall: curve_of(heading, :crossing, to).first_half().command(),
  }
}

// By heading, and then by the choices at the start and at the end.
const shapes: [[[Shape; 3]; 3]; 4] = arrays.map(
  [0, 1, 2, 3],
  heading => arrays.map(Choice.all, from => arrays.map(Choice.all, to => Shape(heading, from, to))),
)

inline fn corner_of(port: Port) -> Point {
  Point { x: port.spot.x + (port.heading & 1) - 1, y: port.spot.y + (port.heading >> 1) - 1 }
}

// Visits each segment of a strand, by the port that it starts at and the choices at its two ends.
inline fn each_segment<E>(tracer: Tracer, start: Port, visit: fn(Port, Choice, Choice) fails E) {
  tracer.trace(
    start,
    run => for passed in 0..run.segments {
      from = if passed == 0 { run.from } else { :crossing }
      to = if passed == run.segments - 1 { run.to } else { :crossing }
      visit(Port { ..run.port, spot: run.port.ahead(passed) }, from, to)
    },
  )
}

fn draw_loop<E>(edit pen: Pen, tracer: Tracer, start: Port, add: fn([u8]) fails E) {
  first = shapes[start.heading][Int(Choice.flat)][Int(Choice.crossing)]
  pen.dots(corner_of(start), first.start, add)
  each_segment(tracer, start, (port, from, to) => {
    pen.dots(corner_of(port), shapes[port.heading][Int(from)][Int(to)].whole, add)
  })

  pen.text("Z", add)
}

// Draws the pieces of a strand that are on top.
fn draw_bridges<E>(edit pen: Pen, tracer: Tracer, start: Port, add: fn([u8]) fails E) {
  each_segment(tracer, start, (port, from, to) => {
    shape = shapes[port.heading][Int(from)][Int(to)]

    // A segment is over at one end and under at the other.
    if port.is_over() {
      if from is :crossing { pen.dots(corner_of(port), shape.fall, add) }
    } else if to is :crossing {
      pen.dots(corner_of(port), shape.rise, add)
    }
  })
}

// The ends of a wall's line, which are in different half cells.
const flat_ends = [
  [Vector { x: 1.0 - wall_reach, y: 0.0 }.dot('M')],
  [Vector { x: wall_reach, y: 0.0 }.dot('L')],
]

const upright_ends = [
  [Vector { x: 0.0, y: 1.0 - wall_reach }.dot('M')],
  [Vector { x: 0.0, y: wall_reach }.dot('L')],
]

// Draws lines for the panel's solid walls, or for its dotted ones.
fn draw_walls<E>(edit pen: Pen, panel: Panel, dotted: Bool, add: fn([u8]) fails E) {
  panel.each_mark((spot, mark) => {
    if mark is :crossing or mark.is_dotted() != dotted { return }
    is_flat = mark is :flat | :dotted_flat
    ends = if is_flat { flat_ends } else { upright_ends }
    pen.dots(Point { x: spot.x - Int(is_flat), y: spot.y - Int(not is_flat) }, ends[0], add)
    pen.dots(spot, ends[1], add)
  })
}

// Each strand has its own color, except in a puzzle, where that would give the answer away. The
// picture is passed to `add` in pieces. All of its text is the program's own, and needs no escapes.
pub fn draw<E>(panel: Panel, add: fn([u8]) fails E) {
  (design, is_puzzle) = (panel.as_drawn(), panel.has_dotted_walls())
  var width = 2 * (panel.outline.width * pixels_per_half_cell + margin)
  var height = 2 * (panel.outline.height * pixels_per_half_cell + margin)
  var caption = ""
  if is_puzzle {
    question = panel.question()
    width = max(width, question.size * caption_char_width + 2 * margin)
    height += caption_height
    caption = """
      <text x="{margin}" y="{height - margin}" font-family="serif" font-size="14" fill="{ink}">{question}</text>
      """
  }

  header = """
    <svg xmlns="http://www.w3.org/2000/svg" width="{width}" height="{height}" viewBox="0 0 {width} {height}">
    <rect width="{width}" height="{height}" fill="{paper}"/>
    <g fill="none" transform="translate({margin} {margin})">

    """
  var pen = Pen(2 * max(panel.outline.width, panel.outline.height), places)
  pen.text(header, add)

  // Tracing a strand again is quicker than keeping its path, which can take many megabytes.
  tracer = Tracer(design)
  starts = tracer.strand_starts()
  for is_bridge in [false, true] {
    for number, start in starts {
      for style in ribbon_styles(
        ribbon_colors[if is_puzzle { 0 } else { number % ribbon_colors.size }]
      ) {
        pen.text(`<path d="`, add)
        if is_bridge {
          draw_bridges(edit pen, tracer, start, add)
        } else {
          draw_loop(edit pen, tracer, start, add)
        }

        pen.text("\" {style}/>\n", add)
      }
    }
  }

  pen.text("<g stroke-linecap=\"round\">\n", add)
  for (dotted, style) in wall_styles {
    pen.text(`<path d="`, add)
    if is_puzzle or not dotted { draw_walls(edit pen, panel, dotted, add) }
    pen.text("\" {style}/>\n", add)
  }

  pen.text("</g></g>{caption}</svg>\n", add)
  pen.flush(add)
}

// The color's round ends reach past the ink's square ones, which hides the seams of a bridge.
fn ribbon_styles(color: Str) -> [Text; 2] {
  [
    "stroke=\"{ink}\" stroke-width=\"16\"",
    "stroke=\"{color}\" stroke-width=\"11\" stroke-linecap=\"round\"",
  ]
}

// Each says whether it's for the dotted walls.
const wall_styles: List<(Bool, Text)> = [
  (false, `stroke="#b9ab8e" stroke-width="3"`),
  (true, `stroke="#ffffff" stroke-width="9"`),
  (true, `stroke="#b3122b" stroke-width="5" stroke-dasharray="0 7.1"`),
]

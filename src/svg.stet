// Draws a panel as woven ribbons, in SVG.
//
// Each strand is drawn whole, as a dark band with a colored one on it. Then a short piece is drawn
// again over each crossing where it's on top. What's drawn around a spot depends only on the
// strand's heading and the choices there and next to it, so all the shapes are worked out as the
// program is built. Lengths are in half cells until then.
import ./canvas { Canvas, Limits, Stroke }
import ./design { Design }
import ./grid { Choice, Heading, Point, Port }
import ./panel { Panel }
import ./stencil { Stencil }
import ./tracer { Route, Tracer }
import ./pen { Dot, Offset, Pen, Tenths, half_cell }

const pixels_per_half_cell = half_cell / 10
const margin = 12
const caption_height = 28
const caption_char_width = 8  // generous for its font size
const paper = "#f7f1e1"
const ink = "#2b2118"
const ribbon_colors: List<Text> = ["#dfa633", "#4f9a8f", "#c9604a", "#7288c4", "#93ab4b", "#b074ab"]

// How far from a wall the middle of a ribbon turns.
const clearance = 0.5

// How far a wall's line reaches on each side of its spot.
const wall_reach = 0.6

data Vector { x: F64, y: F64 }

fn Vector.plus(self, other: Vector, times: F64) -> Vector {
  Vector { x: @x + other.x * times, y: @y + other.y * times }
}

fn Vector.halfway_to(self, other: Vector) -> Vector {
  Vector { x: (@x + other.x) / 2.0, y: (@y + other.y) / 2.0 }
}

const origin = Point { x: 0, y: 0 }

fn position(point: Point) -> Vector { Vector { x: F64(point.x), y: F64(point.y) } }

// Where a ribbon passes a spot, and the handle that gives its direction there.
data Waypoint { at: Vector, handle: Vector }

fn waypoint(leaving: Port, choice: Choice) -> Waypoint {
  center = position(leaving.spot)
  Vector { x, y } = position(leaving.far_end().spot).plus(center, -1.0)
  match choice {
    :crossing => Waypoint { at: center, handle: Vector { x: 0.28 * x, y: 0.28 * y } }
    :flat => Waypoint {
      at: center.plus(Vector { x: 0.0, y }, clearance),
      handle: Vector { x: 0.36 * x, y: 0.0 },
    }
    :upright => Waypoint {
      at: center.plus(Vector { x, y: 0.0 }, clearance),
      handle: Vector { x: 0.0, y: 0.36 * y },
    }
  }
}

// A cubic Bezier curve.
data Curve { start: Vector, pull_start: Vector, pull_end: Vector, end: Vector }

// Returns the curve of a segment that leaves a crossing at the origin.
fn curve_from_crossing(heading: Heading, last: Choice) -> Curve {
  port = Port { spot: origin, heading }
  (from, to) = (waypoint(port, :crossing), waypoint(port.far_end().through(last), last))
  Curve {
    start: from.at,
    pull_start: from.at.plus(from.handle, 1.0),
    pull_end: to.at.plus(to.handle, -1.0),
    end: to.at,
  }
}

fn Curve.first_half(self) -> Curve {
  pull_start = @start.halfway_to(@pull_start)
  between = @pull_start.halfway_to(@pull_end)
  pull_end = pull_start.halfway_to(between)
  end = pull_end.halfway_to(between.halfway_to(@pull_end.halfway_to(@end)))
  Curve { start: @start, pull_start, pull_end, end }
}

// Returns where a ribbon passes a spot at the origin, between the handles on each side of that.
fn pass_points(leaving: Heading, choice: Choice) -> [Vector; 3] {
  Waypoint { at, handle } = waypoint(Port { spot: origin, heading: leaving }, choice)
  [at.plus(handle, -1.0), at, at.plus(handle, 1.0)]
}

fn tenths(length: F64) -> Tenths {
  (length * F64(half_cell)).round().to_int() else panic("a length is finite")
}

// Every distance from a spot at which a point is drawn. The axes are alike.
const offsets: List<Tenths> = list_offsets()

fn list_offsets() -> List<Tenths> {
  var found: List<Tenths> = [tenths(-wall_reach), tenths(wall_reach)]
  for heading in 0..4 {
    for choice in Choice.all {
      Curve { pull_start, pull_end, end, .. } = curve_from_crossing(heading, choice).first_half()
      for point in [pull_start, pull_end, end] { found.push_unique(tenths(point.x)) }
      for point in pass_points(heading, choice) { found.push_unique(tenths(point.x)) }
    }
  }

  found
}

fn offset_of(length: F64) -> Offset {
  u8(offsets.find(tenths(length)) else panic("every offset is listed"))
}

fn Vector.dot(self, prefix: u8) -> Dot { Dot { prefix, x: offset_of(@x), y: offset_of(@y) } }

// Returns the dots that end one curve at a spot, and begin the next.
fn pass_dots(leaving: Heading, choice: Choice) -> [Dot; 3] {
  [before, at, after] = pass_points(leaving, choice)
  [before.dot(' '), at.dot(' '), after.dot('C')]
}

// A bridge goes from the middle of one segment to the middle of the next. Its first two dots depend
// on the choice before its crossing, and its last two on the choice after.
fn bridge_dots(heading: Heading, before: Choice, after: Choice) -> [Dot; 7] {
  rise = curve_from_crossing(heading ^ 3, before).first_half()
  fall = curve_from_crossing(heading, after).first_half()
  [
    rise.end.dot('M'),
    rise.pull_end.dot('C'),
    rise.pull_start.dot(' '),
    fall.start.dot(' '),
    fall.pull_start.dot('C'),
    fall.pull_end.dot(' '),
    fall.end.dot(' '),
  ]
}

// What's drawn for a heading and a choice.
data Shape { pass: [Dot; 3], bridge_start: [Dot; 2], bridge_top: [Dot; 3], bridge_end: [Dot; 2] }

fn Shape.new(heading: Heading, choice: Choice) -> Shape {
  dots = bridge_dots(heading, choice, choice)
  Shape {
    pass: pass_dots(heading, choice),
    bridge_start: [dots[0], dots[1]],
    bridge_top: [dots[2], dots[3], dots[4]],
    bridge_end: [dots[5], dots[6]],
  }
}

fn by_heading<T>(make: fn(Heading) -> T) -> [T; 4] { [make(0), make(1), make(2), make(3)] }

const shapes = by_heading(heading => [
  Shape(heading, :flat),
  Shape(heading, :upright),
  Shape(heading, :crossing),
])

const plain_passes = by_heading(heading => pass_dots(heading, :crossing))
const plain_bridges = by_heading(heading => bridge_dots(heading, :crossing, :crossing))

inline fn shape_of(heading: Heading, choice: Choice) -> read Shape { shapes[heading][Int(choice)] }

simd fn draw_loop<E>(
  edit canvas: Canvas,
  route: Route,
  stencil: Stencil,
  stroke: Stroke,
  add: fn([u8]) fails E,
) {
  var path = canvas.begin(stroke, add)
  for run in route.replay() {
    heading = run.port.heading
    canvas.turn(edit path, run.port.spot, shape_of(heading, run.from).pass, run.segments, add)
    var next = 1
    while next < run.segments {
      spot = run.port.ahead(next)
      stretch = stencil.stretch(Port { spot, heading }, run.segments - next)
      if stretch.crossings > 0 {
        stencil.write(:loops, edit canvas.pen, stretch, 0, add)
        next += Int(stretch.crossings)
      } else {
        canvas.pen.dots(spot, shape_of(heading, :crossing).pass, add)
        next += 1
      }
    }
  }

  canvas.end_loop(path, route.start.spot, shape_of(route.start.heading, :flat).pass, add)
}

// Draws the pieces of a strand that are on top.
simd fn draw_bridges<E>(
  edit canvas: Canvas,
  route: Route,
  stencil: Stencil,
  stroke: Stroke,
  add: fn([u8]) fails E,
) {
  var path = canvas.begin(stroke, add)
  for run in route.replay() {
    canvas.make_room(edit path, run.segments, add)
    heading = run.port.heading

    // A segment that's over at one end is under at the other.
    var next = 1 + Int(run.port.is_over())
    while next < run.segments {
      spot = run.port.ahead(next)
      canvas.pen.dots(
        spot,
        shape_of(heading, if next == 1 { run.from } else { :crossing }).bridge_start,
        add,
      )
      stretch = stencil.stretch(Port { spot, heading }, (run.segments - next + 1) >> 1)
      if stretch.crossings > 0 {
        stencil.write(:bridges, edit canvas.pen, stretch, 2, add)
        next += 2 * (Int(stretch.crossings) - 1)
      } else {
        canvas.pen.dots(spot, shape_of(heading, :crossing).bridge_top, add)
      }

      after = if next == run.segments - 1 { run.to } else { :crossing }
      canvas.pen.dots(run.port.ahead(next), shape_of(heading, after).bridge_end, add)
      next += 2
    }
  }

  canvas.end(path, add)
}

fn line_dots(x: F64, y: F64) -> [Dot; 2] {
  [Vector { x: -x, y: -y }.dot('M'), Vector { x, y }.dot('L')]
}

const flat_line = line_dots(wall_reach, 0.0)
const upright_line = line_dots(0.0, wall_reach)

// Each says whether it's for the dotted walls.
const wall_strokes: List<(Bool, Stroke)> = [
  (false, Stroke { attributes: `stroke="#b9ab8e" stroke-width="3"` }),
  (true, Stroke { attributes: `stroke="#ffffff" stroke-width="9"` }),
  (true, Stroke { attributes: `stroke="#b3122b" stroke-width="5" stroke-dasharray="0 7.1"` }),
]

simd fn draw_walls<E>(edit canvas: Canvas, panel: Panel, is_puzzle: Bool, add: fn([u8]) fails E) {
  canvas.pen.text("<g stroke-linecap=\"round\">\n", add)
  for (dotted, stroke) in wall_strokes {
    var path = canvas.begin(stroke, add)
    if is_puzzle or not dotted {
      for (spot, mark) in panel.marked_spots() {
        if mark is :crossing or mark.is_dotted() != dotted { continue }
        canvas.make_room(edit path, 1, add)
        canvas.pen.dots(
          spot,
          if mark is :flat | :dotted_flat { flat_line } else { upright_line },
          add,
        )
      }
    }

    canvas.end(path, add)
  }

  canvas.pen.text("</g>", add)
}

fn routes_of(panel: Panel) -> List<Route> {
  claim every route in result { panel.depicts(route.design) }

  Tracer(panel.as_drawn()).routes()
}

// The color's round ends reach past the ink's square ones, which hides the seams of a bridge.
const ink_stroke = Stroke { attributes: "stroke=\"{ink}\" stroke-width=\"16\"" }

const color_strokes: List<Stroke> = ribbon_colors.map(color => Stroke {
  attributes: "stroke=\"{color}\" stroke-width=\"11\"",
  has_round_ends: true,
})

// Each strand has its own color, except in a puzzle, where that would give the answer away.
fn draw_ribbons<E>(edit canvas: Canvas, panel: Panel, is_puzzle: Bool, add: fn([u8]) fails E) {
  routes = routes_of(panel)
  colors = if is_puzzle { 1 } else { color_strokes.size }
  var stencil = Stencil(panel.outline)
  stencil.lay(canvas.pen, panel.outline, plain_passes, :loops)

  // Writing a strand again is quicker than keeping its path, which can take many megabytes.
  for number, route in routes {
    draw_loop(edit canvas, route, stencil, ink_stroke, add)
    draw_loop(edit canvas, route, stencil, color_strokes[number % colors], add)
  }

  stencil.lay(canvas.pen, panel.outline, plain_bridges, :bridges)
  for number, route in routes {
    draw_bridges(edit canvas, route, stencil, ink_stroke, add)
    draw_bridges(edit canvas, route, stencil, color_strokes[number % colors], add)
  }
}

// The picture's size in pixels, and the question that's under a puzzle.
type Page { width: Int, height: Int, question: Text? = none }

fn Page.new(panel: Panel, is_puzzle: Bool) -> Page {
  width = 2 * (panel.outline.width * pixels_per_half_cell + margin)
  height = 2 * (panel.outline.height * pixels_per_half_cell + margin)
  if not is_puzzle { return Page { width, height } }
  question = panel.question()
  Page {
    width: max(width, question.size * caption_char_width + 2 * margin),
    height: height + caption_height,
    question,
  }
}

fn Page.header(self) -> Text {
  """
    <svg xmlns="http://www.w3.org/2000/svg" width="{@width}" height="{@height}" viewBox="0 0 {@width} {@height}">
    <rect width="{@width}" height="{@height}" fill="{paper}"/>
    <g fill="none" transform="translate({margin} {margin})">

    """
}

fn Page.caption(self) -> Text {
  question = @question else return ""
  """
    <text x="{margin}" y="{@height - margin}" font-family="serif" font-size="14" fill="{ink}">{question}</text>
    """
}

// The picture is passed to `add` in pieces. All of its text is the program's own, and needs no
// escapes.
pub fn draw<E>(panel: Panel, add: fn([u8]) fails E, limits: Limits = Limits {}) {
  is_puzzle = panel.has_dotted_walls()
  page = Page(panel, is_puzzle)
  var canvas = Canvas(Pen(2 * max(panel.outline.width, panel.outline.height), offsets), limits)
  canvas.pen.text(page.header(), add)
  draw_ribbons(edit canvas, panel, is_puzzle, add)
  draw_walls(edit canvas, panel, is_puzzle, add)
  canvas.pen.text("</g>{page.caption()}</svg>\n", add)
  canvas.pen.flush(add)
}

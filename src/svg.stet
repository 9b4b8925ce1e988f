// Draws a panel as woven ribbons, in SVG.
//
// Each strand is drawn whole, as a dark band with a colored one on it. Then a short piece is drawn
// again over each crossing where it's on top. What's drawn around a spot depends only on the
// strand's heading and the choices there and next to it, so all the shapes are worked out as the
// program is built. Lengths are in half cells until then.
//
// By default, librsvg's XML parser holds no more than 10 MB at once. It holds each path whole, so
// long ones are cut into several. It only lets go of what it has read if its buffer of about 4 KB
// runs out between two elements, so now and then there's a blank line that's longer than that.
import ./design { Design }
import ./grid { Choice, Heading, Point, Port }
import ./panel { Panel }
import ./stencil { Layer, Stencil }
import ./tracer { Route, Tracer }
import ./pen { Dot, Pen, Place, Tenths, half_cell }

const pixels_per_half_cell = half_cell / 10
const margin = 12
const caption_height = 28
const caption_char_width = 8  // generous for its font size
const paper = "#f7f1e1"
const ink = "#2b2118"
const ribbon_colors: List<Text> = ["#dfa633", "#4f9a8f", "#c9604a", "#7288c4", "#93ab4b", "#b074ab"]

pub type PathLength = Int where it >= 1

// A path is cut at the first wall after `path_length` segments, or after that many lines for walls.
// Those take under 4 MB. A blank line follows the first path that ends `unbroken_bytes` after the
// last.
pub data Limits { path_length: PathLength = 50_000, unbroken_bytes: Size = 5_000_000 }

// How far from a wall the middle of a ribbon turns.
const clearance = 0.5

// How far a wall's line reaches on each side of its spot.
const wall_reach = 0.6

data Vector { x: F64, y: F64 }

fn Vector.plus(self, other: Vector, times: F64) -> Vector {
  Vector { x: @x + other.x * times, y: @y + other.y * times }
}

fn Vector.halfway_to(self, other: Vector) -> Vector {
  Vector { x: (@x + other.x) / 2.0, y: (@y + other.y) / 2.0 }
}

const origin = Point { x: 0, y: 0 }

fn position(point: Point) -> Vector { Vector { x: F64(point.x), y: F64(point.y) } }

// Where a ribbon passes a spot, and the handle that gives its direction there.
data Waypoint { at: Vector, handle: Vector }

fn waypoint(leaving: Port, choice: Choice) -> Waypoint {
  center = position(leaving.spot)
  Vector { x, y } = position(leaving.far_end().spot).plus(center, -1.0)
  match choice {
    :crossing => Waypoint { at: center, handle: Vector { x: 0.28 * x, y: 0.28 * y } }
    :flat => Waypoint {
      at: center.plus(Vector { x: 0.0, y }, clearance),
      handle: Vector { x: 0.36 * x, y: 0.0 },
    }
    :upright => Waypoint {
      at: center.plus(Vector { x, y: 0.0 }, clearance),
      handle: Vector { x: 0.0, y: 0.36 * y },
    }
  }
}

// A cubic Bezier curve.
data Curve { start: Vector, pull_start: Vector, pull_end: Vector, end: Vector }

// Returns the curve of a segment that leaves a crossing at the origin.
fn curve_from_crossing(heading: Heading, last: Choice) -> Curve {
  port = Port { spot: origin, heading }
  (from, to) = (waypoint(port, :crossing), waypoint(port.far_end().through(last), last))
  Curve {
    start: from.at,
    pull_start: from.at.plus(from.handle, 1.0),
    pull_end: to.at.plus(to.handle, -1.0),
    end: to.at,
  }
}

fn Curve.first_half(self) -> Curve {
  pull_start = @start.halfway_to(@pull_start)
  between = @pull_start.halfway_to(@pull_end)
  pull_end = pull_start.halfway_to(between)
  end = pull_end.halfway_to(between.halfway_to(@pull_end.halfway_to(@end)))
  Curve { start: @start, pull_start, pull_end, end }
}

// Returns where a ribbon passes a spot at the origin, between the handles on each side of that.
fn pass_points(leaving: Heading, choice: Choice) -> [Vector; 3] {
  Waypoint { at, handle } = waypoint(Port { spot: origin, heading: leaving }, choice)
  [at.plus(handle, -1.0), at, at.plus(handle, 1.0)]
}

fn tenths(length: F64) -> Tenths {
  (length * F64(half_cell)).round().to_int() else panic("a length is finite")
}

// Every distance from a spot at which a point is drawn. The axes are alike.
const places: List<Tenths> = list_places()

fn list_places() -> List<Tenths> {
  var found: List<Tenths> = [tenths(-wall_reach), tenths(wall_reach)]
  for heading in 0..4 {
    for choice in Choice.all {
      Curve { pull_start, pull_end, end, .. } = curve_from_crossing(heading, choice).first_half()
      for point in [pull_start, pull_end, end] { found.push_unique(tenths(point.x)) }
      for point in pass_points(heading, choice) { found.push_unique(tenths(point.x)) }
    }
  }

  found
}

fn place_of(length: F64) -> Place {
  u8(places.find(tenths(length)) else panic("every place is listed"))
}

fn Vector.dot(self, prefix: u8) -> Dot { Dot { prefix, x: place_of(@x), y: place_of(@y) } }

// Returns the dots that end one curve at a spot, and begin the next.
fn pass_dots(leaving: Heading, choice: Choice) -> [Dot; 3] {
  [before, at, after] = pass_points(leaving, choice)
  [before.dot(' '), at.dot(' '), after.dot('C')]
}

// A bridge goes from the middle of one segment to the middle of the next. Its first two dots depend
// on the choice before its crossing, and its last two on the choice after.
fn bridge_dots(heading: Heading, before: Choice, after: Choice) -> [Dot; 7] {
  rise = curve_from_crossing(heading ^ 3, before).first_half()
  fall = curve_from_crossing(heading, after).first_half()
  [
    rise.end.dot('M'),
    rise.pull_end.dot('C'),
    rise.pull_start.dot(' '),
    fall.start.dot(' '),
    fall.pull_start.dot('C'),
    fall.pull_end.dot(' '),
    fall.end.dot(' '),
  ]
}

// What's drawn for a heading and a choice.
data Shape { pass: [Dot; 3], bridge_start: [Dot; 2], bridge_top: [Dot; 3], bridge_end: [Dot; 2] }

fn Shape.new(heading: Heading, choice: Choice) -> Shape {
  dots = bridge_dots(heading, choice, choice)
  Shape {
    pass: pass_dots(heading, choice),
    bridge_start: [dots[0], dots[1]],
    bridge_top: [dots[2], dots[3], dots[4]],
    bridge_end: [dots[5], dots[6]],
  }
}

fn by_heading<T>(make: fn(Heading) -> T) -> [T; 4] { [make(0), make(1), make(2), make(3)] }

const shapes = by_heading(heading => [
  Shape(heading, :flat),
  Shape(heading, :upright),
  Shape(heading, :crossing),
])

const plain_passes = by_heading(heading => pass_dots(heading, :crossing))
const plain_bridges = by_heading(heading => bridge_dots(heading, :crossing, :crossing))

inline fn shape_of(heading: Heading, choice: Choice) -> read Shape { shapes[heading][Int(choice)] }

fn begin_path<E>(edit pen: Pen, add: fn([u8]) fails E) { pen.text(`<path d="`, add) }

fn end_path<E>(edit pen: Pen, style: Str, limits: Limits, add: fn([u8]) fails E) {
  pen.text("\" {style}/>\n", add)
  pen.break_after(limits.unbroken_bytes, add)
}

fn cut_path<E>(edit pen: Pen, style: Str, limits: Limits, add: fn([u8]) fails E) {
  end_path(edit pen, style, limits, add)
  begin_path(edit pen, add)
}

simd fn draw_loop<E>(
  edit pen: Pen,
  route: Route,
  stencil: Stencil,
  band: Band,
  limits: Limits,
  add: fn([u8]) fails E,
) {
  start = route.start
  [before, at, after] = shape_of(start.heading, :flat).pass
  begin_path(edit pen, add)
  pen.dots(start.spot, [Dot { ..at, prefix: 'M' }, after], add)
  var length = 0, is_cut = false
  for run in route.replay() {
    heading = run.port.heading
    pass = shape_of(heading, run.from).pass
    if length >= limits.path_length {
      pen.dots(run.port.spot, [pass[0], pass[1]], add)
      cut_path(edit pen, band.round_style, limits, add)
      pen.dots(run.port.spot, [Dot { ..pass[1], prefix: 'M' }, pass[2]], add)
      (length, is_cut) = (0, true)
    } else if length > 0 {
      pen.dots(run.port.spot, pass, add)
    }

    length += run.segments
    var next = 1
    while next < run.segments {
      spot = run.port.ahead(next)
      stretch = stencil.stretch(Port { spot, heading }, run.segments - next)
      if stretch.crossings > 0 {
        stencil.write(:loops, edit pen, stretch, 0, add)
        next += Int(stretch.crossings)
      } else {
        pen.dots(spot, shape_of(heading, :crossing).pass, add)
        next += 1
      }
    }
  }

  pen.dots(start.spot, [before, at], add)
  if not is_cut { pen.text("Z", add) }
  end_path(edit pen, if is_cut { band.round_style } else { band.style }, limits, add)
}

// Draws the pieces of a strand that are on top.
simd fn draw_bridges<E>(
  edit pen: Pen,
  route: Route,
  stencil: Stencil,
  band: Band,
  limits: Limits,
  add: fn([u8]) fails E,
) {
  begin_path(edit pen, add)
  var length = 0
  for run in route.replay() {
    if length >= limits.path_length {
      cut_path(edit pen, band.style, limits, add)
      length = 0
    }

    length += run.segments
    heading = run.port.heading

    // A segment that's over at one end is under at the other.
    var next = 1 + Int(run.port.is_over())
    while next < run.segments {
      spot = run.port.ahead(next)
      pen.dots(
        spot,
        shape_of(heading, if next == 1 { run.from } else { :crossing }).bridge_start,
        add,
      )
      stretch = stencil.stretch(Port { spot, heading }, (run.segments - next + 1) >> 1)
      if stretch.crossings > 0 {
        stencil.write(:bridges, edit pen, stretch, 2, add)
        next += 2 * (Int(stretch.crossings) - 1)
      } else {
        pen.dots(spot, shape_of(heading, :crossing).bridge_top, add)
      }

      after = if next == run.segments - 1 { run.to } else { :crossing }
      pen.dots(run.port.ahead(next), shape_of(heading, after).bridge_end, add)
      next += 2
    }
  }

  end_path(edit pen, band.style, limits, add)
}

fn line_dots(x: F64, y: F64) -> [Dot; 2] {
  [Vector { x: -x, y: -y }.dot('M'), Vector { x, y }.dot('L')]
}

const flat_line = line_dots(wall_reach, 0.0)
const upright_line = line_dots(0.0, wall_reach)

// Draws lines for the panel's solid walls, or for its dotted ones.
simd fn draw_walls<E>(
  edit pen: Pen,
  panel: Panel,
  dotted: Bool,
  style: Str,
  limits: Limits,
  add: fn([u8]) fails E,
) {
  var length = 0
  for (spot, mark) in panel.marked_spots() {
    if mark is :crossing or mark.is_dotted() != dotted { continue }
    if length >= limits.path_length {
      cut_path(edit pen, style, limits, add)
      length = 0
    }

    length += 1
    pen.dots(spot, if mark is :flat | :dotted_flat { flat_line } else { upright_line }, add)
  }
}

fn routes_of(panel: Panel) -> List<Route> {
  claim every route in result { panel.depicts(route.design) }

  Tracer(panel.as_drawn()).routes()
}

// Each strand has its own color, except in a puzzle, where that would give the answer away. The
// picture is passed to `add` in pieces. All of its text is the program's own, and needs no escapes.
pub fn draw<E>(panel: Panel, add: fn([u8]) fails E, limits: Limits = Limits {}) {
  (routes, is_puzzle) = (routes_of(panel), panel.has_dotted_walls())
  var width = 2 * (panel.outline.width * pixels_per_half_cell + margin)
  var height = 2 * (panel.outline.height * pixels_per_half_cell + margin)
  var caption = ""
  if is_puzzle {
    question = panel.question()
    width = max(width, question.size * caption_char_width + 2 * margin)
    height += caption_height
    caption = """
      <text x="{margin}" y="{height - margin}" font-family="serif" font-size="14" fill="{ink}">{question}</text>
      """
  }

  header = """
    <svg xmlns="http://www.w3.org/2000/svg" width="{width}" height="{height}" viewBox="0 0 {width} {height}">
    <rect width="{width}" height="{height}" fill="{paper}"/>
    <g fill="none" transform="translate({margin} {margin})">

    """
  var pen = Pen(2 * max(panel.outline.width, panel.outline.height), places)
  pen.text(header, add)

  colors = if is_puzzle { 1 } else { ribbon_colors.size }
  var stencil = Stencil(panel.outline)
  for layer in Layer.all {
    match layer {
      :loops => stencil.lay(pen, panel.outline, plain_passes, layer)
      :bridges => stencil.lay(pen, panel.outline, plain_bridges, layer)
    }

    // Writing a strand again is quicker than keeping its path, which can take many megabytes.
    for number, route in routes {
      color = color_styles[number % colors]
      for band in [
        Band { style: ink_style, round_style: round_ink_style },
        Band { style: color, round_style: color },
      ] {
        match layer {
          :loops => draw_loop(edit pen, route, stencil, band, limits, add)
          :bridges => draw_bridges(edit pen, route, stencil, band, limits, add)
        }
      }
    }
  }

  pen.text("<g stroke-linecap=\"round\">\n", add)
  for (dotted, style) in wall_styles {
    begin_path(edit pen, add)
    if is_puzzle or not dotted { draw_walls(edit pen, panel, dotted, style, limits, add) }
    end_path(edit pen, style, limits, add)
  }

  pen.text("</g></g>{caption}</svg>\n", add)
  pen.flush(add)
}

// The parts of a loop that's cut have round ends. Each lies within the next part, and hides the
// seam.
type Band { style: Str, round_style: Str }

// The color's round ends reach past the ink's square ones, which hides the seams of a bridge.
const ink_style: Text = "stroke=\"{ink}\" stroke-width=\"16\""
const round_ink_style: Text = "{ink_style} stroke-linecap=\"round\""

const color_styles: List<Text> =
  ribbon_colors.map(color => "stroke=\"{color}\" stroke-width=\"11\" stroke-linecap=\"round\"")

// Each says whether it's for the dotted walls.
const wall_styles: List<(Bool, Text)> = [
  (false, `stroke="#b9ab8e" stroke-width="3"`),
  (true, `stroke="#ffffff" stroke-width="9"`),
  (true, `stroke="#b3122b" stroke-width="5" stroke-dasharray="0 7.1"`),
]

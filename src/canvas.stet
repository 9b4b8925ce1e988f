// Writes the paths of an SVG picture, so that librsvg can open it however large it is.
//
// By default, librsvg's XML parser holds no more than 10 MB at once. It holds each path whole, so
// long ones are cut into several. It only lets go of what it has read if its buffer of about 4 KB
// runs out between two elements, so now and then there's a blank line that's longer than that.
import ./grid { Point }
import ./pen { Dot, Pen }

pub type PathLength = Int where it >= 1

// A path is cut at the first wall after `path_length` segments, or after that many lines for walls.
// Those take under 4 MB. A blank line follows the first path that ends `unbroken_bytes` after the
// last.
pub data Limits { path_length: PathLength = 50_000, unbroken_bytes: Size = 5_000_000 }

const path_start = `<path d="`
const blank_line: Text = " ".repeat(8000) + "\n"

pub data Stroke { attributes: Text, has_round_ends: Bool = false }

pub type Canvas {
  pub pen: Pen,
  limits: Limits,
  last_break: Size = 0,  // where the latest blank line ends
}

pub fn Canvas.new(take pen: Pen, limits: Limits) -> Canvas { Canvas { pen, limits } }

// A path that's being written. `length` is that of its latest part.
pub type OpenPath { stroke: read Stroke, length: Size = 0, is_cut_loop: Bool = false }

pub fn Canvas.begin<E>(edit self, stroke: Stroke, add: fn([u8]) fails E) -> OpenPath {
  @pen.text(path_start, add)
  OpenPath { stroke }
}

// Comes before each piece of a path that doesn't join on to the last.
pub inline fn Canvas.make_room<E>(
  edit self,
  edit path: OpenPath,
  length: Size,
  add: fn([u8]) fails E,
) {
  if path.length >= @limits.path_length { @cut(edit path, add) }
  path.length += length
}

// Takes a loop around a wall, and makes room for the segments up to the next. The dots end one
// curve there, and begin another.
pub inline fn Canvas.turn<E>(
  edit self,
  edit path: OpenPath,
  wall: Point,
  dots: [Dot; 3],
  segments: Size,
  add: fn([u8]) fails E,
) {
  if path.length >= @limits.path_length {
    @pen.dots(wall, [dots[0], dots[1]], add)
    path.is_cut_loop = true
    @cut(edit path, add)
  }

  if path.length == 0 {
    @pen.dots(wall, [Dot { ..dots[1], prefix: 'M' }, dots[2]], add)
  } else {
    @pen.dots(wall, dots, add)
  }

  path.length += segments
}

// Ends a loop at the wall of its first turn.
pub inline fn Canvas.end_loop<E>(
  edit self,
  path: OpenPath,
  wall: Point,
  dots: [Dot; 3],
  add: fn([u8]) fails E,
) {
  @pen.dots(wall, [dots[0], dots[1]], add)
  if not path.is_cut_loop { @pen.text("Z", add) }
  @end(path, add)
}

pub fn Canvas.end<E>(edit self, path: OpenPath, add: fn([u8]) fails E) {
  // The parts of a loop have round ends. Each lies within the next part, and hides the seam.
  is_round = path.stroke.has_round_ends or path.is_cut_loop
  @pen.text(`" `, add)
  @pen.text(path.stroke.attributes, add)
  @pen.text(if is_round { " stroke-linecap=\"round\"/>\n" } else { "/>\n" }, add)
  if @pen.bytes_written() - @last_break >= @limits.unbroken_bytes {
    @pen.text(blank_line, add)
    @last_break = @pen.bytes_written()
  }
}

fn Canvas.cut<E>(edit self, edit path: OpenPath, add: fn([u8]) fails E) {
  @end(path, add)
  @pen.text(path_start, add)
  path.length = 0
}

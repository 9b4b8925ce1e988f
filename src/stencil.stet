// Writes the text for many crossings in a line at once.
//
// Along a diagonal, the same dots are drawn at each crossing, or at every second one. Wherever all
// the numbers have the same length, that text is one strip that has just the x coordinates, laid
// over another that has just the y coordinates. The two strips serve every parallel diagonal.
import ./grid { Heading, Outline, Point, Port }
import ./pen { Dot, Pen, block, max_piece, max_spelled }

// A range of coordinates around which every number takes `size` bytes, with its comma. The others
// are near the edge, near a power of ten pixels, or very far out.
type Zone { first: Int, last: Int, size: Int }

const zones = [
  Zone { first: 5, last: 41, size: 6 },
  Zone { first: 43, last: 416, size: 7 },
  Zone { first: 418, last: max_spelled, size: 8 },
]

type ZoneNumber = u8 where it < 3

// The loops have `dots` at every crossing, and the bridges at each one where the strand is over.
pub table Layer | dots: Int {
  loops         | 3
  bridges       | 7
}

const max_dot_size = 16
const max_crossings = (max_piece - block) / (max_dot_size * Layer.bridges.dots)

// Where the dots for one coordinate and heading begin, by the zone of the other coordinate, and how
// many crossings can be written from there. That's none outside the zones.
type Lane { starts: [u32; 3] = [0; 3], room: u8 = 0, zone: ZoneNumber = 0 }

// The lanes are by coordinate and then by heading. The last one stands for all that are further
// out.
pub type Stencil { bytes: List<u8>, xs: List<[Lane; 4]>, ys: List<[Lane; 4]> }

// Returns a stencil with no strips yet, and room for those of either layer.
pub fn Stencil.new(outline: Outline) -> Stencil {
  coordinates = min(2 * (outline.width + outline.height), 2 * max_spelled)
  var bytes = List<u8>()
  bytes.reserve(coordinates * 2 * zones.size * Layer.bridges.dots * max_dot_size + 2 * block)
  Stencil { bytes, xs: [], ys: [] }
}

// Replaces the strips with a layer's. `patterns` has a crossing's dots for each heading.
pub fn Stencil.lay<n>(
  edit self,
  pen: Pen,
  outline: Outline,
  patterns: [[Dot; n]; 4],
  layer: Layer,
) {
  require n == layer.dots

  @bytes.clear()
  @xs = lay_strips(pen, outline, patterns, layer, :x, edit @bytes)
  @ys = lay_strips(pen, outline, patterns, layer, :y, edit @bytes)
  @bytes.grow_by(block, 0)
}

table Axis | bit: Heading {
  x        | 1
  y        | 2
}

// Adds an axis's strips to `bytes`, and returns its lanes.
fn lay_strips<n>(
  pen: Pen,
  outline: Outline,
  patterns: [[Dot; n]; 4],
  layer: Layer,
  axis: Axis,
  edit bytes: List<u8>,
) -> List<[Lane; 4]> {
  (cells, other_cells) = if axis is :x {
    (outline.width, outline.height)
  } else {
    (outline.height, outline.width)
  }

  var lanes = List.filled(min(2 * cells, max_spelled + 1) + 1, [Lane {}; 4])
  for heading in 0..4 {
    // The other axis's direction only decides which crossings have bridges.
    if layer is :loops and heading & ~axis.bit != 0 {
      for edit lane in lanes { lane[heading] = lane[heading & axis.bit] }
      continue
    }

    for number, zone in zones {
      coordinates = crossings_in(zone, cells, layer, axis, heading)
      for other_number, other in zones {
        if other.first >= 2 * other_cells { break }
        (dot_size, start) = (zone.size + other.size, bytes.size)
        bytes.grow_by(coordinates.size * n * dot_size + 8, 0)
        for passed, coordinate in coordinates {
          at = start + passed * n * dot_size
          edit lane = lanes[coordinate][heading]
          lane.starts[other_number] = u32(at)
          (lane.room, lane.zone) = (u8(min(coordinates.size - passed, max_crossings)), u8(number))

          // The words end in zeros, and are written in order, so none spoils another.
          for k, dot in patterns[heading] {
            if axis is :x {
              bytes[at + k * dot_size] = dot.prefix
              bytes.store_le64(at + k * dot_size + 1, pen.spelling(coordinate, dot.x))
            } else {
              digits = pen.spelling(coordinate, dot.y) & (u64.max_value() >> (8 * (9 - zone.size)))
              bytes.store_le64(at + k * dot_size + 1 + other.size, digits)
            }
          }
        }
      }
    }
  }

  lanes
}

// Returns the coordinates in a zone at which a layer has dots, in the order of travel.
fn crossings_in(zone: Zone, cells: Int, layer: Layer, axis: Axis, heading: Heading) -> List<Int> {
  odd = if axis is :x { Point { x: 1, y: 0 } } else { Point { x: 0, y: 1 } }
  parity = Int(Port { spot: odd, heading }.is_over())
  var coordinates = List<Int>()
  for coordinate in zone.first..=min(zone.last, 2 * cells - 1) {
    if layer is :loops or coordinate % 2 == parity { coordinates.push(coordinate) }
  }

  if heading & axis.bit == 0 { coordinates.reverse() }
  coordinates
}

// Some crossings in a line that the strips have, and where in the strips the first one's dots are.
pub data Stretch { crossings: u8, x_start: u32, y_start: u32, dot_size: u8 }

// Returns as many of the crossings from `port` onward as can be written at once, which may be none.
pub inline fn Stencil.stretch(self, port: Port, wanted: Size) -> Stretch {
  x = @xs[min(port.spot.x, @xs.size - 1)][port.heading]
  y = @ys[min(port.spot.y, @ys.size - 1)][port.heading]
  Stretch {
    crossings: u8(min(Int(min(x.room, y.room)), wanted)),
    x_start: x.starts[y.zone],
    y_start: y.starts[x.zone],
    dot_size: u8(2 * zones[0].size) + x.zone + y.zone,
  }
}

// Writes a stretch, but for `trim` dots at each end.
pub inline fn Stencil.write<E>(
  self,
  layer: Layer,
  edit pen: Pen,
  stretch: Stretch,
  trim: Int,
  add: fn([u8]) fails E,
) {
  skipped = trim * Int(stretch.dot_size)
  size = (Int(stretch.crossings) * layer.dots - 2 * trim) * Int(stretch.dot_size)
  pen.overlay(@bytes, Int(stretch.x_start) + skipped, Int(stretch.y_start) + skipped, size, add)
}

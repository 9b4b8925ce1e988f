// Writes the text for many crossings in a line at once.
//
// Along a diagonal, the same dots are drawn at each crossing, or at every second one. Wherever all
// the numbers have the same length, that text is one strip that has just the x coordinates, laid
// over another that has just the y coordinates. The two strips serve every parallel diagonal.
import ./grid { Heading, Outline, Point, Port }
import ./pen { Dot, Pen, block, max_piece, max_spelled }

// A range of coordinates around which every number takes `size` bytes, with its comma. The others
// are near the edge, near a power of ten pixels, or very far out.
type Zone { first: Int, last: Int, size: Int }

const zones = [
  Zone { first: 5, last: 41, size: 6 },
  Zone { first: 43, last: 416, size: 7 },
  Zone { first: 418, last: max_spelled, size: 8 },
]

// Returns the last zone that starts at or before a coordinate, or else the first.
inline fn zone_of(half_cells: Int) -> Int {
  Int(half_cells >= zones[1].first) + Int(half_cells >= zones[2].first)
}

// The dots for `crossings` coordinates in the order of travel, which begin at `start`.
type Strip { first: Int = 0, crossings: Int = 0, start: Int = 0 }

// The strips for one heading, through one zone of each axis.
type Track { xs: Strip = Strip {}, ys: Strip = Strip {}, dot_size: Int = 0 }

pub type Stencil { bytes: List<u8>, tracks: [[[Track; 4]; 3]; 3] }

// A layer of the picture has `dots` at one crossing in two to the power of `shift`. The bridges are
// at those where the strand is over.
pub table Layer | dots: Int | shift: Int {
  loops         | 3         | 0
  bridges       | 7         | 1
}

// `patterns` has a crossing's dots for each heading.
pub fn Stencil.new<n>(
  pen: Pen,
  outline: Outline,
  patterns: [[Dot; n]; 4],
  layer: Layer,
) -> Stencil {
  require n == layer.dots

  var tracks = [[[Track {}; 4]; 3]; 3], size = 0
  for across, x_zone in zones {
    for down, y_zone in zones {
      for heading in 0..4 {
        is_x_odd = Port { spot: Point { x: 1, y: 0 }, heading }.is_over()
        var xs = strip_through(x_zone, outline.width, heading & 1 == 1, layer, is_x_odd)
        var ys = strip_through(y_zone, outline.height, heading & 2 == 2, layer, not is_x_odd)
        if xs.crossings == 0 or ys.crossings == 0 { continue }
        dot_size = x_zone.size + y_zone.size
        (xs.start, ys.start) = (size, size + xs.crossings * n * dot_size)
        size = ys.start + ys.crossings * n * dot_size
        tracks[across][down][heading] = Track { xs, ys, dot_size }
      }
    }
  }

  var stencil = Stencil { bytes: List.filled(size + block, u8(0)), tracks }
  for across in 0..3 {
    for down in 0..3 {
      for heading in 0..4 {
        stencil.fill(
          pen,
          layer,
          tracks[across][down][heading],
          zones[across].size,
          heading,
          patterns[heading],
        )
      }
    }
  }

  stencil
}

// The crossings where a strand is over have odd coordinates along one axis, and even ones along the
// other.
fn strip_through(zone: Zone, cells: Int, is_forward: Bool, layer: Layer, is_odd: Bool) -> Strip {
  var low = zone.first, high = min(zone.last, 2 * cells - 1)
  if layer is :bridges {
    low += (low & 1) ^ Int(is_odd)
    high -= (high & 1) ^ Int(is_odd)
  }

  crossings = max(0, ((high - low) >> layer.shift) + 1)
  Strip { first: if is_forward { low } else { high }, crossings }
}

// The words end in zeros, and are written in order, so none spoils another.
fn Stencil.fill<n>(
  edit self,
  pen: Pen,
  layer: Layer,
  track: Track,
  x_size: Int,
  heading: Heading,
  dots: [Dot; n],
) {
  if track.dot_size == 0 { return }
  step = Port { spot: Point { x: 0, y: 0 }, heading }.ahead(1 << layer.shift)
  var at = track.xs.start
  for crossing in 0..track.xs.crossings {
    for dot in dots {
      @bytes[at] = dot.prefix
      @bytes.store_le64(at + 1, pen.spelling(track.xs.first + crossing * step.x, dot.x))
      at += track.dot_size
    }
  }

  digits = u64.max_value() >> (8 * (9 - (track.dot_size - x_size)))
  for crossing in 0..track.ys.crossings {
    for dot in dots {
      @bytes.store_le64(
        at + 1 + x_size,
        pen.spelling(track.ys.first + crossing * step.y, dot.y) & digits,
      )
      at += track.dot_size
    }
  }
}

// A dot takes at most 16 bytes.
const max_crossings = (max_piece - block) / (16 * Layer.bridges.dots)

// Some crossings in a line that the strips have, and where in the strips the first one's dots are.
pub data Stretch { crossings: Int, x_start: Int, y_start: Int, dot_size: Int }

// Returns as many of the crossings from `port` onward as can be written at once, which may be none.
pub inline fn Stencil.stretch(self, layer: Layer, port: Port, wanted: Int) -> Stretch {
  track = @tracks[zone_of(port.spot.x)][zone_of(port.spot.y)][port.heading]
  x_passed = ((port.spot.x - track.xs.first) * port.step_x()) >> layer.shift
  y_passed = ((port.spot.y - track.ys.first) * port.step_y()) >> layer.shift
  room = min(min(track.xs.crossings - x_passed, track.ys.crossings - y_passed), max_crossings)
  Stretch {
    crossings: if x_passed | y_passed < 0 { 0 } else { max(0, min(room, wanted)) },
    x_start: track.xs.start + x_passed * layer.dots * track.dot_size,
    y_start: track.ys.start + y_passed * layer.dots * track.dot_size,
    dot_size: track.dot_size,
  }
}

// Writes a stretch, but for `trim` dots at each end.
pub inline fn Stencil.write<E>(
  self,
  layer: Layer,
  edit pen: Pen,
  stretch: Stretch,
  trim: Int,
  add: fn([u8]) fails E,
) {
  skipped = trim * stretch.dot_size
  size = (stretch.crossings * layer.dots - 2 * trim) * stretch.dot_size
  pen.overlay(@bytes[stretch.x_start + skipped..], @bytes[stretch.y_start + skipped..], size, add)
}

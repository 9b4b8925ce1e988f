// Follows a design's strands from wall to wall.
//
// The walls are laid out again along each diagonal, at two bits a spot. So one load finds the next
// wall that a strand meets, however many crossings come first.
import ./design { Design }
import ./grid { Choice, Point, Port }

// A straight part of a strand, which leaves one wall by `port`, and ends at the next.
pub data Run { port: Port, segments: Size, from: Choice, to: Choice }

// How a spot's place follows from its coordinates, on the diagonals that have one slope.
type Layout { origin: Int, per_x: Int, per_y: Int }

// Returns where a spot's two bits are.
inline fn Layout.bit_of(self, spot: Point) -> Int { @origin + @per_x * spot.x + @per_y * spot.y }

// A load reads this many bits for certain, wherever in a byte it starts.
const window = 56

pub type Tracer {
  design: read Design,
  walls: List<u8>,  // A spot's first bit is set for a flat wall, and its second for an upright one.
  layouts: [Layout; 4],  // by heading
  forward_bit: Int,  // A heading that has this bit goes toward later bits.
}

pub fn Tracer.new(design: Design) -> Tracer {
  (width, height) = (design.outline.width, design.outline.height)

  // A spot's place on its diagonal is its coordinate along the shorter side. Two neighboring
  // diagonals differ by 2 in x + y or in x - y.
  is_by_x = width < height
  (along_x, along_y) = if is_by_x { (2, 0) } else { (0, 2) }
  stride = 2 * min(width, height) + 1
  bits = 2 * stride * (width + height)
  rising = Layout { origin: 64 - stride, per_x: stride + along_x, per_y: stride + along_y }
  falling = Layout {
    origin: 64 + bits + (2 * height - 1) * stride,
    per_x: stride + along_x,
    per_y: along_y - stride,
  }

  var walls = List.filled(bits / 4 + 24, u8(0))
  for (spot, wall) in design.walls() {
    (first, second) = (rising.bit_of(spot), falling.bit_of(spot))
    walls[first >> 3] |= u8(wall.code << (first & 6))
    walls[second >> 3] |= u8(wall.code << (second & 6))
  }

  Tracer {
    design,
    walls,
    layouts: [falling, rising, rising, falling],
    forward_bit: if is_by_x { 1 } else { 2 },
  }
}

inline fn Tracer.run_from(self, port: Port, from: Choice) -> Run {
  bit = @layouts[port.heading].bit_of(port.spot)
  is_forward = port.heading & @forward_bit != 0
  var passed = 0
  loop {
    // Either way is as likely, so both are worked out, and a mask picks between them.
    mask = -Int(is_forward)
    near = bit + (((2 + passed) & mask) | ((-1 - passed) & ~mask))
    word = @walls.load_le64((near >> 3) - (7 & ~mask))
    ahead = (word >> (near & 7)).trailing_zeros()
    behind = (word <<% (7 - (near & 7))).leading_zeros() ^ 1
    distance = (ahead & mask) | (behind & ~mask)
    if distance < window {
      to: Choice = if distance & 1 == 0 { :flat } else { :upright }
      return Run { port, segments: ((passed + distance) >> 1) + 1, from, to }
    }

    passed += window
  }
}

// Returns the port by which the strand leaves the wall at the end of this run.
inline fn Run.exit(self) -> Port {
  // The strand changes level at each crossing on the way, and keeps it at the wall.
  claim if @to.is_wall() {
    (result.is_over() != @port.is_over()) == (@segments % 2 == 0)
  }

  Port { spot: @port.ahead(@segments), heading: @port.heading ^ 3 ^ @to.code }
}

// Visits each run of a strand. The strand has to start at a wall.
pub inline fn Tracer.trace<E>(self, start: Port, visit: fn(Run) fails E) {
  var port = start, from = @design.choice_at(start.spot)
  loop {
    run = @run_from(port, from)
    visit(run)
    (port, from) = (run.exit(), run.to)

    // This takes one branch, where `==` would take three that are hard to predict.
    moved = (port.spot.x ^ start.spot.x) | (port.spot.y ^ start.spot.y)
    if moved | (port.heading ^ start.heading) == 0 { return }
  }
}

// Returns the first port of each closed loop, in reading order. Each leads down from a flat wall.
pub fn Tracer.strand_starts(self) -> List<Port> {
  if @is_single_strand() and @design.outline.first_port() is some(start) { return [start] }
  outline = @design.outline
  var starts = List<Port>(), is_traced = List.filled(outline.spot_count(), false)
  for (spot, wall) in @design.walls() {
    start = Port { spot, heading: 2 }
    if wall is not :flat or is_traced[outline.spot_index(spot)] or not outline.has_port(start) {
      continue
    }

    starts.push(start)
    @trace(start, run => {
      if run.from is :flat and run.port.step_y() == 1 {
        is_traced[outline.spot_index(run.port.spot)] = true
      }
    })
  }

  starts
}

// The runs of a strand, kept so that it can be followed again quickly. A byte has a run's segments,
// above a bit for its last wall. A long run has bytes of 0 first, each for `max_part` segments.
pub type Route { pub readonly start: Port, runs: List<u8>, segments: Size }

const max_part = 127

// Returns a route for each closed loop, in reading order.
pub fn Tracer.routes(self) -> List<Route> {
  first = @route(@design.outline.first_port() else return [])
  if first.segments == 4 * @design.cell_count { return [first] }
  @strand_starts().map(start => @route(start))
}

fn Tracer.route(self, start: Port) -> Route {
  var runs = List<u8>(), segments = 0
  @trace(start, run => {
    var left = run.segments
    while left > max_part {
      runs.push(0)
      left -= max_part
    }

    runs.push(u8(2 * left + Int(run.to is :upright)))
    segments += run.segments
  })

  Route { start, runs, segments }
}

pub inline fn Route.each_run<E>(self, visit: fn(Run) fails E) {
  var port = @start, from = Choice.flat, passed: Size = 0
  for byte in @runs {
    if byte == 0 {
      passed += max_part
      continue
    }

    to: Choice = if byte & 1 == 0 { :flat } else { :upright }
    run = Run { port, segments: passed + Int(byte >> 1), from, to }
    visit(run)
    (port, from, passed) = (run.exit(), to, 0)
  }
}

// A strand can't pass along a segment twice, so it passes along them all if it's long enough.
pub fn Tracer.is_single_strand(self) -> Bool {
  start = @design.outline.first_port() else return false
  var segments = 0
  @trace(start, run => { segments += run.segments })
  segments == 4 * @design.cell_count
}

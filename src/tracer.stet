// Follows a design's strands from wall to wall.
//
// The walls are laid out again along each diagonal, at two bits a spot. So one load finds the next
// wall that a strand meets, however many crossings come first.
part tracer_routes, proofs/tracer

import ./design { Design }
import ./grid { Choice, Heading, Outline, Point, Port }

// A straight part of a strand, which leaves one wall by `port`, and ends at the next.
pub data Run { port: Port, segments: Size, from: Choice, to: Choice }

// Whether the strand that leaves by this run's port goes straight through a crossing at each spot
// on the way, between the two walls that the run names.
pub spec fn Run.is_on(self, design: Design) -> Bool {
  spec last = design.port_after(@port, @segments).spot
  design.outline.has_end(@port)
    and @from is not :crossing
    and design.code(@port.spot) == @from.code
    and @to is not :crossing
    and design.code(last) == @to.code
    and @segments > 0
    and @port.leads_to(last, @segments)
    and goes_straight(design, @port, @segments)
}

spec fn goes_straight(design: Design, port: Port, segments: Int) -> Bool {
  every passed in 1..segments {
    design.crosses_after(port, passed)
      and design.port_after(port, passed).heading == port.heading
      and port.leads_to(design.port_after(port, passed).spot, passed)
  }
}

// How a spot's place follows from its coordinates, on the diagonals that have one slope.
type Layout { origin: Int, per_x: Int, per_y: Int }

// Returns where a spot's two bits are.
inline fn Layout.bit_of(self, spot: Point) -> Int { @origin + @per_x * spot.x + @per_y * spot.y }

// A load reads this many bits for certain, wherever in a byte it starts.
const window = 56

pub type Tracer {
  pub readonly design: read Design,
  walls: List<u8>,  // A spot's first bit is set for a flat wall, and its second for an upright one.
  layouts: [Layout; 4],  // by heading
  forward_bit: Int,  // A heading that has this bit goes toward later bits.
}
  claim every heading in 0..4 { @layouts[heading].is_for(@design.outline, heading is 0 | 3) }
  claim @forward_bit == if @design.outline.width < @design.outline.height { 1 } else { 2 }
  claim every spot: Point {
    is_laid_out(@design.outline, @walls, spot, wall_code(@design, spot))
  }

pub fn Tracer.new(design: Design) -> Tracer {
  claim result.design == design

  (width, height) = (design.outline.width, design.outline.height)

  // A spot's place on its diagonal is its coordinate along the shorter side. Two neighboring
  // diagonals differ by 2 in x + y or in x - y.
  is_by_x = width < height
  (along_x, along_y) = if is_by_x { (2, 0) } else { (0, 2) }
  stride = 2 * min(width, height) + 1
  bits = 2 * stride * (width + height)
  rising = Layout { origin: 64 - stride, per_x: stride + along_x, per_y: stride + along_y }
  falling = Layout {
    origin: 64 + bits + (2 * height - 1) * stride,
    per_x: stride + along_x,
    per_y: along_y - stride,
  }

  var walls = List.filled(bits / 4 + 24, u8(0)), unlaid = design.walls()
  while unlaid.next() is some((spot, wall)) {
    invariant every other: Point {
      is_laid_out(
        design.outline,
        walls,
        other,
        if unlaid.is_left(other) { 0 } else { wall_code(design, other) },
      )
    }

    proof rising.finds_place(design.outline, false, spot)
    proof falling.finds_place(design.outline, true, spot)
    spec before = walls
    add_wall(edit walls, rising.bit_of(spot), wall)
    add_wall(edit walls, falling.bit_of(spot), wall)
    prove every other: Point {
      is_laid_out(
        design.outline,
        walls,
        other,
        if unlaid.is_left(other) { 0 } else { wall_code(design, other) },
      )
    } by {
      if design.outline.has_spot(other) { places_differ(design.outline, spot, other) }
    }
  }

  Tracer {
    design,
    walls,
    layouts: [falling, rising, rising, falling],
    forward_bit: if is_by_x { 1 } else { 2 },
  }
}

inline fn add_wall(edit walls: [u8], bit: Int, wall: Choice) {
  proved require bit % 2 == 0 and wall is not :crossing
  claim every other: Int {
    bit_in(walls, other) == (bit_in(old walls, other) or other == bit + wall.code - 1)
  }

  walls[bit >> 3] |= u8(wall.code << (bit & 6))
}

// Returns the run that leaves a wall by this port, and stops at the next wall.
inline fn Tracer.run_from(self, port: Port, from: Choice) -> Run {
  proved require @design.outline.has_end(port)
    and from is not :crossing
    and @design.code(port.spot) == from.code
  claim result.port == port and result.is_on(@design)

  proof @layouts[port.heading].finds_place(@design.outline, port.heading is 0 | 3, port.spot)
  bit = @layouts[port.heading].bit_of(port.spot)
  (segments, to) = next_wall(@walls, bit, port.heading & @forward_bit != 0)
  proof @follow_diagonal(port, segments)
  Run { port, segments, from, to }
}

// Returns how many places from `bit` the nearest wall is in one direction, and which wall it is.
inline fn next_wall(walls: [u8], bit: Int, is_forward: Bool) -> (Size, Choice) {
  claim result.0 > 0 and result.1 is not :crossing
  claim bit_in(walls, shifted(bit, is_forward, 2 * result.0) + result.1.code - 1)
  claim is_clear(walls, if is_forward { bit + 2 } else { bit - 1 }, is_forward, 2 * result.0 - 2)

  var passed = 0
  loop {
    invariant passed >= 0 and passed % 2 == 0
    invariant is_clear(walls, if is_forward { bit + 2 } else { bit - 1 }, is_forward, passed)

    // Either way is as likely, so both are worked out, and a mask picks between them.
    mask = -Int(is_forward)
    near = bit + (((2 + passed) & mask) | ((-1 - passed) & ~mask))
    prove near == if is_forward { bit + 2 + passed } else { bit - 1 - passed }

    distance = look(walls, near, is_forward)
    if distance < window {
      is_flat = (distance & 1 == 0) == is_forward
      return (((passed + distance) >> 1) + 1, if is_flat { :flat } else { :upright })
    }

    passed += window
  }
}

// Returns how many bits are clear from `near` on, in one direction. That's only exact within a
// window.
inline fn look(walls: [u8], near: Int, is_forward: Bool) -> Int {
  claim 0 <= result <= 64 and is_clear(walls, near, is_forward, min(result, window))
  claim result >= window or bit_in(walls, shifted(near, is_forward, result))

  mask = -Int(is_forward)
  start = (near >> 3) - (7 & ~mask)
  prove start == if is_forward { near >> 3 } else { (near >> 3) - 7 }
  word = walls.load_le64(start)
  proof word_has_bits(walls, start)
  ahead = clear_bits_up(word, near & 7)
  behind = clear_bits_down(word, 56 + (near & 7))
  distance = (ahead & mask) | (behind & ~mask)
  prove distance == if is_forward { ahead } else { behind }
  distance
}

inline fn clear_bits_up(word: u64, first: Int) -> Int {
  require 0 <= first < 8
  claim 0 <= result <= 64 and (result >= window or has_bit(word, first + result)) by bits
  claim every bit in 0..64 {
    if first <= bit < first + min(result, window) { not has_bit(word, bit) }
  } by bits

  (word >> first).trailing_zeros()
}

inline fn clear_bits_down(word: u64, first: Int) -> Int {
  require 56 <= first < 64
  claim 0 <= result <= 64 and (result >= window or has_bit(word, first - result)) by bits
  claim every bit in 0..64 {
    if first - min(result, window) < bit <= first { not has_bit(word, bit) }
  } by bits

  (word <<% (63 - first)).leading_zeros()
}

// Whether this run is the part of a strand that comes after its first `passed` segments.
pub spec fn Run.is_part_of(self, design: Design, start: Port, passed: Int) -> Bool {
  @is_on(design) and @port == design.port_after(start, passed)
}

// Returns the port by which the strand leaves the wall at the end of this run.
inline fn Run.exit(self) -> Port {
  claim @port.leads_to(result.spot, @segments) and result.heading == @port.heading ^ 3 ^ @to.code

  // The strand changes level at each crossing on the way, and keeps it at the wall.
  claim if @to.is_wall() {
    (result.is_over() != @port.is_over()) == (@segments % 2 == 0)
  }

  Port { spot: @port.ahead(@segments), heading: @port.heading ^ 3 ^ @to.code }
}

// Goes through the runs of a strand, until it's back at its start.
pub type Trace {
  pub readonly tracer: read Tracer,
  pub readonly start: Port,
  pub readonly segments: Size = 0,  // so far
  port: Port,
  from: Choice,
}
  claim @tracer.design.outline.has_end(@start) and @tracer.design.has_wall(@start.spot)
  claim @port == @tracer.design.port_after(@start, @segments)
  claim @from is not :crossing and @tracer.design.code(@port.spot) == @from.code
  claim every passed in 1..@segments { @tracer.design.port_after(@start, passed) != @start }

  // Rule 2, for the strand that the runs make up.
  claim @tracer.design.alternates_from(@start)

// The strand has to start at a wall, or its runs would never come back there.
pub inline fn Tracer.trace(self, start: Port) -> Trace {
  proved require @design.outline.has_end(start) and @design.has_wall(start.spot)
  claim result.tracer == self and result.start == start and result.segments == 0

  proof @design.every_strand_alternates(start)
  Trace { tracer: self, start, port: start, from: @design.choice_at(start.spot) }
}

pub Trace is Iterator {
  inline fn next(edit self) -> Run? {
    claim @tracer == old @tracer and @start == old @start
    claim (result is none) == @tracer.design.is_lap(@start, old @segments)
    claim @segments == old @segments + (result?.segments else 0)
    claim if result is some(run) { run.is_part_of(@tracer.design, @start, old @segments) }

    if is_same(@port, @start) and @segments > 0 { return none }
    proof @tracer.design.stays_inside(@start, @segments)
    run = @tracer.run_from(@port, @from)
    proof run.continues(@tracer.design, @start, @segments)
    (@port, @from, @segments) = (run.exit(), run.to, @segments + run.segments)
    run
  }
}

// This takes one branch, where `==` would take three that are hard to predict.
inline fn is_same(a: Port, b: Port) -> Bool {
  claim result == (a == b) by bits

  (a.spot.x ^ b.spot.x) | (a.spot.y ^ b.spot.y) | (a.heading ^ b.heading) == 0
}

// Whether a strand leaves a flat wall by this port.
spec fn is_start(design: Design, port: Port) -> Bool {
  design.outline.has_end(port) and design.code(port.spot) == Choice.flat.code
}

// Returns the first port of each closed loop, in reading order. Each leads down from a flat wall.
pub fn Tracer.strand_starts(self) -> List<Port> {
  claim every start in result { is_start(@design, start) }

  if @is_single_strand() and @design.outline.first_port() is some(start) { return [start] }
  outline = @design.outline
  var starts = List<Port>(), is_traced = List.filled(outline.spot_count(), false)
  for (spot, wall) in @design.walls() {
    start = Port { spot, heading: 2 }
    if wall is not :flat or is_traced[outline.spot_index(spot)] or not outline.has_port(start) {
      continue
    }

    starts.push(start)
    for run in @trace(start) {
      if run.from is :flat and run.port.step_y() == 1 {
        is_traced[outline.spot_index(run.port.spot)] = true
      }
    }
  }

  starts
}

// A strand can't pass along a segment twice, so it passes along them all if it's long enough.
pub fn Tracer.is_single_strand(self) -> Bool {
  claim result == @design.is_one_strand()

  start = @design.outline.first_port() else return false
  var trace = @trace(start)
  while trace.next() is not none {}

  proof @design.length_decides(start, trace.segments)
  trace.segments == 4 * @design.cell_count
}

// What the tracer's bits mean, and why the nearest one that's set is the strand's next wall.
part of tracer

spec fn bit_in(bytes: [u8], bit: Int) -> Bool {
  opaque

  0 <= bit < 8 * bytes.size and has_bit(bytes[bit / 8], bit % 8)
}

spec fn shifted(bit: Int, is_forward: Bool, distance: Int) -> Int {
  if is_forward { bit + distance } else { bit - distance }
}

// Whether `count` bits are clear, from `near` on in one direction.
spec fn is_clear(bytes: [u8], near: Int, is_forward: Bool, count: Int) -> Bool {
  if is_forward {
    every bit in near..near + count { not bit_in(bytes, bit) }
  } else {
    every bit in near + 1 - count..near + 1 { not bit_in(bytes, bit) }
  }
}

proof fn word_has_bits(bytes: [u8], start: Int) {
  require 0 <= start, start + 8 <= bytes.size
  claim every bit in 8 * start..8 * start + 64 {
    bit_in(bytes, bit) == has_bit(bytes.load_le64(start), bit - 8 * start)
  }

  prove every bit in 0..64 {
    has_bit(bytes.load_le64(start), bit) == has_bit(bytes[start + bit / 8], bit % 8)
  }
}

spec fn stride_of(outline: Outline) -> Int { 2 * min(outline.width, outline.height) + 1 }

// Numbers the rising diagonals, and then the falling ones.
spec fn diagonal_of(outline: Outline, is_falling: Bool, spot: Point) -> Int {
  if is_falling {
    outline.width + outline.height + (spot.x - spot.y + 2 * outline.height) / 2
  } else {
    (spot.x + spot.y) / 2
  }
}

spec fn along(outline: Outline, spot: Point) -> Int {
  if outline.width < outline.height { spot.x } else { spot.y }
}

spec fn diagonal_start(outline: Outline, diagonal: Int) -> Int {
  opaque

  32 + diagonal * stride_of(outline)
}

// Returns the first of a spot's two bits.
spec fn place_of(outline: Outline, is_falling: Bool, spot: Point) -> Int {
  2 * (diagonal_start(outline, diagonal_of(outline, is_falling, spot)) + along(outline, spot))
}

spec fn Layout.is_for(self, outline: Outline, is_falling: Bool) -> Bool {
  opaque

  (width, height, stride) = (outline.width, outline.height, stride_of(outline))
  @origin
      == (if is_falling {
        64 + 2 * stride * (width + height) + (2 * height - 1) * stride
      } else {
        64 - stride
      })
    and @per_x == stride + (if width < height { 2 } else { 0 })
    and @per_y == (if is_falling { -stride } else { stride }) + (if width < height { 0 } else { 2 })
}

proof fn Layout.finds_place(self, outline: Outline, is_falling: Bool, spot: Point) {
  require @is_for(outline, is_falling), outline.has_spot(spot)
  claim @origin + @per_x * spot.x + @per_y * spot.y == place_of(outline, is_falling, spot)

  diagonal = diagonal_of(outline, is_falling, spot)
  twice = if is_falling {
    2 * outline.width + 4 * outline.height + spot.x - spot.y - 1
  } else {
    spot.x + spot.y - 1
  }

  multiply_both_sides(2 * diagonal, twice, stride_of(outline))
}

proof fn diagonals_are_apart(outline: Outline, a: Int, b: Int) {
  about diagonal_start(outline, a), diagonal_start(outline, b)
  claim if a < b {
    diagonal_start(outline, a) + stride_of(outline) <= diagonal_start(outline, b)
  }
}

proof fn places_differ(outline: Outline, a: Point, b: Point) {
  require outline.has_spot(a), outline.has_spot(b)
  claim a == b or place_of(outline, false, a) != place_of(outline, false, b)
  claim a == b or place_of(outline, true, a) != place_of(outline, true, b)
  claim place_of(outline, false, a) != place_of(outline, true, b)
  claim place_of(outline, true, a) != place_of(outline, false, b)
}

spec fn wall_code(design: Design, spot: Point) -> Int {
  if design.has_wall(spot) { design.code(spot) } else { 0 }
}

spec fn holds_code(walls: [u8], place: Int, code: Int) -> Bool {
  bit_in(walls, place) == (code == 1) and bit_in(walls, place + 1) == (code == 2)
}

// Whether both of a spot's places hold a code.
spec fn is_laid_out(outline: Outline, walls: [u8], spot: Point, code: Int) -> Bool {
  not outline.has_spot(spot)
    or (holds_code(walls, place_of(outline, false, spot), code)
      and holds_code(walls, place_of(outline, true, spot), code))
}

// Where the bits are clear, a strand goes straight on, and so stays on its diagonal.
proof fn Tracer.follow_diagonal(self, port: Port, segments: Int) {
  spec bit = place_of(@design.outline, port.heading is 0 | 3, port.spot)
  spec is_forward = port.heading & @forward_bit != 0
  spec last = @design.port_after(port, segments).spot

  require @design.outline.has_end(port), segments > 0
  require is_clear(@walls, if is_forward { bit + 2 } else { bit - 1 }, is_forward, 2 * segments - 2)

  claim goes_straight(@design, port, segments) and port.leads_to(last, segments)
  claim holds_code(@walls, shifted(bit, is_forward, 2 * segments), wall_code(@design, last))

  if segments > 1 { @follow_diagonal(port, segments - 1) }
  @design.stays_inside(port, segments - 1)
  @design.take_step(@design.port_after(port, segments - 1))
  if segments > 1 {
    @design.take_step(@design.port_after(port, segments - 2))
    prove @design.crosses_after(port, segments - 1)
    prove @design.port_after(port, segments - 2).heading == port.heading
  }

  prove @design.port_after(port, segments - 1).heading == port.heading
  prove port.leads_to(last, segments)
  prove place_of(@design.outline, port.heading is 0 | 3, last)
    == shifted(bit, is_forward, 2 * segments)
}

// A run that's part of a strand has its ports, and ends with the next one.
proof fn Run.continues(self, design: Design, start: Port, passed: Int) {
  require passed >= 0, @is_part_of(design, start, passed)

  spec exit = design.port_after(start, passed + @segments)
  claim @port.leads_to(exit.spot, @segments) and exit.heading == @port.heading ^ 3 ^ @to.code
  claim design.code(exit.spot) == @to.code
  claim every later in passed + 1..passed + @segments { design.crosses_after(start, later) }

  design.steps_add_up(start, passed, @segments)
  design.stays_inside(@port, @segments - 1)
  design.take_step(design.port_after(@port, @segments - 1))
  prove every later in passed + 1..passed + @segments { design.crosses_after(start, later) } by {
    design.steps_add_up(start, passed, later - passed)
  }
}

proof fn crossings_lead_straight(design: Design, port: Port, segments: Int) {
  require design.outline.has_end(port), segments > 0
  require every passed in 1..segments { design.crosses_after(port, passed) }

  spec last = design.port_after(port, segments)
  claim goes_straight(design, port, segments) and port.leads_to(last.spot, segments)
  claim if design.crosses_after(port, segments) { last.heading == port.heading }

  if segments > 1 { crossings_lead_straight(design, port, segments - 1) }
  design.take_step(design.port_after(port, segments - 1))
}

// A route doesn't store where a run goes, since that follows from what the strand meets.
proof fn Run.is_told_by_crossings(self, design: Design, start: Port, passed: Int) {
  require design.outline.has_end(start), passed >= 0, @segments > 0
  require @port == design.port_after(start, passed)
  require @from is not :crossing, design.code(@port.spot) == @from.code
  require @to is not :crossing,
    design.code(design.port_after(start, passed + @segments).spot) == @to.code
  require every later in passed + 1..passed + @segments { design.crosses_after(start, later) }
  claim @is_part_of(design, start, passed)

  design.stays_inside(start, passed)
  design.steps_add_up(start, passed, @segments)
  prove every more in 1..@segments { design.crosses_after(@port, more) } by {
    design.steps_add_up(start, passed, more)
  }

  crossings_lead_straight(design, @port, @segments)
}

proof fn spell_more(design: Design, start: Port, runs: [u8], byte: u8) {
  spec end = length_of(runs) + part_length(byte)

  require spell_strand(design, start, runs), byte != 1
  require design.code(design.port_after(start, end).spot)
    == if byte == 0 { 3 } else { 1 + Int(byte) % 2 }
  require every later in length_of(runs) + 1..end { design.crosses_after(start, later) }

  claim spell_strand(design, start, runs + [byte]) and length_of(runs + [byte]) == end
}

proof fn read_part(design: Design, start: Port, runs: [u8], at: Int) {
  require spell_strand(design, start, runs), 0 <= at < runs.size

  spec passed = length_of(runs[..at])
  spec end = length_of(runs[..at + 1])
  claim end == passed + part_length(runs[at]) and passed < end <= length_of(runs)
  claim design.code(design.port_after(start, end).spot)
    == if runs[at] == 0 { 3 } else { 1 + Int(runs[at]) % 2 }
  claim every later in passed + 1..end { design.crosses_after(start, later) }
}

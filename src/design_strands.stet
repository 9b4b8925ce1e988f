// What a strand is, and the rules about strands. The tracer is proved to follow this definition.
part of design

// Returns the port by which a strand leaves the next spot.
pub spec fn Design.step(self, port: Port) -> Port {
  opaque

  if not @outline.has_spot(port.spot) { return port }
  arrival = port.far_end()
  Port { spot: arrival.spot, heading: arrival.heading ^ @code(arrival.spot) }
}

// Returns the port by which a strand leaves the spot that it reaches after some segments.
pub spec fn Design.port_after(self, start: Port, segments: Int) -> Port {
  if segments <= 0 { start } else { @step(@port_after(start, segments - 1)) }
}

// Whether a strand is first back at its start after this many segments.
pub spec fn Design.is_lap(self, start: Port, segments: Int) -> Bool {
  segments > 0
    and @port_after(start, segments) == start
    and every passed in 1..segments { @port_after(start, passed) != start }
}

// Rule 1. Whether a strand passes along every segment of the panel exactly once, in either
// direction, before it's back at its start.
pub spec fn Design.is_one_strand(self) -> Bool {
  opaque

  any start: Port {
    any lap: Size {
      @outline.has_end(start)
        and @is_lap(start, lap)
        and @misses_nothing(start, lap)
        and @repeats_nothing(start, lap)
    }
  }
}

pub spec fn Design.misses_nothing(self, start: Port, lap: Int) -> Bool {
  every top in 0..2 * @outline.height {
    every left in 0..2 * @outline.width {
      if @outline.is_cell(top / 2, left / 2) { @passes(start, lap, left, top) }
    }
  }
}

// Whether a lap has the segment in the quarter of a cell that has this corner.
pub spec fn Design.passes(self, start: Port, lap: Int, left: Int, top: Int) -> Bool {
  any passed in 0..lap {
    @port_after(start, passed).left() == left and @port_after(start, passed).top() == top
  }
}

spec fn Design.repeats_nothing(self, start: Port, lap: Int) -> Bool {
  every later in 0..lap {
    every earlier in 0..later {
      not share_a_segment(@port_after(start, earlier), @port_after(start, later))
    }
  }
}

spec fn share_a_segment(a: Port, b: Port) -> Bool { a.left() == b.left() and a.top() == b.top() }

pub spec fn Design.crosses_after(self, start: Port, segments: Int) -> Bool {
  @code(@port_after(start, segments).spot) == 3
}

// Rule 2. From one crossing to the next, past any walls, a strand goes from over to under or from
// under to over. That holds however often it goes around. It's claimed on `Trace` and `Route`.
pub spec fn Design.alternates_from(self, start: Port) -> Bool {
  every to: Size {
    every from in 0..to {
      if @crosses_after(start, to)
          and every passed in from + 1..to { not @crosses_after(start, passed) } {
        @port_after(start, from).is_over() != @port_after(start, to).is_over()
      }
    }
  }
}

pub fn Design.is_single_strand(self) -> Bool {
  claim result == @is_one_strand()

  Tracer(self).is_single_strand()
}

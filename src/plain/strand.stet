// The plain way to follow one strand, a segment at a time. No command uses it, so its claims only
// vouch for what the tests compare the tracer with. It isn't a .tests file, since the claims in
// those aren't proved.
import /src/design { Design }
import /src/grid { Port }

// Follows a port's segment to the next spot, and returns the port by which the strand leaves that.
pub fn next(design: Design, port: Port) -> Port {
  // The strand changes level at each crossing, and keeps it at each wall.
  claim (result.is_over() != port.is_over()) == (design.choice_at(result.spot) is :crossing)
  claim if design.outline.has_end(port) { result == design.step(port) }

  proof if design.outline.has_end(port) { design.take_step(port) }
  arrival = port.far_end()
  arrival.through(design.choice_at(arrival.spot))
}

// Returns the port by which a strand leaves each spot on its way, until it's back at the start.
pub fn strand_from(design: Design, start: Port) -> List<Port> {
  claim result.size > 0 and result[0] == start and next(design, result[result.size - 1]) == start
  claim every at in 1..result.size { result[at] == next(design, result[at - 1]) }

  claim if design.outline.has_end(start) {
    design.is_lap(start, result.size)
      and every at, port in result { port == design.port_after(start, at) }
  }

  // From one crossing to the next, past any walls, it goes from over to under or from under to
  // over.
  claim every to in 0..result.size {
    every from in 0..to {
      if every at in from + 1..to { design.choice_at(result[at].spot) is not :crossing } {
        (result[from].is_over() != result[to].is_over())
          == (design.choice_at(result[to].spot) is :crossing)
      }
    }
  }

  var strand: List<Port> = [start], port = next(design, start)
  while port != start {
    invariant strand.size > 0 and port == next(design, strand[strand.size - 1])
    invariant (port.is_over() != strand[strand.size - 1].is_over())
      == (design.choice_at(port.spot) is :crossing)
    invariant if design.outline.has_end(start) {
      port == design.port_after(start, strand.size)
        and (every at, earlier in strand { earlier == design.port_after(start, at) })
        and every at in 1..strand.size { design.port_after(start, at) != start }
    }

    proof if design.outline.has_end(start) { design.stays_inside(start, strand.size) }

    strand.push(port)
    port = next(design, port)
  }

  strand
}

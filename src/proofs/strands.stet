// The lemmas about strands.
part of design

// A step goes one segment on, stays in the panel, and changes level just at a crossing.
pub proof fn Design.take_step(self, port: Port) {
  require @outline.has_end(port)

  spec next = @step(port)
  claim port.leads_to(next.spot, 1) and @outline.has_end(next)
  claim @code(next.spot) != 0 and next.heading == port.heading ^ 3 ^ @code(next.spot)
  claim (next.is_over() != port.is_over()) == (@code(next.spot) == 3)

  prove port.leads_to(next.spot, 1) and @outline.has_spot(next.spot)
  prove suits(@outline, next.spot, @code(next.spot))
}

pub proof fn Design.stays_inside(self, start: Port, segments: Int) {
  require @outline.has_end(start)
  claim @outline.has_end(@port_after(start, segments))

  if segments > 0 {
    @stays_inside(start, segments - 1)
    @take_step(@port_after(start, segments - 1))
  }
}

pub proof fn Design.steps_add_up(self, start: Port, first: Int, more: Int) {
  require first >= 0, more >= 0
  claim @port_after(@port_after(start, first), more) == @port_after(start, first + more)
}

pub proof fn Design.every_strand_alternates(self, start: Port) {
  require @outline.has_end(start)
  claim @alternates_from(start)

  prove every to: Size {
    every from in 0..to {
      if @crosses_after(start, to)
          and every passed in from + 1..to { not @crosses_after(start, passed) } {
        @port_after(start, from).is_over() != @port_after(start, to).is_over()
      }
    }
  } by {
    @walls_keep_level(start, from, to)
  }
}

proof fn Design.walls_keep_level(self, start: Port, from: Int, to: Int) {
  require @outline.has_end(start), 0 <= from < to
  require every passed in from + 1..to { not @crosses_after(start, passed) }
  claim (@port_after(start, from).is_over() != @port_after(start, to).is_over())
    == @crosses_after(start, to)

  @stays_inside(start, to - 1)
  @take_step(@port_after(start, to - 1))
  if from < to - 1 { @walls_keep_level(start, from, to - 1) }
}

// Keeps the runs of a strand, so that a drawing can follow it again quickly.
part of tracer

// A byte has a run's segments, above a bit for its last wall. A long run has bytes of 0 first, each
// for `max_part` segments.
pub type Route {
  pub readonly start: Port,
  runs: List<u8>,
  segments: Size,
  pub readonly design: ProofOnly<Design>,
}
  claim is_start(@design, @start) and @design.is_lap(@start, @segments)
  claim spell_strand(@design, @start, @runs) and length_of(@runs) == @segments

  // Rule 2, for the strand that's drawn.
  claim @design.alternates_from(@start)

const max_part = 127

spec fn part_length(byte: u8) -> Int {
  if byte == 0 { max_part } else { Int(byte) / 2 }
}

spec fn length_of(runs: [u8]) -> Int {
  claim result >= 0

  runs.sum(byte => part_length(byte))
}

// Whether some bytes say what a strand meets, as far as they go.
spec fn spell_strand(design: Design, start: Port, runs: [u8]) -> Bool {
  every at, byte in runs { spells_part(design, start, length_of(runs[..at]), byte) }
}

spec fn spells_part(design: Design, start: Port, passed: Int, byte: u8) -> Bool {
  opaque

  end = passed + part_length(byte)
  end > passed
    and design.code(design.port_after(start, end).spot)
      == (if byte == 0 { 3 } else { 1 + Int(byte) % 2 })
    and every later in passed + 1..end { design.crosses_after(start, later) }
}

// Returns a route for each closed loop, in reading order.
pub fn Tracer.routes(self) -> List<Route> {
  claim every route in result { route.design == @design }

  first = @route(@design.outline.first_port() else return [])
  if first.segments == 4 * @design.cell_count { return [first] }
  @strand_starts().map(start => @route(start))
}

fn Tracer.route(self, start: Port) -> Route {
  proved require is_start(@design, start)
  claim result.design == @design and result.start == start

  var runs = List<u8>(), trace = @trace(start)
  while trace.next() is some(run) {
    invariant spell_strand(@design, start, runs) and length_of(runs) == trace.segments

    proof run.continues(@design, start, length_of(runs))
    var left = run.segments
    while left > max_part {
      invariant 0 < left <= run.segments
      invariant spell_strand(@design, start, runs) and length_of(runs) == trace.segments - left

      proof spell_more(@design, start, runs, 0)
      runs.push(0)
      left -= max_part
    }

    last = u8(2 * left + Int(run.to is :upright))
    runs.push(last)
  }

  Route { start, runs, segments: trace.segments, design: proof_only(@design) }
}

// Goes through a route's runs. Its claims are those of a Trace.
pub type Replay {
  pub readonly route: read Route,
  bytes_read: Size = 0,
  port: Port,
  from: Choice = :flat,
}
  claim @bytes_read <= @route.runs.size
  claim @port == @route.design.port_after(@route.start, length_of(@route.runs[..@bytes_read]))
  claim @from is not :crossing and @route.design.code(@port.spot) == @from.code

pub spec fn Replay.segments(self) -> Int { length_of(@route.runs[..@bytes_read]) }

pub inline fn Route.replay(self) -> Replay {
  claim result.route == self and result.segments() == 0

  Replay { route: self, port: @start }
}

pub Replay is Iterator {
  inline fn next(edit self) -> Run? {
    spec passed = (old self).segments()
    claim @route == old @route
    claim (result is none) == @route.design.is_lap(@route.start, passed)
    claim @segments() == passed + (result?.segments else 0)
    claim if result is some(run) { run.is_part_of(@route.design, @route.start, passed) }

    runs = @route.runs[..]
    var at = @bytes_read
    if at == runs.size { return none }
    proof read_part(@route.design, @route.start, runs, at)
    while runs[at] == 0 {
      invariant @bytes_read <= at <= runs.size
      invariant length_of(runs[..at]) == passed + max_part * (at - @bytes_read)
      invariant every later in passed + 1..length_of(runs[..at]) + 1 {
        @route.design.crosses_after(@route.start, later)
      }

      proof read_part(@route.design, @route.start, runs, at)
      at += 1
    }

    proof read_part(@route.design, @route.start, runs, at)
    to: Choice = if runs[at] & 1 == 0 { :flat } else { :upright }
    run = Run {
      port: @port,
      segments: max_part * (at - @bytes_read) + Int(runs[at] >> 1),
      from: @from,
      to,
    }

    prove passed + run.segments == length_of(runs[..at + 1])
    proof run.is_told_by_crossings(@route.design, @route.start, passed)
    proof run.continues(@route.design, @route.start, passed)
    (@bytes_read, @port, @from) = (at + 1, run.exit(), to)
    run
  }
}

// Confirms that a panel has no design because one part of it is cut off from the rest.
//
// The sweep finds that out on the folded panel. This looks at the whole one, and shares none of
// that reasoning. Nothing is proved of how a region is found, only of the check that no strand
// leaves it.
import ./design { Design }
import ./grid { Choice, Heading, Outline, Point, Port }
import ./panel { Panel, allows }

// A set of segments. There's a flag for each quarter of a cell, with a margin of one all around.
type Region { row_size: Size, flags: List<Bool> }

inline fn Region.index(self, port: Port) -> Int {
  (port.spot.y + (port.heading >> 1)) * @row_size + port.spot.x + (port.heading & 1)
}

spec fn Region.holds(self, left: Int, top: Int) -> Bool {
  opaque

  @flags.get((top + 1) * @row_size + left + 1) == true
}

inline fn Region.has(self, port: Port) -> Bool {
  claim result == @holds(port.left(), port.top())

  @flags[@index(port)]
}

// The panel's marks are taken as they are, and aren't copied.
pub fn is_cut_apart(panel: Panel) -> Bool {
  claim if result {
    every design: Design { not (panel.is_obeyed_by(design) and design.is_one_strand()) }
  }

  inside = panel.outline.first_port() else return false
  region = reach_from(panel, inside)
  outside = region.find_outside(panel.outline) else return false
  if not region.has(inside) or not region.is_sealed(panel) { return false }
  prove every design: Design { not (panel.is_obeyed_by(design) and design.is_one_strand()) } by {
    if panel.is_obeyed_by(design) { region.parts_strands(panel, design, inside, outside) }
  }

  true
}

// Whether a spot could have a choice, in some design. Outside the panel, it counts as a border.
inline fn may_choose(panel: Panel, spot: Point, choice: Choice) -> Bool {
  claim if panel.outline.has_spot(spot) { result == is_possible(panel, spot, choice.code) }

  if panel.outline.is_inner(spot) {
    allows(panel.mark_at(spot), choice)
  } else {
    choice == spot.border_wall()
  }
}

spec fn is_possible(panel: Panel, spot: Point, code: Int) -> Bool {
  if panel.outline.is_between_cells(spot) {
    panel.mark_on(spot).permits(code)
  } else {
    code == 2 - spot.x % 2
  }
}

// Returns the segments that a strand could reach from a port, if it made any choice at each pass.
fn reach_from(panel: Panel, start: Port) -> Region {
  row_size = 2 * panel.outline.width + 2
  var region = Region {
    row_size,
    flags: List.filled(row_size * (2 * panel.outline.height + 2), false),
  }

  var waiting = Deque<Port>()
  region.flags[region.index(start)] = true
  waiting.push_back(start)
  waiting.push_back(start.far_end())
  while waiting.pop_front() is some(arrival) {
    // Any two choices connect all four of a spot's segments.
    is_open = panel.outline.is_inner(arrival.spot) and panel.mark_at(arrival.spot).has_choice()
    for choice in Choice.all {
      exit = arrival.through(choice)
      if region.has(exit) or not (is_open or may_choose(panel, arrival.spot, choice)) { continue }
      region.flags[region.index(exit)] = true
      waiting.push_back(exit.far_end())
    }
  }

  region
}

// Every loop has a segment that leads down and to the right, so it's enough to look at those.
fn Region.find_outside(self, outline: Outline) -> Port? {
  claim if result is some(port) {
    outline.has_end(port) and not @holds(port.left(), port.top())
  }

  for y in 0..2 * outline.height {
    for position in 0..outline.width {
      port = Port { spot: Point.on_line(y, position), heading: 3 }
      if not @has(port) and outline.has_port(port) { return port }
    }
  }

  none
}

// Whether no choice that a spot may have connects a segment of the region to one outside it.
spec fn Region.is_sealed_at(self, panel: Panel, spot: Point) -> Bool {
  opaque

  (upper_left, upper_right) = (@holds(spot.x - 1, spot.y - 1), @holds(spot.x, spot.y - 1))
  (lower_left, lower_right) = (@holds(spot.x - 1, spot.y), @holds(spot.x, spot.y))
  (not is_possible(panel, spot, 1) or (upper_left == upper_right and lower_left == lower_right))
    and (not is_possible(panel, spot, 2)
      or (upper_left == lower_left and upper_right == lower_right))
    and (not is_possible(panel, spot, 3)
      or (upper_left == lower_right and upper_right == lower_left))
}

fn Region.is_sealed(self, panel: Panel) -> Bool {
  claim if result {
    every spot: Point {
      not panel.outline.has_spot(spot) or @is_sealed_at(panel, spot)
    }
  }

  for y in 0..2 * panel.outline.height + 1 {
    invariant every spot: Point {
      not panel.outline.has_spot(spot) or spot.y >= y or @is_sealed_at(panel, spot)
    }

    for position in 0..panel.outline.width + y % 2 {
      invariant every spot: Point {
        not panel.outline.has_spot(spot)
          or spot.y > y
          or (spot.y == y and spot.x / 2 >= position)
          or @is_sealed_at(panel, spot)
      }

      if @leaks_at(panel, Point.on_line(y, position)) { return false }
    }
  }

  true
}

inline fn Region.leaks_at(self, panel: Panel, spot: Point) -> Bool {
  claim if panel.outline.has_spot(spot) { result != @is_sealed_at(panel, spot) }

  (upper_left, upper_right) = (@has(Port { spot, heading: 0 }), @has(Port { spot, heading: 1 }))
  (lower_left, lower_right) = (@has(Port { spot, heading: 2 }), @has(Port { spot, heading: 3 }))
  ((upper_left != upper_right or lower_left != lower_right) and may_choose(panel, spot, :flat))
    or ((upper_left != lower_left or upper_right != lower_right)
      and may_choose(panel, spot, :upright))
    or ((upper_left != lower_right or upper_right != lower_left)
      and may_choose(panel, spot, :crossing))
}

// A strand stays on its own side of a sealed region's edge.
proof fn Region.keeps_strand(self, panel: Panel, design: Design, start: Port, passed: Int) {
  require every spot: Point {
    not panel.outline.has_spot(spot) or @is_sealed_at(panel, spot)
  }

  require panel.is_obeyed_by(design), panel.outline.has_end(start)

  spec port = design.port_after(start, passed)
  claim @holds(port.left(), port.top()) == @holds(start.left(), start.top())

  if passed > 0 {
    @keeps_strand(panel, design, start, passed - 1)
    earlier = design.port_after(start, passed - 1)
    design.stays_inside(start, passed - 1)
    design.take_step(earlier)
    prove is_possible(panel, port.spot, design.code(port.spot)) and @is_sealed_at(panel, port.spot)
    @keeps_step(panel, earlier, port, design.code(port.spot))
  }
}

proof fn Region.keeps_step(self, panel: Panel, from: Port, to: Port, code: Heading) {
  require from.leads_to(to.spot, 1), code != 0, to.heading == from.heading ^ 3 ^ code
  require is_possible(panel, to.spot, code), @is_sealed_at(panel, to.spot)
  claim @holds(to.left(), to.top()) == @holds(from.left(), from.top())
}

proof fn Region.parts_strands(self, panel: Panel, design: Design, inside: Port, outside: Port) {
  require every spot: Point {
    not panel.outline.has_spot(spot) or @is_sealed_at(panel, spot)
  }

  require panel.is_obeyed_by(design), panel.outline.has_end(inside), panel.outline.has_end(outside)
  require @holds(inside.left(), inside.top()), not @holds(outside.left(), outside.top())
  claim not design.is_one_strand()

  prove every start: Port {
    every lap: Size {
      if panel.outline.has_end(start) { not design.misses_nothing(start, lap) }
    }
  } by {
    prove every passed in 0..lap {
      @holds(design.port_after(start, passed).left(), design.port_after(start, passed).top())
        == @holds(start.left(), start.top())
    } by {
      @keeps_strand(panel, design, start, passed)
    }

    prove design.passes(start, lap, inside.left(), inside.top())
      and design.passes(start, lap, outside.left(), outside.top())
  }
}

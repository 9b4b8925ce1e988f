// A finished panel, in which every spot is decided, and the strands that run through it.
import ./grid { Choice, Outline, Point, Port }
import ./packed
import ./symmetry { Symmetry }

// Each spot takes two bits: its Choice's code, or 0 if it touches no cell.
const two_bits: packed.Scale = 1

pub type Design { pub readonly outline: Outline, choices: List<u64> }

// Returns the design that has no walls but its border.
pub fn Design.plain(outline: Outline) -> Design {
  var choices = List.filled(packed.words_for(two_bits, outline.spot_count()), u64(0))
  for index in 0..outline.spot_count() {
    spot = outline.spot_at(index)
    choice: Choice = match outline.cells_beside(spot) {
      0 => continue
      1 => spot.border_wall()
      else => :crossing
    }

    packed.set(edit choices, two_bits, index, choice.code)
  }

  Design { outline, choices }
}

pub fn Design.choice_at(self, spot: Point) -> Choice {
  match packed.get(@choices, two_bits, @outline.spot_index(spot)) {
    1 => :flat
    2 => :upright
    3 => :crossing
    else => panic("the spot is outside the panel")
  }
}

pub fn Design.choose(edit self, spot: Point, choice: Choice) {
  require @outline.is_inner(spot)

  packed.set(edit @choices, two_bits, @outline.spot_index(spot), choice.code)
}

// Makes a choice at a spot, and the matching one at each of its copies.
pub fn Design.choose_copies(edit self, symmetry: Symmetry, spot: Point, choice: Choice) {
  for motion in symmetry.motions() {
    @choose(motion.move_point(@outline, spot), motion.move_choice(choice))
  }
}

// The border doesn't count.
pub fn Design.wall_count(self) -> Int {
  @outline.inner_spots().count(spot => @choice_at(spot).is_wall())
}

// Follows a port's segment to the next spot, and returns the port by which the strand leaves that.
pub fn Design.next(self, port: Port) -> Port {
  // The strand changes level at each crossing, and keeps it at each wall.
  claim (result.is_over() != port.is_over()) == (@choice_at(result.spot) is :crossing)

  arrival = port.far_end()
  arrival.through(@choice_at(arrival.spot))
}

// Returns the port by which a strand leaves each spot on its way, until it's back at the start.
pub fn Design.strand_from(self, start: Port) -> List<Port> {
  claim result.size > 0 and result[0] == start and @next(result[result.size - 1]) == start
  claim every at in 1..result.size { result[at] == @next(result[at - 1]) }

  // From one crossing to the next, past any walls, it goes from over to under or from under to
  // over.
  claim every to in 0..result.size {
    every from in 0..to {
      if every at in from + 1..to { @choice_at(result[at].spot) is not :crossing } {
        (result[from].is_over() != result[to].is_over())
          == (@choice_at(result[to].spot) is :crossing)
      }
    }
  }

  var strand: List<Port> = [start], port = @next(start)
  while port != start {
    invariant strand.size > 0 and port == @next(strand[strand.size - 1])
    invariant (port.is_over() != strand[strand.size - 1].is_over())
      == (@choice_at(port.spot) is :crossing)

    prove every from in 0..strand.size {
      if every at in from + 1..strand.size { @choice_at(strand[at].spot) is not :crossing } {
        strand[from].is_over() == strand[strand.size - 1].is_over()
      }
    }

    strand.push(port)
    port = @next(port)
  }

  strand
}

// Returns each closed loop once.
pub fn Design.strands(self) -> List<List<Port>> {
  var strands = List<List<Port>>(), is_traced = List.filled(@outline.port_count(), false)
  for index in 0..@outline.port_count() {
    start = @outline.port_at(index)
    if is_traced[index] or not @outline.has_port(start) { continue }
    strand = @strand_from(start)
    for port in strand {
      is_traced[@outline.port_index(port)] = true
      is_traced[@outline.port_index(port.far_end())] = true
    }

    strands.push(strand)
  }

  strands
}

pub fn Design.is_single_strand(self) -> Bool { @strands().size == 1 }

pub fn Design.has_symmetry(self, symmetry: Symmetry) -> Bool {
  symmetry.fits(@outline)
    and symmetry.motions().all(
      motion => @outline.inner_spots().all(
        spot => @choice_at(motion.move_point(@outline, spot))
          == motion.move_choice(@choice_at(spot))
      )
    )
}

// A finished panel, in which every spot is decided, and the strands that run through it.
import ./grid { Choice, Outline, Point, Port, Span }
import ./packed
import ./symmetry { Symmetry }
import ./tracer { Tracer }

// Each spot takes two bits: its Choice's code, or 0 if it touches no cell.
const two_bits: packed.Scale = 1

// The low bit of each spot in a word.
const low_bits: u64 = 0x5555_5555_5555_5555

pub type Design { pub readonly outline: Outline, choices: List<u64>, pub readonly cell_count: Size }

// Returns the design that has no walls but its border.
pub simd fn Design.plain(outline: Outline) -> Design {
  var choices = List.filled(packed.words_for(two_bits, outline.spot_count()), u64(0))
  var cell_count = 0
  for Span { row, start, end } in outline.spans() {
    top = outline.line_start(2 * row)
    middle = outline.line_start(2 * row + 1)
    bottom = outline.line_start(2 * row + 2)

    // A cell's top is a flat wall, unless the cell above has put one there too.
    packed.update(
      edit choices,
      two_bits,
      top + start,
      top + end,
      word => low_bits | ((word & low_bits) << 1),
    )
    packed.update(edit choices, two_bits, middle + start + 1, middle + end, _ => u64.max_value())
    packed.set(edit choices, two_bits, middle + start, Choice.upright.code)
    packed.set(edit choices, two_bits, middle + end, Choice.upright.code)
    packed.update(edit choices, two_bits, bottom + start, bottom + end, _ => low_bits)
    cell_count += end - start
  }

  Design { outline, choices, cell_count }
}

pub fn Design.choice_at(self, spot: Point) -> Choice {
  choice_of(@code_at(@outline.spot_index(spot)))
}

pub inline fn Design.code_at(self, spot_index: Size) -> Size {
  packed.get(@choices, two_bits, spot_index)
}

inline fn choice_of(code: Int) -> Choice {
  if code == 0 { panic("the spot is outside the panel") }
  Choice.all[code - 1]
}

pub fn Design.choose(edit self, spot: Point, choice: Choice) {
  require @outline.is_inner(spot)

  packed.set(edit @choices, two_bits, @outline.spot_index(spot), choice.code)
}

// Makes a choice at a spot, and the matching one at each of its copies.
pub fn Design.choose_copies(edit self, symmetry: Symmetry, spot: Point, choice: Choice) {
  for motion in symmetry.motions() {
    @choose(motion.move_point(@outline, spot), motion.move_choice(choice))
  }
}

// Of the two cells beside a crossing, returns the most sides that either has walls along.
pub fn Design.closed_sides_beside(self, spot: Point) -> Int {
  (index, width) = (@outline.spot_index(spot), @outline.width)
  along = spot.border_wall().code
  upper_left = @holds(index - width - 1, along ^ 3)
  upper_right = @holds(index - width, along ^ 3)
  lower_left = @holds(index + width, along ^ 3)
  lower_right = @holds(index + width + 1, along ^ 3)
  if spot.is_on_flat_side() {
    above = upper_left + upper_right + @holds(index - 2 * width - 1, along)
    max(above, lower_left + lower_right + @holds(index + 2 * width + 1, along))
  } else {
    left = upper_left + lower_left + @holds(index - 1, along)
    max(left, upper_right + lower_right + @holds(index + 1, along))
  }
}

inline fn Design.holds(self, index: Size, code: Int) -> Int { Int(@code_at(index) == code) }

// The border doesn't count.
pub fn Design.wall_count(self) -> Int {
  walls = @choices.sum(word => walls_in(word).count_ones())
  spots = @choices.sum(word => ((word | (word >> 1)) & low_bits).count_ones())

  // A cell has four spots, and shares all of them but those on the border.
  walls - (2 * spots - 4 * @cell_count)
}

// Returns the low bit of each spot in a word that holds a wall.
inline fn walls_in(word: u64) -> u64 { (word ^ (word >> 1)) & low_bits }

// Visits each wall in reading order, and those of the border too.
pub inline fn Design.each_wall(self, visit: fn(Point, Choice)) {
  var y = 0, line_start = 0, line_end = @outline.line_start(1)
  for number, word in @choices {
    var walls = walls_in(word)
    while walls != 0 {
      bit = walls.trailing_zeros()
      walls &= walls - 1
      index = 32 * number + bit / 2
      while index >= line_end {
        (y, line_start, line_end) = (y + 1, line_end, @outline.line_start(y + 2))
      }

      visit(Point.on_line(y, index - line_start), Choice.all[Int((~word >> bit) & 1)])
    }
  }
}

// Follows a port's segment to the next spot, and returns the port by which the strand leaves that.
pub fn Design.next(self, port: Port) -> Port {
  // The strand changes level at each crossing, and keeps it at each wall.
  claim (result.is_over() != port.is_over()) == (@choice_at(result.spot) is :crossing)

  arrival = port.far_end()
  arrival.through(@choice_at(arrival.spot))
}

// Returns the port by which a strand leaves each spot on its way, until it's back at the start.
// This defines a strand. A Tracer follows the same one faster.
pub fn Design.strand_from(self, start: Port) -> List<Port> {
  claim result.size > 0 and result[0] == start and @next(result[result.size - 1]) == start
  claim every at in 1..result.size { result[at] == @next(result[at - 1]) }

  // From one crossing to the next, past any walls, it goes from over to under or from under to
  // over.
  claim every to in 0..result.size {
    every from in 0..to {
      if every at in from + 1..to { @choice_at(result[at].spot) is not :crossing } {
        (result[from].is_over() != result[to].is_over())
          == (@choice_at(result[to].spot) is :crossing)
      }
    }
  }

  var strand: List<Port> = [start], port = @next(start)
  while port != start {
    invariant strand.size > 0 and port == @next(strand[strand.size - 1])
    invariant (port.is_over() != strand[strand.size - 1].is_over())
      == (@choice_at(port.spot) is :crossing)

    prove every from in 0..strand.size {
      if every at in from + 1..strand.size { @choice_at(strand[at].spot) is not :crossing } {
        strand[from].is_over() == strand[strand.size - 1].is_over()
      }
    }

    strand.push(port)
    port = @next(port)
  }

  strand
}

pub fn Design.is_single_strand(self) -> Bool { Tracer(self).is_single_strand() }

// A motion that takes each wall to a wall must also take each crossing to a crossing.
pub fn Design.has_symmetry(self, symmetry: Symmetry) -> Bool {
  if not symmetry.fits(@outline) { return false }
  var is_kept = true
  for motion in symmetry.generators() {
    @each_wall((spot, wall) => {
      image = @outline.spot_index(motion.move_point(@outline, spot))
      is_kept &= @code_at(image) == motion.move_choice(wall).code
    })
  }

  is_kept
}

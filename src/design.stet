// A finished panel, in which every spot is decided, and the strands that run through it.
part design_strands, proofs/design, proofs/laps, proofs/strands

import ./grid { Choice, Outline, Point, Port, SpotCursor, Span }
import ./packed
import ./repeat { Repeat }
import ./symmetry { Motion, Symmetry }
import ./tracer { Tracer }

// Each spot takes two bits: its Choice's code, or 0 if it touches no cell.
const two_bits: packed.Scale = 1

// The low bit of each spot in a word.
const low_bits: u64 = 0x5555_5555_5555_5555

pub type Design { pub readonly outline: Outline, choices: List<u64>, pub readonly cell_count: Size }
  // The border is walled, every spot within it has a choice, and no other spot has one.
  claim every spot: Point {
    if @outline.has_spot(spot) {
      suits(@outline, spot, code_in(@choices, @outline.number_of(spot)))
    }
  }
  claim holds_spots(@outline, @choices)
  claim @cell_count == @outline.cells_before(@outline.height, 0)

// Returns the code that's stored for a spot, or 0 past the end.
spec fn code_in(choices: [u64], index: Int) -> Int {
  opaque

  claim 0 <= result <= 3

  if 0 <= index < 32 * choices.size { code_of(choices[index / 32], index % 32) } else { 0 }
}

spec fn code_of(word: u64, place: Int) -> Int {
  Int(has_bit(word, 2 * place)) + 2 * Int(has_bit(word, 2 * place + 1))
}

// Whether there's room for all of an outline's spots, and nothing after them.
spec fn holds_spots(outline: Outline, choices: [u64]) -> Bool {
  count = outline.spots_above(2 * outline.height + 1)
  count <= 32 * choices.size
    and every index in count..32 * choices.size { code_in(choices, index) == 0 }
}

spec fn suits(outline: Outline, spot: Point, code: Int) -> Bool {
  if outline.is_between_cells(spot) {
    code != 0
  } else {
    code == plain_code(spot, outline.has_cell_before(spot), outline.has_cell_after(spot))
  }
}

// Returns a spot's code where no wall is placed, given which of its sides have cells.
spec fn plain_code(spot: Point, before: Bool, after: Bool) -> Int {
  if before and after { return 3 }
  if not before and not after { return 0 }
  if spot.x % 2 == 1 { 1 } else { 2 }
}

// Returns the code of a spot's choice. That's 1 for a flat wall, 2 for an upright one, 3 for a
// crossing, and 0 outside the panel.
pub spec fn Design.code(self, spot: Point) -> Int {
  if @outline.has_spot(spot) { code_in(@choices, @outline.number_of(spot)) } else { 0 }
}

// Returns the design that has no walls but its border.
pub simd fn Design.plain(outline: Outline) -> Design {
  claim result.outline == outline
  claim every spot: Point {
    if outline.is_between_cells(spot) { result.code(spot) == 3 }
  }

  var choices = List.filled(packed.words_for(two_bits, outline.spot_count()), u64(0))
  var spans = outline.spans(), cell_count = 0
  while spans.next() is some(span) {
    invariant cell_count == outline.cells_before(spans.row, spans.column)
    invariant every spot: Point {
      if outline.has_spot(spot) {
        code_in(choices, outline.number_of(spot)) == plain_code(
          spot,
          spans.has_given((spot.y - 1) >> 1, (spot.x - 1) >> 1),
          spans.has_given(spot.y >> 1, spot.x >> 1),
        )
      }
    }

    add_span(edit choices, outline, span)
    cell_count += span.end - span.start
  }

  Design { outline, choices, cell_count }
}

// Adds the spots around some cells, once those above them are there.
inline fn add_span(edit choices: [u64], outline: Outline, span: Span) {
  proved require span.row < outline.height and span.start < span.end <= outline.width
  proved require holds_spots(outline, choices)
  claim holds_spots(outline, choices)
  claim every spot: Point {
    if outline.has_spot(spot) {
      code_in(choices, outline.number_of(spot))
        == code_with_span(span, spot, code_in(old choices, outline.number_of(spot)))
    }
  }

  Span { row, start, end } = span
  top = outline.line_start(2 * row)
  middle = outline.line_start(2 * row + 1)
  bottom = outline.line_start(2 * row + 2)
  add_tops(edit choices, top + start, top + end)
  fill(edit choices, middle + start + 1, middle + end, :crossing)
  store(edit choices, middle + start, :upright)
  store(edit choices, middle + end, :upright)
  fill(edit choices, bottom + start, bottom + end, :flat)
}

spec fn code_with_span(span: Span, spot: Point, code: Int) -> Int {
  if not (2 * span.start <= spot.x <= 2 * span.end) { return code }
  if spot.y == 2 * span.row {
    return if code % 2 == 1 { 3 } else { 1 }
  }

  if spot.y == 2 * span.row + 1 {
    return if 2 * span.start < spot.x < 2 * span.end { 3 } else { 2 }
  }

  if spot.y == 2 * span.row + 2 { 1 } else { code }
}

// A cell's top is a flat wall, unless the cell above has put one there too.
inline fn add_tops(edit choices: [u64], start: Size, end: Size) {
  proved require end <= 32 * choices.size
  claim every index: Int {
    code_in(choices, index)
      == if start <= index < end {
        1 + 2 * (code_in(old choices, index) % 2)
      } else {
        code_in(old choices, index)
      }
  }

  packed.update(edit choices, two_bits, start, end, word => with_tops(word))
}

inline fn with_tops(word: u64) -> u64 {
  claim every place in 0..32 {
    has_bit(result, 2 * place) and has_bit(result, 2 * place + 1) == has_bit(word, 2 * place)
  } by bits

  low_bits | ((word & low_bits) << 1)
}

inline fn fill(edit choices: [u64], start: Size, end: Size, choice: Choice) {
  proved require end <= 32 * choices.size
  claim every index: Int {
    code_in(choices, index)
      == if start <= index < end { choice.code } else { code_in(old choices, index) }
  }

  filled = low_bits * u64(choice.code)
  packed.update(edit choices, two_bits, start, end, _ => filled)
}

inline fn store(edit choices: [u64], index: Size, choice: Choice) {
  claim every other: Int {
    code_in(choices, other)
      == if other == index { choice.code } else { code_in(old choices, other) }
  }

  spec before = choices
  packed.set(edit choices, two_bits, index, choice.code)
  prove every other in 0..32 * choices.size {
    code_in(choices, other) == if other == index { choice.code } else { code_in(before, other) }
  } by {
    code_is_packed(choices, other)
  }
}

pub fn Design.choice_at(self, spot: Point) -> Choice {
  claim if @outline.has_spot(spot) { result.code == @code(spot) }

  choice_of(@code_at(@outline.spot_index(spot)))
}

pub inline fn Design.code_at(self, spot_index: Size) -> Size {
  claim result == code_in(@choices, spot_index)

  code = packed.get(@choices, two_bits, spot_index)
  proof code_is_packed(@choices, spot_index)
  code
}

inline fn choice_of(code: Int) -> Choice {
  if code == 0 { panic("the spot is outside the panel") }
  Choice.all[code - 1]
}

pub fn Design.choose(edit self, spot: Point, choice: Choice) {
  require spot.is_spot() and @outline.is_inner(spot)
  claim @outline == old @outline
  claim every other: Point {
    @code(other) == if other == spot { choice.code } else { (old self).code(other) }
  }

  store(edit @choices, @outline.spot_index(spot), choice)
}

// Makes a choice at a spot, and the matching one at each of its images.
pub fn Design.choose_images(edit self, symmetry: Symmetry, spot: Point, choice: Choice) {
  for motion in symmetry.motions() {
    @choose(motion.move_point(@outline, spot), motion.move_choice(choice))
  }
}

// Of the two cells beside a crossing, returns the most sides that either has walls along.
pub fn Design.closed_sides_beside(self, spot: Point) -> Int {
  (index, width) = (@outline.spot_index(spot), @outline.width)
  along = spot.border_wall().code
  upper_left = @holds(index - width - 1, along ^ 3)
  upper_right = @holds(index - width, along ^ 3)
  lower_left = @holds(index + width, along ^ 3)
  lower_right = @holds(index + width + 1, along ^ 3)
  if spot.is_on_flat_side() {
    above = upper_left + upper_right + @holds(index - 2 * width - 1, along)
    max(above, lower_left + lower_right + @holds(index + 2 * width + 1, along))
  } else {
    left = upper_left + lower_left + @holds(index - 1, along)
    max(left, upper_right + lower_right + @holds(index + 1, along))
  }
}

inline fn Design.holds(self, index: Size, code: Int) -> Int { Int(@code_at(index) == code) }

// The border doesn't count.
pub fn Design.wall_count(self) -> Int {
  walls = @choices.sum(word => walls_in(word).count_ones())
  spots = @choices.sum(word => ((word | (word >> 1)) & low_bits).count_ones())

  // A cell has four spots, and shares all of them but those on the border.
  walls - (2 * spots - 4 * @cell_count)
}

// Returns the low bit of each spot in a word that holds a wall.
inline fn walls_in(word: u64) -> u64 {
  claim every bit in 0..64 {
    has_bit(result, bit) == (bit % 2 == 0 and has_bit(word, bit) != has_bit(word, bit + 1))
  } by bits

  (word ^ (word >> 1)) & low_bits
}

pub spec fn Design.has_wall(self, spot: Point) -> Bool { 1 <= @code(spot) <= 2 }

// Goes through a design's walls in reading order, and those of the border too.
pub type Walls {
  pub readonly design: read Design,
  words_read: Size = 0,
  unseen: u64 = 0,  // the walls that are left in the latest word
  cursor: SpotCursor,
}
  claim @cursor.outline == @design.outline
  claim @words_read <= @design.choices.size and @cursor.line_start <= 32 * @words_read
  claim every bit in 0..64 {
    if has_bit(@unseen, bit) {
      bit % 2 == 0
        and @cursor.line_start <= 32 * (@words_read - 1) + bit / 2
        and 1 <= code_in(@design.choices, 32 * (@words_read - 1) + bit / 2) <= 2
    }
  }

pub fn Design.walls(self) -> Walls {
  claim result.design == self
  claim every spot: Point { result.is_left(spot) == @has_wall(spot) }

  Walls { design: self, cursor: SpotCursor(@outline) }
}

// Whether there's a wall at a spot that's still to come.
pub spec fn Walls.is_left(self, spot: Point) -> Bool {
  @design.has_wall(spot) and is_unseen(@words_read, @unseen, @design.outline.number_of(spot))
}

spec fn is_unseen(words_read: Int, unseen: u64, index: Int) -> Bool {
  index >= 32 * words_read or has_bit(unseen, 2 * (index - 32 * (words_read - 1)))
}

pub Walls is Iterator {
  inline fn next(edit self) -> (Point, Choice)? {
    claim @design == old @design
    claim if result is some((spot, wall)) {
      (old self).is_left(spot) and wall.code == @design.code(spot)
    }

    claim every other: Point {
      @is_left(other)
        == ((old self).is_left(other) and not (result is some((spot, _)) and other == spot))
    }

    claim if result is none {
      every spot: Point { not @is_left(spot) }
    }

    while @unseen == 0 {
      invariant @design == old @design
        and @words_read <= @design.choices.size
        and @cursor.line_start <= 32 * @words_read
      invariant every bit in 0..64 {
        if has_bit(@unseen, bit) {
          bit % 2 == 0
            and @cursor.line_start <= 32 * (@words_read - 1) + bit / 2
            and 1 <= code_in(@design.choices, 32 * (@words_read - 1) + bit / 2) <= 2
        }
      }

      invariant every index: Int {
        if 1 <= code_in(@design.choices, index) <= 2 {
          is_unseen(@words_read, @unseen, index) == is_unseen(old @words_read, old @unseen, index)
        }
      }

      if @words_read == @design.choices.size { return none }
      @unseen = walls_in(@design.choices[@words_read])
      @words_read += 1
    }

    bit = packed.take_lowest(edit @unseen)
    index = 32 * (@words_read - 1) + bit / 2
    is_flat = (@design.choices[@words_read - 1] >> bit) & 1
    (@cursor.spot_at(index), Choice.all[1 - Int(is_flat)])
  }
}

// Rule 4. Whether the outline has a symmetry, and each spot has the same choice as all its images.
pub spec fn Design.is_symmetric(self, symmetry: Symmetry) -> Bool {
  symmetry.holds_for(@outline) and every spot: Point { @matches_images(symmetry, spot) }
}

spec fn Design.matches_images(self, symmetry: Symmetry, spot: Point) -> Bool {
  if not @outline.has_spot(spot) { return true }
  (x, y, code) = (spot.x, spot.y, @code(spot))
  (far_x, far_y) = (2 * @outline.width - x, 2 * @outline.height - y)
  beside = @code(Point { x: far_x, y }) == code
  below = @code(Point { x, y: far_y }) == code
  opposite = @code(Point { x: far_x, y: far_y }) == code
  match symmetry {
    :asymmetric => true
    :left_right => beside
    :top_bottom => below
    :both_mirrors => beside and below and opposite
    :half_turn => opposite
    :quarter_turn => @code(Point { x: far_y, y: x }) == turned(code)
      and opposite
      and @code(Point { x: y, y: far_x }) == turned(code)
  }
}

// A quarter turn makes a flat wall upright, and an upright one flat.
pub spec fn turned(code: Int) -> Int {
  if 1 <= code <= 2 { 3 - code } else { code }
}

// A motion that takes each wall to a wall must also take each crossing to a crossing.
pub fn Design.has_symmetry(self, symmetry: Symmetry) -> Bool {
  claim result == @is_symmetric(symmetry)

  if not symmetry.fits(@outline) { return false }
  proof @walls_decide_symmetry(symmetry)
  symmetry.generators().all(motion => @keeps_walls(motion))
}

fn Design.keeps_walls(self, motion: Motion) -> Bool {
  claim if not motion.swaps or @outline.width == @outline.height {
    result == @takes_walls_to_walls(motion)
  }

  var walls = @walls(), is_kept = true
  while walls.next() is some((spot, wall)) {
    invariant if not motion.swaps or @outline.width == @outline.height {
      is_kept == every other: Point { walls.is_left(other) or @takes_wall_to_wall(motion, other) }
    }

    image = motion.move_point(@outline, spot)
    matches = @code_at(@outline.spot_index(image)) == motion.move_choice(wall).code
    prove if not motion.swaps or @outline.width == @outline.height {
      matches == @takes_wall_to_wall(motion, spot)
    }

    is_kept &= matches
  }

  is_kept
}

spec fn Design.takes_walls_to_walls(self, motion: Motion) -> Bool {
  every spot: Point { @takes_wall_to_wall(motion, spot) }
}

spec fn Design.takes_wall_to_wall(self, motion: Motion, spot: Point) -> Bool {
  opaque

  claim result or @has_wall(spot)

  not @has_wall(spot)
    or @code(motion.move_point(@outline, spot))
      == if motion.swaps { turned(@code(spot)) } else { @code(spot) }
}

// Rule 4. Whether gaps that are a whole number of repeats apart have the same choice.
pub spec fn Design.is_repeating(self, repeat: Repeat) -> Bool {
  every spot: Point {
    every other: Point {
      if @outline.is_between_cells(spot)
          and @outline.is_between_cells(other)
          and repeat.ties(spot, other) {
        @code(spot) == @code(other)
      }
    }
  }
}

pub fn Design.has_repeat(self, repeat: Repeat) -> Bool {
  claim result == @is_repeating(repeat)

  if repeat.period is none { return true }
  var motif = Map<Point, Choice>()
  spots = @outline.inner_spots()
  for done, spot in spots {
    invariant every other in spots[..done] {
      motif.get(repeat.in_first_motif(other)) is some(choice) and choice.code == @code(other)
    }

    invariant every place, choice in motif {
      any other in spots[..done] {
        repeat.in_first_motif(other) == place and choice.code == @code(other)
      }
    }

    choice = @choice_at(spot)
    if motif.get_or_insert(repeat.in_first_motif(spot), choice) != choice { return false }
  }

  true
}

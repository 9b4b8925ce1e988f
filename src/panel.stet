// A panel as the decorator gives it: an outline, a symmetry, a repeat, and a mark on each spot.
part panel_copies, panel_images, panel_resize

import masks
import ./design { Design, turned }
import ./grid { Choice, Outline, Point, Span, SpotCursor, find_flag }
import ./packed
import ./repeat { Repeat }
import ./symmetry { Motion, Symmetry }

// `shows` is the choice that a spot has if nothing is placed there. A dotted wall may be placed or
// left out.
pub table Mark   | symbol: u8 | shows: Choice {
  blank          | ' '        | :crossing
  crossing       | 'x'        | :crossing
  flat           | '-'        | :flat
  upright        | '|'        | :upright
  dotted_flat    | '~'        | :crossing
  dotted_upright | ':'        | :crossing
}

pub table allows(mark: Mark, choice: Choice) -> Bool {
  :blank                      | _                          => true
  :crossing or :dotted_flat or :dotted_upright | :crossing => true
  :flat or :dotted_flat       | :flat                      => true
  :upright or :dotted_upright | :upright                   => true
  _                           | _                          => false
}

pub fn Mark.is_dotted(self) -> Bool { self is :dotted_flat | :dotted_upright }

// Whether the mark allows a wall as well as a crossing.
pub inline fn Mark.has_choice(self) -> Bool {
  (self is :blank) | (self is :dotted_flat) | (self is :dotted_upright)
}

pub fn Mark.choices(self) -> List<Choice> { Choice.all.filter(choice => allows(self, choice)) }

fn Mark.moved(self, motion: Motion) -> Mark {
  if not motion.swaps { return self }
  match self {
    :flat => :upright
    :upright => :flat
    :dotted_flat => :dotted_upright
    :dotted_upright => :dotted_flat
    :blank | :crossing => self
  }
}

// Returns the mark that allows just what this one does, and what `other` does once it's moved here.
fn Mark.combine(self, other: Mark, motion: Motion) -> Mark? {
  claim every code in 1..4 {
    (result is some(mark) and mark.permits(code))
      == (@permits(code) and other.permits(if motion.swaps { turned(code) } else { code }))
  }

  claim if result is some(mark) { mark is not :blank or (self is :blank and other is :blank) }

  if self is :blank { return other.moved(motion) }
  Mark.all.first_where(
    mark => Choice.all.all(
      choice => allows(mark, choice)
        == (allows(self, choice) and allows(other, motion.move_choice(choice)))
    )
  )
}

pub type SymmetryError =
  | turned_repeat
  | lopsided(Symmetry)
  | conflict(Symmetry, Point)
  | repeat_conflict(Symmetry, Repeat, Point)

pub SymmetryError is Shown {
  fn text(self) -> Text {
    match self {
      :turned_repeat => "a panel with quarter-turn symmetry can't have a repeat"
      :lopsided(symmetry) => "the outline doesn't have {symmetry} symmetry"
      :conflict(symmetry, spot) =>
        "the mark {spot.describe()} contradicts another, given {symmetry} symmetry"
      :repeat_conflict(symmetry, repeat, spot) => {
        also = if symmetry is :asymmetric { "" } else { "{symmetry} symmetry and " }
        "the mark {spot.describe()} contradicts another, given {also}a repeat of {repeat}"
      }
    }
  }
}

pub type Panel {
  pub readonly outline: Outline,
  pub symmetry: Symmetry,
  pub repeat: Repeat = Repeat {},
  marks: List<Mark>,
}
  claim @marks.size == @outline.spots_above(2 * @outline.height + 1)

  // Only the spots between two cells have marks.
  claim every spot: Point {
    @outline.is_between_cells(spot) or mark_in(@outline, @marks, spot) is :blank
  }

spec fn mark_in(outline: Outline, marks: [Mark], spot: Point) -> Mark {
  if outline.has_spot(spot) { marks.get(outline.number_of(spot)) else :blank } else { :blank }
}

// This is `mark_at`, for any point.
pub spec fn Panel.mark_on(self, spot: Point) -> Mark { mark_in(@outline, @marks, spot) }

pub fn Panel.blank(take outline: Outline, symmetry: Symmetry, repeat: Repeat = Repeat {}) -> Panel {
  claim result.outline == outline and result.symmetry == symmetry and result.repeat == repeat
  claim every spot: Point { result.mark_on(spot) is :blank }

  marks = List.filled(outline.spot_count(), Mark.blank)
  Panel { outline, symmetry, repeat, marks }
}

// Whether a panel has a design's outline, and shows a solid wall just where the design has one.
pub spec fn Panel.depicts(self, design: Design) -> Bool {
  design.outline == @outline and every spot: Point {
    if @outline.is_between_cells(spot) { @mark_on(spot).shown_code() == design.code(spot) }
  }
}

spec fn Mark.shown_code(self) -> Int {
  if self is :flat { 1 } else if self is :upright { 2 } else { 3 }
}

// Returns a panel with the design's walls, and blanks at its crossings.
pub fn Panel.of_design(design: Design, symmetry: Symmetry, repeat: Repeat = Repeat {}) -> Panel {
  claim result.depicts(design) and result.symmetry == symmetry and result.repeat == repeat
  claim every spot: Point { result.mark_on(spot) is :blank | :flat | :upright }

  var panel = Panel.blank(design.outline, symmetry, repeat), walls = design.walls()
  while walls.next() is some((spot, wall)) {
    invariant every other: Point {
      panel.mark_on(other) is :blank | :flat | :upright
        and if design.outline.is_between_cells(other) {
          panel.mark_on(other).shown_code()
            == if walls.is_left(other) { 3 } else { design.code(other) }
        }
    }

    if panel.outline.is_inner(spot) { panel.mark(spot, [Mark.flat, :upright][Int(wall)]) }
  }

  panel
}

pub fn Panel.mark_at(self, spot: Point) -> Mark {
  claim if @outline.has_spot(spot) { result == @mark_on(spot) }

  @marks[@outline.spot_index(spot)]
}

// Returns the marks of the spots that are `y` half cells from the top.
pub fn Panel.marks_on_line(self, y: Int) -> [Mark] {
  @marks[@outline.line_start(y)..@outline.line_start(y + 1)]
}

// Goes through the spots that aren't blank, in reading order.
pub type MarkedSpots {
  pub readonly panel: read Panel,
  block_end: Size = 0,
  unseen: u64 = 0,  // the marks that are left in the latest block
  cursor: SpotCursor,
}
  claim @cursor.outline == @panel.outline and @cursor.line_start <= @block_end
  claim are_marks(@panel.marks, @block_end - 64, @unseen, @cursor.line_start)

// Whether each bit of a block is for a mark that's at `least` or later.
spec fn are_marks(marks: [Mark], block: Int, bits: u64, least: Int) -> Bool {
  every bit in 0..64 {
    if has_bit(bits, bit) {
      max(least, 0) <= block + bit < marks.size and marks[block + bit] is not :blank
    }
  }
}

pub fn Panel.marked_spots(self) -> MarkedSpots {
  claim result.panel == self
  claim every spot: Point { result.is_left(spot) == (@mark_on(spot) is not :blank) }

  MarkedSpots { panel: self, cursor: SpotCursor(@outline) }
}

// Whether there's a mark at a spot that's still to come.
pub spec fn MarkedSpots.is_left(self, spot: Point) -> Bool {
  @panel.mark_on(spot) is not :blank
    and is_unseen(@block_end, @unseen, @panel.outline.number_of(spot))
}

spec fn is_unseen(block_end: Int, unseen: u64, index: Int) -> Bool {
  index >= block_end or has_bit(unseen, index - (block_end - 64))
}

pub MarkedSpots is Iterator {
  inline fn next(edit self) -> (Point, Mark)? {
    claim @panel == old @panel
    claim if result is some((spot, mark)) {
      (old self).is_left(spot) and mark == @panel.mark_on(spot)
    }

    claim every other: Point {
      @is_left(other)
        == ((old self).is_left(other) and not (result is some((spot, _)) and other == spot))
    }

    claim if result is none {
      every spot: Point { not @is_left(spot) }
    }

    while @unseen == 0 {
      invariant are_marks(@panel.marks, @block_end - 64, @unseen, @cursor.line_start)
      invariant every index, mark in @panel.marks {
        mark is :blank
          or is_unseen(@block_end, @unseen, index) == is_unseen(old @block_end, old @unseen, index)
      }

      if @block_end >= @panel.marks.size { return none }
      @unseen = marked_among(@panel.marks[@block_end..])
      @block_end += 64
    }

    index = @block_end - 64 + packed.take_lowest(edit @unseen)
    (@cursor.spot_at(index), @panel.marks[index])
  }
}

// Returns a bit for each of the first 64 marks that isn't blank.
inline fn marked_among(marks: [Mark]) -> u64 {
  claim every bit in 0..64 {
    has_bit(result, bit) == (bit < marks.size and marks[bit] is not :blank)
  }

  if marks.size >= 64 { return masks.bitmask_x64(at => marks[at] is not :blank) }
  var marked: u64 = 0
  for at, mark in marks {
    marked |= if mark is not :blank { u64(1) <<% at } else { 0 }
  }

  marked
}

pub inline fn Panel.mark(edit self, spot: Point, mark: Mark) {
  require spot.is_spot() and @outline.is_inner(spot)
  claim @outline == old @outline and @symmetry == old @symmetry and @repeat == old @repeat
  claim every other: Point {
    @mark_on(other) == if other == spot { mark } else { (old self).mark_on(other) }
  }

  @marks[@outline.spot_index(spot)] = mark
}

// Puts an x in each blank gap, so that only dotted walls are left to choose.
pub fn Panel.close_blanks(edit self) {
  claim @is_as_strict_as(old self) and @symmetry == old @symmetry and @repeat == old @repeat

  outline = copy @outline
  outline.each_inner_spot(spot => {
    invariant @is_as_strict_as(old self) and @symmetry == old @symmetry and @repeat == old @repeat

    if @mark_at(spot) is :blank { @mark(spot, :crossing) }
  })
}

// Counts the gaps that have a choice.
pub fn Panel.open_gap_count(self) -> Size {
  var count = 0
  @outline.each_inner_spot(spot => { count += Int(@mark_at(spot).has_choice()) })
  count
}

// Returns the panel with just the solid walls that are drawn on it.
pub simd fn Panel.as_drawn(self) -> Design {
  claim @depicts(result)

  var design = Design.plain(@outline), marked = @marked_spots()
  while marked.next() is some((spot, mark)) {
    invariant every other: Point {
      if @outline.is_between_cells(other) {
        design.code(other) == if marked.is_left(other) { 3 } else { @mark_on(other).shown_code() }
      }
    }

    design.choose(spot, mark.shows)
  }

  design
}

// Whether this panel has the other's outline, and asks for all that the other's marks do.
pub spec fn Panel.is_as_strict_as(self, other: Panel) -> Bool {
  @outline == other.outline
    and every spot: Point { @mark_on(spot).is_as_strict_as(other.mark_on(spot)) }
}

spec fn Mark.is_as_strict_as(self, other: Mark) -> Bool {
  every code in 0..4 { not @permits(code) or other.permits(code) }
}

// Whether a design keeps rules 3 and 4.
pub spec fn Panel.accepts(self, design: Design) -> Bool {
  @is_obeyed_by(design) and design.is_symmetric(@symmetry) and design.is_repeating(@repeat)
}

// The repeat is left out, since it only runs from left to right, and a motion may turn the panel.
pub simd fn Panel.moved_without_repeat(self, motion: Motion) -> Panel {
  var panel = Panel.blank(motion.move_outline(@outline), motion.move_symmetry(@symmetry))
  for (spot, mark) in @marked_spots() {
    panel.mark(motion.move_point(@outline, spot), mark.moved(motion))
  }

  panel
}

// Whether a mark lets a spot have the choice with this code. This is the rule, and `allows` is the
// code's version of it.
pub spec fn Mark.permits(self, code: Int) -> Bool {
  match self {
    :blank => true
    :crossing => code == 3
    :flat => code == 1
    :upright => code == 2
    :dotted_flat => code == 1 or code == 3
    :dotted_upright => code == 2 or code == 3
  }
}

// Rule 3. Whether a design has this panel's outline, and what its mark asks for at every spot.
pub spec fn Panel.is_obeyed_by(self, design: Design) -> Bool {
  design.outline == @outline and every spot: Point { @mark_on(spot).permits(design.code(spot)) }
}

// Whether a design has this panel's outline, symmetry and repeat, and keeps all of its marks.
pub simd fn Panel.is_kept_by(self, design: Design) -> Bool {
  claim result == @accepts(design)

  if design.outline != @outline { return false }
  var marked = @marked_spots(), is_kept = true
  while marked.next() is some((spot, mark)) {
    invariant is_kept == every other: Point {
      marked.is_left(other) or @mark_on(other).permits(design.code(other))
    }

    is_kept &= allows(mark, design.choice_at(spot))
  }

  is_kept and design.has_symmetry(@symmetry) and design.has_repeat(@repeat)
}

pub simd fn Panel.has_dotted_walls(self) -> Bool { @marks.count(mark => mark.is_dotted()) > 0 }

// Returns what a puzzle asks.
pub fn Panel.question(self) -> Text { "Which dotted walls make one strand{@conditions()}?" }

// Returns the words that ask for the symmetry and the repeat, at the end of a sentence.
pub fn Panel.conditions(self) -> Text { @symmetry.as_condition() + @repeat.as_condition() }

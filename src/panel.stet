// A panel as the decorator gives it: an outline, a symmetry, and a mark on each spot.
import masks
import ./design { Design }
import ./grid { Choice, Outline, Point }
import ./symmetry { Motion, Symmetry }

// `shows` is the choice that a spot has if nothing is placed there. A dotted wall may be placed or
// left out.
pub table Mark   | symbol: u8 | shows: Choice {
  blank          | ' '        | :crossing
  crossing       | 'x'        | :crossing
  flat           | '-'        | :flat
  upright        | '|'        | :upright
  dotted_flat    | '~'        | :crossing
  dotted_upright | ':'        | :crossing
}

pub table allows(mark: Mark, choice: Choice) -> Bool {
  :blank                      | _                          => true
  :crossing or :dotted_flat or :dotted_upright | :crossing => true
  :flat or :dotted_flat       | :flat                      => true
  :upright or :dotted_upright | :upright                   => true
  _                           | _                          => false
}

pub fn Mark.is_dotted(self) -> Bool { self is :dotted_flat | :dotted_upright }

// Whether the mark allows a wall as well as a crossing.
pub inline fn Mark.has_choice(self) -> Bool {
  (self is :blank) | (self is :dotted_flat) | (self is :dotted_upright)
}

pub fn Mark.choices(self) -> List<Choice> { Choice.all.filter(choice => allows(self, choice)) }

fn Mark.moved(self, motion: Motion) -> Mark {
  if not motion.swaps { return self }
  match self {
    :flat => :upright
    :upright => :flat
    :dotted_flat => :dotted_upright
    :dotted_upright => :dotted_flat
    :blank | :crossing => self
  }
}

// Returns the mark that allows just what this one does, and what `other` does once it's moved here.
fn Mark.combine(self, other: Mark, motion: Motion) -> Mark? {
  if self is :blank { return other.moved(motion) }
  Mark.all.first_where(
    mark => Choice.all.all(
      choice => allows(mark, choice)
        == (allows(self, choice) and allows(other, motion.move_choice(choice)))
    )
  )
}

pub type SymmetryError = lopsided(Symmetry) | conflict(Symmetry, Point)

pub SymmetryError is Shown {
  fn text(self) -> Text {
    match self {
      :lopsided(symmetry) => "the outline doesn't have {symmetry} symmetry"
      :conflict(symmetry, spot) =>
        "the mark {spot.describe()} contradicts another, given {symmetry} symmetry"
    }
  }
}

pub type Panel { pub readonly outline: Outline, pub symmetry: Symmetry, marks: List<Mark> }

pub fn Panel.blank(take outline: Outline, symmetry: Symmetry) -> Panel {
  marks = List.filled(outline.spot_count(), Mark.blank)
  Panel { outline, symmetry, marks }
}

// Returns a panel with the design's walls, and blanks at its crossings.
pub fn Panel.of_design(design: Design, symmetry: Symmetry) -> Panel {
  var panel = Panel.blank(design.outline, symmetry)
  for (spot, wall) in design.walls() {
    if panel.outline.is_inner(spot) { panel.mark(spot, [Mark.flat, :upright][Int(wall)]) }
  }

  panel
}

pub fn Panel.mark_at(self, spot: Point) -> Mark { @marks[@outline.spot_index(spot)] }

// Returns the marks of the spots that are `y` half cells from the top.
pub fn Panel.marks_on_line(self, y: Int) -> [Mark] {
  @marks[@outline.line_start(y)..@outline.line_start(y + 1)]
}

// Visits the spots that aren't blank, in reading order.
pub simd fn Panel.each_mark<E>(self, visit: fn(Point, Mark) fails E) {
  for y in 1..2 * @outline.height {
    (start, end) = (@outline.line_start(y), @outline.line_start(y + 1))
    for block in start..end by 32 {
      var marked = marked_among(@marks[block..]) & (u32.max_value() >> max(0, block + 32 - end))
      while marked != 0 {
        index = block + marked.trailing_zeros()
        marked &= marked - 1
        visit(Point.on_line(y, index - start), @marks[index])
      }
    }
  }
}

// Returns a bit for each of the first 32 marks that isn't blank.
inline fn marked_among(marks: [Mark]) -> u32 {
  if marks.size >= 32 { return masks.bitmask_x32(at => marks[at] is not :blank) }
  var marked: u32 = 0
  for at, mark in marks { marked |= u32(mark is not :blank) << at }
  marked
}

pub inline fn Panel.mark(edit self, spot: Point, mark: Mark) {
  require @outline.is_inner(spot)

  @marks[@outline.spot_index(spot)] = mark
}

// Marks a spot, and each of its copies to match.
pub fn Panel.mark_copies(edit self, spot: Point, mark: Mark) {
  for motion in @symmetry.motions() { @mark(motion.move_point(@outline, spot), mark.moved(motion)) }
}

// Returns the panel with just the solid walls that are drawn on it.
pub fn Panel.as_drawn(self) -> Design {
  var design = Design.plain(@outline)
  @each_mark((spot, mark) => design.choose(spot, mark.shows))
  design
}

// Returns the panel with each mark copied to all of its symmetric spots.
pub fn Panel.made_symmetric(self) -> Panel {
  if @symmetry is :asymmetric { return self }
  if not @symmetry.fits(@outline) { fail SymmetryError.lopsided(@symmetry) }
  var panel = Panel.blank(@outline, @symmetry)
  motions = @symmetry.motions()
  @each_mark((spot, mark) => {
    for motion in motions {
      image = motion.move_point(@outline, spot)
      combined =
        panel.mark_at(image).combine(mark, motion) else fail SymmetryError.conflict(@symmetry, spot)
      panel.mark(image, combined)
    }
  })

  panel
}

pub fn Panel.moved(self, motion: Motion) -> Panel {
  var panel = Panel.blank(motion.move_outline(@outline), motion.move_symmetry(@symmetry))
  @each_mark((spot, mark) => panel.mark(motion.move_point(@outline, spot), mark.moved(motion)))
  panel
}

// Whether a design has this panel's outline and symmetry, and keeps all of its marks.
pub fn Panel.is_kept_by(self, design: Design) -> Bool {
  if design.outline != @outline { return false }
  var is_kept = true
  @each_mark((spot, mark) => { is_kept &= allows(mark, design.choice_at(spot)) })

  is_kept and design.has_symmetry(@symmetry)
}

pub simd fn Panel.has_dotted_walls(self) -> Bool { @marks.count(mark => mark.is_dotted()) > 0 }

// Returns what a puzzle asks.
pub fn Panel.question(self) -> Text {
  condition = if @symmetry is :asymmetric { "" } else { ", with {@symmetry} symmetry" }
  "Which dotted walls make one strand{condition}?"
}

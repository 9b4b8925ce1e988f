// The symmetries that a panel can have, about the middle of its outline's box.
import ./grid { Choice, Heading, Outline, Point, Port, Span }

// A way to turn or flip a panel. It exchanges the axes if `swaps` is set, and then reverses those
// that `flips` names, in the same bits as a Heading's.
pub table Motion | swaps: Bool | flips: Heading {
  stay           | false       | 0
  flip_x         | false       | 1
  flip_y         | false       | 2
  half_turn      | false       | 3
  turn_right     | true        | 1
  turn_left      | true        | 2
  transpose      | true        | 0
}

pub table Symmetry | word: Str {
  asymmetric       | "none"
  left_right       | "left-right"
  top_bottom       | "top-bottom"
  both_mirrors     | "both-mirrors"
  half_turn        | "half-turn"
  quarter_turn     | "quarter-turn"
}

pub Symmetry is Shown {
  fn text(self) -> Text { @word }
}

pub Symmetry is FromText {
  misfit = "must be none, left-right, top-bottom, both-mirrors, half-turn or quarter-turn"
  fn read(text: Str) -> Symmetry? { Symmetry.all.first_where(symmetry => symmetry.word == text) }
}

// Returns the words that ask for this symmetry, at the end of a sentence.
pub fn Symmetry.as_condition(self) -> Text {
  if self is :asymmetric { "" } else { ", with {self} symmetry" }
}

const motion_lists: List<List<Motion>> = Symmetry.all.map(symmetry => symmetry.list_motions())

// Except for both mirrors, the motion at position n is the second one repeated n times.
pub fn Symmetry.motions(self) -> [Motion] {
  claim match self {
    :asymmetric => result == [:stay]
    :left_right => result == [:stay, :flip_x]
    :top_bottom => result == [:stay, :flip_y]
    :both_mirrors => result == [:stay, :flip_x, :flip_y, :half_turn]
    :half_turn => result == [:stay, :half_turn]
    :quarter_turn => result == [:stay, :turn_right, :half_turn, :turn_left]
  }

  motion_lists[Int(self)]
}

fn Symmetry.list_motions(self) -> List<Motion> {
  match self {
    :asymmetric => [:stay]
    :left_right => [:stay, :flip_x]
    :top_bottom => [:stay, :flip_y]
    :both_mirrors => [:stay, :flip_x, :flip_y, :half_turn]
    :half_turn => [:stay, :half_turn]
    :quarter_turn => [:stay, :turn_right, :half_turn, :turn_left]
  }
}

// Returns the motions that all the others are made of.
pub fn Symmetry.generators(self) -> [Motion] {
  claim match self {
    :asymmetric => result == []
    :left_right => result == [:flip_x]
    :top_bottom => result == [:flip_y]
    :both_mirrors => result == [:flip_x, :flip_y]
    :half_turn => result == [:half_turn]
    :quarter_turn => result == [:turn_right]
  }

  motions = @motions()
  motions[1..if self is :both_mirrors { 3 } else { min(2, motions.size) }]
}

// Returns the symmetry that a panel has once it's moved.
pub fn Motion.move_symmetry(self, symmetry: Symmetry) -> Symmetry {
  match symmetry {
    :left_right if @swaps => :top_bottom
    :top_bottom if @swaps => :left_right
    else => symmetry
  }
}

pub inline fn Motion.move_point(self, outline: Outline, point: Point) -> Point {
  (x, y) = if @swaps { (point.y, point.x) } else { (point.x, point.y) }
  Point {
    x: if @flips & 1 == 1 { 2 * outline.width - x } else { x },
    y: if @flips & 2 == 2 { 2 * outline.height - y } else { y },
  }
}

pub fn Motion.move_port(self, outline: Outline, port: Port) -> Port {
  heading = if @swaps { port.heading / 2 + port.heading % 2 * 2 } else { port.heading }
  Port { spot: @move_point(outline, port.spot), heading: heading ^ @flips }
}

pub fn Motion.move_choice(self, choice: Choice) -> Choice {
  if @swaps { [Choice.upright, :flat, :crossing][Int(choice)] } else { choice }
}

// The motion mustn't be a quarter turn, unless the box is square.
pub simd fn Motion.move_outline(self, outline: Outline) -> Outline {
  (width, height) = if @swaps {
    (outline.height, outline.width)
  } else {
    (outline.width, outline.height)
  }

  var moved = Outline { width, height, cells: List.filled(outline.cells.size, false) }
  stride = @cell_stride(outline, moved)
  for Span { row, start, end } in outline.spans() {
    var image = moved.cell_index(@move_point(outline, Point { x: 2 * start + 1, y: 2 * row + 1 }))
    for _ in start..end {
      moved.cells[image] = true
      image += stride
    }
  }

  moved
}

// Returns how far apart two cells end up that were side by side.
fn Motion.cell_stride(self, from: Outline, to: Outline) -> Int {
  claim result == @stride(to.width)

  to.cell_index(@move_point(from, Point { x: 3, y: 1 }))
    - to.cell_index(@move_point(from, Point { x: 1, y: 1 }))
}

// Whether an outline has a symmetry. This is the rule, so it doesn't use the motions.
pub spec fn Symmetry.holds_for(self, outline: Outline) -> Bool {
  (self is not :quarter_turn or outline.width == outline.height)
    and every row in 0..outline.height {
      every column in 0..outline.width { @repeats_cell(outline, row, column) }
    }
}

spec fn Symmetry.repeats_cell(self, outline: Outline, row: Int, column: Int) -> Bool {
  (far_row, far_column) = (outline.height - 1 - row, outline.width - 1 - column)
  not outline.is_cell(row, column) or match self {
    :asymmetric => true
    :left_right => outline.is_cell(row, far_column)
    :top_bottom => outline.is_cell(far_row, column)
    :both_mirrors => outline.is_cell(row, far_column) and outline.is_cell(far_row, column)
    :half_turn => outline.is_cell(far_row, far_column)
    :quarter_turn => outline.is_cell(column, far_row)
  }
}

pub fn Symmetry.fits(self, outline: Outline) -> Bool {
  claim result == @holds_for(outline)

  @generators().all(motion => motion.fits(outline))
}

// Returns the row and the column that a cell moves to.
spec fn Motion.cell_image(self, outline: Outline, row: Int, column: Int) -> (Int, Int) {
  (x, y) = if @swaps { (row, column) } else { (column, row) }
  (
    if @flips & 2 == 2 { outline.height - 1 - y } else { y },
    if @flips & 1 == 1 { outline.width - 1 - x } else { x },
  )
}

pub spec fn Motion.lands_on_cell(self, outline: Outline, row: Int, column: Int) -> Bool {
  image = @cell_image(outline, row, column)
  outline.is_cell(image.0, image.1)
}

pub spec fn Motion.keeps_cells(self, outline: Outline) -> Bool {
  (not @swaps or outline.width == outline.height) and every row in 0..outline.height {
    every column in 0..outline.width {
      if outline.is_cell(row, column) { @lands_on_cell(outline, row, column) }
    }
  }
}

simd fn Motion.fits(self, outline: Outline) -> Bool {
  claim result == @keeps_cells(outline)

  if @swaps and outline.width != outline.height { return false }
  var spans = outline.spans()
  while spans.next() is some(span) {
    invariant every row in 0..outline.height {
      every column in 0..outline.width {
        if spans.has_given(row, column) { @lands_on_cell(outline, row, column) }
      }
    }

    if not @fits_span(outline, span) { return false }
  }

  true
}

inline fn Motion.fits_span(self, outline: Outline, span: Span) -> Bool {
  proved require not @swaps or outline.width == outline.height
  proved require span.row < outline.height and span.start < span.end <= outline.width
  claim result == every column in span.start..span.end { @lands_on_cell(outline, span.row, column) }

  Span { row, start, end } = span
  stride = @cell_stride(outline, outline)
  origin = outline.cell_index(@move_point(outline, Point { x: 1, y: 2 * row + 1 }))
  prove every column in start..end {
    (outline.cells.get(origin + stride * column) == true) == @lands_on_cell(outline, row, column)
  } by {
    @images_are_evenly_spaced(outline, row, column)
  }

  if stride.abs() != 1 {
    var fits = true
    for column in start..end {
      invariant fits == every earlier in start..column { @lands_on_cell(outline, row, earlier) }

      fits &= outline.cells[origin + stride * column]
    }

    return fits
  }

  images = if stride == 1 {
    outline.cells[origin + start..origin + end]
  } else {
    outline.cells[origin + 1 - end..origin + 1 - start]
  }

  prove every at in 0..end - start {
    images[at] == @lands_on_cell(outline, row, if stride == 1 { start + at } else { end - 1 - at })
  }

  not images.has(false)
}

spec fn Motion.image_index(self, outline: Outline, row: Int, column: Int) -> Int {
  image = @cell_image(outline, row, column)
  image.0 * outline.width + image.1
}

spec fn Motion.stride(self, width: Int) -> Int {
  if @swaps {
    if @flips & 2 == 2 { -width } else { width }
  } else if @flips & 1 == 1 {
    -1
  } else {
    1
  }
}

proof fn Motion.images_are_evenly_spaced(self, outline: Outline, row: Int, column: Int) {
  require not @swaps or outline.width == outline.height
  require 0 <= row < outline.height, 0 <= column < outline.width
  claim (outline.cells.get(@image_index(outline, row, 0) + @stride(outline.width) * column) == true)
    == @lands_on_cell(outline, row, column)
}

// Returns the places that the symmetry takes a spot to, each once. The first is the spot itself.
pub fn Symmetry.images_of(self, outline: Outline, spot: Point) -> List<Point> {
  var images = List<Point>()
  for motion in @motions() { images.push_unique(motion.move_point(outline, spot)) }
  images
}

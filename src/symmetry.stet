// The symmetries that a panel can have, about the middle of its outline's box.
import ./grid { Choice, Heading, Outline, Point, Port, Span }

// A way to turn or flip a panel. It exchanges the axes if `swaps` is set, and then reverses those
// that `flips` names, in the same bits as a Heading's.
pub table Motion | swaps: Bool | flips: Heading {
  stay           | false       | 0
  flip_x         | false       | 1
  flip_y         | false       | 2
  half_turn      | false       | 3
  turn_right     | true        | 1
  turn_left      | true        | 2
  transpose      | true        | 0
}

pub table Symmetry | word: Str {
  asymmetric       | "none"
  left_right       | "left-right"
  top_bottom       | "top-bottom"
  both_mirrors     | "both-mirrors"
  half_turn        | "half-turn"
  quarter_turn     | "quarter-turn"
}

pub Symmetry is Shown {
  fn text(self) -> Text { @word }
}

pub Symmetry is FromText {
  misfit = "must be none, left-right, top-bottom, both-mirrors, half-turn or quarter-turn"
  fn read(text: Str) -> Symmetry? { Symmetry.all.first_where(symmetry => symmetry.word == text) }
}

const motion_lists: List<List<Motion>> = Symmetry.all.map(symmetry => symmetry.list_motions())

// Except for both mirrors, the motion at position n is the second one repeated n times.
pub fn Symmetry.motions(self) -> [Motion] { motion_lists[Int(self)] }

fn Symmetry.list_motions(self) -> List<Motion> {
  match self {
    :asymmetric => [:stay]
    :left_right => [:stay, :flip_x]
    :top_bottom => [:stay, :flip_y]
    :both_mirrors => [:stay, :flip_x, :flip_y, :half_turn]
    :half_turn => [:stay, :half_turn]
    :quarter_turn => [:stay, :turn_right, :half_turn, :turn_left]
  }
}

// Returns the motions that all the others are made of.
pub fn Symmetry.generators(self) -> [Motion] {
  motions = @motions()
  motions[1..if self is :both_mirrors { 3 } else { min(2, motions.size) }]
}

// Returns the symmetry that a panel has once it's moved.
pub fn Motion.move_symmetry(self, symmetry: Symmetry) -> Symmetry {
  match symmetry {
    :left_right if @swaps => :top_bottom
    :top_bottom if @swaps => :left_right
    else => symmetry
  }
}

pub inline fn Motion.move_point(self, outline: Outline, point: Point) -> Point {
  (x, y) = if @swaps { (point.y, point.x) } else { (point.x, point.y) }
  Point {
    x: if @flips & 1 == 1 { 2 * outline.width - x } else { x },
    y: if @flips & 2 == 2 { 2 * outline.height - y } else { y },
  }
}

pub fn Motion.move_port(self, outline: Outline, port: Port) -> Port {
  heading = if @swaps { port.heading / 2 + port.heading % 2 * 2 } else { port.heading }
  Port { spot: @move_point(outline, port.spot), heading: heading ^ @flips }
}

pub fn Motion.move_choice(self, choice: Choice) -> Choice {
  if @swaps { [Choice.upright, :flat, :crossing][Int(choice)] } else { choice }
}

// The motion mustn't be a quarter turn, unless the box is square.
pub simd fn Motion.move_outline(self, outline: Outline) -> Outline {
  (width, height) = if @swaps {
    (outline.height, outline.width)
  } else {
    (outline.width, outline.height)
  }

  var moved = Outline { width, height, cells: List.filled(outline.cells.size, false) }
  stride = @cell_stride(outline, moved)
  for Span { row, start, end } in outline.spans() {
    var image = moved.cell_index(@move_point(outline, Point { x: 2 * start + 1, y: 2 * row + 1 }))
    for _ in start..end {
      moved.cells[image] = true
      image += stride
    }
  }

  moved
}

// Returns how far apart two cells end up that were side by side.
fn Motion.cell_stride(self, from: Outline, to: Outline) -> Int {
  to.cell_index(@move_point(from, Point { x: 3, y: 1 }))
    - to.cell_index(@move_point(from, Point { x: 1, y: 1 }))
}

pub fn Symmetry.fits(self, outline: Outline) -> Bool {
  @generators().all(motion => motion.fits(outline))
}

simd fn Motion.fits(self, outline: Outline) -> Bool {
  if @swaps and outline.width != outline.height { return false }
  stride = @cell_stride(outline, outline)
  var fits = true
  for Span { row, start, end } in outline.spans() {
    first = outline.cell_index(@move_point(outline, Point { x: 2 * start + 1, y: 2 * row + 1 }))
    last = first + stride * (end - 1 - start)
    if stride.abs() == 1 {
      fits &= not outline.cells[min(first, last)..=max(first, last)].has(false)
    } else {
      for passed in 0..end - start { fits &= outline.cells[first + stride * passed] }
    }
  }

  fits
}

// Returns a spot and its copies, each once.
pub fn Symmetry.copies_of(self, outline: Outline, spot: Point) -> List<Point> {
  var copies = List<Point>()
  for motion in @motions() { copies.push_unique(motion.move_point(outline, spot)) }
  copies
}

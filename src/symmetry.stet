// The symmetries that a panel can have, about the middle of its outline's box.
import ./grid { Choice, Heading, Outline, Point, Port }

// A way to lay a panel on itself. It exchanges the axes if `swaps` is set, and then reverses those
// that `flips` names, in the same bits as a Heading's.
pub table Motion | swaps: Bool | flips: Heading {
  stay           | false       | 0
  flip_x         | false       | 1
  flip_y         | false       | 2
  half_turn      | false       | 3
  turn_right     | true        | 1
  turn_left      | true        | 2
}

pub table Symmetry | word: Str {
  asymmetric       | "none"
  left_right       | "left-right"
  top_bottom       | "top-bottom"
  both_mirrors     | "both-mirrors"
  half_turn        | "half-turn"
  quarter_turn     | "quarter-turn"
}

pub Symmetry is Shown {
  fn text(self) -> Text { @word }
}

pub Symmetry is FromText {
  misfit = "must be none, left-right, top-bottom, both-mirrors, half-turn or quarter-turn"
  fn read(text: Str) -> Symmetry? { Symmetry.all.first_where(symmetry => symmetry.word == text) }
}

const motion_lists: List<List<Motion>> = Symmetry.all.map(symmetry => symmetry.list_motions())

// Except for both mirrors, the motion at position n is the second one repeated n times.
pub fn Symmetry.motions(self) -> [Motion] { motion_lists[Int(self)] }

fn Symmetry.list_motions(self) -> List<Motion> {
  match self {
    :asymmetric => [:stay]
    :left_right => [:stay, :flip_x]
    :top_bottom => [:stay, :flip_y]
    :both_mirrors => [:stay, :flip_x, :flip_y, :half_turn]
    :half_turn => [:stay, :half_turn]
    :quarter_turn => [:stay, :turn_right, :half_turn, :turn_left]
  }
}

// Returns the motions that all the others are made of.
pub fn Symmetry.generators(self) -> [Motion] {
  motions = @motions()
  motions[1..if self is :both_mirrors { 3 } else { min(2, motions.size) }]
}

pub fn Motion.move_point(self, outline: Outline, point: Point) -> Point {
  (x, y) = if @swaps { (point.y, point.x) } else { (point.x, point.y) }
  Point {
    x: if @flips & 1 == 1 { 2 * outline.width - x } else { x },
    y: if @flips & 2 == 2 { 2 * outline.height - y } else { y },
  }
}

pub fn Motion.move_port(self, outline: Outline, port: Port) -> Port {
  heading = if @swaps { port.heading / 2 + port.heading % 2 * 2 } else { port.heading }
  Port { spot: @move_point(outline, port.spot), heading: heading ^ @flips }
}

pub fn Motion.move_choice(self, choice: Choice) -> Choice {
  match choice {
    :flat if @swaps => :upright
    :upright if @swaps => :flat
    else => choice
  }
}

pub fn Symmetry.fits(self, outline: Outline) -> Bool {
  @generators().all(motion => motion.fits(outline))
}

fn Motion.fits(self, outline: Outline) -> Bool {
  if @swaps and outline.width != outline.height { return false }
  first = Point { x: 1, y: 1 }
  place = outline.cell_index(@move_point(outline, first))
  across = outline.cell_index(@move_point(outline, Point { x: 3, y: 1 })) - place
  down = outline.cell_index(@move_point(outline, Point { x: 1, y: 3 })) - place
  for row in 0..outline.height {
    var image = place + row * down
    for is_cell in outline.cell_row(row) {
      if is_cell != outline.cells[image] { return false }
      image += across
    }
  }

  true
}

// Returns a spot and its copies, each once.
pub fn Symmetry.copies_of(self, outline: Outline, spot: Point) -> List<Point> {
  var copies = List<Point>()
  for motion in @motions() { copies.push_unique(motion.move_point(outline, spot)) }
  copies
}

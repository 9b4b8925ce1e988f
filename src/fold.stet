// Folds a panel along its symmetry into the network that's left to decide.
//
// A port and its copies become one folded port, which the first of them in reading order stands
// for. Spots with no choice drop out, since a strand just passes through them. That leaves two
// problems that don't affect each other: the junctions have to make one loop, and the axis spots
// have to give that loop a twist that unfolds into one strand.
//
// The fold ignores the repeat, so here and in the sweep, a spot's only copies are its images.
//
// A junction is a spot that may be a crossing or a wall, and whose copies are all different. Nearly
// every spot is one, so they and their links are worked out when they're needed, and never listed.
import ./grid { Choice, Point, Port }
import ./panel { Mark, Panel }
import ./symmetry { Motion }
import ./twist { Twist }

// A spot with a choice that's on a mirror, or at the center of a turn. Folded, it has at most two
// ports, so its choice can't change which ends are connected.
pub data AxisSpot { spot: Point, copies: Size, choices: List<(Choice, Twist)> }

pub fn AxisSpot.twist_of(self, choice: Choice) -> Twist {
  (_, twist) = @choices.first_where(allowed => allowed.0 == choice) else panic("the mark allows it")
  twist
}

pub fn AxisSpot.walls_of(self, choice: Choice) -> Size {
  if choice.is_wall() { @copies } else { 0 }
}

pub type Copies = Int where 1 <= it <= 4

pub type Network {
  pub readonly panel: read Panel,
  pub readonly copies: Copies,  // of each junction
  pub readonly axis_spots: List<AxisSpot> = [],  // in reading order
  pub readonly twist: Twist = Twist {},  // from everything but the axis spots
  tips: List<Port> = [],  // The ports that are alone at their folded spots, where a path must end.
}

pub fn Network.axis_spot_at(self, spot: Point) -> read AxisSpot {
  @find_axis_spot(spot) else panic("it's an axis spot")
}

pub fn Network.find_axis_spot(self, spot: Point) -> read AxisSpot? {
  at = @axis_spots.partition_point(axis => (axis.spot.y, axis.spot.x) < (spot.y, spot.x))
  if at == @axis_spots.size or @axis_spots[at].spot != spot { return none }
  @axis_spots[at]
}

// Why a panel has no design.
pub table Obstacle | message: Str {
  cut_off          | "the outline or the fixed marks keep one part of it from the rest"
  wrong_twist      | "every weave of it that has that symmetry has several strands"
  wrong_repeat     | "every weave of it that has that repeat and symmetry has several strands"
}

// The panel's marks have to be symmetric.
pub fn fold(panel: Panel) -> Network {
  claim if fails { fails :wrong_twist and panel.symmetry is not :asymmetric }
  claim if succeeds and panel.symmetry is :asymmetric {
    result.panel == panel and result.axis_spots.is_empty()
  }

  var network = Network { panel, copies: panel.symmetry.motions().size }
  if panel.symmetry is :asymmetric { return network }

  // Only the spots at the edge of the folded piece, or next to it, add to the twist.
  for y in 0..=2 * panel.outline.height {
    (left, right) = network.span(y)
    is_near_bottom = network.span(y + 2).1 < network.span(y + 2).0
    var x = left + (left + y + 1) % 2
    while x <= right {
      network.add_spot(Point { x, y })
      x += if is_near_bottom { 2 } else { max(2, (right - x) / 2 * 2) }
    }
  }

  if network.tips.size > 2 { fail Obstacle.wrong_twist }
  network
}

// Returns the same junctions and links, as they are on the panel that a motion has made. The axis
// spots and the twist are left out.
pub fn Network.moved(self, motion: Motion, panel: Panel) -> Network {
  var network = Network { panel, copies: @copies }
  network.tips = @tips.map(tip => network.folded(motion.move_port(@panel.outline, tip)).0)
  network
}

// Returns the least and the greatest x on a line of the folded piece, with any axis that bounds it.
inline fn Network.span(self, y: Int) -> (Int, Int) {
  (width, height) = (@panel.outline.width, @panel.outline.height)
  match @panel.symmetry {
    :asymmetric => (0, 2 * width)
    :left_right => (0, width)
    :quarter_turn => (y + 1, 2 * width - y - 1)
    _ if y > height => (0, -1)
    :top_bottom => (0, 2 * width)
    :both_mirrors => (0, width)
    :half_turn => (0, if y < height { 2 * width } else { width })
  }
}

// The same, but without the axes. A spot there comes before each of its copies.
inline fn Network.open_span(self, y: Int) -> (Int, Int) {
  (left, right) = @span(y)
  if y == @panel.outline.height and @panel.symmetry is :top_bottom | :both_mirrors {
    return (0, -1)
  }

  is_axis = right == @panel.outline.width and @panel.symmetry is not :quarter_turn
  (left, right - Int(is_axis))
}

inline fn Network.is_before_copies(self, spot: Point) -> Bool {
  (left, right) = @open_span(spot.y)
  left <= spot.x <= right
}

pub inline fn Network.is_junction(self, spot: Point) -> Bool {
  @is_before_copies(spot) and @panel.outline.is_inner(spot) and @panel.mark_at(spot).has_choice()
}

// Says which spots on a line are junctions. The first spot's answer goes at position 1, and the
// rest of `line` is false.
pub simd fn Network.find_junctions(self, y: Int, edit line: [Bool]) {
  line.fill(false)
  outline = @panel.outline
  if not (0 < y < 2 * outline.height) { return }
  (left, right) = @open_span(y)
  parity = y & 1
  (start, end) = (max((left + parity) / 2, parity), min((right + parity + 1) / 2, outline.width))
  if start >= end { return }
  before = outline.cell_row((y - 1) / 2)[start - parity..end - parity]
  after = outline.cell_row(y / 2)[start..end]
  mark_junctions(before, after, @panel.marks_on_line(y)[start..end], edit line[start + 1..end + 1])
}

// `before` and `after` have the cells on the two sides of each spot.
inline fn mark_junctions(before: [Bool], after: [Bool], marks: [Mark], edit line: [Bool]) {
  require before.size == line.size, after.size == line.size, marks.size == line.size

  for at in 0..line.size { line[at] = before[at] & after[at] & marks[at].has_choice() }
}

// Returns how many ports the folded panel has, at junctions and elsewhere.
pub simd fn Network.port_count(self) -> Size {
  var cells = 0
  for span in @panel.outline.spans() { cells += span.end - span.start }
  8 * cells / @copies
}

// Returns any one of those.
pub fn Network.some_port(self) -> Port? { @folded(try @panel.outline.first_port()).0 }

// Returns the port that stands for this one, and whether an odd number of seams lies between them.
inline fn Network.folded(self, port: Port) -> (Port, Bool) {
  if @is_before_copies(port.spot) { (port, false) } else { @first_copy(port) }
}

fn Network.first_copy(self, port: Port) -> (Port, Bool) {
  var first = port, is_odd = false
  for seams, motion in @panel.symmetry.motions() {
    image = motion.move_port(@panel.outline, port)
    if @panel.outline.port_index(image) < @panel.outline.port_index(first) {
      (first, is_odd) = (image, seams % 2 == 1)
    }
  }

  (first, is_odd)
}

// Returns a bit for the heading of each folded port at a spot of the folded piece. On an axis,
// those are the ports on the piece's side of it.
fn Network.headings_at(self, spot: Point) -> u8 {
  outline = @panel.outline
  (before, after): (u8, u8) = if spot.is_on_flat_side() {
    (0b0011, 0b1100)
  } else {
    (0b0101, 0b1010)
  }

  var headings: u8 = 0
  if outline.has_port(Port { spot, heading: 0 }) { headings |= before }
  if outline.has_port(Port { spot, heading: 3 }) { headings |= after }
  if @is_before_copies(spot) { return headings }
  if spot.x == outline.width and @panel.symmetry is :left_right | :both_mirrors {
    headings &= 0b0101
  }

  if spot.y == outline.height and @panel.symmetry is not :left_right { headings &= 0b0011 }
  headings
}

fn Network.add_spot(edit self, spot: Point) {
  var found = [Port { spot, heading: 0 }; 4], count = 0
  headings = @headings_at(spot)
  for heading in 0..4 {
    found[count].heading = heading
    count += Int((headings >> heading) & 1)
  }

  ports = found[..count]
  if ports.is_empty() { return }
  for port in ports { @twist = @twist.plus(@link_twist(port, port.far_end())) }
  if @is_before_copies(spot) { return }

  if ports.size == 1 { @tips.push(ports[0]) }
  is_inner = @panel.outline.is_inner(spot)
  mark = @panel.mark_at(spot)
  if is_inner and mark.has_choice() {
    choices = mark.choices().map(choice => (choice, @choice_twist(ports, choice)))
    @axis_spots.push(AxisSpot { spot, copies: @copies * ports.size / 4, choices })
  } else {
    @twist =
      @twist.plus(@choice_twist(ports, if is_inner { mark.shows } else { spot.border_wall() }))
  }
}

fn Network.choice_twist(self, ports: [Port], choice: Choice) -> Twist {
  var twist = Twist {}
  for port in ports { twist = twist.plus(@link_twist(port, port.through(choice))) }
  twist
}

// Returns the twist of the link from a folded port to another port. Each link is asked about from
// both of its ends, so only the earlier end counts its seams.
fn Network.link_twist(self, from: Port, to: Port) -> Twist {
  (target, is_odd) = @folded(to)
  if target == from { return Twist { turns: 1, flips: from.heading ^ to.heading } }
  is_earlier = @panel.outline.port_index(from) < @panel.outline.port_index(target)
  Twist { has_odd_seams: is_odd and is_earlier }
}

// Follows a strand until it reaches a junction, or is back at its start. Returns the port that it
// last came in by, and how many segments it passed along.
pub fn Network.walk(self, start: Port) -> (Port, Int) {
  var port = start, segments = 0
  loop {
    arrival = @folded(port.far_end()).0
    segments += 1
    if not @is_before_copies(arrival.spot) {
      port = @pass_axis(arrival)
    } else if not @panel.outline.is_inner(arrival.spot) {
      port = arrival.through(arrival.spot.border_wall())
    } else {
      mark = @panel.mark_at(arrival.spot)
      if mark.has_choice() { return (arrival, segments) }
      port = arrival.through(mark.shows)
    }

    if port == start { return (arrival, segments) }
  }
}

// Returns the port by which a strand leaves a spot on an axis. The two places where a path turns
// back are treated as linked, which makes one path count as one loop.
fn Network.pass_axis(self, arrival: Port) -> Port {
  others = @headings_at(arrival.spot) & ~(u8(1) << arrival.heading)
  if others != 0 { return Port { ..arrival, heading: others.trailing_zeros() } }
  if arrival == @tips[0] { @tips[1] } else { @tips[0] }
}

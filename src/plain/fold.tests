// Folds a panel along its symmetry into the network that's left to decide.
//
// A port and its copies become one folded port, which the first of them in reading order stands
// for. Spots with no choice drop out, since a strand just passes through them. That leaves two
// problems that don't affect each other: the junctions have to make one loop, and the axis spots
// have to give that loop a twist that unfolds into one strand.
import /src/fold { Obstacle }
import /src/grid { Choice, Heading, Outline, Point, Port }
import /src/panel { Panel }
import /src/symmetry { Motion }
import /src/twist { Twist }

// A port of a junction, which is given by its position in the network's list.
pub data End { junction: Size, heading: Heading }

// A spot that may be a crossing or a wall, and whose copies are all different. `links` has the end
// that each of its ports leads to.
pub data Junction { spot: Point, choices: List<Choice>, links: List<End> }

// A spot with a choice that's on a mirror, or at the center of a turn. Folded, it has at most two
// ports, so its choice can't change which ends are connected.
pub data AxisSpot { spot: Point, copies: Size, choices: List<(Choice, Twist)> }

// `twist` comes from everything but the axis spots, and `copies` is how many each junction has.
pub data Network {
  junctions: List<Junction>,
  axis_spots: List<AxisSpot>,
  twist: Twist,
  copies: Size,
}

type Folder {
  panel: Panel,
  motions: List<Motion>,
  junction_at: List<Size?>,  // by spot index
  tips: List<Port> = [],  // The ports that are alone at their folded spots, where a path must end.
}

// The panel's marks have to be symmetric.
pub fn fold(panel: Panel) -> Network {
  motions = panel.symmetry.motions()
  var folder = Folder { panel, motions, junction_at: List.filled(panel.outline.spot_count(), none) }
  var network = Network { junctions: [], axis_spots: [], twist: Twist {}, copies: motions.size }
  var port_count = 0, first_port: Port? = none
  for index in 0..panel.outline.spot_count() {
    ports = folder.ports_at(panel.outline.spot_at(index))
    port = ports.first() else continue
    folder.add_spot(edit network, ports)
    port_count += ports.size
    first_port = first_port else port
  }

  if folder.tips.size > 2 { fail Obstacle.wrong_twist }

  // A segment that these walks miss is in a loop that no choice can open.
  var ports_passed = 0
  for edit junction in network.junctions {
    for heading in 0..4 {
      (arrival, segments) = folder.walk(Port { spot: junction.spot, heading })
      next = folder.junction_of(arrival) else panic("a walk from a junction ends at one")
      junction.links.push(End { junction: next, heading: arrival.heading })
      ports_passed += segments
    }
  }

  if network.junctions.is_empty() and first_port is some(start) {
    ports_passed = 2 * folder.walk(start).1
  }

  if ports_passed < port_count { fail Obstacle.cut_off }
  network
}

// Returns the port that stands for this one, and whether an odd number of seams lies between them.
fn Folder.folded(self, port: Port) -> (Port, Bool) {
  var first = port, is_odd = false
  for seams, motion in @motions {
    image = motion.move_port(@panel.outline, port)
    if @panel.outline.port_index(image) < @panel.outline.port_index(first) {
      (first, is_odd) = (image, seams % 2 == 1)
    }
  }

  (first, is_odd)
}

// Returns the folded ports that are at a spot. There are none unless it's the first of its copies.
fn Folder.ports_at(self, spot: Point) -> List<Port> {
  var ports = List<Port>()
  for heading in 0..4 {
    port = Port { spot, heading }
    if @panel.outline.has_port(port) and @folded(port).0 == port { ports.push(port) }
  }

  ports
}

fn Folder.junction_of(self, port: Port) -> Size? {
  @junction_at[@panel.outline.spot_index(port.spot)]
}

fn Folder.choices_at(self, spot: Point) -> List<Choice> {
  if @panel.outline.is_inner(spot) { @panel.mark_at(spot).choices() } else { [spot.border_wall()] }
}

fn Folder.add_spot(edit self, edit network: Network, ports: [Port]) {
  spot = ports[0].spot
  for port in ports {
    network.twist = network.twist.plus(@link_twist(port, port.far_end()))
  }

  if ports.size == 1 { @tips.push(ports[0]) }
  choices = @choices_at(spot)
  if choices is [only] {
    network.twist = network.twist.plus(@choice_twist(ports, only))
  } else if ports.size == 4 {
    @junction_at[@panel.outline.spot_index(spot)] = network.junctions.size
    network.junctions.push(Junction { spot, choices, links: [] })
  } else {
    twists = choices.map(choice => (choice, @choice_twist(ports, choice)))
    copies = @panel.symmetry.images_of(@panel.outline, spot).size
    network.axis_spots.push(AxisSpot { spot, copies, choices: twists })
  }
}

fn Folder.choice_twist(self, ports: [Port], choice: Choice) -> Twist {
  var twist = Twist {}
  for port in ports { twist = twist.plus(@link_twist(port, port.through(choice))) }
  twist
}

// Returns the twist of the link from a folded port to another port. Each link is asked about from
// both of its ends, so only the earlier end counts its seams.
fn Folder.link_twist(self, from: Port, to: Port) -> Twist {
  (target, is_odd) = @folded(to)
  if target == from { return Twist { turns: 1, flips: from.heading ^ to.heading } }
  is_earlier = @panel.outline.port_index(from) < @panel.outline.port_index(target)
  Twist { has_odd_seams: is_odd and is_earlier }
}

// Follows a strand until it reaches a junction, or is back at its start. Returns the port that it
// last came in by, and how many segments it passed along.
fn Folder.walk(self, start: Port) -> (Port, Int) {
  var port = start, segments = 0
  loop {
    arrival = @folded(port.far_end()).0
    segments += 1
    if @junction_of(arrival) is not none { return (arrival, segments) }
    port = @pass(arrival)
    if port == start { return (arrival, segments) }
  }
}

// Returns the port by which a strand leaves a spot that isn't a junction. The two places where a
// path turns back are treated as linked, which makes one path count as one loop.
fn Folder.pass(self, arrival: Port) -> Port {
  ports = @ports_at(arrival.spot)
  if ports.size == 4 { return arrival.through(@panel.mark_at(arrival.spot).shows) }
  pair = if ports.size == 2 { ports[..] } else { @tips[..] }
  if arrival == pair[0] { pair[1] } else { pair[0] }
}

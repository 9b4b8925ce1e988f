// What's left to decide on a panel that repeats, and how far a set of choices is from one strand.
//
// A gap and all its copies make a family, which has one choice. The symmetry is folded away as
// usual, but the repeat can't be, since the outline needn't have it. So a family may have many
// junctions and axis spots, and only following the strands tells what a wall there does.
import random
import ./design { Design }
import ./fold { AxisSpot, Network }
import ./grid { Choice, Point, Port }
import ./pace { price_of_crowding }
import ./twist { Twist }
import ./twist_costs { TwistCosts }

// `spot` is one of the family's gaps, and `copies` is how many it has. `walls` has those that its
// marks allow, in the order in which to try them.
pub data Family {
  spot: Point,
  walls: List<Choice>,
  copies: Size,
  crowding: Int,  // the price of a wall along the cells' side, at the copy where it looks worst
  junctions: List<u32> = [],
}

pub fn Family.choices(self) -> List<Choice> { @walls + [Choice.crossing] }

// A junction's ports are numbered from four times its own number, by their headings.
type Link { arrival: u32 = 0, family: u32 = 0 }

pub type Motif {
  pub readonly network: read Network,
  fixed: Design,  // has the fixed walls
  pub readonly families: List<Family> = [],
  pub readonly first_on_axis: Size,  // The families that have axis spots come last.
  twists: List<[Twist; 3]>,          // that each of those adds, by choice
  twist_costs: TwistCosts,
  links: List<Link> = [],  // by port
}

// The panel's marks have to be copied, and it mustn't be cut apart. The seed orders the families.
pub fn Motif.new(network: Network, seed: Int) -> Motif {
  require network.panel.symmetry is not :quarter_turn

  panel = network.panel

  // If a family has axis spots, its first gap is alike to one of them.
  axis_places = Set.of(network.axis_spots.map(axis => panel.repeat.in_first_motif(axis.spot)))
  var on_axis = List<Point>(), others = List<Point>(), rng = random.new(seed)
  panel.each_open_family(gap => if axis_places.has(panel.repeat.in_first_motif(gap)) {
    on_axis.push(gap)
  } else {
    others.push(gap)
  })

  rng.shuffle(edit on_axis)
  rng.shuffle(edit others)
  axis_spots = on_axis.map(gap => merge_axis_spots(network, gap))
  var motif = Motif {
    network,
    fixed: panel.as_drawn(),
    first_on_axis: others.size,
    twists: axis_spots.map(axis => twists_by_choice(axis)),
    twist_costs: TwistCosts(panel.symmetry, axis_spots),
  }

  motif.add_families(others + on_axis, edit rng)
  motif
}

fn Motif.add_families(edit self, spots: [Point], edit rng: random.Rng) {
  panel = @network.panel
  var first_ports = List.filled(panel.outline.spot_count(), Link {})
  for family, spot in spots {
    copies = panel.copies_of(spot)
    var closed_sides = 0, walls = panel.mark_at(spot).choices().filter(choice => choice.is_wall())
    rng.shuffle(edit walls)
    for other in copies {
      closed_sides = max(closed_sides, @fixed.closed_sides_beside(other))
      first_ports[panel.outline.spot_index(other)].family = u32(family)
    }

    @families.push(Family {
      spot,
      walls,
      copies: copies.size,
      crowding: price_of_crowding[closed_sides],
    })
  }

  @link_junctions(edit first_ports)
}

// Junctions are numbered by columns, so that a strand along a border stays in the cache.
// `first_ports` is by spot index, and has each junction's family.
fn Motif.link_junctions(edit self, edit first_ports: [Link]) {
  outline = @network.panel.outline
  var junctions = List<Point>()
  for x in 1..2 * outline.width {
    for y in 1 + x % 2..2 * outline.height by 2 {
      spot = Point { x, y }
      if not @network.is_junction(spot) { continue }
      edit first = first_ports[outline.spot_index(spot)]
      first.arrival = u32(4 * junctions.size)
      @families[first.family].junctions.push(u32(junctions.size))
      junctions.push(spot)
    }
  }

  @links.reserve(4 * junctions.size)
  for spot in junctions {
    for heading in 0..4 {
      arrival = @network.walk(Port { spot, heading }).0
      first = first_ports[outline.spot_index(arrival.spot)]
      @links.push(Link { ..first, arrival: first.arrival + u32(arrival.heading) })
    }
  }
}

// Returns one spot that adds as many walls, and as much twist, as all of a family's axis spots do.
fn merge_axis_spots(network: Network, gap: Point) -> AxisSpot {
  choices = network.panel.mark_at(gap).choices().map(choice => (choice, Twist {}))
  var merged = AxisSpot { spot: gap, copies: 0, choices }
  for other in network.panel.copies_of(gap) {
    axis = network.find_axis_spot(other) else continue
    merged.copies += axis.copies
    for edit total in merged.choices { total.1 = total.1.plus(axis.twist_of(total.0)) }
  }

  merged
}

// This is quicker to look in than the spot's own list.
fn twists_by_choice(axis: AxisSpot) -> [Twist; 3] {
  var twists = [Twist {}; 3]
  for (choice, added) in axis.choices { twists[Int(choice)] = added }
  twists
}

pub fn Motif.twist_after(self, twist: Twist, family: Size, choice: Choice) -> Twist {
  if family < @first_on_axis { return twist }
  twist.plus(@twists[family - @first_on_axis][Int(choice)])
}

// Returns the fewest walls that the axes still need, given the twist before a family. It's none if
// no choices from there on would do.
pub fn Motif.twist_cost(self, twist: Twist, family: Size) -> Size? {
  @twist_costs.before(max(family - @first_on_axis, 0))[twist.index()]
}

// The loops of the folded panel. They're numbered from 1.
pub type Loops { pub readonly count: Size = 0, of_port: List<u32> = [] }

pub fn Loops.new() -> Loops { Loops {} }

// Returns the loops of the two strands that pass a junction.
pub inline fn Loops.at(self, junction: Size, choice: Choice) -> (u32, u32) {
  (@of_port[4 * junction], @of_port[4 * junction + if choice is :flat { 2 } else { 1 }])
}

// A trace takes a step for each pass through a junction, one for each family, and some to begin.
// A pass counts for more on a panel that's large both ways, where it seldom stays in the cache.
pub fn Motif.steps_per_trace(self) -> Size {
  outline = @network.panel.outline
  @links.size / 2 * (1 + min(outline.width, outline.height) / 100) + @families.size + 20
}

// Finds the loops that a choice for each family makes.
pub fn Motif.trace(self, choices: [Choice], edit loops: Loops) {
  loops.of_port.clear()
  loops.of_port.grow_to(@links.size, 0)
  var count: u32 = 0, ports_left = @links.size, start = 0
  while ports_left > 0 {
    while loops.of_port[start] != 0 { start += 1 }
    count += 1
    var exit = start
    loop {
      link = @links[exit]
      exit = Int(link.arrival) ^ choices[link.family].code
      (loops.of_port[link.arrival], loops.of_port[exit]) = (count, count)
      ports_left -= 2
      if exit == start { break }
    }
  }

  loops.count = max(Int(count), 1)
}

// Counts the walls of the choices, with all their copies.
pub fn Motif.walls_in(self, choices: [Choice]) -> Size {
  var walls = 0
  for at, family in @families { walls += Int(choices[at].is_wall()) * family.copies }
  walls
}

pub fn Motif.miss(self, choices: [Choice], target: Size) -> Int {
  (@walls_in(choices) - target).abs()
}

pub fn Motif.crowding_of(self, choices: [Choice]) -> Int {
  var price = 0
  for at, family in @families {
    price += Int(choices[at] == family.spot.border_wall()) * family.crowding
  }

  price
}

// Returns the panel's fixed walls, and those of the choices with all their copies.
pub fn Motif.design_of(self, choices: [Choice]) -> Design {
  var design = copy @fixed
  for at, family in @families {
    if not choices[at].is_wall() { continue }
    for spot in @network.panel.copies_of(family.spot) { design.choose(spot, choices[at]) }
  }

  design
}

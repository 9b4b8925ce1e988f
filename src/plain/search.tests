// The plain search, whose designs the program's has to match wall for wall.
//
// Finds a single-stranded design by weaving one junction at a time, and then the axis spots.
//
// The frontier table holds the ways in which the part that's woven can leave its loose ends. A row
// is dropped as soon as it closes a loop early, or is bound to. Every row that's left can be
// finished, since either wall at a crossing of two different loops joins them. For the same reason,
// the number of walls that a row still needs is known exactly. So the table can be cut down to its
// most promising rows without losing the last design, or the one with the fewest walls.
import graph { UnionFind }
import random
import /src/design { Design }
import ./fold { AxisSpot, Junction, Network }
import /src/fold as new_fold { Obstacle }
import ./frontier { Table }
import /src/grid { Choice, Heading, Point }
import ./pace { Pace, Place }
import /src/packed { Scale }
import /src/panel { Panel }
import ./sweep { Islands, Step }
import /src/twist { Twist, twist_count }

// With two rows or more, the search can tell one design from several.
pub type RowLimit = Int where 2 <= it <= 1 << 16

// The search adds as near to `walls` walls as it can, so 0 asks for the fewest. The seed picks
// among the designs that are equally near.
pub data Goal { walls: Size = 0, seed: Int = 0, max_rows: RowLimit = 32 }

// `ways` is how many designs the panel has. If rows were dropped it's too low, but still at
// least 2. It stops at the largest u32.
pub data Found { design: Design, ways: u32 }

// Fails with an Obstacle only if the panel has no design.
pub fn find(panel: Panel, goal: Goal) -> Found { weave(panel.with_copies(), goal) }

// What a row has come to, apart from its pairing.
type Tally {
  walls: Size,
  loops: Size,  // if no more walls were placed
  twist: Twist,
  price: Size,  // grows as the walls stray from an even spread
  ways: u32,
}

// Returns how many walls the row would end with, if it placed only those that it has to.
inline fn Tally.fewest_walls(self, copies: Size, twist_cost: Size) -> Int {
  @walls + copies * (@loops - 1) + twist_cost
}

// How a row came from one in the table before it.
type Move { parent: u16, choice: Choice }

// A row that may go into the next table. `miss` is the least by which it must miss the goal.
type Candidate { move: Move, tally: Tally, miss: Int }

type Search {
  wanted_walls: Size,
  paces: List<Pace>,  // for each spot, in the order of the trail
  copies: Size,
  scale: Scale,
  rows: Table,  // A row's last word holds its walls and twist, so rows only merge if those match.
  tallies: List<Tally>,
  spare_rows: Table,
  scratch: List<u64>,
  candidates: List<Candidate> = [],
  trail: List<(Point, List<Move>)> = [],  // For each spot that's decided, the move to each row.
}

fn weave(panel: Panel, goal: Goal) -> Found {
  network = fold.fold(panel)
  plan = sweep.plan(panel, network)
  twist_costs = twist_costs_of(panel, network)
  twist_cost = twist_costs[0][network.twist.index()] else fail Obstacle.wrong_twist

  var search = Search.new(panel, network, plan, twist_cost, goal)
  var ahead = List.filled(plan.slot_count, 0)
  for step in plan.steps {
    for (a, b) in step.ahead { (ahead[a], ahead[b]) = (b, a) }
    search.weave_junction(network.junctions[step.junction], step, ahead, twist_cost)
  }

  for at, axis in network.axis_spots { search.weave_axis(axis, twist_costs[at + 1]) }

  var ways: u32 = 0
  for tally in search.tallies { ways = ways.saturating_add(tally.ways) }
  Found { design: search.best_design(panel), ways }
}

// The fewest walls that turn each twist into one that unfolds whole, or none if no walls do.
type TwistCosts = [Size?; twist_count]

// Returns the costs before each axis spot, and after the last.
fn twist_costs_of(panel: Panel, network: Network) -> List<TwistCosts> {
  var costs: List<TwistCosts> = List.filled(network.axis_spots.size + 1, [none; twist_count])
  for index in 0..twist_count {
    twist = Twist.from_index(index)
    if twist.unfolds_whole(panel.symmetry) { costs[network.axis_spots.size][index] = 0 }
  }

  for at, axis in reverse network.axis_spots {
    for index in 0..twist_count {
      for (choice, added) in axis.choices {
        later = costs[at + 1][Twist.from_index(index).plus(added).index()] else continue
        cost = later + walls_for(choice, axis.copies)
        costs[at][index] = min(cost, costs[at][index] else cost)
      }
    }
  }

  costs
}

fn walls_for(choice: Choice, copies: Size) -> Size {
  if choice.is_wall() { copies } else { 0 }
}

fn Search.new(
  panel: Panel,
  network: Network,
  plan: sweep.Sweep,
  twist_cost: Size,
  goal: Goal,
) -> Search {
  var rng = random.new(goal.seed)
  start = Tally { walls: 0, loops: plan.loops, twist: network.twist, price: 0, ways: 1 }
  places = plan.steps.map(step => Place {
    spot: network.junctions[step.junction].spot,
    copies: network.copies,
  }) + network.axis_spots.map(axis => Place { spot: axis.spot, copies: axis.copies })

  walls = max(goal.walls, start.fewest_walls(network.copies, twist_cost))
  row_words = packed.words_for(plan.scale, plan.slot_count) + 1
  var search = Search {
    wanted_walls: goal.walls,
    paces: pace.schedule(panel.as_drawn(), places, walls, edit rng),
    copies: network.copies,
    scale: plan.scale,
    rows: Table.new(row_words, goal.max_rows),
    tallies: [start],
    spare_rows: Table.new(row_words, goal.max_rows),
    scratch: List.filled(row_words, u64(0)),
  }

  _ = search.rows.add(search.scratch)
  search
}

fn Search.weave_junction(
  edit self,
  junction: Junction,
  step: Step,
  ahead: [Int],
  twist_cost: Size,
) {
  scale = @scale
  for parent in 0..@rows.size {
    edit row = @rows.row(parent)
    for (near, far) in step.opened { frontier.pair(edit row, scale, near, far) }

    // The rest of the panel joins this junction's ports in two pairs. The choice that joins the
    // same pairs makes two loops of them, and the other choices make one.
    splitting = heading_reached(row, scale, step.slots, ahead)
    for choice in junction.choices {
      var tally = copy @tallies[parent]
      tally.walls += walls_for(choice, @copies)
      tally.loops += Int(choice.code == splitting) - Int(Choice.crossing.code == splitting)
      @propose(Move { parent: u16(parent), choice }, tally, twist_cost)
    }
  }

  var groups = UnionFind.new()
  @advance(junction.spot, (edit row, choice) => {
    closed = tie_junction(edit row, scale, step.slots, choice)
    match step.islands.count {
      0 => closed == 1  // This is the last junction.
      1 => closed == 0
      else => closed == 0 and joins_islands(row, scale, step.islands, edit groups)
    }
  })
}

// Follows the strand from a junction's first port, through the woven part and the part ahead by
// turns, and returns the heading of the port that it comes back to.
fn heading_reached(row: [u64], scale: Scale, slots: [Size; 4], ahead: [Int]) -> Heading {
  var slot = frontier.partner(row, scale, slots[0])
  loop {
    for heading in 1..4 {
      if slot == slots[heading] { return heading }
    }

    slot = frontier.partner(row, scale, ahead[slot])
  }
}

// Returns how many loops the choice closes.
inline fn tie_junction(edit row: [u64], scale: Scale, slots: [Size; 4], choice: Choice) -> Int {
  other: Heading = if choice is :flat { 2 } else { 1 }
  first_closes = frontier.tie(edit row, scale, slots[0], slots[choice.code])
  second_closes = frontier.tie(edit row, scale, slots[other], slots[other ^ choice.code])
  Int(first_closes) + Int(second_closes)
}

// Whether the row's pieces of strand connect all the islands. If they don't, the strand on one of
// them can only close early.
fn joins_islands(row: [u64], scale: Scale, islands: Islands, edit groups: UnionFind) -> Bool {
  groups.truncate(0)
  var count = islands.count
  for slot, island in islands.of_slot {
    if island == 0 { continue }
    other = islands.of_slot[frontier.partner(row, scale, slot)]
    if island < other and groups.union(island, other) { count -= 1 }
    if count == 1 { return true }
  }

  false
}

fn Search.weave_axis(edit self, axis: AxisSpot, costs_after: TwistCosts) {
  for parent in 0..@rows.size {
    for (choice, added) in axis.choices {
      var tally = copy @tallies[parent]
      tally.walls += walls_for(choice, axis.copies)
      tally.twist = tally.twist.plus(added)
      twist_cost = costs_after[tally.twist.index()] else continue
      @propose(Move { parent: u16(parent), choice }, tally, twist_cost)
    }
  }

  @advance(axis.spot, (edit _, _) => true)
}

inline fn Search.propose(edit self, move: Move, take tally: Tally, twist_cost: Size) {
  Pace { walls_due, room, flat_price, upright_price } = @paces[@trail.size]
  tally.price += pace.price_of_straying * (tally.walls - walls_due).abs()
  tally.price += match move.choice {
    :flat => flat_price
    :upright => upright_price
    :crossing => 0
  }

  too_many = tally.fewest_walls(@copies, twist_cost) - @wanted_walls
  too_few = @wanted_walls - (tally.walls + room)
  @candidates.push(Candidate { move, tally, miss: max(0, max(too_many, too_few)) })
}

// Replaces the table with the best of the candidates. `apply` makes a choice in a copy of the
// parent's row, and returns false if the result can't be finished.
fn Search.advance(edit self, spot: Point, apply: fn(edit [u64], Choice) -> Bool) {
  @candidates.sort_by(candidate => (candidate.miss, candidate.tally.price))
  @spare_rows.clear()
  @tallies.clear()
  var moves = List<Move>()
  for Candidate { move, tally, .. } in @candidates {
    @scratch.copy_from(@rows.row(move.parent))
    if not apply(edit @scratch, move.choice) { continue }
    @scratch[@scratch.size - 1] = u64(tally.walls * twist_count + tally.twist.index())
    match @spare_rows.add(@scratch) {
      :new => {
        @tallies.push(tally)
        moves.push(move)
      }
      :known(number) => @tallies[number].ways = @tallies[number].ways.saturating_add(tally.ways)
      :full => break
    }
  }

  swap(edit @rows, edit @spare_rows)
  @candidates.clear()
  @trail.push((spot, moves))
}

// Follows the trail back from the first row, which is the best.
fn Search.best_design(self, panel: Panel) -> Design {
  var design = panel.as_drawn(), number: u16 = 0
  for (spot, moves) in reverse @trail {
    design.choose_images(panel.symmetry, spot, moves[number].choice)
    number = moves[number].parent
  }

  design
}

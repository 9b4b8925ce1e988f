// Finds a single-stranded design by weaving one junction at a time, and then the axis spots.
//
// The frontier table holds the ways in which the part that's woven can leave its loose ends. A row
// is dropped as soon as it closes a loop early, or is bound to. Every row that's left can be
// finished, since either wall at a crossing of two different loops joins them. For the same reason,
// the number of walls that a row still needs is known exactly. So the table can be cut down to its
// most promising rows without losing the last design, or the one with the fewest walls.
//
// None of that holds if a repeat ties the junctions together, so src/border.stet weaves those
// panels.
import ./beam
import ./border
import ./budget { GaveUp }
import ./design { Design }
import ./fold { AxisSpot, Network, Obstacle }
import ./grid { Choice }
import ./pace { Pace }
import ./panel { Panel }
import ./ranking { Ranking }
import ./region
import ./sweep { Sweep }
import ./trail { Tip, Trail }
import ./twist { Twist }
import ./twist_costs { Costs, TwistCosts }

// With two rows or more, the search can tell one design from several.
pub type RowLimit = Int where 2 <= it <= ranking.max_rows

// The search adds as near to `walls` walls as it can, so 0 asks for the fewest. The seed picks
// among the designs that are equally near. It takes longer if it also `counts` them.
pub data Goal {
  walls: Size = 0,
  seed: Int = 0,
  max_rows: RowLimit = ranking.max_rows,
  counts: Bool = false,

  // How early the beam wakes from a nap, or none if it takes none. This only affects the speed.
  warm_up: Size? = 20,

  // With a repeat, the search may run out of steps. It then settles for the nearest design that it
  // has found, unless it `must_be_fewest`.
  max_steps: Size = 400_000_000,
  must_be_fewest: Bool = false,
}

// `is_only_one` is none unless the designs were counted. If the search `ran_out` of steps, more of
// them might have led to another design.
pub data Found { design: Design, is_only_one: Bool?, ran_out: Bool = false }

// Fails with an Obstacle only if the panel has no design.
pub fn find(panel: Panel, goal: Goal) -> Found {
  claim if succeeds { result.design.is_one_strand() }
  claim if succeeds { panel.accepts(result.design) }

  // Rule 5, for every refusal but those about the twist and the repeat, which are only tested.
  claim every design: Design {
    if design.is_one_strand() and panel.accepts(design) {
      succeeds
        or (fails Obstacle.wrong_twist and panel.symmetry is not :asymmetric)
        or (panel.has_short_repeat() and (fails Obstacle.wrong_repeat or fails GaveUp {}))
    }
  }

  // Copying a large panel takes a while, and with no symmetry or repeat there's nothing to add.
  if panel.symmetry is :asymmetric and panel.repeat.period is none {
    return Loom(panel).find(panel, goal)
  }

  copied = panel.with_copies()
  Loom(copied).find(panel, goal)
}

// All that's worked out about a panel before a goal is chosen.
pub type Loom {
  pub readonly network: Network,
  pub readonly sweep: Sweep,
  pub readonly fixed: Design,  // has the fixed walls
  twist_costs: TwistCosts,
  pub readonly twist_cost: Size,  // the walls that the axis spots need
}

// The panel's marks have to be copied. Fails with an Obstacle if it has no design, even one that
// doesn't repeat.
pub fn Loom.new(panel: Panel) -> Loom {
  claim if fails :wrong_twist { panel.symmetry is not :asymmetric }
  claim if fails :cut_off {
    every design: Design { not (panel.is_obeyed_by(design) and design.is_one_strand()) }
  }

  network = fold.fold(panel)
  plan = sweep.plan(network) catch _ {
    if not region.is_cut_apart(panel) { panic("the sweep refused a panel that's in one piece") }
    fail Obstacle.cut_off
  }

  twist_costs = TwistCosts(panel.symmetry, network.axis_spots)
  twist_cost = twist_costs.before(0)[network.twist.index()] else fail Obstacle.wrong_twist
  Loom { network, sweep: plan, fixed: panel.as_drawn(), twist_costs, twist_cost }
}

// `panel` is the one that the decorator gave, whose marks the design is checked against.
pub fn Loom.find(self, panel: Panel, goal: Goal) -> Found {
  claim if succeeds {
    result.design.is_one_strand() and panel.accepts(result.design)
  }

  claim if succeeds and result.ran_out { panel.has_short_repeat() }
  claim if fails {
    panel.has_short_repeat() and (fails Obstacle.wrong_repeat or fails GaveUp {})
  }

  found = if panel.has_short_repeat() {
    border.weave(@network, goal)
  } else {
    @weave(goal) else @weave(Goal { ..goal, warm_up: none }) else panic("it took no naps")
  }

  if not (found.design.is_single_strand() and panel.is_kept_by(found.design)) {
    panic("the search made a design that breaks a rule")
  }

  found
}

// What a row has come to, apart from its pairing.
pub data Tally {
  walls: Int,
  price: Int,  // grows as the walls stray from an even spread
  tip: Tip,
}

// What the junctions and the axis spots are both woven with.
pub data Search {
  goal: Goal,
  seeks_fewest: Bool,  // walls, and has no use for a row that needs more
  pace: Pace,
  trail: Trail,
  ranking: Ranking = Ranking(),
  has_several: Bool = false,  // designs
}

// Returns the least by which a row must miss the goal, if it needs at least `more` more walls.
pub inline fn Search.miss(self, walls: Int, more: Int) -> Int {
  max(0, max(walls + more - @goal.walls, @goal.walls - (walls + @pace.room())))
}

pub fn Search.new(loom: Loom, goal: Goal) -> Search {
  network = loom.network
  fewest = network.copies * (loom.sweep.loops - 1) + loom.twist_cost
  total = network.copies * loom.sweep.junction_count + network.axis_spots.sum(axis => axis.copies)
  Search {
    goal,
    seeks_fewest: goal.walls <= fewest and not goal.counts,
    pace: Pace(max(goal.walls, fewest), total, goal.seed),
    trail: Trail(loom.fixed, network.panel.symmetry),
  }
}

// Returns none if the beam woke too late from a nap.
fn Loom.weave(self, goal: Goal) -> Found? {
  claim if result is some(found) { not found.ran_out }

  var search = Search(self, goal)
  tallies = try beam.weave(edit search, self)
  var rows = tallies.map(tally => AxisRow { tally, twist: @network.twist })
  if @twist_cost > 0 or not search.seeks_fewest {
    search.pace.pass_to(@network.copies * @sweep.junction_count, @network.copies)
    for at, axis in @network.axis_spots {
      rows = search.weave_axis(@fixed, rows, axis, @twist_costs.before(at + 1))
    }
  }

  is_only_one: Bool? = if goal.counts { not search.has_several } else { none }
  Found { design: (take search.trail).finish(rows[0].tally.tip), is_only_one }
}

// The frontier is empty by now, so rows differ only in their walls and their twists.
type AxisRow { tally: Tally, twist: Twist }

simd fn Search.weave_axis(
  edit self,
  fixed: Design,
  rows: [AxisRow],
  axis: AxisSpot,
  costs_after: Costs,
) -> List<AxisRow> {
  @pace.advance(axis.copies)
  [flat_price, upright_price] = @pace.prices_at(fixed, axis.spot)
  prices = [flat_price, upright_price, 0]
  for parent, row in rows {
    for number, (choice, added) in axis.choices {
      twist_cost = costs_after[row.twist.plus(added).index()] else continue
      Tally { walls, price, .. } =
        @tally_after(row.tally, axis.walls_of(choice), prices[Int(choice)])
      is_wanted = not @seeks_fewest or walls + twist_cost <= @pace.walls
      @ranking.offer(u8(4 * parent + number), @miss(walls, twist_cost), price, is_wanted)
    }
  }

  order = @ranking.take_order()
  @has_several |= order.size > 1
  var kept = List<AxisRow>()
  kept.reserve(@goal.max_rows)

  // By the low bits of their walls, the twists of the rows that are kept.
  var seen = [u32(0); 128]
  for candidate in order.candidates[..order.size] {
    (row, (choice, added)) = (rows[candidate / 4], axis.choices[candidate % 4])
    var tally = @tally_after(row.tally, axis.walls_of(choice), prices[Int(choice)])
    twist = row.twist.plus(added)
    bit = u32(1) << twist.index()
    if seen[tally.walls & 127] & bit != 0
        and kept.any(other => other.tally.walls == tally.walls and other.twist == twist) {
      continue
    }

    seen[tally.walls & 127] |= bit
    if choice.is_wall() { tally.tip = @trail.extend(tally.tip, axis.spot, choice) }
    kept.push(AxisRow { tally, twist })
    if kept.size == @goal.max_rows { break }
  }

  kept
}

inline fn Search.tally_after(self, tally: Tally, walls: Int, price: Int) -> Tally {
  Tally {
    ..tally,
    walls: tally.walls + walls,
    price: tally.price + @pace.straying(tally.walls + walls) + price,
  }
}

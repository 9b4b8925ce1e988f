// Finds a single-stranded design by weaving one junction at a time, and then the axis spots.
//
// The frontier table holds the ways in which the part that's woven can leave its loose ends. A row
// is dropped as soon as it closes a loop early, or is bound to. Every row that's left can be
// finished, since either wall at a crossing of two different loops joins them. For the same reason,
// the number of walls that a row still needs is known exactly. So the table can be cut down to its
// most promising rows without losing the last design, or the one with the fewest walls.
import ./beam
import ./design { Design }
import ./fold { AxisSpot, Network, Obstacle }
import ./grid { Choice }
import ./pace { Pace }
import ./panel { Panel }
import ./ranking { Ranking }
import ./sweep { Sweep }
import ./trail { Tip, Trail }
import ./twist { Twist, twist_count }

// With two rows or more, the search can tell one design from several.
pub type RowLimit = Int where 2 <= it <= ranking.max_rows

// The search adds as near to `walls` walls as it can, so 0 asks for the fewest. The seed picks
// among the designs that are equally near. It takes longer if it also `counts` them.
pub data Goal {
  walls: Size = 0,
  seed: Int = 0,
  max_rows: RowLimit = ranking.max_rows,
  counts: Bool = false,

  // How early the beam wakes from a nap, or none if it takes none. This only affects the speed.
  warm_up: Size? = 20,
}

// `is_only_one` is none unless the designs were counted.
pub data Found { design: Design, is_only_one: Bool? }

// Fails with an Obstacle only if the panel has no design.
pub fn find(panel: Panel, goal: Goal) -> Found {
  claim if succeeds {
    result.design.is_single_strand() and panel.is_kept_by(result.design)
  }

  found = weave(panel.made_symmetric(), goal)
  if not (found.design.is_single_strand() and panel.is_kept_by(found.design)) {
    panic("the search made a design that breaks a rule")
  }

  found
}

// What a row has come to, apart from its pairing.
pub data Tally {
  walls: Int,
  price: Int,  // grows as the walls stray from an even spread
  tip: Tip,
}

// What the junctions and the axis spots are both woven with.
pub data Search {
  goal: Goal,
  seeks_fewest: Bool,  // walls, and has no use for a row that needs more
  fixed: Design,
  pace: Pace,
  trail: Trail,
  ranking: Ranking = Ranking(),
  has_several: Bool = false,  // designs
}

// Returns the least by which a row must miss the goal, if it needs at least `more` more walls.
pub inline fn Search.miss(self, walls: Int, more: Int) -> Int {
  max(0, max(walls + more - @goal.walls, @goal.walls - (walls + @pace.room())))
}

fn weave(panel: Panel, goal: Goal) -> Found {
  network = fold.fold(panel)
  plan = sweep.plan(network)
  twist_costs = twist_costs_of(network)
  twist_cost = twist_costs[0][network.twist.index()] else fail Obstacle.wrong_twist
  fewest = network.copies * (plan.loops - 1) + twist_cost
  total = network.copies * plan.junction_count + network.axis_spots.sum(axis => axis.copies)
  seeks_fewest = goal.walls <= fewest and not goal.counts
  pace = Pace(max(goal.walls, fewest), total, goal.seed)
  trail = Trail(panel.as_drawn(), panel.symmetry)
  var search = Search { goal, seeks_fewest, fixed: panel.as_drawn(), pace, trail }

  tallies = beam.weave(edit search, network, plan, twist_cost)
    else return weave(panel, Goal { ..goal, warm_up: none })

  var rows = tallies.map(tally => AxisRow { tally, twist: network.twist })
  if twist_cost > 0 or not seeks_fewest {
    search.pace.pass_to(network.copies * plan.junction_count, network.copies)
    for at, axis in network.axis_spots { rows = search.weave_axis(rows, axis, twist_costs[at + 1]) }
  }

  is_only_one: Bool? = if goal.counts { not search.has_several } else { none }
  Found { design: (take search.trail).finish(rows[0].tally.tip), is_only_one }
}

// The fewest walls that turn each twist into one that unfolds whole, or none if no walls do.
type TwistCosts = [Size?; twist_count]

// Returns the costs before each axis spot, and after the last.
fn twist_costs_of(network: Network) -> List<TwistCosts> {
  var costs: List<TwistCosts> = List.filled(network.axis_spots.size + 1, [none; twist_count])
  for index in 0..twist_count {
    twist = Twist.from_index(index)
    if twist.unfolds_whole(network.panel.symmetry) { costs[network.axis_spots.size][index] = 0 }
  }

  for at, axis in reverse network.axis_spots {
    for index in 0..twist_count {
      for (choice, added) in axis.choices {
        later = costs[at + 1][Twist.from_index(index).plus(added).index()] else continue
        cost = later + walls_for(choice, axis.copies)
        costs[at][index] = min(cost, costs[at][index] else cost)
      }
    }
  }

  costs
}

fn walls_for(choice: Choice, copies: Size) -> Size {
  if choice.is_wall() { copies } else { 0 }
}

// The frontier is empty by now, so rows differ only in their walls and their twists.
type AxisRow { tally: Tally, twist: Twist }

fn Search.weave_axis(
  edit self,
  rows: [AxisRow],
  axis: AxisSpot,
  costs_after: TwistCosts,
) -> List<AxisRow> {
  @pace.advance(axis.copies)
  [flat_price, upright_price] = @pace.prices_at(@fixed, axis.spot)
  choice_prices = [flat_price, upright_price, 0]
  var children = [rows[0]; 4 * ranking.max_rows]
  for parent, row in rows {
    for number, (choice, added) in axis.choices {
      twist = row.twist.plus(added)
      twist_cost = costs_after[twist.index()] else continue
      walls = row.tally.walls + walls_for(choice, axis.copies)
      if @seeks_fewest and walls + twist_cost > @pace.walls { continue }
      price = row.tally.price + @pace.straying(walls) + choice_prices[Int(choice)]
      children[4 * parent + number] = AxisRow {
        tally: Tally { walls, price, tip: row.tally.tip },
        twist,
      }

      @ranking.offer(u8(4 * parent + number), @miss(walls, twist_cost), price, true)
    }
  }

  order = @ranking.take_order()
  @has_several |= order.size > 1
  var kept = List<AxisRow>(), keys = List<Int>()
  for candidate in order.candidates[..order.size] {
    if kept.size == @goal.max_rows { break }
    var child = copy children[candidate]
    key = child.tally.walls * twist_count + child.twist.index()
    if keys.has(key) { continue }
    choice = axis.choices[candidate % 4].0
    if choice.is_wall() {
      child.tally.tip = @trail.extend(child.tally.tip, axis.spot, choice)
    }

    kept.push(child)
    keys.push(key)
  }

  kept
}

// Finds a single-stranded design by weaving one junction at a time, and then the axis spots.
//
// The frontier table holds the ways in which the part that's woven can leave its loose ends. A row
// is dropped as soon as it closes a loop early, or is bound to. Every row that's left can be
// finished, since either wall at a crossing of two different loops joins them. For the same reason,
// the number of walls that a row still needs is known exactly. So the table can be cut down to its
// most promising rows without losing the last design, or the one with the fewest walls.
import ./beam
import ./design { Design }
import ./fold { AxisSpot }
import ./pace { Pace }
import ./ranking { Ranking }
import ./search { Found, Goal, Loom }
import ./trail { Tip, Trail }
import ./twist { Twist }
import ./twist_costs { Costs }

// With two rows or more, the search can tell one design from several.
pub type RowLimit = Int where 2 <= it <= ranking.max_rows

pub data Tuning {
  max_rows: RowLimit = ranking.max_rows,

  // How early the beam wakes from a nap, or none if it takes none. This only affects the speed.
  warm_up: Size? = 20,
}

// The panel mustn't have a short repeat, since none of the above holds if junctions are tied
// together.
pub fn weave(loom: Loom, goal: Goal, tuning: Tuning) -> Found {
  try_weaving(loom, goal, tuning)
    else try_weaving(loom, goal, Tuning { ..tuning, warm_up: none })
    else panic("it took no naps")
}

// What a row has come to, apart from its pairing.
pub data Tally {
  walls: Int,
  price: Int,  // grows as the walls stray from an even spread
  tip: Tip,
}

// What the junctions and the axis spots are both woven with.
pub data Search {
  target: Size,  // walls
  tuning: Tuning,

  // Whether it has no use for a row with more than the fewest walls. Counting needs those too.
  drops_spare_walls: Bool,
  pace: Pace,
  trail: Trail,
  ranking: Ranking = Ranking(),
  has_several: Bool = false,  // designs
}

// Returns the least by which a row must miss the goal, if it needs at least `more` more walls.
pub inline fn Search.miss(self, walls: Int, more: Int) -> Int {
  max(0, max(walls + more - @target, @target - (walls + @pace.room())))
}

pub fn Search.new(loom: Loom, goal: Goal, tuning: Tuning) -> Search {
  (network, target) = (loom.network, goal.walls else 0)
  fewest = network.copies * (loom.sweep.loops - 1) + loom.twist_cost
  total = network.copies * loom.sweep.junction_count + network.axis_spots.sum(axis => axis.copies)
  Search {
    target,
    tuning,
    drops_spare_walls: target <= fewest and not goal.counts,
    pace: Pace(max(target, fewest), total, goal.seed),
    trail: Trail(loom.fixed, network.panel.symmetry),
  }
}

// Returns none if the beam woke too late from a nap.
fn try_weaving(loom: Loom, goal: Goal, tuning: Tuning) -> Found? {
  network = loom.network
  var search = Search(loom, goal, tuning)
  tallies = try beam.weave(edit search, loom)
  var rows = tallies.map(tally => AxisRow { tally, twist: network.twist })
  if loom.twist_cost > 0 or not search.drops_spare_walls {
    search.pace.pass_to(network.copies * loom.sweep.junction_count, network.copies)
    for at, axis in network.axis_spots {
      rows = search.weave_axis(loom.fixed, rows, axis, loom.twist_costs.before(at + 1))
    }
  }

  is_only_one: Bool? = if goal.counts { not search.has_several } else { none }
  Found { design: (take search.trail).finish(rows[0].tally.tip), is_only_one }
}

// The frontier is empty by now, so rows differ only in their walls and their twists.
type AxisRow { tally: Tally, twist: Twist }

simd fn Search.weave_axis(
  edit self,
  fixed: Design,
  rows: [AxisRow],
  axis: AxisSpot,
  costs_after: Costs,
) -> List<AxisRow> {
  @pace.advance(axis.copies)
  [flat_price, upright_price] = @pace.prices_at(fixed, axis.spot)
  prices = [flat_price, upright_price, 0]
  for parent, row in rows {
    for number, (choice, added) in axis.choices {
      twist_cost = costs_after[row.twist.plus(added).index()] else continue
      Tally { walls, price, .. } =
        @tally_after(row.tally, axis.walls_of(choice), prices[Int(choice)])
      is_wanted = not @drops_spare_walls or walls + twist_cost <= @pace.walls
      @ranking.offer(u8(4 * parent + number), @miss(walls, twist_cost), price, is_wanted)
    }
  }

  order = @ranking.take_order()
  @has_several |= order.size > 1
  var kept = List<AxisRow>()
  kept.reserve(@tuning.max_rows)

  // By the low bits of their walls, the twists of the rows that are kept.
  var seen = [u32(0); 128]
  for candidate in order.candidates[..order.size] {
    (row, (choice, added)) = (rows[candidate / 4], axis.choices[candidate % 4])
    var tally = @tally_after(row.tally, axis.walls_of(choice), prices[Int(choice)])
    twist = row.twist.plus(added)
    bit = u32(1) << twist.index()
    if seen[tally.walls & 127] & bit != 0
        and kept.any(other => other.tally.walls == tally.walls and other.twist == twist) {
      continue
    }

    seen[tally.walls & 127] |= bit
    if choice.is_wall() { tally.tip = @trail.extend(tally.tip, axis.spot, choice) }
    kept.push(AxisRow { tally, twist })
    if kept.size == @tuning.max_rows { break }
  }

  kept
}

inline fn Search.tally_after(self, tally: Tally, walls: Int, price: Int) -> Tally {
  Tally {
    ..tally,
    walls: tally.walls + walls,
    price: tally.price + @pace.straying(tally.walls + walls) + price,
  }
}

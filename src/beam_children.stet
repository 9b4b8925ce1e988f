// The junctions at which rows may part ways, so that their children have to be ranked.
part of beam

// The prices of a table's children. A wall's own price is added to `walled`.
type Offers { crossed: [Int; max_rows], walled: [Int; max_rows], wall_prices: [Int; 2] }

// A child's number says which choice it makes.
const crossing_number = 2

// The next table, as it's filled. The masks have a bit for each place.
type Brood {
  rows: Rows = Rows { size: 0 },
  taken: u64,     // by a parent or a child
  kept: u64 = 0,  // by a child
  waiting: u64,   // by a parent that's its own child at a crossing, and isn't known to be a repeat
}

// Replaces the table with the best of its rows' children.
simd fn Beam.choose<T: Field>(
  edit self,
  edit search: Search,
  junction: Junction,
  wall_prices: [Int; 2],
) {
  due: Size = search.pace.walls_due
  (shared, copies) = (@shared_walls, @network.copies)
  var offers = Offers { crossed: [0; max_rows], walled: [0; max_rows], wall_prices }
  var least = Int.max_value(), dearest_crossed = 0, dearest_walled = 0
  for k in 0..max_rows {
    early = shared + @rows.walls[k] - due
    crossed = @rows.prices[k] + price_of_straying * max(early, -early)
    walled = @rows.prices[k] + price_of_straying * max(early + copies, -early - copies)
    (offers.crossed[k], offers.walled[k]) = (crossed, walled)
    least = min(least, min(crossed, walled))
    (dearest_crossed, dearest_walled) = (max(dearest_crossed, crossed), max(dearest_walled, walled))
  }

  // If no child misses the goal, a full table's worth come at the first ceiling or below. The rest
  // only have to be ranked if some of those are refused.
  may_miss =
    @regime is :exact or (@regime is :slack and @least_walls + search.pace.room() < search.target)
  top = max(dearest_crossed, dearest_walled + pace.max_wall_price)
  is_quick = not may_miss and top - least < ranking.cost_limit
  var floor = least - 1, ceiling = top
  if is_quick and @rows.size == search.tuning.max_rows {
    cheaper = if @regime is :fewest { barred } else { min(wall_prices[0], wall_prices[1]) }
    ceiling = min(dearest_crossed, dearest_walled + cheaper)
  }

  var parents: u64 = 0
  for place in @places() { parents |= u64(1) << place }
  var brood = Brood { taken: parents, waiting: if junction.is_plain { parents } else { 0 } }
  var gains = [[i8(1); 2]; max_rows]
  loop {
    order = if is_quick {
      @rank_by_price(junction, offers, least, floor, ceiling)
    } else {
      @rank_by_miss(edit search, junction, offers, edit gains)
    }

    for candidate in order.candidates[..order.size] {
      (parent, number) = (candidate / 4, candidate % 4)
      place = @rows.places[parent]
      if number != crossing_number {
        gain = if @regime is :fewest { -1 } else { Int(gains[parent][number & 1]) }
        wall: Choice = if number == 0 { :flat } else { :upright }
        child = @breed(edit search, edit brood, junction, place, wall, gain) else continue
        brood.add(child, offers.walled[parent] + wall_prices[number & 1], @histories[child].walls)
      } else if not junction.is_plain {
        child = @breed(edit search, edit brood, junction, place, :crossing, 0) else continue
        brood.add(child, offers.crossed[parent], @rows.walls[parent])
      } else if (brood.waiting >> place) & 1 == 1 {
        brood.add(place, offers.crossed[parent], @rows.walls[parent])
      }

      if brood.rows.size == search.tuning.max_rows { break }
    }

    if brood.rows.size == search.tuning.max_rows or ceiling == top { break }
    (floor, ceiling) = (ceiling, top)
  }

  @adopt(search, brood.rows)
  search.has_several |= @rows.size > 1
  if search.trail.is_overgrown() { @prune_trail(edit search) }
}

inline fn Brood.add(edit self, place: Place, price: Size, walls: Size) {
  at = @rows.size
  (@rows.places[at], @rows.prices[at], @rows.walls[at]) = (place, price, walls)
  @rows.size = at + 1
  @kept |= u64(1) << place
}

// Ranks the children whose prices are above `floor`, and not above `ceiling`. None is below
// `least`.
inline fn Beam.rank_by_price<T: Field>(
  self,
  junction: Junction,
  offers: Offers,
  least: Int,
  floor: Int,
  ceiling: Int,
) -> Order {
  all = u32.max_value() >> (max_rows - @rows.size)
  var keys = ranking.Keys(), crossed = all & between(offers.crossed, floor, ceiling)
  while crossed != 0 {
    parent = crossed.trailing_zeros()
    crossed &= crossed - 1
    keys.add(offers.crossed[parent] - least, u8(4 * parent + crossing_number))
  }

  [flat_price, upright_price] = offers.wall_prices
  flat = all & between(offers.walled, floor - flat_price, ceiling - flat_price)
  upright = all & between(offers.walled, floor - upright_price, ceiling - upright_price)
  may_wall = @may_wall(junction, flat | upright)
  for number, wanted in [flat, upright] {
    var walled = wanted & may_wall
    while walled != 0 {
      parent = walled.trailing_zeros()
      walled &= walled - 1
      keys.add(offers.walled[parent] + offers.wall_prices[number] - least, u8(4 * parent + number))
    }
  }

  keys.order()
}

inline fn between(prices: [Int; max_rows], floor: Int, ceiling: Int) -> u32 {
  masks.bitmask_x32(k => (floor < prices[k]) & (prices[k] <= ceiling))
}

// Returns which of the rows in a mask may place a wall. For the fewest walls, it has to merge
// loops.
inline fn Beam.may_wall<T: Field>(self, junction: Junction, rows: u32) -> u32 {
  if @regime is not :fewest { return rows }
  @merging_rows(@front.loop_of[junction.a], @front.loop_of[junction.b], rows)
}

// Returns which of the rows in a mask haven't merged the loops at two positions.
inline fn Beam.merging_rows<T: Field>(self, first: u32, second: u32, rows: u32) -> u32 {
  var left = rows, merging: u32 = 0
  while left != 0 {
    rank = left.trailing_zeros()
    left &= left - 1
    names = @table.loop_names(@rows.places[rank])
    merging |= u32(names[first] != names[second]) << rank
  }

  merging
}

// Ranks all the children. If loops are being counted, it also says how many each wall would gain.
fn Beam.rank_by_miss<T: Field>(
  edit self,
  edit search: Search,
  junction: Junction,
  offers: Offers,
  edit gains: [[i8; 2]; max_rows],
) -> Order {
  may_wall = @may_wall(junction, u32.max_value() >> (max_rows - @rows.size))
  for parent in 0..@rows.size {
    place = @rows.places[parent]
    if @regime is :exact { gains[parent] = @loop_gains(place, junction) }
    (walls, loops) = (@shared_walls + @rows.walls[parent], @loops_at(place))
    for number, price in offers.wall_prices {
      gain = if @regime is :fewest { -1 } else { Int(gains[parent][number]) }
      miss = search.miss(walls + @network.copies, @walls_needed(loops + gain))
      is_allowed = price != barred and (may_wall >> parent) & 1 == 1
      search.ranking.offer(u8(4 * parent + number), miss, offers.walled[parent] + price, is_allowed)
    }

    miss = search.miss(walls, @walls_needed(loops))
    search.ranking.offer(u8(4 * parent + crossing_number), miss, offers.crossed[parent], true)
  }

  search.ranking.take_order()
}

// Makes a child in a new place. Returns none if it can't be finished, or repeats an earlier child.
inline fn Beam.breed<T: Field>(
  edit self,
  edit search: Search,
  edit brood: Brood,
  junction: Junction,
  parent: Place,
  choice: Choice,
  gain: Int,
) -> Place? {
  place: Place = u8((~brood.taken).trailing_zeros())
  @table.copy_row(parent, place)
  var hash = @hashes[parent], history = copy @histories[parent]
  if not @apply(junction, choice, gain, place, edit hash) { return none }
  if choice.is_wall() {
    (history.walls, history.loops) = (history.walls + @network.copies, history.loops + gain)
    hash = hash +% hash_of_wall
  }

  var alike = masks.bitmask_x64(k => @hashes[k] == hash) & (brood.kept | brood.waiting)
  while alike != 0 {
    other: Place = u8(alike.trailing_zeros())
    alike &= alike - 1
    if @histories[other].walls != history.walls or @table.row(other) != @table.row(place) {
      continue
    }

    search.has_several = true
    if (brood.kept >> other) & 1 == 1 { return none }
    brood.waiting &= ~(u64(1) << other)
  }

  @survey.copy_row(parent, place)
  if choice.is_wall() {
    history.tip = search.trail.extend(history.tip, junction.spot, choice)
    @survey.add_wall(place, junction.a, junction.b, choice == junction.cap)
  }

  (@hashes[place], @histories[place]) = (hash, history)
  @most_loops = max(@most_loops, @loops_at(place))
  brood.taken |= u64(1) << place
  place
}

// Rows only merge if they have the same number of walls, so that goes into the hash.
const hash_of_wall: u32 = 0x9e37_79b9

// Makes a choice in a row, and returns whether the row can still be finished. A wall makes at most
// `gain` more loops.
inline fn Beam.apply<T: Field>(
  edit self,
  junction: Junction,
  choice: Choice,
  gain: Int,
  place: Place,
  edit hash: u32,
) -> Bool {
  Junction { a, b, .. } = junction
  var closed = 0, may_cut_off = not junction.keeps_islands
  if choice.is_wall() {
    is_cap = choice == junction.cap
    target = if is_cap { b } else { frontier.swap_target(@table.row(place), a, b) }
    may_cut_off = may_cut_off or (is_cap and @bypasses_island(junction, place, a, b))
    closed += Int(@table.join(place, a, target, edit hash) & is_cap)
    if @regime is :fewest {
      frontier.merge_names(edit @table.loop_names(place), @front.loop_of[a], @front.loop_of[b])
    }
  }

  for (slot, other) in junction.ties[..junction.tie_count] {
    may_cut_off = may_cut_off or @bypasses_island(junction, place, slot, other)
    closed += Int(@table.join(place, slot, other, edit hash))
  }

  match @islands.count {
    0 => closed == 1  // This is the last junction.
    1 => closed == 0
    // A wall that splits no loop leaves every loop within reach of the others.
    _ if choice.is_wall() and gain <= 0 => closed == 0
    else => closed == 0 and (not may_cut_off or @islands.are_joined_by(@table.row(place)))
  }
}

// Whether joining two ends at a junction may make a piece with neither end on the junction's
// island. Any other join leaves the row connecting the same islands as before.
inline fn Beam.bypasses_island<T: Field>(
  self,
  junction: Junction,
  place: Place,
  a: Slot,
  b: Slot,
) -> Bool {
  if @islands.count <= 1 { return false }
  here = @islands.name_at(junction.a) else @islands.name_at(junction.b)
  [a, b].all(
    slot => @islands.name_at(@table.row(place)[slot].slot()) is some(there) and here != there
  )
}

fn Beam.prune_trail<T>(edit self, edit search: Search) {
  var tips = @places().map(place => @histories[place].tip)
  search.trail.prune(edit tips)
  for rank, tip in tips { @histories[@rows.places[rank]].tip = tip }
}

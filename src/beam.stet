// Weaves a network's junctions, and keeps the best rows of the frontier table after each one.
//
// The table soon fills with rows whose prices are nearly the same. Then at most junctions they all
// take the crossing, which changes nothing, and at most others they all take the same wall. Their
// children only have to be ranked at the few that are left.
import hint
import ./fold { Network }
import ./front { Front }
import ./frontier { Field, Place, Table }
import ./grid { Choice, Point }
import ./pace { Calm, never_calm, price_of_straying }
import ./panel { allows }
import ./ranking { Candidate, max_rows }
import ./search { Search, Tally }
import ./sweep { Slot, Step, Sweep }

// Returns the rows that are left at the end, from best to worst. The axis spots will need
// `twist_cost` walls.
pub fn weave(edit search: Search, network: Network, sweep: Sweep, twist_cost: Size) -> List<Tally> {
  names = max(sweep.slot_count, if search.seeks_fewest { sweep.loops } else { 0 })
  if names <= 1 << 8 {
    weave_with<u8>(edit search, network, sweep, twist_cost)
  } else if names <= 1 << 16 {
    weave_with<u16>(edit search, network, sweep, twist_cost)
  } else {
    weave_with<u32>(edit search, network, sweep, twist_cost)
  }
}

type Row {
  tally: Tally,
  loops: Int,  // if no more walls were placed, or an upper bound while there's slack
  hash: u32,
  place: Place,
}

// A junction where the ends `a` and `b` cross, unless the wall `cap` joins them or the other wall
// swaps them. After that, each pair in `ties` is joined.
type Junction {
  spot: Point,
  a: Slot,
  b: Slot,
  cap: Choice,
  ties: [(Slot, Slot); 2] = [(0, 0); 2],
  tie_count: Size = 0,
  is_plain: Bool,  // It has no ties, and leaves the islands as they were.
}

// A row's loops say how many more walls it needs. Counting them takes a walk along the frontier, so
// that's put off while there's slack, which means that no row can be near to having too many walls.
//
// If only the fewest walls will do, every wall has to merge two loops. A row with any other wall
// comes after all those without, and so do its children, so it's never made. Then it's enough to
// know which of the panel's own loops a row has merged.
type Regime = slack | exact | fewest

// The slack ends once it's down to this many walls.
const least_slack = 6

type Beam<T> {
  regime: Regime,
  network: read Network,
  sweep: read Sweep,
  twist_cost: Size,
  front: Front,
  table: Table<T>,
  rows: List<Row>,  // from best to worst
  next_rows: List<Row> = [],

  // Whether the table is full, and its rows have the same walls and the same miss.
  is_level: Bool = false,
  calm: Calm = never_calm,
  least_walls: Int = 0,
  most_walls: Int = 0,
  most_loops: Int = 0,

  // By a hash's top bits, the last of the next rows to have them. It's never cleared.
  buckets: [u8; 1024] = [0; 1024],
  island_parents: List<u32> = [],
}

fn weave_with<T: Field + Plain + Equal>(
  edit search: Search,
  network: Network,
  sweep: Sweep,
  twist_cost: Size,
) -> List<Tally> {
  first = Row { tally: Tally { walls: 0, price: 0, tip: 0 }, loops: sweep.loops, hash: 0, place: 0 }
  regime: Regime = if search.seeks_fewest { :fewest } else { :slack }
  loop_count = if search.seeks_fewest { min(sweep.loops, sweep.slot_count / 2) } else { 0 }
  table = Table.new<T>(sweep.slot_count, 2 * search.goal.max_rows, loop_count)
  var beam = Beam { regime, network, sweep, twist_cost, front: Front(sweep), table, rows: [first] }
  beam.take_stock(search)
  for step in sweep.steps {
    if beam.is_decided(search) { return [beam.rows[0].tally] }
    beam.enter(step)
    search.pace.advance(network.copies)
    junction = beam.junction_of(step)
    if not (junction.is_plain and search.pace.is_calm(beam.calm)) {
      beam.weave(edit search, junction)
    }

    var number = 0
    loop {
      number += 1 + search.pace.pass_calm(network.copies, beam.calm, step.followers - number)
      if number > step.followers { break }
      beam.weave(edit search, beam.plain_junction(step.follower(number)))
    }
  }

  beam.rows.map(row => row.tally)
}

// Whether the best row needs no more walls, and no other can overtake it.
fn Beam.is_decided<T>(self, search: Search) -> Bool {
  @regime is :fewest
    and @rows[0].loops == 1
    and (@least_walls == @most_walls or @most_walls <= search.pace.walls_due)
}

fn Beam.enter<T: Field + Plain>(edit self, step: Step) {
  @front.enter(step, (position, name) => if @regime is :fewest {
    for row in @rows { @table.loop_names(row.place)[position] = T.from_slot(name) }
  })
}

fn Beam.junction_of<T>(self, step: Step) -> Junction {
  var junction = @plain_junction(step.spot)
  junction.cap = @sweep.view.move_choice(step.cap)
  for thread in step.threads {
    junction.ties[junction.tie_count] = (thread.slot, thread.tied else continue)
    junction.tie_count += 1
  }

  junction.is_plain = junction.tie_count == 0 and step.islands == 1
  junction
}

inline fn Beam.plain_junction<T>(self, in_view: Point) -> Junction {
  (a, b) = @front.diagonals.slots_at(in_view)
  spot = @sweep.view.move_point(@network.panel.outline, in_view)
  Junction { spot, a, b, cap: @sweep.view.move_choice(:flat), is_plain: true }
}

// This stands for the price of a wall that the mark doesn't allow.
const barred = 1 << 60

fn Beam.weave<T: Field + Plain + Equal>(edit self, edit search: Search, junction: Junction) {
  var prices = search.pace.prices_at(search.fixed, junction.spot)
  mark = @network.panel.mark_at(junction.spot)
  if mark is not :blank {
    for number in 0..2 {
      if not allows(mark, Choice.all[number]) { prices[number] = barred }
    }
  }

  if @regime is :fewest and @front.loop_of[junction.a] == @front.loop_of[junction.b] {
    prices = [barred, barred]
  }

  if not @choose_alike(edit search, junction, prices) { @choose(edit search, junction, prices) }
}

// Makes the same choice in every row, if those would be the best children. Returns whether it did.
inline fn Beam.choose_alike<T: Field + Plain>(
  edit self,
  edit search: Search,
  junction: Junction,
  prices: [Int; 2],
) -> Bool {
  if not @is_level or search.pace.room() < @calm.least_room or @front.islands.count != 1 {
    return false
  }

  (walls, spread) = (@most_walls, @spread())
  crossing = search.pace.straying(walls) - search.pace.straying(walls + @network.copies)
  (cheaper, dearer) = (min(prices[0], prices[1]), max(prices[0], prices[1]))
  if spread + crossing < cheaper {
    (slot, other) = junction.ties[0]
    return junction.tie_count == 0 or (junction.tie_count == 1 and @cap_all(slot, other))
  }

  if @regime is not :slack or junction.tie_count > 0 or spread + cheaper >= min(dearer, crossing) {
    return false
  }

  wall: Choice = if prices[0] < prices[1] { :flat } else { :upright }
  if wall != junction.cap {
    @swap_all(junction.a, junction.b)
  } else if not @cap_all(junction.a, junction.b) {
    return false
  }

  search.trail.place(junction.spot, wall)
  for edit row in @rows {
    (row.tally.walls, row.loops) = (walls + @network.copies, row.loops + 1)
  }

  @most_walls += @network.copies
  @least_walls = @most_walls
  @most_loops += 1
  @look_forward(search)
  true
}

inline fn Beam.spread<T>(self) -> Int { @rows[@rows.size - 1].tally.price - @rows[0].tally.price }

// A swap can't close a loop, or make two rows the same.
fn Beam.swap_all<T: Field + Plain>(edit self, a: Slot, b: Slot) {
  for edit row in @rows {
    _ = @table.join(row.place, a, frontier.swap_target(@table.row(row.place), a, b), edit row.hash)
  }
}

// Joins two ends in every row. If that would close a loop, or might make two rows the same, it
// changes nothing and returns false.
fn Beam.cap_all<T: Field + Plain>(edit self, a: Slot, b: Slot) -> Bool {
  first = @table.row(@rows[0].place)
  (first_a, first_b) = (first[a].slot(), first[b].slot())
  var varies_a: u32 = 0, varies_b: u32 = 0
  for row in @rows {
    partners = @table.row(row.place)
    if partners[a].slot() == b { return false }
    varies_a |= partners[a].slot() ^ first_a
    varies_b |= partners[b].slot() ^ first_b
  }

  // Two rows that agree about either end will still differ.
  if varies_a != 0 and varies_b != 0 and @may_merge(a, b) { return false }
  for edit row in @rows { _ = @table.join(row.place, a, b, edit row.hash) }
  true
}

simd fn Beam.may_merge<T: Field + Plain>(self, a: Slot, b: Slot) -> Bool {
  var hashes = [u32(0); max_rows], matches = [u32(0); max_rows]
  for at, row in @rows {
    partners = @table.row(row.place)
    hashes[at] = row.hash +% @table.hash_change(a, b, partners[a].slot(), partners[b].slot())
  }

  for hash in hashes[..@rows.size] {
    for k in 0..max_rows { matches[k] = matches[k] +% u32(hashes[k] == hash) }
  }

  matches[..@rows.size].any(count => count > 1)
}

// Replaces the table with the best of its rows' children.
fn Beam.choose<T: Field + Plain + Equal>(
  edit self,
  edit search: Search,
  junction: Junction,
  prices: [Int; 2],
) {
  hint.no_inline()
  copies = @network.copies
  var used: u64 = 0, crossings = [0; max_rows], walls = [0; max_rows]
  var dearest_crossing = 0, dearest_wall = 0
  (first_loop, second_loop) = (@front.loop_of[junction.a], @front.loop_of[junction.b])
  for parent, row in @rows {
    used |= u64(1) << row.place
    crossings[parent] = row.tally.price + search.pace.straying(row.tally.walls)
    walls[parent] = row.tally.price + search.pace.straying(row.tally.walls + copies)
    if @regime is :fewest {
      names = @table.loop_names(row.place)
      if names[first_loop] == names[second_loop] { walls[parent] = barred }
    }

    dearest_crossing = max(dearest_crossing, crossings[parent])
    dearest_wall = max(dearest_wall, walls[parent])
  }

  // If no child misses the goal, a full table's worth come at this price or less. The rest only
  // have to be ranked if some of those are refused.
  may_miss = @regime is :exact
    or (@regime is :slack and @least_walls + search.pace.room() < search.goal.walls)
  var floor = -1, ceiling = barred - 1
  if @rows.size == search.goal.max_rows and not may_miss {
    ceiling = min(dearest_crossing, dearest_wall + min(prices[0], prices[1]))
  }

  // While there's slack, it's enough that a wall makes at most one more loop.
  var gains = [[if @regime is :fewest { -1 } else { 1 }; 2]; max_rows]
  loop {
    for parent, row in @rows {
      var misses = [0; 3]
      if may_miss {
        if @regime is :exact { gains[parent] = @loop_gains(row, junction) }
        misses = @misses(search, row, gains[parent])
      }

      offers = [walls[parent] + prices[0], walls[parent] + prices[1], crossings[parent]]
      for number in 0..3 {
        is_wanted = (offers[number] > floor) & (offers[number] <= ceiling)
        search.ranking.offer(u8(4 * parent + number), misses[number], offers[number], is_wanted)
      }
    }

    order = search.ranking.take_order()
    for candidate in order.candidates[..order.size] {
      (parent, number) = (candidate / 4, candidate % 4)
      var child = copy @rows[parent]
      if number == 2 {
        child.tally.price = crossings[parent]
        if junction.is_plain {
          @keep(edit search, child)
        } else {
          @admit(edit search, junction, :crossing, child, edit used)
        }
      } else {
        child.tally.price = walls[parent] + prices[number]
        child.tally.walls += copies
        child.loops += gains[parent][number]
        @admit(edit search, junction, if number == 0 { :flat } else { :upright }, child, edit used)
      }

      if @next_rows.size == search.goal.max_rows { break }
    }

    if @next_rows.size == search.goal.max_rows or ceiling == barred - 1 { break }
    (floor, ceiling) = (ceiling, barred - 1)
  }

  swap(edit @rows, edit @next_rows)
  @next_rows.clear()
  @take_stock(search)
  if search.trail.is_overgrown() {
    var tips = @rows.map(row => row.tally.tip)
    search.trail.prune(edit tips)
    for at, edit row in @rows { row.tally.tip = tips[at] }
  }
}

// Returns the misses of a row's children.
inline fn Beam.misses<T>(self, search: Search, row: Row, gains: [Int; 2]) -> [Int; 3] {
  (walls, copies) = (row.tally.walls, @network.copies)
  [
    search.miss(walls + copies, @walls_needed(row.loops + gains[0])),
    search.miss(walls + copies, @walls_needed(row.loops + gains[1])),
    search.miss(walls, @walls_needed(row.loops)),
  ]
}

// Returns how many more walls a row with this many loops needs, at most.
inline fn Beam.walls_needed<T>(self, loops: Int) -> Int {
  // Each loop has two loose ends on it, or else it's one that the panel began with.
  @network.copies * (min(loops, @sweep.slot_count / 2 + @sweep.loops) - 1) + @twist_cost
}

// Sums up a new table.
fn Beam.take_stock<T: Field + Plain>(edit self, search: Search) {
  var least_walls = Int.max_value(), most_walls = 0, most_loops = 0
  for row in @rows {
    least_walls = min(least_walls, row.tally.walls)
    most_walls = max(most_walls, row.tally.walls)
    most_loops = max(most_loops, row.loops)
  }

  (@least_walls, @most_walls, @most_loops) = (least_walls, most_walls, most_loops)
  @is_level = @rows.size == search.goal.max_rows and least_walls == most_walls
  @look_forward(search)
}

// Decides how the next junctions can be woven.
inline fn Beam.look_forward<T: Field + Plain>(edit self, search: Search) {
  // A wall may make one more loop, and so call for another.
  if @regime is :slack and @slack(search) < 2 * @network.copies {
    @count_loops()
    if @slack(search) < least_slack * @network.copies { @regime = :exact }
  }

  if @regime is :exact and @slack(search) < 0 {
    @is_level &= @rows.all(row => row.loops == @most_loops)
  }

  @calm = Calm {
    most_due: if @is_level { @most_walls } else { -1 },
    least_price: @spread() + 1 - price_of_straying * @network.copies,
    least_room: search.goal.walls - @most_walls,
  }
}

inline fn Beam.slack<T>(self, search: Search) -> Int {
  search.goal.walls - (@most_walls + @walls_needed(@most_loops))
}

// Finds just how many loops each row would have if no more walls were placed.
fn Beam.count_loops<T: Field + Plain>(edit self) {
  hint.no_inline()
  is_free = List.filled_by(@sweep.slot_count, slot => not @front.is_loose(slot))
  var is_passed = copy is_free
  for edit row in @rows {
    is_passed.copy_from(is_free)
    partners = @table.row(row.place)
    row.loops = @front.loops_ahead
    while is_passed.find(false) is some(start) {
      row.loops += 1
      var slot = u32(start)
      while not is_passed[slot] {
        partner = partners[slot].slot()
        (is_passed[slot], is_passed[partner]) = (true, true)
        slot = @front.ahead[partner]
      }
    }
  }

  @most_loops = @rows.map(row => row.loops).max() else panic("the table has a row")
}

// Returns how many loops a row gains by a flat wall, and by an upright one. It follows the strand
// from one end, through the woven part and the part ahead by turns, until it's back at the
// junction.
fn Beam.loop_gains<T: Field + Plain>(self, row: Row, junction: Junction) -> [Int; 2] {
  partners = @table.row(row.place)
  is_cap_flat = Int(junction.cap is :flat)
  var slot = junction.a
  loop {
    slot = partners[slot].slot()
    if slot == junction.b { return [is_cap_flat, 1 - is_cap_flat] }
    slot = @front.ahead[slot]
    if slot == junction.b { return [1 - is_cap_flat, is_cap_flat] }
    if slot == junction.a { return [-1, -1] }
  }
}

// Adds a child to the next table, unless it can't be finished or is there already. `used` has a bit
// for each place that's taken.
inline fn Beam.admit<T: Field + Plain + Equal>(
  edit self,
  edit search: Search,
  junction: Junction,
  choice: Choice,
  row: Row,
  edit used: u64,
) {
  var child = copy row
  if choice.is_wall() or junction.tie_count > 0 {
    place = u8((~used).trailing_zeros())
    @table.copy_row(child.place, place)
    child.place = place
  }

  if not @apply(junction, choice, edit child) { return }
  if choice.is_wall() {
    child.tally.tip = search.trail.extend(child.tally.tip, junction.spot, choice)
  }

  if @keep(edit search, child) { used |= u64(1) << child.place }
}

// Adds a row that can be finished to the next table. Returns false if it's there already.
inline fn Beam.keep<T: Plain + Equal>(edit self, edit search: Search, row: Row) -> ignorable Bool {
  search.has_several |= not @next_rows.is_empty()
  if @is_known(row) { return false }
  @next_rows.push(row)
  true
}

// Makes a choice in a row, and returns whether the row can still be finished.
inline fn Beam.apply<T: Field + Plain + Equal>(
  edit self,
  junction: Junction,
  choice: Choice,
  edit row: Row,
) -> Bool {
  Junction { a, b, .. } = junction
  var closed = 0
  if choice.is_wall() {
    is_cap = choice == junction.cap
    target = if is_cap { b } else { frontier.swap_target(@table.row(row.place), a, b) }
    closed += Int(@table.join(row.place, a, target, edit row.hash) & is_cap)
    if @regime is :fewest {
      frontier.merge_names(edit @table.loop_names(row.place), @front.loop_of[a], @front.loop_of[b])
    }
  }

  for (slot, other) in junction.ties[..junction.tie_count] {
    closed += Int(@table.join(row.place, slot, other, edit row.hash))
  }

  match @front.islands.count {
    0 => closed == 1  // This is the last junction.
    1 => closed == 0
    else => closed == 0 and @joins_islands(row.place)
  }
}

// Whether a row's pieces of strand connect all the islands. If they don't, the strand on one of
// them can only close early.
fn Beam.joins_islands<T: Field + Plain>(edit self, place: Place) -> Bool {
  islands = @front.islands
  edit parents = @island_parents
  parents.clear()
  for island in 0..islands.count { parents.push(u32(island)) }
  var count = islands.count
  for slot in islands.strays {
    first = root_of(edit parents, islands.of_slot[slot])
    second = root_of(edit parents, islands.of_slot[@table.row(place)[slot].slot()])
    if first == second { continue }
    parents[max(first, second)] = min(first, second)
    count -= 1
    if count == 1 { return true }
  }

  false
}

inline fn root_of(edit parents: [u32], island: u32) -> u32 {
  var root = island
  while parents[root] != root {
    parents[root] = parents[parents[root]]
    root = parents[root]
  }

  root
}

// Whether the next table has a row with the same pairing and the same number of walls. If not, the
// row is expected to come next.
inline fn Beam.is_known<T: Plain + Equal>(edit self, row: Row) -> Bool {
  bucket = row.hash >> 22
  last = Int(@buckets[bucket])
  if last < @next_rows.size and @next_rows[last].hash >> 22 == bucket {
    for other in @next_rows {
      if other.hash == row.hash
          and other.tally.walls == row.tally.walls
          and @table.row(other.place) == @table.row(row.place) {
        return true
      }
    }
  }

  @buckets[bucket] = u8(@next_rows.size)
  false
}

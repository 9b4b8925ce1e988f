// Weaves a network's junctions, and keeps the best rows of the frontier table after each one.
import ./fold { Network }
import ./front { Front }
import ./frontier { Field, Place, Table }
import ./grid { Choice, Point }
import ./panel { allows }
import ./ranking { Candidate, max_rows }
import ./search { Search, Tally }
import ./sweep { Slot, Step, Sweep }

// Returns the rows that are left at the end, from best to worst. The axis spots will need
// `twist_cost` walls.
pub fn weave(edit search: Search, network: Network, sweep: Sweep, twist_cost: Size) -> List<Tally> {
  if sweep.slot_count <= 1 << 8 {
    weave_with<u8>(edit search, network, sweep, twist_cost)
  } else if sweep.slot_count <= 1 << 16 {
    weave_with<u16>(edit search, network, sweep, twist_cost)
  } else {
    weave_with<u32>(edit search, network, sweep, twist_cost)
  }
}

type Row {
  tally: Tally,
  loops: Int,  // if no more walls were placed
  hash: u32,
  place: Place,
}

// A junction where the ends `a` and `b` cross, unless the wall `cap` joins them or the other wall
// swaps them. After that, each pair in `ties` is joined.
type Junction {
  spot: Point,
  a: Slot,
  b: Slot,
  cap: Choice,
  ties: [(Slot, Slot); 2] = [(0, 0); 2],
  tie_count: Size = 0,
  is_plain: Bool,  // It has no ties, and leaves the islands as they were.
}

type Beam<T> {
  network: read Network,
  sweep: read Sweep,
  twist_cost: Size,
  front: Front,
  table: Table<T>,
  rows: List<Row>,  // from best to worst
  next_rows: List<Row> = [],

  // By a hash's top bits, the last of the next rows to have them. It's never cleared.
  buckets: [u8; 1024] = [0; 1024],
  island_parents: List<u32> = [],
}

fn weave_with<T: Field + Plain + Equal>(
  edit search: Search,
  network: Network,
  sweep: Sweep,
  twist_cost: Size,
) -> List<Tally> {
  first = Row { tally: Tally { walls: 0, price: 0, tip: 0 }, loops: sweep.loops, hash: 0, place: 0 }
  table = Table.new<T>(sweep.slot_count, 2 * search.goal.max_rows)
  var beam = Beam { network, sweep, twist_cost, front: Front(sweep), table, rows: [first] }
  for step in sweep.steps {
    beam.front.enter(step)
    search.pace.advance(network.copies)
    beam.choose(edit search, beam.junction_of(step))
    for number in 1..=step.followers {
      search.pace.advance(network.copies)
      beam.choose(edit search, beam.plain_junction(step.follower(number)))
    }
  }

  beam.rows.map(row => row.tally)
}

fn Beam.junction_of<T>(self, step: Step) -> Junction {
  var junction = @plain_junction(step.spot)
  junction.cap = @sweep.view.move_choice(step.cap)
  for thread in step.threads {
    junction.ties[junction.tie_count] = (thread.slot, thread.tied else continue)
    junction.tie_count += 1
  }

  junction.is_plain = junction.tie_count == 0 and step.islands == 1
  junction
}

inline fn Beam.plain_junction<T>(self, in_view: Point) -> Junction {
  (a, b) = @front.diagonals.slots_at(in_view)
  spot = @sweep.view.move_point(@network.panel.outline, in_view)
  Junction { spot, a, b, cap: @sweep.view.move_choice(:flat), is_plain: true }
}

// Replaces the table with the best of its rows' children.
fn Beam.choose<T: Field + Plain + Equal>(edit self, edit search: Search, junction: Junction) {
  (copies, mark) = (@network.copies, @network.panel.mark_at(junction.spot))
  prices = search.pace.prices_at(search.fixed, junction.spot)
  var children = [@rows[0]; 4 * max_rows], used: u64 = 0
  for parent, row in @rows {
    used |= u64(1) << row.place
    changes = @loop_changes(row, junction)
    for number, choice in Choice.all {
      var child = copy row
      if choice.is_wall() {
        child.tally.walls += copies
        child.tally.price += prices[number]
        child.loops += changes[Int(choice != junction.cap)]
      }

      child.tally.price += search.pace.straying(child.tally.walls)
      miss = search.miss(child.tally.walls, copies * (child.loops - 1) + @twist_cost)
      children[4 * parent + number] = child
      search.ranking.offer(u8(4 * parent + number), miss, child.tally.price, allows(mark, choice))
    }
  }

  order = search.ranking.take_order()
  for candidate in order.candidates[..order.size] {
    if @next_rows.size == search.goal.max_rows { break }
    @admit(edit search, junction, Choice.all[candidate % 4], children[candidate], edit used)
  }

  swap(edit @rows, edit @next_rows)
  @next_rows.clear()
  if search.trail.is_overgrown() {
    var tips = @rows.map(row => row.tally.tip)
    search.trail.prune(edit tips)
    for at, edit row in @rows { row.tally.tip = tips[at] }
  }
}

// Returns how many loops a row gains by the cap, and by the other wall. It follows the strand from
// one end, through the woven part and the part ahead by turns, until it's back at the junction.
fn Beam.loop_changes<T: Field + Plain>(self, row: Row, junction: Junction) -> [Int; 2] {
  partners = @table.row(row.place)
  var slot = junction.a
  loop {
    slot = partners[slot].slot()
    if slot == junction.b { return [1, 0] }
    slot = @front.ahead[slot]
    if slot == junction.b { return [0, 1] }
    if slot == junction.a { return [-1, -1] }
  }
}

// Adds a child to the next table, unless it can't be finished or is there already. `used` has a bit
// for each place that's taken.
inline fn Beam.admit<T: Field + Plain + Equal>(
  edit self,
  edit search: Search,
  junction: Junction,
  choice: Choice,
  take child: Row,
  edit used: u64,
) {
  if choice.is_wall() or junction.tie_count > 0 {
    place = u8((~used).trailing_zeros())
    @table.copy_row(child.place, place)
    child.place = place
  }

  if (choice.is_wall() or not junction.is_plain) and not @apply(junction, choice, edit child) {
    return
  }

  search.has_several |= not @next_rows.is_empty()
  if @is_known(child) { return }
  if choice.is_wall() {
    child.tally.tip = search.trail.extend(child.tally.tip, junction.spot, choice)
  }

  used |= u64(1) << child.place
  @next_rows.push(child)
}

// Makes a choice in a row, and returns whether the row can still be finished.
inline fn Beam.apply<T: Field + Plain>(
  edit self,
  junction: Junction,
  choice: Choice,
  edit row: Row,
) -> Bool {
  Junction { a, b, .. } = junction
  var closed = 0
  if choice.is_wall() {
    is_cap = choice == junction.cap
    target = if is_cap { b } else { frontier.swap_target(@table.row(row.place), a, b) }
    closed += Int(@table.join(row.place, a, target, edit row.hash) & is_cap)
  }

  for (slot, other) in junction.ties[..junction.tie_count] {
    closed += Int(@table.join(row.place, slot, other, edit row.hash))
  }

  match @front.islands.count {
    0 => closed == 1  // This is the last junction.
    1 => closed == 0
    else => closed == 0 and @joins_islands(row.place)
  }
}

// Whether a row's pieces of strand connect all the islands. If they don't, the strand on one of
// them can only close early.
fn Beam.joins_islands<T: Field + Plain>(edit self, place: Place) -> Bool {
  islands = @front.islands
  edit parents = @island_parents
  parents.clear()
  for island in 0..islands.count { parents.push(u32(island)) }
  var count = islands.count
  for slot in islands.strays {
    first = root_of(edit parents, islands.of_slot[slot])
    second = root_of(edit parents, islands.of_slot[@table.row(place)[slot].slot()])
    if first == second { continue }
    parents[max(first, second)] = min(first, second)
    count -= 1
    if count == 1 { return true }
  }

  false
}

inline fn root_of(edit parents: [u32], island: u32) -> u32 {
  var root = island
  while parents[root] != root {
    parents[root] = parents[parents[root]]
    root = parents[root]
  }

  root
}

// Whether the next table has a row with the same pairing and the same number of walls. If not, the
// row is expected to come next.
inline fn Beam.is_known<T: Plain + Equal>(edit self, row: Row) -> Bool {
  bucket = row.hash >> 22
  last = Int(@buckets[bucket])
  if last < @next_rows.size and @next_rows[last].hash >> 22 == bucket {
    for other in @next_rows {
      if other.hash == row.hash
          and other.tally.walls == row.tally.walls
          and @table.row(other.place) == @table.row(row.place) {
        return true
      }
    }
  }

  @buckets[bucket] = u8(@next_rows.size)
  false
}

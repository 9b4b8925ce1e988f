// Weaves a network's junctions, and keeps the best rows of the frontier table after each one.
//
// The table soon fills with rows whose prices are nearly the same. Then at most junctions they all
// take the crossing, which changes nothing, and at most others they all take the same wall. Their
// children only have to be ranked at the few that are left.
part beam_alike, beam_children, beam_loops, beam_naps

import masks
import ./design { Design }
import ./fold { Network }
import ./front { Front }
import ./frontier { Field, Place, Table, max_places }
import ./grid { Choice, Point }
import ./islands { Islands }
import ./pace { Calm, never_calm, price_of_straying }
import ./panel { allows }
import ./ranking { Order, max_rows }
import ./search { Loom }
import ./survey { Meeting, Survey }
import ./sweep { Slot, Step, Sweep }
import ./table_search { Search, Tally }
import ./trail { Tip }

// Returns the rows that are left at the end, from best to worst. Returns none if a nap was too
// long, and then the search has to start again.
pub fn weave(edit search: Search, loom: Loom) -> List<Tally>? {
  names = max(loom.sweep.slot_count, if search.drops_spare_walls { loom.sweep.loops } else { 0 })
  if names <= 1 << 8 {
    weave_with<u8>(edit search, loom)
  } else if names <= 1 << 16 {
    weave_with<u16>(edit search, loom)
  } else {
    weave_with<u32>(edit search, loom)
  }
}

// The rows of a table, from best to worst. The arrays are padded with copies of the first.
type Rows {
  size: Int = 1,
  prices: [Size; max_rows] = [0; max_rows],
  walls: [Size; max_rows] = [0; max_rows],  // apart from the shared ones
  places: [Place; max_rows] = [0; max_rows],
} where 0 <= size <= max_rows

// What stays the same for as long as a row takes crossings.
type History {
  walls: Size = 0,  // apart from the shared ones
  loops: Int = 0,   // if no more walls were placed, apart from the shared ones
  tip: Tip = 0,
}

// A junction where the ends `a` and `b` cross, unless the wall `cap` joins them or the other wall
// swaps them. After that, each pair in `ties` is joined.
type Junction {
  spot: Point,
  a: Slot,
  b: Slot,
  cap: Choice,
  ties: [(Slot, Slot); 2] = [(0, 0); 2],
  tie_count: Size = 0,
  keeps_islands: Bool = true,  // It splits none, and finishes none.
  is_plain: Bool = true,       // It keeps the islands, and has no ties.
}

// A row's loops say how many more walls it needs. Counting them takes work at every junction, so
// that's put off while there's slack, which means that no row can be near to having too many walls.
//
// If only the fewest walls will do, every wall has to merge two loops. A row with any other wall
// comes after all those without, and so do its children, so it's never made. Then it's enough to
// know which of the panel's own loops a row has merged.
type Regime = slack | exact | fewest

type Beam<T> {
  regime: Regime,
  network: read Network,
  sweep: read Sweep,
  fixed: read Design,
  twist_cost: Size,
  front: Front,
  islands: Islands,
  table: Table<T>,
  rows: Rows = Rows {},
  histories: [History; max_places] = [History {}; max_places],  // by place
  hashes: [u32; max_places] = [0; max_places],  // by place
  shared_walls: Size = 0,  // that every row took at once
  shared_loops: Size = 0,  // that those may have made, since the loops were counted
  survey: Survey = Survey(),
  pieces_followed: Size = 0,  // for rows that the survey doesn't know, since it was made

  // Whether the table is full, and its rows have the same walls and the same miss.
  is_level: Bool = false,

  // These sum up the rows, with what they share. `most_loops` may be too high.
  least_walls: Int = 0,
  most_walls: Int = 0,
  most_loops: Int,
  calm: Calm = never_calm,
  is_asleep: Bool = false,
}

// The beam looks for a shortcut after this many junctions.
const stride = 32

fn Beam.new<T: Field>(search: Search, loom: Loom) -> Beam<T> {
  from loom

  plan = loom.sweep
  loop_count = if search.drops_spare_walls { min(plan.loops, plan.slot_count / 2) } else { 0 }
  var beam = Beam {
    regime: if search.drops_spare_walls { :fewest } else { :slack },
    network: loom.network,
    sweep: loom.sweep,
    fixed: loom.fixed,
    twist_cost: loom.twist_cost,
    front: Front(loom.sweep),
    islands: Islands(loom.sweep),
    table: Table.new<T>(plan.slot_count, 2 * search.tuning.max_rows, loop_count),
    most_loops: plan.loops,
  }

  beam.histories[0].loops = plan.loops
  beam.take_stock(search)
  beam
}

fn weave_with<T: Field>(edit search: Search, loom: Loom) -> List<Tally>? {
  var beam = Beam.new<T>(search, loom)
  while beam.front.reached < loom.sweep.junction_count {
    if beam.is_decided(search) { return [beam.tally(0)] }
    if beam.is_drowsy(search) and not beam.weave_to_deadline(edit search) { return none }
    beam.weave_to(edit search, min(beam.front.reached + stride, loom.sweep.junction_count))
  }

  List.filled_by(beam.rows.size, rank => beam.tally(rank))
}

// Whether the best row needs no more walls, and no other can overtake it.
fn Beam.is_decided<T>(self, search: Search) -> Bool {
  @regime is :fewest
    and @histories[@rows.places[0]].loops == 1
    and (@least_walls == @most_walls or @most_walls <= search.pace.walls_due)
}

// Goes on until this many junctions are woven.
fn Beam.weave_to<T: Field>(edit self, edit search: Search, limit: Size) {
  while @front.reached < limit {
    if @front.followers == 0 {
      @front.enter((position, name) => if @regime is :fewest {
        for place in @rows.places[..@rows.size] {
          @table.loop_names(place)[position] = T.from_slot(name)
        }
      })

      keeps_islands = @islands.enter(@front.step())
      @survey.enter(@front.step())
      search.pace.advance(@network.copies)
      junction = @junction_of(@front.step(), keeps_islands)
      if not (junction.is_plain and search.pace.is_calm(@calm)) { @weave(edit search, junction) }
    } else {
      most = min(@front.followers, limit - @front.reached)
      calm = search.pace.pass_calm(@network.copies, @calm, most)
      @front.pass_followers(min(calm + 1, most))
      if calm < most { @weave(edit search, @plain_junction()) }
    }
  }
}

fn Beam.junction_of<T>(self, step: Step, keeps_islands: Bool) -> Junction {
  var junction = @plain_junction()
  junction.cap = @sweep.view.move_choice(step.cap)
  for thread in step.threads {
    junction.ties[junction.tie_count] = (thread.slot, thread.tied else continue)
    junction.tie_count += 1
  }

  junction.keeps_islands = keeps_islands
  junction.is_plain = keeps_islands and junction.tie_count == 0
  junction
}

inline fn Beam.plain_junction<T>(self) -> Junction {
  (a, b) = @front.diagonals.slots_at(@front.spot)
  spot = @sweep.view.move_point(@network.panel.outline, @front.spot)
  Junction { spot, a, b, cap: @sweep.view.move_choice(:flat) }
}

// This stands for the price of a wall that isn't allowed.
const barred = 1 << 60

fn Beam.weave<T: Field>(edit self, edit search: Search, junction: Junction) {
  if @regime is :fewest and (@is_asleep or not @can_merge()) {
    if not @coast(search, junction) { @choose(edit search, junction, [barred, barred]) }
    return
  }

  var prices = search.pace.prices_at(@fixed, junction.spot)
  mark = @network.panel.mark_at(junction.spot)
  if mark is not :blank {
    for number in 0..2 {
      if not allows(mark, Choice.all[number]) { prices[number] = barred }
    }
  }

  if not @choose_alike(edit search, junction, prices) { @choose(edit search, junction, prices) }
}

// Whether a wall at the latest junction would merge two loops in some row.
inline fn Beam.can_merge<T: Field>(self) -> Bool {
  (first, second) = @front.loops_here()
  first != second
    and @places().any(place => @table.loop_names(place)[first] != @table.loop_names(place)[second])
}

inline fn Beam.adopt<T: Field>(edit self, search: Search, rows: Rows) {
  @rows = rows
  for k in @rows.size..max_rows {
    (@rows.prices[k], @rows.walls[k]) = (@rows.prices[0], @rows.walls[0])
  }

  @take_stock(search)
}

// Sums up a new table.
inline fn Beam.take_stock<T: Field>(edit self, search: Search) {
  var least = Int.max_value(), most = 0
  for walls in @rows.walls { (least, most) = (min(least, walls), max(most, walls)) }
  (@least_walls, @most_walls) = (@shared_walls + least, @shared_walls + most)
  @is_level = @rows.size == search.tuning.max_rows and least == most
  @look_forward(search)
}

// Decides how the next junctions can be woven.
inline fn Beam.look_forward<T: Field>(edit self, search: Search) {
  // A wall may make one more loop, and so call for another.
  if @regime is :exact or (@regime is :slack and @slack(search) < 2 * @network.copies) {
    @watch_loops(search)
  }

  @calm = if @is_asleep {
    pace.always_calm
  } else {
    Calm {
      most_due: if @is_level { @most_walls } else { -1 },
      least_price: @spread() + 1 - price_of_straying * @network.copies,
      least_room: search.target - @most_walls,
    }
  }
}

inline fn Beam.spread<T>(self) -> Int { @rows.prices[@rows.size - 1] - @rows.prices[0] }

inline fn Beam.places<T>(self) -> [Place] { @rows.places[..@rows.size] }

fn Beam.tally<T>(self, rank: Int) -> Tally {
  tip = @histories[@rows.places[rank]].tip
  Tally { walls: @shared_walls + @rows.walls[rank], price: @rows.prices[rank], tip }
}

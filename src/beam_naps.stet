// Passes over the long stretches in which no wall is due, when only the fewest walls will do.
//
// There the table has some settled rows, which take every crossing and keep their prices. The rest
// have placed a wall early, and pay more at each junction, until newer ones push them out. Making
// those is most of the work, and they only matter in two ways: enough of them can push out a
// settled row, and the last of them are still there when something happens. So a scout goes ahead,
// by prices alone, to the first junction where either may be so. The beam naps, with just its
// settled rows, and wakes a little before that deadline. The early rows that it never made have a
// least price, which keeps rising. Once the table is full of cheaper rows, it's just as if they had
// been made.
part of beam

// These count junctions. Walls may be placed after `wake`, and the table has to be whole again by
// the end of `deadline`.
type Nap { wake: Size, deadline: Size }

// Whether a nap might save work. The best row has to be a settled one.
fn Beam.is_drowsy<T>(self, search: Search) -> Bool {
  @regime is :fewest
    and search.tuning.warm_up is not none
    and search.pace.walls_due <= @least_walls
    and @shared_walls + @rows.walls[0] == @least_walls
    and not (@is_level and @calm.least_price <= 0)
}

// Weaves at least up to the next deadline. Returns false if the table wasn't whole again by then,
// which spoils the beam.
fn Beam.weave_to_deadline<T: Field>(edit self, edit search: Search) -> Bool {
  nap = @scout(search)
  if nap.wake > @front.reached {
    @fall_asleep(search)
    @weave_to(edit search, nap.wake)
    @is_asleep = false
    @take_stock(search)
    while not @is_whole(search, nap) {
      if @front.reached == nap.deadline { return false }
      @weave_to(edit search, @front.reached + 1)
    }
  }

  @weave_to(edit search, nap.deadline)
  true
}

fn Beam.fall_asleep<T: Field>(edit self, search: Search) {
  var settled = Brood { taken: 0, waiting: 0 }
  for rank, place in @places() {
    if @rows.walls[rank] == @rows.walls[0] {
      settled.add(place, @rows.prices[rank], @rows.walls[0])
    }
  }

  @is_asleep = true
  @adopt(search, settled.rows)
}

// The best row is the same one throughout. A row that was never made has paid more than it for at
// least one wall, at each junction from `wake` on.
fn Beam.is_whole<T>(self, search: Search, nap: Nap) -> Bool {
  least_missing = price_of_straying * @network.copies * (@front.reached - nap.wake + 1)
  @rows.size == search.tuning.max_rows and @spread() < least_missing
}

// A row that may exist and cost no more than the dearest settled row, by `margin`. It's the row
// with this rank, or one that comes from it.
type Rival { margin: Int, early_walls: Int, rank: Int }

// Follows every row that could push out a settled one. It has too many, if anything, since it
// doesn't know about repeats, marks, crowding or the loops that early walls have merged.
type Rivals {
  settled: List<Rival>,
  early: List<Rival>,
  room: Int,
  most_early: Int,
  step_price: Int,
}

// Returns false if there may be more rows than the table holds. `merging` has a bit for each rank.
inline fn Rivals.advance(edit self, merging: u32, wall_prices: [Int; 2]) -> Bool {
  var kept = 0
  if merging != 0 {
    for at in 0..@early.size { @add_children(copy @early[at], merging, wall_prices) }
    for at in 0..@settled.size { @add_children(copy @settled[at], merging, wall_prices) }
  }

  for at in 0..@early.size {
    var rival = copy @early[at]
    rival.margin -= @step_price * rival.early_walls
    @early[kept] = rival
    kept += Int(rival.margin >= 0)
  }

  @early.truncate(kept)
  kept <= @room
}

inline fn Rivals.add_children(edit self, parent: Rival, merging: u32, wall_prices: [Int; 2]) {
  if parent.early_walls >= @most_early or (merging >> parent.rank) & 1 == 0 { return }
  for price in wall_prices {
    child = Rival { ..parent, margin: parent.margin - price, early_walls: parent.early_walls + 1 }
    if child.margin >= @step_price * child.early_walls { @early.push(child) }
  }
}

fn Beam.rivals<T>(self, search: Search) -> Rivals {
  step_price = price_of_straying * @network.copies
  last = @rows.walls[..@rows.size].find_last(@rows.walls[0]) else 0
  most_early = @histories[@rows.places[0]].loops - 1
  var rivals = Rivals {
    settled: [],
    early: [],
    room: search.tuning.max_rows,
    most_early,
    step_price,
  }

  for rank in 0..@rows.size {
    early_walls = (@rows.walls[rank] - @rows.walls[0]) / @network.copies
    rival = Rival { margin: @rows.prices[last] - @rows.prices[rank], early_walls, rank }
    if early_walls == 0 { rivals.room -= 1 }
    if rival.margin < step_price { continue }
    if early_walls == 0 { rivals.settled.push(rival) } else { rivals.early.push(rival) }
  }

  rivals
}

// Finds the last junction before a wall falls due, a settled row may be lost, or the loops at the
// frontier change. The beam has to wake in time for the best row to have `warm_up` chances of a
// wall.
fn Beam.scout<T: Field>(self, search: Search) -> Nap {
  var front = copy @front, pace = copy search.pace, rivals = @rivals(search)
  var ranks: u32 = 1
  for rival in rivals.settled + rivals.early { ranks |= u32(1) << rival.rank }
  var chances = List.filled((search.tuning.warm_up else 0) + 1, @front.reached), oldest = 0
  loops = (front.loop_count(), front.loops_ahead)
  loop {
    if front.followers > 0 {
      front.pass_followers(1)
    } else {
      front.enter((_, _) => {})
      if front.step().islands != 1 or (front.loop_count(), front.loops_ahead) != loops { break }
    }

    pace.advance(@network.copies)
    if pace.walls_due > @least_walls { break }
    (first, second) = front.loops_here()
    merging = if first == second { 0 } else { @merging_rows(first, second, ranks) }
    if not rivals.advance(merging, pace.prices) { break }
    if merging & 1 == 1 {
      chances[oldest] = front.reached
      oldest = if oldest + 1 == chances.size { 0 } else { oldest + 1 }
    }
  }

  Nap { wake: chances[oldest], deadline: front.reached - 1 }
}

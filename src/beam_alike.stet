// The junctions at which every row makes the same choice, so that the rows change in place.
part of beam

// Makes the same choice in every row, if those would be the best children. Returns whether it did.
inline fn Beam.choose_alike<T: Field>(
  edit self,
  edit search: Search,
  junction: Junction,
  prices: [Int; 2],
) -> Bool {
  if not @is_level or search.pace.room() < @calm.least_room or @islands.count != 1 { return false }

  (walls, spread) = (@most_walls, @spread())
  crossing = search.pace.straying(walls) - search.pace.straying(walls + @network.copies)
  (cheaper, dearer) = (min(prices[0], prices[1]), max(prices[0], prices[1]))
  if spread + crossing < cheaper { return @cross_all(junction) }

  if @regime is not :slack or junction.tie_count > 0 or spread + cheaper >= min(dearer, crossing) {
    return false
  }

  wall: Choice = if prices[0] < prices[1] { :flat } else { :upright }
  if wall != junction.cap {
    @swap_all(junction.a, junction.b)
  } else if not @cap_all(junction.a, junction.b) {
    return false
  }

  search.trail.place(junction.spot, wall)
  @shared_walls += @network.copies
  @most_walls += @network.copies
  @least_walls = @most_walls
  @shared_loops += 1
  @most_loops += 1
  @look_forward(search)
  true
}

// Takes the crossing in every row, where none may place a wall, unless that would change their
// order. Returns whether it did.
simd fn Beam.coast<T: Field>(edit self, search: Search, junction: Junction) -> Bool {
  due: Size = search.pace.walls_due
  shared = @shared_walls
  var prices = [0; max_rows], next = [0; max_rows]
  for k in 0..max_rows {
    early = shared + @rows.walls[k] - due
    prices[k] = @rows.prices[k] + price_of_straying * max(early, -early)
  }

  for k in 0..max_rows { next[k] = prices[min(k + 1, max_rows - 1)] }
  overtaken = masks.bitmask_x32(k => next[k] < prices[k]) & ((u32(1) << (@rows.size - 1)) - 1)
  if overtaken != 0 or not @cross_all(junction) { return false }
  for k in 0..max_rows { @rows.prices[k] = prices[k] }
  true
}

// Takes the crossing in every row, unless a row might be dropped. Returns whether it did.
inline fn Beam.cross_all<T: Field>(edit self, junction: Junction) -> Bool {
  (slot, other) = junction.ties[0]
  junction.is_plain or (junction.tie_count == 1 and @islands.count == 1 and @cap_all(slot, other))
}

// A swap can't close a loop, or make two rows the same.
fn Beam.swap_all<T: Field>(edit self, a: Slot, b: Slot) {
  for place in @rows.places[..@rows.size] {
    _ = @table.join(place, a, frontier.swap_target(@table.row(place), a, b), edit @hashes[place])
  }
}

// Joins two ends in every row. If that would close a loop, or might make two rows the same, it
// changes nothing and returns false.
fn Beam.cap_all<T: Field>(edit self, a: Slot, b: Slot) -> Bool {
  first = @table.row(@rows.places[0])
  (first_a, first_b) = (first[a].slot(), first[b].slot())
  var varies_a: u32 = 0, varies_b: u32 = 0
  for place in @places() {
    partners = @table.row(place)
    if partners[a].slot() == b { return false }
    varies_a |= partners[a].slot() ^ first_a
    varies_b |= partners[b].slot() ^ first_b
  }

  // Two rows that agree about either end will still differ.
  if varies_a != 0 and varies_b != 0 and @may_merge(a, b) { return false }
  for place in @rows.places[..@rows.size] { _ = @table.join(place, a, b, edit @hashes[place]) }
  true
}

simd fn Beam.may_merge<T: Field>(self, a: Slot, b: Slot) -> Bool {
  var hashes = [u32(0); max_rows], matches = [u32(0); max_rows]
  for at, place in @places() {
    partners = @table.row(place)
    hashes[at] = @hashes[place] +% @table.hash_change(a, b, partners[a].slot(), partners[b].slot())
  }

  for hash in hashes[..@rows.size] {
    for k in 0..max_rows { matches[k] = matches[k] +% u32(hashes[k] == hash) }
  }

  matches[..@rows.size].any(count => count > 1)
}

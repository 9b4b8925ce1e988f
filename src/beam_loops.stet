// Counts the loops that a row would have if no more walls were placed.
part of beam

// The slack ends once it's down to this many walls.
const least_slack = 6

// Returns how many more walls a row with this many loops needs, at most.
inline fn Beam.walls_needed<T>(self, loops: Int) -> Int {
  // Each loop has two loose ends on it, or else it's one that the panel began with.
  @network.copies * (min(loops, @sweep.slot_count / 2 + @sweep.loops) - 1) + @twist_cost
}

inline fn Beam.slack<T>(self, search: Search) -> Int {
  search.target - (@most_walls + @walls_needed(@most_loops))
}

// Returns a row's loops, or with slack an upper bound. A wall makes at most one more.
inline fn Beam.loops_at<T>(self, place: Place) -> Int { @histories[place].loops + @shared_loops }

// Brings the count up to date, where a row may be near to having too many walls.
fn Beam.watch_loops<T: Field>(edit self, search: Search) {
  if @regime is :slack { @count_loops() }

  // A survey is made once going without has cost as much, so it never adds much to the time.
  if @pieces_followed > 2 * @rows.size * @sweep.slot_count { @make_survey() }
  var least = Int.max_value(), most = 0
  for place in @places() {
    (least, most) = (min(least, @loops_at(place)), max(most, @loops_at(place)))
  }

  @most_loops = most
  if @slack(search) < least_slack * @network.copies { @regime = :exact }
  if @slack(search) < 0 and least < most { @is_level = false }
}

fn Beam.count_loops<T: Field>(edit self) {
  is_free = List.filled_by(@sweep.slot_count, slot => not @islands.is_loose(slot))
  var is_passed = copy is_free
  for place in @rows.places[..@rows.size] {
    is_passed.copy_from(is_free)
    partners = @table.row(place)
    var loops = @front.loops_ahead, start = 0
    while is_passed[start..].find(false) is some(gap) {
      start += gap
      loops += 1
      var slot = u32(start)
      while not is_passed[slot] {
        partner = partners[slot].slot()
        (is_passed[slot], is_passed[partner]) = (true, true)
        slot = @front.ahead[partner]
      }
    }

    @histories[place].loops = loops
  }

  @shared_loops = 0
}

// Returns how many loops a row gains by a flat wall, and by an upright one.
inline fn Beam.loop_gains<T: Field>(edit self, place: Place, junction: Junction) -> [i8; 2] {
  Junction { a, b, cap, .. } = junction
  is_cap_flat = i8(cap is :flat)
  match @survey.meeting(place, a, b) else @follow(place, a, b) {
    :opposed => [is_cap_flat, 1 - is_cap_flat]
    :alike => [1 - is_cap_flat, is_cap_flat]
    :apart => [-1, -1]
  }
}

// Follows the strand from `a`, through the woven part and the part ahead by turns, until it's at
// one of the two ends.
fn Beam.follow<T: Field>(edit self, place: Place, a: Slot, b: Slot) -> Meeting {
  partners = @table.row(place)
  var slot = a
  loop {
    @pieces_followed += 1
    slot = partners[slot].slot()
    if slot == b { return :opposed }
    slot = @front.ahead[slot]
    if slot == b { return :alike }
    if slot == a { return :apart }
  }
}

fn Beam.make_survey<T: Field>(edit self) {
  (@survey, @pieces_followed) = (Survey(), 0)
  for place in @rows.places[..@rows.size] {
    @survey.add_row(place, @table.row(place), @front.ahead, slot => @islands.is_loose(slot))
  }
}

// Decides where walls would look best. Left to itself, the search would put them all at one end.
import random
import ./design { Design }
import ./grid { Point }

// This is paid at each spot, for each wall that's early or late.
pub const price_of_straying = 16

// A cell with walls along three sides holds only a tight curl, which looks like a mistake. This is
// the price of one more such wall, by how many the cell already has.
pub const price_of_crowding = [0, 24, 400, 400]

// No wall costs more than this.
pub const max_wall_price = price_of_straying + price_of_crowding[3]

// What the search hopes for once it has decided a spot. The spots are divided into as many
// stretches as there are walls to place, and a wall falls due at a random spot in each.
pub type Pace {
  pub readonly walls_due: Size = 0,

  // What a flat and an upright wall cost here, apart from crowding. They're random, to settle ties.
  pub readonly prices: [Int; 2] = [0, 0],
  pub readonly walls: Size,
  total: Size,  // spots, with their copies
  passed: Int = 0,
  threshold: F64,
  rng: random.Rng,
}

pub fn Pace.new(walls: Size, total: Size, seed: Int) -> Pace {
  var rng = random.new(seed)
  threshold = rng.float()
  Pace { walls, total, threshold, rng }
}

// Moves on to the next spot, which stands for `copies` walls.
pub inline fn Pace.advance(edit self, copies: Size) {
  @passed += copies
  share = F64(@walls) * F64(@passed) / F64(@total)
  if share > F64(@walls_due) + @threshold * F64(copies) {
    @walls_due += copies
    @threshold = @rng.float()
  }

  @prices[0] = @rng.below(price_of_straying)
  @prices[1] = @rng.below(price_of_straying)
}

// The spots at which no row would do better to place a wall, and nor would any miss the goal.
pub data Calm { most_due: Int, least_price: Int, least_room: Int }

pub const always_calm = Calm { most_due: Int.max_value(), least_price: 0, least_room: 0 }
pub const never_calm = Calm { most_due: -1, least_price: 0, least_room: 0 }

pub inline fn Pace.is_calm(self, calm: Calm) -> Bool {
  (@walls_due <= calm.most_due)
    & (min(@prices[0], @prices[1]) >= calm.least_price)
    & (@room() >= calm.least_room)
}

// Moves on by up to `limit` spots, and stops at the first that isn't calm. Returns how many were.
pub fn Pace.pass_calm(edit self, copies: Size, calm: Calm, limit: Int) -> Int {
  var pace = copy self, passed = 0
  while passed < limit {
    pace.advance(copies)
    if not pace.is_calm(calm) { break }
    passed += 1
  }

  self = pace
  passed
}

// Moves on past any of the first `passed` spots that it hasn't reached.
pub fn Pace.pass_to(edit self, passed: Size, copies: Size) {
  _ = @pass_calm(copies, always_calm, (passed - @passed) / copies)
}

// Returns how many walls the later spots could take.
pub inline fn Pace.room(self) -> Int { @total - @passed }

// Returns what a row pays here for the number of walls that it has.
pub inline fn Pace.straying(self, walls: Int) -> Int {
  price_of_straying * (walls - @walls_due).abs()
}

// Returns what a flat and an upright wall cost at this spot. `fixed` has the fixed walls.
pub fn Pace.prices_at(self, fixed: Design, spot: Point) -> [Int; 2] {
  crowding = price_of_crowding[fixed.closed_sides_beside(spot)]
  if spot.is_on_flat_side() {
    [@prices[0] + crowding, @prices[1]]
  } else {
    [@prices[0], @prices[1] + crowding]
  }
}

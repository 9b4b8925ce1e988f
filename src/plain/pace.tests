// Decides where walls would look best. Left to itself, the search would put them all at one end.
import random
import /src/design { Design }
import /src/grid { Choice, Point, Port }

// What the search hopes for once it has decided a spot.
pub data Pace {
  walls_due: Size,
  room: Size,  // how many walls the later spots could take

  // What each kind of wall costs here. It's partly random, to settle ties.
  flat_price: Size,
  upright_price: Size,
}

// This is paid at each spot, for each wall that's early or late.
pub const price_of_straying = 16

// A cell with walls along three sides holds only a tight curl, which looks like a mistake. This is
// the price of one more such wall, by how many the cell already has.
const price_of_crowding = [0, 24, 400, 400]

// A spot that's to be decided, and how many walls it stands for.
pub data Place { spot: Point, copies: Size }

// Divides the spots into as many stretches as there are walls to place, and makes a wall due at a
// random spot in each. `places` is in the order of the sweep, and `fixed` has the fixed walls.
pub fn schedule(fixed: Design, places: [Place], walls: Size, edit rng: random.Rng) -> List<Pace> {
  total = places.sum(place => place.copies)
  var paces = List<Pace>(), passed = 0, walls_due = 0, threshold = rng.float()
  for Place { spot, copies } in places {
    passed += copies
    share = F64(walls) * F64(passed) / F64(total)
    if share > F64(walls_due) + threshold * F64(copies) {
      walls_due += copies
      threshold = rng.float()
    }

    paces.push(Pace {
      walls_due,
      room: total - passed,
      flat_price: rng.below(price_of_straying) + crowding(fixed, spot, :flat),
      upright_price: rng.below(price_of_straying) + crowding(fixed, spot, :upright),
    })
  }

  paces
}

fn crowding(fixed: Design, spot: Point, wall: Choice) -> Size {
  if wall != spot.border_wall() { return 0 }
  (before, after) = (Port { spot, heading: 0 }.cell(), Port { spot, heading: 3 }.cell())
  price_of_crowding[max(closed_sides(fixed, before), closed_sides(fixed, after))]
}

fn closed_sides(design: Design, cell: Point) -> Int {
  [(0, -1), (-1, 0), (1, 0), (0, 1)].count(((dx, dy)) => {
    side = Point { x: cell.x + dx, y: cell.y + dy }
    design.choice_at(side) == side.border_wall()
  })
}

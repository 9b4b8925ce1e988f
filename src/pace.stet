// Spreads walls evenly over a panel. Left to itself, the search would put them all at one end.
import random

// What the search hopes for once it has decided a spot.
pub data Pace {
  walls_due: Size,
  room: Size,  // how many walls the later spots could take

  // A small random price for each kind of wall, which settles ties.
  flat_price: Size,
  upright_price: Size,
}

// Being one wall off the pace costs more than any wall's price.
pub const price_of_straying = 16

// Divides the spots into as many stretches as there are walls to place, and makes a wall due at a
// random spot in each. `copies` has how many walls each spot stands for, in the order of the sweep.
pub fn schedule(copies: [Size], walls: Size, edit rng: random.Rng) -> List<Pace> {
  total = copies.sum()
  var paces = List<Pace>(), passed = 0, walls_due = 0, threshold = rng.float()
  for count in copies {
    passed += count
    share = F64(walls) * F64(passed) / F64(total)
    if share > F64(walls_due) + threshold * F64(count) {
      walls_due += count
      threshold = rng.float()
    }

    paces.push(Pace {
      walls_due,
      room: total - passed,
      flat_price: rng.below(price_of_straying),
      upright_price: rng.below(price_of_straying),
    })
  }

  paces
}

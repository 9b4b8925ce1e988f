// How many walls the axis spots still need, for one loop to unfold into one strand.
import ./fold { AxisSpot }
import ./symmetry { Symmetry }
import ./twist { Twist, twist_count }

// By a twist's index, the fewest walls that turn it into one that unfolds whole, or none if no
// walls do.
pub type Costs = [Size?; twist_count]

// An axis may have a million spots, but they have only a few different costs between them.
pub type TwistCosts {
  distinct: List<Costs>,
  numbers: List<u32>,  // of the costs before each spot, and after the last
}

pub fn TwistCosts.new(symmetry: Symmetry, spots: [AxisSpot]) -> TwistCosts {
  claim if symmetry is :asymmetric and spots.is_empty() {
    every cost in result.before(0) { cost is not none }
  }

  var distinct: List<Costs> = [final_costs(symmetry)], numbers = List.filled(spots.size + 1, u32(0))
  for at, axis in reverse spots {
    // Along an axis, the spots are mostly alike, and the costs soon stop changing.
    if spots.get(at + 2) is some(later)
        and later.copies == axis.copies
        and later.choices == axis.choices
        and numbers[at + 3] == numbers[at + 1] {
      numbers[at] = numbers[at + 2]
      continue
    }

    costs = costs_before(axis, distinct[numbers[at + 1]])
    number = distinct.find_last_where(known => known == costs) else distinct.size
    if number == distinct.size { distinct.push(costs) }
    numbers[at] = u32(number)
  }

  TwistCosts { distinct, numbers }
}

// Returns what the spots from `at` on need, by the twist before them.
pub inline fn TwistCosts.before(self, at: Size) -> read Costs { @distinct[@numbers[at]] }

fn final_costs(symmetry: Symmetry) -> Costs {
  claim if symmetry is :asymmetric {
    every cost in result { cost is not none }
  }

  var costs: Costs = [none; twist_count]
  for index in 0..twist_count {
    if Twist.from_index(index).unfolds_whole(symmetry) { costs[index] = 0 }
  }

  costs
}

fn costs_before(axis: AxisSpot, after: Costs) -> Costs {
  var costs: Costs = [none; twist_count]
  for index in 0..twist_count {
    for (choice, added) in axis.choices {
      rest = after[Twist.from_index(index).plus(added).index()] else continue
      cost = axis.walls_of(choice) + rest
      costs[index] = min(cost, costs[index] else cost)
    }
  }

  costs
}

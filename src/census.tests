// Counts a panel's designs exactly, on panels that are too large to try each one. It works on the
// whole panel, so it knows nothing of folds, twists or islands, and it drops no way that could
// work.
//
// A segment has an end at each of two spots. An end is named by its spot and the way to the other.
import ./grid { Choice, Point }
import ./model
import ./panel { Panel }

// `fewest_walls` includes the fixed ones.
pub data Census { designs: Int, fewest_walls: Int }

// For each end, the end at the far side of its piece of strand, or -1 once it's tied.
type Pairing = List<i16>

type End { spot: Point, dx: Int, dy: Int }

// One way to decide a spot and its copies.
type Option { ties: List<(Int, Int)>, walls: Int }

// Returns none if the panel has no design.
pub fn of(panel: Panel) -> Census? {
  ends = number_ends(panel)
  var first: Pairing = List.filled(ends.size, i16(0))
  for End { spot, dx, dy }, number in ends {
    first[number] =
      i16(ends[End { spot: Point { x: spot.x + dx, y: spot.y + dy }, dx: -dx, dy: -dy }])
  }

  // The sets with no choice go first, which is quicker.
  sets = options_by_set(panel, ends).sorted_by(options => options.size > 1)
  var ways = Map.of_pairs([(first, Census { designs: 1, fewest_walls: 0 })]), loose = ends.size
  for options in sets {
    var next = Map<Pairing, Census>()
    for pairing, census in ways {
      for option in options {
        var tied = copy pairing
        if not tie(edit tied, option.ties, loose) { continue }
        walls = census.fewest_walls + option.walls
        edit merged = next.get_or_insert(tied, Census { designs: 0, fewest_walls: walls })
        merged.designs = min(merged.designs + census.designs, many)
        merged.fewest_walls = min(merged.fewest_walls, walls)
      }
    }

    ways = next
    loose -= 2 * (try options.first()).ties.size
  }

  ways.values().first()
}

// The count stops here.
const many = 1_000_000

// Returns false if a loop closes before the very last tie.
fn tie(edit pairing: Pairing, ties: [(Int, Int)], loose: Int) -> Bool {
  for done, (a, b) in ties {
    (far_a, far_b) = (pairing[a], pairing[b])
    if Int(far_a) == b and loose - 2 * done > 2 { return false }
    (pairing[far_a], pairing[far_b]) = (far_b, far_a)
    (pairing[a], pairing[b]) = (-1, -1)
  }

  true
}

// The spots go along the panel's longer side, so that few pieces are open at once.
fn number_ends(panel: Panel) -> Map<End, Int> {
  (width, height) = (2 * panel.outline.width, 2 * panel.outline.height)
  var ends = Map<End, Int>()
  for along in 0..=max(width, height) {
    for across in (along + 1) % 2..=min(width, height) by 2 {
      spot = if width > height {
        Point { x: along, y: across }
      } else {
        Point { x: across, y: along }
      }

      for (dx, dy) in [(-1, -1), (1, -1), (-1, 1), (1, 1)] {
        if model.covers(panel.outline, 2 * spot.x + dx, 2 * spot.y + dy) {
          ends[End { spot, dx, dy }] = ends.size
        }
      }
    }
  }

  ends
}

fn options_by_set(panel: Panel, ends: Map<End, Int>) -> List<List<Option>> {
  var sets = List<List<Option>>(), seen = Set<Point>()
  for End { spot, dx, dy }, _ in ends {
    if seen.has(spot) { continue }
    if not ends.has(End { spot, dx: -dx, dy: -dy }) {
      seen.add(spot)
      border: Choice = if spot.x % 2 == 0 { :upright } else { :flat }
      sets.push([Option { ties: ties_at(ends, spot, border), walls: 0 }])
      continue
    }

    seen.extend(model.copies(panel, spot, :crossing).keys())
    sets.push(model.ways_to_decide(panel, spot).map(placed => Option {
      ties: placed.entry_list().flat_map(entry => ties_at(ends, entry.key, entry.value)),
      walls: model.walls_in(placed),
    }))
  }

  sets
}

// A strand bounces off a wall to the same side of it, and goes through a crossing to the far side.
fn ties_at(ends: Map<End, Int>, spot: Point, choice: Choice) -> List<(Int, Int)> {
  var ties = List<(Int, Int)>()
  for (dx, dy) in [(-1, -1), (1, -1), (-1, 1), (1, 1)] {
    from = ends.get(End { spot, dx, dy }) else continue
    to = ends[
      End {
        spot,
        dx: if choice is :upright { dx } else { -dx },
        dy: if choice is :flat { dy } else { -dy },
      }
    ]
    if from < to { ties.push((from, to)) }
  }

  ties
}

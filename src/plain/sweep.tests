// Plans the order in which a network's junctions are woven, and all else that's the same for every
// row of the frontier: which slot each loose end takes, and what lies ahead of it.
import graph { UnionFind }
import ./fold { End, Network }
import /src/fold as new_fold { Obstacle }
import ./frontier
import /src/packed { Scale }
import /src/panel { Panel }

// The groups into which the junctions that aren't yet woven fall. `of_slot` numbers them from 1,
// and has 0 for a free slot. It's left empty unless there are several.
pub data Islands { count: Size = 0, of_slot: List<u32> = [] }

pub data Step {
  junction: Size,
  slots: [Size; 4],  // by heading

  // The links that first reach the frontier at this junction. Each is a new piece of strand.
  opened: List<(Size, Size)>,

  // Pairs each new loose end with the one that it would meet if no more walls were placed.
  ahead: List<(Size, Size)> = [],
  islands: Islands = Islands {},
}

// `loops` is how many the network has with a crossing at each junction.
pub data Sweep { steps: List<Step>, slot_count: Size, scale: Scale, loops: Size }

// Sweeps by rows or by columns, whichever has the narrower frontier.
pub fn plan(panel: Panel, network: Network) -> Sweep {
  by_rows = List.filled_by(network.junctions.size, junction => junction)
  leftmost = network.junctions.map(
    junction => panel.symmetry.images_of(panel.outline, junction.spot)
      .map(spot => (spot.x, spot.y))
      .sorted()[0]
  )
  var sweep = assign_slots(network, by_rows)
  by_columns = assign_slots(network, by_rows.sorted_by(junction => leftmost[junction]))
  if by_columns.slot_count < sweep.slot_count { sweep = by_columns }
  sweep.find_pairs_ahead()
  sweep.find_islands(network)
  sweep
}

type Slots { free: List<Size> = [], count: Size = 0 }

fn Slots.next(edit self) -> Size {
  if @free.pop() is some(slot) { return slot }
  @count += 1
  @count - 1
}

fn assign_slots(network: Network, order: [Int]) -> Sweep {
  var slots = Slots {}, steps = List<Step>(), slot_at = Map<End, Size>()
  for junction in order {
    var step = Step { junction, slots: [0; 4], opened: [] }
    for heading, link in network.junctions[junction].links {
      if slot_at.swap_remove(End { junction, heading }) is some(slot) {
        step.slots[heading] = slot
      } else {
        (near, far) = (slots.next(), slots.next())
        step.slots[heading] = near
        step.opened.push((near, far))
        slot_at[link] = far
      }
    }

    slots.free.extend(step.slots)
    steps.push(step)
  }

  Sweep { steps, slot_count: slots.count, scale: scale_for(slots.count), loops: 1 }
}

// Weaves the network backward, with a crossing at each junction.
fn Sweep.find_pairs_ahead(edit self) {
  if @steps.is_empty() { return }
  scale = @scale
  var row = List.filled(packed.words_for(scale, @slot_count), u64(0)), loops = 0
  for edit step in reverse @steps {
    for (_, far) in step.opened {
      if not step.slots.has(far) { step.ahead.push((far, frontier.partner(row, scale, far))) }
    }

    frontier.pair(edit row, scale, step.slots[0], step.slots[3])
    frontier.pair(edit row, scale, step.slots[1], step.slots[2])
    for (near, far) in step.opened { loops += Int(frontier.tie(edit row, scale, near, far)) }
  }

  @loops = loops
}

// Puts the network together backward. Fails if it's in pieces.
fn Sweep.find_islands(edit self, network: Network) {
  var groups = UnionFind.new(), count = 0, is_ahead = List.filled(@steps.size, false)
  var junction_of: List<Size?> = List.filled(@slot_count, none)  // by slot
  for edit step in reverse @steps {
    step.islands.count = count
    if count > 1 {
      step.islands.of_slot = number_islands(edit groups, junction_of)
    }

    count += 1
    for link in network.junctions[step.junction].links {
      if is_ahead[link.junction] and groups.union(step.junction, link.junction) { count -= 1 }
    }

    is_ahead[step.junction] = true
    for slot in step.slots { junction_of[slot] = step.junction }
    for (near, far) in step.opened { (junction_of[near], junction_of[far]) = (none, none) }
  }

  if count > 1 { fail Obstacle.cut_off }
}

fn number_islands(edit groups: UnionFind, junction_of: [Size?]) -> List<u32> {
  var numbers = Map<Size, u32>(), of_slot = List.filled(junction_of.size, u32(0))
  for slot, owner in junction_of {
    junction = owner else continue
    next = u32(numbers.size + 1)
    of_slot[slot] = numbers.get_or_insert(groups.find(junction), next)
  }

  of_slot
}

// Returns the smallest scale whose fields can hold every number below `limit`.
fn scale_for(limit: Int) -> Scale {
  require limit <= 1 << 32

  var scale: Scale = 1
  while limit > 1 << (1 << scale) { scale += 1 }
  scale
}

expect [4, 5, 16, 17, 256, 257, 65_536, 65_537].map(limit => scale_for(limit))
  == [1, 2, 2, 3, 3, 4, 4, 5]

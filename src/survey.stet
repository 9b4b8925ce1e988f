// Says how the strands of two loose ends meet, without following either along the frontier.
//
// A survey goes around each loop of a row once, and gives every loose end a bearing on it.
// Crossings and ties change no loop, so the bearings last. A wall turns part of a loop around, cuts
// it off, or splices in another. So a row keeps the walls that it has placed since its ancestor was
// surveyed, and works out from them what has become of a bearing.
import ./frontier { Field, Place }
import ./sweep { NewEnd, Slot, Step }

// How two ends lie if no more walls are placed: on different loops, or on one that runs out of the
// woven part at both, or on one that runs out at one and in at the other.
pub type Meeting = apart | alike | opposed

// Which loop an end is on, where on it, and whether the angle grows on the way out of the woven
// part.
type Bearing { ring: Int = 0, angle: Int = 0, is_forward: Bool = true }

// A survey's angles are below this. There's room between them for the ends that are opened later.
const full_turn = 1 << 56

// Each of a row's walls doubles the range of its angles, which leaves room for this many.
const max_walls = 6

// Returns the bearing that this one has if angles are measured from another, going out.
inline fn Bearing.seen_from(self, origin: Bearing, turn: Int) -> Bearing {
  ahead = if origin.is_forward { @angle - origin.angle } else { origin.angle - @angle }
  Bearing {
    ring: origin.ring,
    angle: ahead & (turn - 1),
    is_forward: @is_forward == origin.is_forward,
  }
}

// Returns the bearing once the angles from 0 to `last` are reversed.
inline fn Bearing.reversed(self, last: Int) -> Bearing {
  Bearing { ring: @ring, angle: last - @angle, is_forward: not @is_forward }
}

// It cuts the strand just behind two ends, and either caps them or swaps them.
type Wall { a: Bearing = Bearing {}, b: Bearing = Bearing {}, is_cap: Bool = false }

// Returns what a bearing becomes at this wall, which comes after `earlier` others.
inline fn Wall.move(self, bearing: Bearing, earlier: Int) -> Bearing {
  turn = full_turn << earlier
  if bearing.ring != @a.ring {
    if bearing.ring != @b.ring { return bearing }
    from_b = bearing.seen_from(@b, turn)
    spliced = if @is_cap { from_b.reversed(turn - 1) } else { from_b }
    return Bearing { ..spliced, ring: @a.ring, angle: turn + spliced.angle }
  }

  (from_a, b) = (bearing.seen_from(@a, turn), @b.seen_from(@a, turn))
  last_between = b.angle - Int(b.is_forward)
  if @a.ring != @b.ring or from_a.angle > last_between { return from_a }
  if @is_cap == b.is_forward {
    from_a.reversed(last_between)
  } else {
    Bearing { ..from_a, ring: -1 - earlier }
  }
}

// Which row of the survey a row comes from, and by which walls.
type Descent {
  ancestor: Size,
  walls: [Wall; max_walls] = [Wall {}; max_walls],
  wall_count: Size = 0,
}

// A new survey knows no rows.
pub type Survey {
  bearings: List<List<Bearing>> = [],  // by ancestor, and then by slot
  descents: List<Descent?> = [],  // by place
  rings: Size = 0,  // Loops are numbered from 1, and those that a wall cuts off from -1 down.
}

pub fn Survey.new() -> Survey { Survey {} }

// `ahead` has the end that each would meet if no more walls were placed.
pub fn Survey.add_row<T: Field>(
  edit self,
  place: Place,
  partners: [T],
  ahead: [Slot],
  is_loose: fn(Int) -> Bool,
) {
  var bearings = List.filled(partners.size, Bearing {})
  spacing = full_turn / partners.size
  for start in 0..partners.size {
    if bearings[start].ring != 0 or not is_loose(start) { continue }
    @rings += 1
    var slot = u32(start), angle = 0
    while bearings[slot].ring == 0 {
      bearings[slot] = Bearing { ring: @rings, angle }
      bearings[ahead[slot]] = Bearing { ring: @rings, angle: angle + spacing, is_forward: false }
      (slot, angle) = (partners[ahead[slot]].slot(), angle + 2 * spacing)
    }
  }

  @descents.grow_to(frontier.max_places, none)
  @descents[place] = Descent { ancestor: @bearings.size }
  @bearings.push(bearings)
}

// Gives bearings to the ends that a step opens. If there's no room for one, it forgets every row.
pub inline fn Survey.enter(edit self, step: Step) {
  if @bearings.is_empty() { return }
  for thread in step.threads {
    [near, far] = thread.opened else continue
    @rings += 1
    for edit bearings in @bearings {
      if not insert(edit bearings, near, far, @rings) {
        self = Survey()
        return
      }
    }
  }
}

// A new piece is on a loop of its own, or else on the way between two ends that were there.
fn insert(edit bearings: [Bearing], near: NewEnd, far: NewEnd, new_ring: Int) -> Bool {
  if near.ahead == far.slot {
    bearings[near.slot] = Bearing { ring: new_ring }
    bearings[far.slot] = Bearing { ring: new_ring, angle: full_turn / 2, is_forward: false }
    return true
  }

  Bearing { ring, angle, is_forward } = copy bearings[near.ahead]
  third = bearings[far.ahead].seen_from(bearings[near.ahead], full_turn).angle / 3
  stride = if is_forward { third } else { -third }
  bearings[near.slot] = Bearing {
    ring,
    angle: (angle + stride).floor_mod(full_turn),
    is_forward: not is_forward,
  }

  bearings[far.slot] = Bearing {
    ring,
    angle: (angle + 2 * stride).floor_mod(full_turn),
    is_forward,
  }

  third > 0
}

// Call this for each new row, and then `add_wall` if it has one more than its parent.
pub inline fn Survey.copy_row(edit self, from: Place, to: Place) {
  if not @descents.is_empty() { @descents[to] = copy @descents[from] }
}

// A row with too many walls is forgotten.
pub inline fn Survey.add_wall(edit self, place: Place, a: Slot, b: Slot, is_cap: Bool) {
  if @descents.is_empty() { return }
  edit descent = @descents[place] else return
  if descent.wall_count == max_walls {
    @descents[place] = none
    return
  }

  bearings = @bearings[descent.ancestor]
  descent.walls[descent.wall_count] = Wall {
    a: descent.move(bearings[a]),
    b: descent.move(bearings[b]),
    is_cap,
  }

  descent.wall_count += 1
}

inline fn Descent.move(self, bearing: Bearing) -> Bearing {
  var moved = bearing
  for earlier, wall in @walls[..@wall_count] { moved = wall.move(moved, earlier) }
  moved
}

// Returns none if the survey doesn't know the row.
pub inline fn Survey.meeting(self, place: Place, a: Slot, b: Slot) -> Meeting? {
  if @descents.is_empty() { return none }
  descent = try @descents[place]
  bearings = @bearings[descent.ancestor]
  (first, second) = (descent.move(bearings[a]), descent.move(bearings[b]))
  if first.ring != second.ring { return :apart }
  if first.is_forward == second.is_forward { :alike } else { :opposed }
}

// Follows a sweep forward, and says what lies ahead of the loose ends at each step.
import ./grid { Point }
import ./sweep { Diagonals, Groups, Slot, Step, Sweep }

// The groups into which the junctions that aren't yet woven fall. If there are several, `of_slot`
// numbers them, and `strays` lists the loose ends that aren't on the largest, which is number 0.
pub data Islands { count: Size = 0, of_slot: List<u32>, strays: List<Slot> = [] }

pub type Front {
  sweep: read Sweep,
  steps_entered: Size = 0,
  pub readonly reached: Size = 0,                   // junctions
  pub readonly spot: Point = Point { x: 0, y: 0 },  // the latest one's, in the sweep's view
  pub readonly followers: Size = 0,                 // that are left in its step
  pub readonly diagonals: Diagonals,
  pub readonly ahead: List<Slot>,  // the end that each would meet if no more walls were placed
  pub readonly islands: Islands,
  pub readonly loops_ahead: Size,  // that no loose end is on yet

  // Each loop that the panel has with no more walls takes a position while it has loose ends.
  pub readonly loop_of: List<u32>,  // by slot
  loop_ends: List<Size> = [],       // by position
  free_positions: List<u32> = [],
  group_of: List<u32?>,  // by slot, or none if it's free
  groups: Groups,
  numbers: List<u32>,  // by group, scratch space that's left at 0
}

pub fn Front.new(sweep: Sweep) -> Front {
  blank = List.filled(sweep.slot_count, u32(0))
  Front {
    sweep,
    diagonals: sweep.diagonals,
    ahead: blank,
    islands: Islands { of_slot: blank },
    loops_ahead: sweep.loops,
    loop_of: blank,
    group_of: List.filled(sweep.slot_count, none),
    groups: sweep.groups,
    numbers: List.filled(sweep.groups.parents.size, u32(0)),
  }
}

// Whether a slot holds a loose end, once the latest step is woven.
pub inline fn Front.is_loose(self, slot: Int) -> Bool { @group_of[slot] is not none }

pub inline fn Front.pass_followers(edit self, count: Size) {
  (@followers, @reached, @spot.x) = (@followers - count, @reached + count, @spot.x + 2 * count)
}

pub inline fn Front.step(self) -> read Step { @sweep.steps[@steps_entered - 1] }

// Returns the positions of the loops that cross at the latest junction.
pub inline fn Front.loops_here(self) -> (u32, u32) {
  (a, b) = @diagonals.slots_at(@spot)
  (@loop_of[a], @loop_of[b])
}

// Returns how many loops have loose ends.
pub fn Front.loop_count(self) -> Int { @loop_ends.size - @free_positions.size }

// Moves on to the next step's own junction. It passes the position of each loop that first reaches
// the frontier there to `meet`, with a number that no other loop has.
pub fn Front.enter(edit self, meet: fn(u32, u32)) {
  require @followers == 0

  step = @sweep.steps[@steps_entered]
  (@steps_entered, @reached) = (@steps_entered + 1, @reached + 1)
  (@spot, @followers) = (step.spot, step.followers)
  @diagonals.pass(step)
  for thread in step.threads {
    ends = thread.opened else continue
    var position = @loop_of[ends[0].ahead]
    if ends[0].ahead == ends[1].slot {
      position = @free_positions.pop() else u32(@loop_ends.size)
      @loop_ends.grow_to(Int(position) + 1, 0)
      @loops_ahead -= 1
      meet(position, u32(@loops_ahead))
    }

    @loop_ends[position] += 2
    for end in ends {
      @loop_of[end.slot] = position
      (@ahead[end.slot], @ahead[end.ahead]) = (end.ahead, end.slot)
      @group_of[end.slot] = end.group
    }
  }

  for thread in step.threads {
    other = thread.tied else continue
    (@group_of[thread.slot], @group_of[other]) = (none, none)
    @loop_ends[@loop_of[other]] -= 2
    if @loop_ends[@loop_of[other]] == 0 { @free_positions.push(@loop_of[other]) }
  }

  while @groups.merged.size > step.merges and @groups.merged.pop() is some(group) {
    @groups.parents[group] = group
  }

  @islands.count = step.islands
  if step.islands > 1 { @number_islands() }
}

fn Front.number_islands(edit self) {
  var roots = List<u32>(), sizes = List<Size>()
  for slot, owner in @group_of {
    root = @groups.root(owner else continue)
    if @numbers[root] == 0 {
      roots.push(root)
      sizes.push(0)
      @numbers[root] = u32(roots.size)
    }

    @islands.of_slot[slot] = @numbers[root] - 1
    sizes[@numbers[root] - 1] += 1
  }

  for root in roots { @numbers[root] = 0 }
  largest = u32(sizes.find_max_by(size => size) else panic("an island has loose ends"))
  @islands.strays.clear()
  for slot, edit island in @islands.of_slot {
    if @group_of[slot] is none { continue }
    island = if island == largest { 0 } else if island == 0 { largest } else { island }
    if island != 0 { @islands.strays.push(u32(slot)) }
  }
}

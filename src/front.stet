// Follows a sweep forward, and says what lies ahead of the loose ends at each step. It takes
// memory only for the width of the frontier, so it's cheap to copy.
import ./grid { Point }
import ./sweep { Diagonals, Slot, Step, Sweep }

pub type Front {
  sweep: read Sweep,
  steps_entered: Size = 0,
  pub readonly reached: Size = 0,                   // junctions
  pub readonly spot: Point = Point { x: 0, y: 0 },  // the latest one's, in the sweep's view
  pub readonly followers: Size = 0,                 // that are left in its step
  pub readonly diagonals: Diagonals,
  pub readonly ahead: List<Slot>,  // the end that each would meet if no more walls were placed
  pub readonly loops_ahead: Size,  // that no loose end is on yet

  // Each loop that the panel has with no more walls takes a position while it has loose ends.
  pub readonly loop_of: List<u32>,  // by slot
  loop_ends: List<Size> = [],       // by position
  free_positions: List<u32> = [],
}

pub fn Front.new(sweep: Sweep) -> Front {
  blank = List.filled(sweep.slot_count, u32(0))
  Front {
    sweep,
    diagonals: sweep.diagonals,
    ahead: blank,
    loops_ahead: sweep.loops,
    loop_of: blank,
  }
}

pub inline fn Front.pass_followers(edit self, count: Size) {
  (@followers, @reached, @spot.x) = (@followers - count, @reached + count, @spot.x + 2 * count)
}

pub inline fn Front.step(self) -> read Step { @sweep.steps[@steps_entered - 1] }

// Returns the positions of the loops that cross at the latest junction.
pub inline fn Front.loops_here(self) -> (u32, u32) {
  (a, b) = @diagonals.slots_at(@spot)
  (@loop_of[a], @loop_of[b])
}

// Returns how many loops have loose ends.
pub fn Front.loop_count(self) -> Int { @loop_ends.size - @free_positions.size }

// Moves on to the next step's own junction. It passes the position of each loop that first reaches
// the frontier there to `meet`, with a number that no other loop has.
pub fn Front.enter(edit self, meet: fn(u32, u32)) {
  require @followers == 0

  step = @sweep.steps[@steps_entered]
  (@steps_entered, @reached) = (@steps_entered + 1, @reached + 1)
  (@spot, @followers) = (step.spot, step.followers)
  @diagonals.pass(step)
  for thread in step.threads {
    ends = thread.opened else continue
    var position = @loop_of[ends[0].ahead]
    if ends[0].ahead == ends[1].slot {
      position = @free_positions.pop() else u32(@loop_ends.size)
      @loop_ends.grow_to(Int(position) + 1, 0)
      @loops_ahead -= 1
      meet(position, u32(@loops_ahead))
    }

    @loop_ends[position] += 2
    for end in ends {
      @loop_of[end.slot] = position
      (@ahead[end.slot], @ahead[end.ahead]) = (end.ahead, end.slot)
    }
  }

  for thread in step.threads {
    other = thread.tied else continue
    @loop_ends[@loop_of[other]] -= 2
    if @loop_ends[@loop_of[other]] == 0 { @free_positions.push(@loop_of[other]) }
  }
}

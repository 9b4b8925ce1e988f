// Follows the groups into which the junctions that aren't yet woven fall. A row's pieces of strand
// have to connect them all, or the strand on one of them can only close early.
import ./frontier { Field }
import ./sweep { Groups, Slot, Step, Sweep }

pub type Islands {
  pub readonly count: Size = 0,

  // These number them, and list the loose ends that aren't on the largest. That takes a pass along
  // the frontier, so it's put off until a row is checked.
  is_numbered: Bool = false,
  of_slot: List<u32>,
  strays: List<Slot> = [],
  group_of: List<u32?>,  // by slot, or none if it's free
  groups: Groups,
  numbers: List<u32>,       // by group, scratch space that's left at 0
  parents: List<u32> = [],  // by island, scratch space
}

pub fn Islands.new(sweep: Sweep) -> Islands {
  Islands {
    of_slot: List.filled(sweep.slot_count, u32(0)),
    group_of: List.filled(sweep.slot_count, none),
    groups: sweep.groups,
    numbers: List.filled(sweep.groups.parents.size, u32(0)),
  }
}

// Whether a slot holds a loose end, once the latest step is woven.
pub inline fn Islands.is_loose(self, slot: Int) -> Bool { @group_of[slot] is not none }

// Returns a name for the island that a slot is on, or none if it holds no loose end.
pub fn Islands.name_at(self, slot: Slot) -> u32? { @groups.root(try @group_of[slot]) }

// Returns whether the islands are as they were, with none split or finished.
pub fn Islands.enter(edit self, step: Step) -> ignorable Bool {
  for thread in step.threads {
    ends = thread.opened else continue
    for end in ends { @group_of[end.slot] = end.group }
  }

  for thread in step.threads {
    if thread.tied is some(other) { (@group_of[thread.slot], @group_of[other]) = (none, none) }
  }

  while @groups.merged.size > step.merges and @groups.merged.pop() is some(group) {
    @groups.parents[group] = group
  }

  @is_numbered = false
  max(replace(edit @count, step.islands), 1) == step.islands
}

fn Islands.number(edit self) {
  var roots = List<u32>(), sizes = List<Size>()
  for slot, owner in @group_of {
    root = @groups.root(owner else continue)
    if @numbers[root] == 0 {
      roots.push(root)
      sizes.push(0)
      @numbers[root] = u32(roots.size)
    }

    @of_slot[slot] = @numbers[root] - 1
    sizes[@numbers[root] - 1] += 1
  }

  for root in roots { @numbers[root] = 0 }
  largest = u32(sizes.find_max_by(size => size) else panic("an island has loose ends"))
  @strays.clear()
  for slot, edit island in @of_slot {
    if @group_of[slot] is none { continue }
    island = if island == largest { 0 } else if island == 0 { largest } else { island }
    if island != 0 { @strays.push(u32(slot)) }
  }

  @is_numbered = true
}

// Whether a row connects them all. There have to be several.
pub fn Islands.are_joined_by<T: Field>(edit self, row: [T]) -> Bool {
  if not @is_numbered { @number() }
  @parents.clear()
  for island in 0..@count { @parents.push(u32(island)) }
  var apart = @count
  for slot in @strays {
    first = root_of(edit @parents, @of_slot[slot])
    second = root_of(edit @parents, @of_slot[row[slot].slot()])
    if first == second { continue }
    @parents[max(first, second)] = min(first, second)
    apart -= 1
    if apart == 1 { return true }
  }

  false
}

pub inline fn root_of(edit parents: [u32], island: u32) -> u32 {
  var root = island
  while parents[root] != root {
    parents[root] = parents[parents[root]]
    root = parents[root]
  }

  root
}

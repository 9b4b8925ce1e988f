// Plans the order in which a network's junctions are woven, and all else that's the same for every
// row of the frontier: which slot each loose end takes, and what lies ahead of it.
//
// A loose end keeps its slot as it goes straight through a junction, so a crossing changes no row.
// Most junctions are plain: two ends come down their diagonals, and go on down them. Only the
// others are listed. Slots are taken and freed in pairs, which every row holds as partners while
// they're free, so a new piece of strand changes no row either.
import ./fold { Network, Obstacle }
import ./grid { Choice, Heading, Outline, Point, Port }
import ./panel { Panel }
import ./symmetry { Motion }

pub type Slot = u32

// A loose end of a new piece of strand.
pub data NewEnd {
  slot: Slot,
  ahead: Slot = 0,  // the end that it would meet if no more walls were placed
  group: u32 = 0,
}

// One of the two lines that cross at a junction. If no loose end arrives along it, a piece is
// `opened`, whose first end takes `slot`. If one arrives from each side, the second is `tied`.
pub data Thread { slot: Slot, opened: [NewEnd; 2]? = none, tied: Slot? = none }

// A junction, and the plain ones that follow it on its line.
pub data Step {
  spot: Point,
  followers: Size,
  threads: [Thread; 2],
  cap: Choice,  // The wall that joins the threads' ends to each other. The other one swaps them.

  // Once it's woven, the later junctions fall into this many islands, by this many merges.
  islands: Size = 0,
  merges: Size = 0,
}

// The ends that are tied to each other make a group, and groups that meet at a junction merge. A
// group that was merged points to the other, and `merged` lists them from the last junction back.
pub data Groups { parents: List<u32> = [], merged: List<u32> = [] }

pub fn Groups.root(self, group: u32) -> u32 {
  var root = group
  while @parents[root] != root { root = @parents[root] }
  root
}

pub data Sweep {
  view: Motion,  // The steps are in reading order on the panel that this makes, and undoes.
  diagonals: Diagonals,
  steps: List<Step> = [],
  junction_count: Size = 0,
  slot_count: Size = 0,
  max_ends: Size = 0,  // between two junctions
  loops: Size = 1,     // with a crossing at each junction
  groups: Groups = Groups {},
}

// The slot of the loose end that's on its way down each diagonal. Only those that cross the latest
// line or the next matter, so the lists are rings, whose size is a power of two.
pub type Diagonals { falling: List<Slot>, rising: List<Slot> }

fn Diagonals.new(outline: Outline) -> Diagonals {
  slots = List.filled(1 << (outline.width + 1).bit_width(), u32(0))
  Diagonals { falling: slots, rising: slots }
}

inline fn Diagonals.positions(self, spot: Point) -> (Int, Int) {
  (((spot.x - spot.y) >> 1) & (@falling.size - 1), ((spot.x + spot.y) >> 1) & (@rising.size - 1))
}

pub inline fn Diagonals.slots_at(self, spot: Point) -> (Slot, Slot) {
  (falling, rising) = @positions(spot)
  (@falling[falling], @rising[rising])
}

pub fn Diagonals.pass(edit self, step: Step) {
  (falling, rising) = @positions(step.spot)
  (@falling[falling], @rising[rising]) = (step.threads[0].slot, step.threads[1].slot)
}

pub inline fn Step.follower(self, number: Int) -> Point {
  Point { x: @spot.x + 2 * number, y: @spot.y }
}

// Sweeps by rows or by columns, whichever has the narrower frontier. Fails if the network is in
// pieces.
pub fn plan(network: Network) -> Sweep {
  var sweep = lay_out(network, :stay)

  // Going by columns, a junction comes where its leftmost copy does. With a quarter turn, that's
  // the same as reading each line from the right.
  view: Motion = if network.panel.symmetry is :quarter_turn { :flip_x } else { :transpose }
  moved = network.panel.moved_without_repeat(view)
  if moved != network.panel {
    by_columns = lay_out(network.moved(view, moved), view)
    if by_columns.max_ends < sweep.max_ends { sweep = by_columns }
  }

  sweep.look_ahead()
  sweep
}

type Layout {
  network: read Network,
  sweep: Sweep,
  waiting: Map<Int, Slot> = Map(),  // by port index, the ends that don't come down a diagonal
  free: List<(Slot, Slot)> = [],
  ports_passed: Size = 0,
}

simd fn lay_out(network: Network, view: Motion) -> Sweep {
  outline = network.panel.outline
  var layout = Layout { network, sweep: Sweep { view, diagonals: Diagonals(outline) } }
  empty = List.filled(outline.width + 3, false)
  var above = copy empty, line = copy empty, below = copy empty, is_plain = empty
  for y in 0..2 * outline.height {
    swap(edit above, edit line)
    swap(edit line, edit below)
    network.find_junctions(y + 1, edit below)
    find_plain(above[1 - y % 2..], line[1..], below[1 - y % 2..], edit is_plain[..=outline.width])
    var at = 0
    while grid.find_flag(line[at + 1..], true) is some(gap) {
      at += gap
      followers = grid.find_flag(is_plain[at + 1..], false) else panic("a line ends with false")
      left = at + 1 - y % 2
      is_direct = [above[left], above[left + 1], below[left], below[left + 1]]
      layout.add_step(Point.on_line(y, at), followers, is_direct)
      at += 1 + followers
    }
  }

  if layout.sweep.steps.is_empty() and network.some_port() is some(start) {
    layout.ports_passed = 2 * network.walk(start).1
  }

  // A segment that the walks miss is in a loop that no choice can open.
  if layout.ports_passed < network.port_count() { fail Obstacle.cut_off }
  take layout.sweep
}

inline fn find_plain(above: [Bool], line: [Bool], below: [Bool], edit is_plain: [Bool]) {
  require above.size > is_plain.size, line.size >= is_plain.size, below.size > is_plain.size

  for at in 0..is_plain.size {
    is_plain[at] = line[at] & above[at] & above[at + 1] & below[at] & below[at + 1]
  }
}

// `is_direct` says for each heading whether the segment that way ends at a junction.
fn Layout.add_step(edit self, spot: Point, followers: Size, is_direct: [Bool; 4]) {
  (falling, rising) = @sweep.diagonals.slots_at(spot)
  var threads = [Thread { slot: falling }, Thread { slot: rising }], entries: [Heading; 2] = [0, 1]
  for side in 0..2 {
    upper = Port { spot, heading: side }
    if is_direct[side] { continue }
    if @take_waiting(upper) is some(slot) {
      threads[side].slot = slot
    } else if @take_waiting(upper.through(:crossing)) is some(slot) {
      (threads[side].slot, entries[side]) = (slot, side ^ 3)
    } else {
      (near, far) = @take_slots()
      threads[side] = Thread { slot: near, opened: [NewEnd { slot: near }, NewEnd { slot: far }] }
      @send(upper, far)
    }
  }

  for side, edit thread in threads {
    exit = Port { spot, heading: entries[side] ^ 3 }
    if is_direct[exit.heading] { continue }
    thread.tied = @take_waiting(exit)
    if thread.tied is some(other) {
      @free.push((thread.slot, other))
    } else {
      @send(exit, thread.slot)
    }
  }

  cap: Choice = if entries[0] ^ entries[1] == Choice.flat.code { :flat } else { :upright }
  step = Step { spot, followers, threads, cap }
  @sweep.diagonals.pass(step)
  @sweep.steps.push(step)
  @sweep.junction_count += 1 + followers
  @sweep.max_ends = max(@sweep.max_ends, @sweep.slot_count - 2 * @free.size)
  @ports_passed += 4 * followers + is_direct.count(is_so => is_so)
}

fn Layout.take_waiting(edit self, port: Port) -> Slot? {
  @waiting.swap_remove(@network.panel.outline.port_index(port))
}

fn Layout.take_slots(edit self) -> (Slot, Slot) {
  if @free.pop() is some(pair) { return pair }
  @sweep.slot_count += 2
  (u32(@sweep.slot_count - 2), u32(@sweep.slot_count - 1))
}

// Leaves a loose end waiting at the port that this one leads to.
fn Layout.send(edit self, port: Port, slot: Slot) {
  (arrival, segments) = @network.walk(port)
  @waiting[@network.panel.outline.port_index(arrival)] = slot
  @ports_passed += 2 * segments
}

// What's known of the later junctions, as the network is put together backward.
type Lookahead {
  ahead: List<Slot>,
  group_of: List<u32>,  // by slot
  groups: Groups = Groups {},
  sizes: List<Size> = [],  // by group
  loops: Size = 0,
}

fn Lookahead.islands(self) -> Size { @groups.parents.size - @groups.merged.size }

// The smaller group goes under the larger, so that the way to a root stays short.
fn Lookahead.merge(edit self, a: Slot, b: Slot) -> ignorable Bool {
  (first, second) = (@groups.root(@group_of[a]), @groups.root(@group_of[b]))
  if first == second { return false }
  (small, large) = if @sizes[first] < @sizes[second] { (first, second) } else { (second, first) }
  @groups.parents[small] = large
  @sizes[large] += @sizes[small]
  @groups.merged.push(small)
  true
}

// Takes a step backward, and notes in it what lies ahead.
fn Lookahead.undo(edit self, edit step: Step) {
  (step.islands, step.merges) = (@islands(), @groups.merged.size)
  for thread in step.threads {
    other = thread.tied else continue
    group = u32(@sizes.size)
    @groups.parents.push(group)
    @sizes.push(1)
    (@group_of[thread.slot], @group_of[other]) = (group, group)
    (@ahead[thread.slot], @ahead[other]) = (other, thread.slot)
  }

  @merge(step.threads[0].slot, step.threads[1].slot)
  for edit thread in reverse step.threads {
    edit ends = thread.opened else continue
    for edit end in ends {
      (end.ahead, end.group) = (@ahead[end.slot], @group_of[end.slot])
    }

    [near, far] = ends
    (@ahead[near.ahead], @ahead[far.ahead]) = (far.ahead, near.ahead)
    @loops += Int(near.ahead == far.slot)
    @merge(near.slot, far.slot)
  }
}

// A plain junction that parts two islands becomes a step of its own.
fn Sweep.look_ahead(edit self) {
  if @steps.is_empty() { return }
  blank = List.filled(@slot_count, u32(0))
  var later = Lookahead { ahead: blank, group_of: blank }, parting = List<(Size, Step)>()
  for number, edit step in reverse @steps {
    var follower = step.followers
    while follower > 0 and later.islands() > 1 {
      spot = step.follower(follower)
      (a, b) = @diagonals.slots_at(spot)
      (islands, merges) = (later.islands(), later.groups.merged.size)
      if later.merge(a, b) {
        threads = [Thread { slot: a }, Thread { slot: b }]
        followers = step.followers - follower
        parting.push((number, Step { spot, followers, threads, cap: :flat, islands, merges }))
        step.followers = follower - 1
      }

      follower -= 1
    }

    later.undo(edit step)
    @diagonals.pass(step)
  }

  if later.islands() > 1 { fail Obstacle.cut_off }
  (@loops, @groups) = (later.loops, take later.groups)

  // This fills the longer list from its end, so that each step moves only once.
  var unmoved = @steps.size, added = parting.size
  for (_, step) in parting { @steps.push(step) }
  for (number, step) in parting {
    @steps.copy_items(number + 1, number + 1 + added, unmoved - (number + 1))
    @steps[number + added] = step
    (unmoved, added) = (number + 1, added - 1)
  }
}

// Looks for a design with about some number of walls, by changing a few families at a time.
//
// It starts with that many walls, changes them until they make one strand, and then works back
// toward the number. That's quick on motifs that are far too large for a hunt, but if it finds
// nothing, or nothing nearer, there may still be something to find.
import random
import ./budget { Budget, GaveUp }
import ./grid { Choice }
import ./motif { Loops, Motif }
import ./pace { Pace }

// Each stage ends after this many tries for each family have brought it no nearer.
const patience = 60

type Wanderer {
  motif: read Motif,
  target: Size,  // walls
  rng: random.Rng,
  choices: List<Choice>,
  loops: Loops = Loops(),  // of those choices
  trial_loops: Loops = Loops(),
}

// Some choices have to give the motif a twist that unfolds whole. It only gives up if the budget
// runs out before it has any design.
pub fn find(motif: Motif, target: Size, seed: Int, edit budget: Budget) -> List<Choice>? {
  var wanderer = Wanderer { motif, target, rng: random.new(seed), choices: [] }
  wanderer.scatter_walls()
  if not wanderer.untangle(edit budget) { return none }
  wanderer.approach(edit budget) catch GaveUp {} {}
  take wanderer.choices
}

// Spreads the walls evenly from the motif's left to its right.
fn Wanderer.scatter_walls(edit self) {
  (families, repeat) = (@motif.families, @motif.network.panel.repeat)
  var choices = List.filled(families.size, Choice.crossing), walls = 0
  var pace = Pace(@target, families.sum(family => family.copies), @rng.below(1 << 62))
  var order = List.filled_by(families.size, at => at)
  order.sort_by_int(at => repeat.in_first_motif(families[at].spot).x)
  for at in order {
    pace.advance(families[at].copies)
    if walls >= pace.walls_due { continue }
    choices[at] = @other_wall(at, :crossing)
    walls += families[at].copies
  }

  @mend_twist(edit choices)
  @choices = choices
}

// Returns whether it got down to one loop.
fn Wanderer.untangle(edit self, edit budget: Budget) -> Bool {
  budget.spend(@motif.steps_per_trace())
  @motif.trace(@choices, edit @loops)
  var fewest = @loops.count, idle = 0
  while @loops.count > 1 {
    if idle == patience * @choices.size { return false }
    budget.spend(@motif.steps_per_trace())
    at = if @rng.chance(0.8) { @family_between_loops() } else { @rng.below(@choices.size) }
    var trial = copy @choices
    is_over = @motif.walls_in(trial) > @target
    removes = trial[at].is_wall() and @rng.chance(if is_over { 0.8 } else { 0.2 })
    trial[at] = if removes { :crossing } else { @other_wall(at, trial[at]) }
    @mend_twist(edit trial)
    @motif.trace(trial, edit @trial_loops)

    // A step back now and then gets it out of a dead end.
    if @trial_loops.count <= @loops.count + if @rng.chance(0.05) { 2 } else { 0 } {
      @choices = trial
      swap(edit @loops, edit @trial_loops)
    }

    (fewest, idle) = if @loops.count < fewest { (@loops.count, 0) } else { (fewest, idle + 1) }
  }

  true
}

// Makes any change that leaves one strand, and misses the target by no more.
fn Wanderer.approach(edit self, edit budget: Budget) {
  var miss = @motif.miss(@choices, @target), idle = 0
  while miss > 0 and idle < patience * @choices.size {
    budget.spend(@motif.steps_per_trace())
    idle += 1
    trial = @nearby_choices()
    trial_miss = @motif.miss(trial, @target)
    if trial_miss > miss or not @is_one_loop(trial) { continue }
    if trial_miss < miss { idle = 0 }
    (@choices, miss) = (trial, trial_miss)
  }
}

// Moves a design's walls away from cells that are closed on other sides, for as long as the budget
// lasts. It stays one strand, and misses the target by no more.
pub fn tidy(
  motif: Motif,
  target: Size,
  seed: Int,
  take choices: List<Choice>,
  edit budget: Budget,
) -> List<Choice> {
  var wanderer = Wanderer { motif, target, rng: random.new(seed), choices }
  wanderer.uncrowd(edit budget) catch GaveUp {} {}
  take wanderer.choices
}

fn Wanderer.uncrowd(edit self, edit budget: Budget) {
  var price = @motif.crowding_of(@choices), idle = 0
  while price > 0 and idle < patience * @choices.size {
    budget.spend(@motif.steps_per_trace())
    idle += 1
    trial = @nearby_choices()
    trial_price = @motif.crowding_of(trial)
    if trial_price < price
        and @motif.miss(trial, @target) <= @motif.miss(@choices, @target)
        and @is_one_loop(trial) {
      (@choices, price, idle) = (trial, trial_price, 0)
    }
  }
}

fn Wanderer.is_one_loop(edit self, choices: [Choice]) -> Bool {
  @motif.trace(choices, edit @trial_loops)
  @trial_loops.count == 1
}

// Returns the choices with a few changes, which lead toward the target.
fn Wanderer.nearby_choices(edit self) -> List<Choice> {
  var choices = copy @choices

  // Starting the wrong way moves a wall, when none can simply be added or taken away.
  if @rng.chance(0.4) {
    @change_one(edit choices, adds: @motif.walls_in(choices) > @target)
  }

  for _ in 0..@rng.between(1, 2) {
    @change_one(edit choices, adds: @motif.walls_in(choices) < @target)
  }

  @mend_twist(edit choices)
  choices
}

// Adds a wall or takes one away, or now and then turns one.
fn Wanderer.change_one(edit self, edit choices: [Choice], adds: Bool) {
  turns = @rng.chance(0.2)
  wants_wall = turns or not adds
  count = choices.count(choice => choice.is_wall() == wants_wall)
  if count == 0 { return }
  var skipped = @rng.below(count)
  for at, edit choice in choices {
    if choice.is_wall() != wants_wall { continue }
    if skipped == 0 {
      choice = if adds or turns { @other_wall(at, choice) } else { :crossing }
      return
    }

    skipped -= 1
  }
}

// Returns a wall that a family may have in place of its choice, or else a crossing.
fn Wanderer.other_wall(edit self, family: Size, choice: Choice) -> Choice {
  @rng.choice(@motif.families[family].walls.filter(wall => wall != choice)) else :crossing
}

// There have to be several loops.
fn Wanderer.family_between_loops(edit self) -> Size {
  start = @rng.below(@choices.size)
  for offset in 0..@choices.size {
    at = (start + offset) % @choices.size
    for junction in @motif.families[at].junctions {
      (one, other) = @loops.at(junction, @choices[at])
      if one != other { return at }
    }
  }

  panic("the panel isn't cut apart")
}

// Changes each choice on an axis after which no others could give a twist that unfolds whole.
fn Wanderer.mend_twist(edit self, edit choices: [Choice]) {
  motif = @motif
  var twist = motif.network.twist
  for at in motif.first_on_axis..choices.size {
    while motif.twist_cost(motif.twist_after(twist, at, choices[at]), at + 1) is none {
      choices[at] = @rng.choice(motif.families[at].choices()) else panic("a crossing is a choice")
    }

    twist = motif.twist_after(twist, at, choices[at])
  }
}

// Finds a design for a panel whose repeat ties some of its gaps together.
//
// One wall of a motif can cut the strand in many places, so a part of a design doesn't say whether
// it can be finished, as a row of the frontier does. Sets of walls have to be tried, and there may
// be too many. A search that runs out fails with GaveUp, and only one that ends draws a conclusion.
import random
import ./budget { Budget, GaveUp }
import ./fold { Network, Obstacle }
import ./grid { Choice }
import ./hunt { Hunt }
import ./motif { Motif }
import ./search { Found, Goal }
import ./wander

// The steps that `design` and `solve` get, which take about three seconds.
pub const usual_steps = 400_000_000

// The panel's marks have to be copied, and it mustn't be cut apart. If the goal has a number of
// walls and the budget runs out, it settles for the nearest design that it has found.
pub fn weave(network: Network, goal: Goal, edit budget: Budget) -> Found {
  claim if fails { fails GaveUp {} or fails Obstacle.wrong_repeat }

  motif = Motif(network, goal.seed)
  if motif.twist_cost(network.twist, 0) is none { fail Obstacle.wrong_repeat }
  steps = budget.left
  var best: List<Choice>? = none
  if goal.counts {
    designs = first_two(motif, edit budget)
    if designs.is_empty() { fail Obstacle.wrong_repeat }
    if designs.size == 1 {
      return Found { design: motif.design_of(designs[0]), is_only_one: true }
    }

    best = copy designs[0]
  }

  var for_tidying = budget.split_off(steps / 10)
  if goal.walls is some(target) {
    best = find_near(motif, target, goal.seed, steps / 4, edit budget)
  } else {
    find_nearest(motif, 0, edit best, edit budget)
  }

  untidy = take best else fail Obstacle.wrong_repeat
  choices = wander.tidy(motif, goal.walls else 0, goal.seed, untidy, edit for_tidying)
  budget.take_back(for_tidying)
  Found { design: motif.design_of(choices), is_only_one: if goal.counts { false } else { none } }
}

// This takes the same steps as `weave` does to count the designs, with the default seed.
pub fn has_one_design(network: Network, edit budget: Budget) -> Bool {
  first_two(Motif(network, Goal {}.seed), edit budget).size == 1
}

// Returns two designs, or all that there are.
fn first_two(motif: Motif, edit budget: Budget) -> List<List<Choice>> {
  var hunt = Hunt(motif, 0, Int.max_value()), designs = List<List<Choice>>()
  while designs.size < 2 and hunt.next(edit budget) { designs.push(hunt.choices) }
  designs
}

// Returns none only if there's no design. A short hunt settles small motifs, and small targets.
fn find_near(
  motif: Motif,
  target: Size,
  seed: Int,
  hunt_steps: Size,
  edit budget: Budget,
) -> List<Choice>? {
  var rng = random.new(seed), for_hunt = budget.split_off(hunt_steps)
  var best = wander.find(motif, target, rng.below(1 << 62), edit budget)
  find_nearest(motif, target, edit best, edit for_hunt) catch GaveUp {} {
    while best is none {
      best = wander.find(motif, target, rng.below(1 << 62), edit budget)
    }
  }

  budget.take_back(for_hunt)
  best
}

// Replaces `best` with any design that's nearer to `target` walls. Unless it gives up, no design is
// nearer than the one that it leaves there, and if it leaves none, there is none.
fn find_nearest(motif: Motif, target: Size, edit best: List<Choice>?, edit budget: Budget) {
  var best_miss = if best is some(choices) { motif.miss(choices, target) } else { Int.max_value() }
  var least_miss = 0, most_miss = 0, stride = 1, last_steps = 0
  while least_miss < best_miss {
    before = budget.left
    var hunt = Hunt(motif, target, min(most_miss, best_miss - 1))
    while hunt.next(edit budget) {
      (best, best_miss) = (copy hunt.choices, motif.miss(hunt.choices, target))
      if best_miss == least_miss { return }
      hunt.most_miss = best_miss - 1
    }

    least_miss = hunt.skipped_miss else return

    // Each hunt does the last one's work again, which matters little if it does as much more.
    steps = before - budget.left
    stride = if steps < 2 * last_steps { 2 * stride } else { 1 }
    (most_miss, last_steps) = (max(least_miss, most_miss + stride), steps)
  }
}

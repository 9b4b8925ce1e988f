import random
import ./census
import ./grid { Point }
import ./model
import ./repeat { Repeat }
import ./samples { rectangle }
import ./search { expect_same_as_census }
import ./symmetry { Symmetry }

test "it finds the fewest walls that trying every design does, or the nearest number" (seed: u32) {
  set_time_limit(120s)
  var rng = random.new(seed)
  panel = samples.marked_border(edit rng, 12, 4, 5)
  designs = model.all_designs(panel)
  if designs.is_empty() {
    expect search.find(panel, Goal { seed }) fails Obstacle(_)
    expect search.find(panel, Goal { walls: rng.below(30), seed }) fails Obstacle(_)
    return
  }

  counts = designs.map(design => model.walls_in(design))
  found = search.find(panel, Goal { seed }).design
  expect designs.has(model.choices_in(found)) and found.wall_count() == counts.min()

  walls = rng.below(30)
  wanted = walls + panel.with_copies().as_drawn().wall_count()
  near = search.find(panel, Goal { walls, seed }).design
  expect designs.has(model.choices_in(near))
  expect (near.wall_count() - wanted).abs() == counts.map(count => (count - wanted).abs()).min()
}

test "it agrees with the census on borders with nine open families" (seed: u32) {
  set_time_limit(120s)
  var rng = random.new(seed)
  expect_same_as_census(samples.marked_border(edit rng, 16, 5, 9), seed)
}

test "it agrees with the census on each small blank border" {
  set_time_limit(120s)
  (height, period) = each((1, 5), (2, 1), (2, 2), (2, 3), (3, 1), (3, 2), (4, 1), (5, 1))
  expect_same_as_census(rectangle(each(2..=12), height, each(Symmetry.all[..5]), period), 1)
}

test "a repeat as wide as the panel changes no design" (seed: u32) {
  var rng = random.new(seed)
  var panel = samples.open_panel(edit rng, 12)
  if panel.symmetry is :quarter_turn { return }
  goal = Goal { walls: rng.below(20), seed }
  expected = search.find(panel, goal, max_steps: 0) catch Obstacle(_) { return }
  panel.repeat = Repeat { period: panel.outline.width + rng.below(2) }
  expect search.find(panel, goal, max_steps: 0) == expected
}

test "a mirror between the rows has no design if each family is on it an even number of times" {
  (period, motifs) = (each(1..=12), each(2, 4, 16))
  panel = rectangle(period * motifs, each(2, 8), :top_bottom, period)
  expect search.find(panel, Goal { walls: each(0, 100) }, max_steps: 0) fails Obstacle.wrong_repeat
}

// Rule 5.
test "wherever the work runs out, it gives up or else has the same answer" (seed: u32) {
  set_time_limit(120s)
  var rng = random.new(seed)
  panel = samples.marked_border(edit rng, 12, 4, 7)
  (expected, counts) = (census.of(panel), rng.chance(0.5))
  var max_steps = 0
  loop {
    max_steps += 50 + max_steps / 4
    found = search.find(panel, Goal { seed, counts }, max_steps: max_steps) catch failure {
      if failure is GaveUp {} { continue }
      expect failure is Obstacle(_) and expected is none
      return
    }

    expect found.design.wall_count() == expected?.fewest_walls
    if counts { expect found.is_only_one == (expected?.designs == 1) }
    return
  }
}

test "a long border with a large motif gets about as many walls as were asked for" (seed: u32) {
  set_time_limit(120s)
  var rng = random.new(seed)
  (width, height, period) = (rng.between(40, 200) | 1, rng.between(6, 8), rng.between(8, 12))
  panel = rectangle(width, height, Symmetry.all[rng.below(5)], period)
  walls = rng.between(width * height / 2, width * height)
  found = search.find(panel, Goal { walls, seed }, max_steps: 20_000_000).design
  expect model.loops_in(found) == 1

  // That's half of the largest family.
  expect (found.wall_count() - walls).abs() <= 2 * width.ceil_div(period)
}

test "another seed gives another border" {
  panel = rectangle(24, 4, period: 4)
  walls: Size? = each(none, 40)
  designs = List.filled_by(8, seed => search.find(panel, Goal { walls, seed }).design)
  expect designs.count(design => design == designs[0]) <= 3
}

test "with a number of walls too, running out of work is never taken for having no design" (
  seed: u32,
) {
  set_time_limit(120s)
  var rng = random.new(seed)
  panel = samples.marked_border(edit rng, 12, 4, 7)
  if census.of(panel) is none { return }
  for power in 0..16 {
    goal = Goal { walls: rng.below(30), seed }
    found = search.find(panel, goal, max_steps: 1 << power) catch GaveUp {} { continue }
    expect model.loops_in(found.design) == 1
  }
}

test "a border's corners aren't walled off into curls" {
  goal = Goal { walls: 30, seed: each(0..30) }
  design = search.find(rectangle(24, 4, period: 4), goal, max_steps: 20_000_000).design
  for (x, y) in [(2, 1), (1, 2), (46, 1), (47, 2), (2, 7), (1, 6), (46, 7), (47, 6)] {
    expect design.choice_at(Point { x, y }) != Point { x, y }.border_wall()
  }
}

test "the walls are spread along a long motif" {
  design = search.find(rectangle(120, 3, period: 40), Goal { walls: 120, seed: each(0..30) }).design
  walls = design.outline.inner_spots().filter(spot => design.choice_at(spot).is_wall())
  for half in 0..2 { expect 12 <= walls.count(spot => spot.x / 40 == half) <= 28 }
}

import random
import ./census
import ./grid { Outline, Point }
import ./model
import ./panel { Mark }
import ./panel_text
import ./plain/search as plain
import ./samples { rectangle }
import ./symmetry { Symmetry }

test "it finds what trying every design does, even with the smallest table" (seed: u32) {
  var rng = random.new(seed)
  panel = samples.random_panel(edit rng, 5, 5)
  designs = model.all_designs(panel)
  if designs.is_empty() {
    expect find(panel, Goal {}) fails Obstacle(_)
    return
  }

  expect Int(plain.find(panel, plain.Goal { max_rows: 243 }).ways) == designs.size
  found = find(panel, Goal { counts: true }, Tuning { max_rows: 2 })
  expect find(panel, Goal {}, Tuning { max_rows: 2 }).design == found.design
  expect designs.has(model.choices_in(found.design))
  expect found.design.wall_count() == designs.map(design => model.walls_in(design)).min()
  expect found.is_only_one == (designs.size == 1)
}

test "the census agrees with trying every design" (seed: u32) {
  var rng = random.new(seed)
  panel = samples.random_panel(edit rng, 5, 5)
  walls = model.all_designs(panel).map(design => model.walls_in(design))
  expect census.of(panel)
    == walls.min().map(fewest_walls => census.Census { designs: walls.size, fewest_walls })
}

pub fn expect_same_as_census(panel: Panel, seed: Int) {
  expected = census.of(panel) else {
    expect find(panel, Goal { seed }) fails Obstacle(_)
    return
  }

  for max_rows in [2, 32] {
    expect find(panel, Goal { seed }, Tuning { max_rows }).design.wall_count()
      == expected.fewest_walls
  }

  counted = find(panel, Goal { seed, counts: true }, Tuning { max_rows: 2 })
  expect counted.design.wall_count() == expected.fewest_walls
  expect counted.is_only_one == (expected.designs == 1)
}

test "it agrees with the census on long strips, where most spots are open" (seed: u32) {
  set_time_limit(120s)
  var rng = random.new(seed)
  expect_same_as_census(samples.strip_panel(edit rng), seed)
}

test "it agrees with the census on each blank rectangle that's narrow or small" {
  set_time_limit(120s)
  (width, height) = (each(1..=12), each(1..=4))
  symmetry = each(Symmetry.all)
  if symmetry is :quarter_turn and width != height { return }
  expect_same_as_census(rectangle(width, height, symmetry), 1)
}

test "it agrees with the census on large panels with nine open spots, with a design or just without" (
  seed: u32,
) {
  set_time_limit(120s)
  var rng = random.new(seed)
  var panel = samples.planted_panel(edit rng, 14, 9)
  expect census.of(panel) is not none
  expect_same_as_census(panel, seed)
  fixed = panel.outline.inner_spots().filter(spot => panel.mark_at(spot) is not :blank)
  for spot in rng.sample(fixed, 2) {
    panel.mark(spot, [Mark.flat, :upright, :crossing][rng.below(3)])
    expect_same_as_census(panel, seed)
  }
}

test "on large open panels, it does at least as well as untangling the loops one by one" (
  seed: u32,
) {
  set_time_limit(120s)
  var rng = random.new(seed)
  panel = if rng.chance(0.7) {
    samples.open_panel(edit rng, 18)
  } else {
    samples.random_panel(edit rng, 12, 300)
  }

  rival = model.untangle(panel, 0.0, edit rng) else return
  expect find(panel, Goal { seed }).design.wall_count() <= model.walls_in(rival)
}

test "on larger panels, a small table does as well as a large one" (seed: u32) {
  var rng = random.new(seed)
  panel = samples.random_panel(edit rng, 11, 300)
  large = plain.find(panel, plain.Goal { max_rows: 40 }) catch _ { return }
  small = find(panel, Goal {}, Tuning { max_rows: 2 })
  expect model.loops_in(small.design) == 1
  expect small.design.wall_count() == large.design.wall_count()
}

test "a rectangle needs one wall fewer than it has strands" {
  (width, height) = (each(1..=9), each(1..=9))
  expect find(rectangle(width, height), Goal {}).design.wall_count() == width.gcd(height) - 1
}

test "a frontier of more than 256 ends takes wider fields" {
  var panel = rectangle(130, 130)
  set_time_limit(120s)
  expect find(panel, Goal {}, Tuning { max_rows: 2 }).design.wall_count() == 129
}

// Moves the slots up, so that those in use are the last of `count`. A frontier that really had
// 65,536 ends would take a panel of a billion cells.
fn Loom.pad_slots(edit self, count: Size) {
  added = u32(count - @sweep.slot_count)
  @sweep.slot_count = count
  for edit step in @sweep.steps {
    for edit thread in step.threads {
      thread.slot += added
      thread.tied = thread.tied.map(slot => slot + added)
      edit ends = thread.opened else continue
      for edit end in ends {
        (end.slot, end.ahead) = (end.slot + added, end.ahead + added)
      }
    }
  }
}

test "the design is the same on each side of a number of ends at which the fields widen" {
  set_time_limit(120s)
  panel = panel_text.parse("o o o o\n\no o o o\n\no     o\n\no     o")
  (goal, tuning) = (Goal { walls: each(0, 5) }, Tuning { max_rows: 3 })
  var loom = Loom(panel), budget = Budget(0)
  loom.pad_slots(each(256, 258, 65_536, 65_538))
  expect loom.find(panel, goal, edit budget, tuning) == find(panel, goal, tuning)
}

test "a square with an even side can have one mirror, and no other symmetry" {
  expect find(rectangle(6, 6, :left_right), Goal {}).design.wall_count() == 5
  symmetry = each(Symmetry.both_mirrors, Symmetry.half_turn, Symmetry.quarter_turn)
  expect find(rectangle(6, 6, symmetry), Goal {}) fails Obstacle.wrong_twist
  expect find(rectangle(7, 7, symmetry), Goal {}).design.has_symmetry(symmetry)
}

test "with room for every row, no design is nearer to the wanted number of walls" (seed: u32) {
  var rng = random.new(seed)
  panel = samples.random_panel(edit rng, 5, 5)
  (walls, fixed) = (rng.below(16), panel.with_copies().as_drawn().wall_count())
  misses = model.all_designs(panel).map(design => (model.walls_in(design) - fixed - walls).abs())
  if misses.is_empty() { return }
  found = plain.find(panel, plain.Goal { walls, seed, max_rows: 243 })
  expect (found.design.wall_count() - fixed - walls).abs() == misses.min()
}

test "nor is one for the program's search, whose table has room for three open spots" (seed: u32) {
  var rng = random.new(seed)
  panel = samples.random_panel(edit rng, 5, 3)
  (walls, fixed) = (rng.below(12), panel.with_copies().as_drawn().wall_count())
  misses = model.all_designs(panel).map(design => (model.walls_in(design) - fixed - walls).abs())
  if misses.is_empty() { return }
  expect (find(panel, Goal { walls, seed }).design.wall_count() - fixed - walls).abs()
    == misses.min()
}

test "a plain rectangle takes any number of walls that can work" {
  walls = each(0..=45)
  found = find(rectangle(6, 4), Goal { walls, seed: walls }, Tuning { max_rows: 2 })
  expect found.design.wall_count() == walls.clamp(1, 38)
}

test "the walls are spread along a border" (seed: u32) {
  design = find(rectangle(40, 3), Goal { walls: 20, seed }).design
  walls = design.outline.inner_spots().filter(spot => design.choice_at(spot).is_wall())
  for quarter in 0..4 { expect 3 <= walls.count(spot => spot.x / 20 == quarter) <= 7 }
}

test "a corner isn't walled off into a curl" {
  design = find(rectangle(6, 4), Goal { walls: 5, seed: each(0..30) }).design
  for (x, y) in [(2, 1), (1, 2), (10, 1), (11, 2), (2, 7), (1, 6), (10, 7), (11, 6)] {
    expect design.choice_at(Point { x, y }) != Point { x, y }.border_wall()
  }
}

// It asks for the fewest walls, a few more, many, or more than there's room for.
fn expect_same_as_plain(panel: Panel, edit rng: random.Rng) {
  cells = panel.outline.cells.size
  walls = [0, 0, rng.below(16), cells / 3, rng.below(2 * cells), 3 * cells, 1 << 50][rng.below(7)]
  max_rows = [2, rng.between(2, 32), 32][rng.below(3)]
  seed = rng.below(1000) - 10
  (goal, tuning) = (Goal { walls, seed }, Tuning { max_rows })
  expected = plain.find(panel, plain.Goal { walls, seed, max_rows }) catch failure {
    match failure {
      Obstacle(:cut_off) => expect find(panel, goal, tuning) fails Obstacle.cut_off
      Obstacle(:wrong_twist) => expect find(panel, goal, tuning) fails Obstacle.wrong_twist
      else => panic("the sample's marks conflict")
    }

    return
  }

  expect find(panel, goal, tuning).design == expected.design
  expect find(panel, Goal { ..goal, counts: true }, tuning)
    == Found { design: expected.design, is_only_one: expected.ways == 1 }
}

test "it makes the plain version's design, among many marks" (seed: u32) {
  var rng = random.new(seed)
  panel = samples.random_panel(edit rng, 9, 300)
  expect_same_as_plain(panel, edit rng)
}

test "it makes the plain version's design, on an open panel" (seed: u32) {
  set_time_limit(120s)
  var rng = random.new(seed)
  panel = samples.open_panel(edit rng, 22)
  expect_same_as_plain(panel, edit rng)
}

test "it makes the plain version's design, on a fringe" (seed: u32) {
  set_time_limit(120s)
  var rng = random.new(seed)
  panel = samples.fringe_panel(edit rng)
  expect_same_as_plain(panel, edit rng)
}

test "naps change nothing, however late the beam wakes" (seed: u32) {
  set_time_limit(120s)
  var rng = random.new(seed)
  panel = samples.open_panel(edit rng, 36)
  max_rows = [2, rng.between(2, 32), 32][rng.below(3)]
  awake = find(panel, Goal { seed }, Tuning { max_rows, warm_up: none }) catch _ { return }
  for warm_up in [rng.below(max_rows), 20] {
    expect find(panel, Goal { seed }, Tuning { max_rows, warm_up }) == awake
  }
}

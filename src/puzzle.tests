import ./census
import ./model
import ./panel_text
import ./plain/puzzle as plain
import ./samples { rectangle }
import ./symmetry { Symmetry }

test "trying every set of dotted walls finds one answer, which keeps the panel's marks" (
  seed: u32,
) {
  var rng = random.new(seed)
  panel = samples.random_panel(edit rng, 5, 40)
  made = make(panel, Wish { missing: 2, decoys: 3, walls: none, seed }) catch Obstacle(_) { return }
  var puzzle = made else return
  expect model.loops_in(puzzle.as_drawn()) > 1
  answer = solve(puzzle).design
  expect panel.is_kept_by(answer)
  for spot in puzzle.outline.inner_spots() {
    if panel.mark_at(spot).choices().size == 1 { expect not puzzle.mark_at(spot).is_dotted() }
    if puzzle.mark_at(spot) is :blank { puzzle.mark(spot, :crossing) }
  }

  expect model.all_designs(puzzle) == [model.choices_in(answer)]
}

// Rule 6, by the census and not by the solver.
fn is_fair_by_census(puzzle: Panel) -> Bool {
  census.of(model.closed(puzzle))?.designs == 1 and model.loops_in(puzzle.as_drawn()) > 1
}

test "each rectangle with sides of 5 to 15 and a design gets a puzzle, with one answer" (
  seed: u32,
) {
  set_time_limit(120s)
  var rng = random.new(seed)
  (symmetry, width) = (Symmetry.all[rng.below(6)], rng.between(5, 15))
  height = if symmetry is :quarter_turn { width } else { rng.between(5, 15) }
  panel = rectangle(width, height, symmetry)
  wish = Wish { missing: rng.between(1, 6), decoys: rng.below(9), walls: none, seed }
  if model.untangle(panel, 0.0, edit rng) is none { return }
  expect make(panel, wish) is some(puzzle) and is_fair_by_census(puzzle)
}

test "large panels with holes and marks get one too" {
  set_time_limit(120s)
  var puzzles = 0
  for seed in 0..150 {
    var rng = random.new(seed)
    panel = samples.open_panel(edit rng, 15)
    if min(panel.outline.width, panel.outline.height) < 5 { continue }
    made = make(panel, Wish { missing: 5, decoys: 8, walls: none, seed }) catch Obstacle(_) {
      continue
    }

    // Cells that form no ring are one strand as they are, so no wall can be missing.
    is_tree = panel.outline.inner_spots().size == panel.outline.cells.count(is_cell => is_cell) - 1
    if is_tree { continue }
    expect made is some(puzzle) and is_fair_by_census(puzzle)
    puzzles += 1
  }

  expect puzzles >= 80
}

test "with more dotted walls, the solver still agrees with the census about what's fair" (
  seed: u32,
) {
  set_time_limit(120s)
  var rng = random.new(seed)
  panel = samples.open_panel(edit rng, 13)
  made = make(panel, Wish { missing: 3, decoys: 4, walls: none, seed }) catch Obstacle(_) { return }
  var puzzle = made else return
  for spot in rng.sample(puzzle.outline.inner_spots(), 4) {
    puzzle.mark_copies(spot, if rng.chance(0.5) { :dotted_flat } else { :dotted_upright })
    expect is_fair(puzzle, Panel.blank(panel.outline, panel.symmetry)) == is_fair_by_census(puzzle)
  }
}

test "a roomy panel gets all the dotted walls that were wished for" {
  panel = rectangle(9, 9, each(Symmetry.all))
  puzzle = make(panel, Wish { missing: 3, decoys: 5, walls: none, seed: 1 }) else panic("no puzzle")
  dotted = puzzle.outline.inner_spots().filter(spot => puzzle.mark_at(spot).is_dotted())
  expect count_families(puzzle, dotted) == 8 and count_families(puzzle, solve(puzzle).walls) == 3
}

// Returns how many families some spots make, if they have every copy.
fn count_families(puzzle: Panel, spots: [Point]) -> Int {
  families = spots.map(spot => model.copies(puzzle, spot, :crossing).keys())
  expect families.all(family => family.all(spot => spots.has(spot)))
  Set.of(families.map(family => family.map(spot => (spot.x, spot.y)).sorted())).size
}

test "a puzzle with two answers, with none, or with nothing missing isn't fair" {
  fair = panel_text.parse("o:o\n\no o")
  expect is_fair(fair, fair)
  unfair = panel_text.parse(each("o:o\n\no:o", "o o\n\no o", "o:o"))
  expect not is_fair(unfair, unfair)
}

test "nor is one whose answer breaks a mark of the panel that it was made for" {
  expect not is_fair(panel_text.parse("o:o\n\no o"), panel_text.parse("oxo\n\no o"))
}

test "it makes the puzzle that solving for each dotted wall does" (seed: u32) {
  set_time_limit(120s)
  var rng = random.new(seed)
  panel = if rng.chance(0.5) {
    samples.open_panel(edit rng, 6)
  } else {
    samples.random_panel(edit rng, 6, 40)
  }

  walls: Size? = if rng.chance(0.5) { none } else { rng.below(30) }
  wish = Wish { missing: rng.between(1, 8), decoys: rng.below(12), walls, seed }
  expect_same_as_plain(panel, wish)
}

test "it does so on a border, with as many dotted walls on the axes as fit" (seed: u32) {
  set_time_limit(120s)
  var rng = random.new(seed)
  (long, short) = (rng.between(2, 9), rng.between(2, 3))
  symmetry = [Symmetry.top_bottom, :both_mirrors, :half_turn][rng.below(3)]
  panel = rectangle(long, short, symmetry)
  expect_same_as_plain(panel, Wish { missing: 99, decoys: 99, walls: rng.below(20), seed })
}

fn expect_same_as_plain(panel: Panel, wish: Wish) {
  expected = plain.make(panel, wish) catch _ {
    expect make(panel, wish) fails Obstacle(_)
    return
  }

  expect make(panel, wish) == expected
}

test "a repeating puzzle has one repeating answer, which keeps the panel's marks" (seed: u32) {
  set_time_limit(120s)
  var rng = random.new(seed)
  panel = samples.marked_border(edit rng, 14, 4, 12)
  made = make(panel, Wish { missing: 2, decoys: 3, walls: none, seed }) catch Obstacle(_) { return }
  puzzle = made else return
  answer = solve(puzzle)
  expect puzzle.repeat == panel.repeat and panel.is_kept_by(answer.design)
  expect model.all_designs(model.closed(puzzle)) == [model.choices_in(answer.design)]
  dotted = puzzle.outline.inner_spots().filter(spot => puzzle.mark_at(spot).is_dotted())
  expect dotted.all(spot => model.ways_to_decide(panel, spot).size > 1)
  missing = count_families(puzzle, answer.walls)
  expect 1 <= missing <= 2 and count_families(puzzle, dotted) - missing <= 3
}

// Rule 5.
test "wherever the work runs out, it gives up unless more steps would find no puzzle either" (
  seed: u32,
) {
  set_time_limit(120s)
  var rng = random.new(seed)
  panel = samples.marked_border(edit rng, 12, 4, 7)
  wish = Wish { missing: 2, decoys: 3, walls: none, seed }
  if (make(panel, wish) catch Obstacle(_) { none }) is none { return }
  for steps in [0, rng.below(100), rng.below(1000), rng.below(10_000)] {
    for limits in [
      Limits { for_design: steps },
      Limits { for_dots: steps },
      Limits { per_trial: steps },
    ] {
      made = make(panel, wish, limits) catch GaveUp {} { continue }
      expect made is some(puzzle) and is_fair_by_census(puzzle)
    }
  }
}

test "a border that has no puzzle is given up on just if a limit was reached" {
  row = rectangle(9, 1, period: 2)
  wish = Wish { missing: 3, decoys: 5, walls: 3, seed: 1 }
  expect make(row, wish) is none

  // With 100 steps the search finds a design, but runs out as it looks for a nearer one.
  var budget = Budget(100)
  _ = Loom(row).find(row, Goal { walls: 3 }, edit budget)
  expect budget.has_run_out
  for limits in [
    Limits { for_design: 0 },
    Limits { for_design: 100 },
    Limits { for_dots: 0 },
    Limits { per_trial: 0 },
  ] {
    expect make(row, wish, limits) fails GaveUp {}
  }
}

test "an ordinary border gets a puzzle" {
  set_time_limit(120s)
  (width, height, period) = each((24, 3, 4), (25, 4, 4), (30, 5, 6), (21, 3, 3))
  panel = rectangle(width, height, each(Symmetry.all[..5]), period)
  wish = Wish { missing: 3, decoys: 5, walls: none, seed: each(1..=3) }
  expect make(panel, wish) is some(puzzle) and is_fair_by_census(puzzle)
}

test "a roomy motif gets all the dotted walls that were wished for, each with its copies" {
  panel = rectangle(41, 5, each(Symmetry.all[..5]), period: 10)
  puzzle = make(panel, Wish { missing: 3, decoys: 5, walls: none, seed: 1 }) else panic("no puzzle")
  dotted = puzzle.outline.inner_spots().filter(spot => puzzle.mark_at(spot).is_dotted())
  expect count_families(puzzle, dotted) == 8 and count_families(puzzle, solve(puzzle).walls) == 3
}

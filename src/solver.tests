import random
import ./model
import ./panel_text
import ./samples

test "solving places dotted walls, and no others" {
  answer = solve(panel_text.parse("o:o\n\no o"))
  expect answer.walls == [Point { x: 2, y: 1 }] and answer.is_only_one
  expect answer.design.wall_count() == 1
  expect not solve(panel_text.parse("o:o\n\no:o")).is_only_one
  expect solve(panel_text.parse("o o\n\no o")) fails NoAnswer { .. }
}

test "a dotted wall is placed with its copies, even those that aren't drawn" {
  answer = solve(panel_text.parse("symmetry: left-right\no:o o\n\no o o\n\no o o"))
  expect answer.walls == [Point { x: 2, y: 1 }, Point { x: 4, y: 1 }] and answer.is_only_one
}

test "a dotted wall is named in the answer even if its copy is drawn solid" {
  answer = solve(panel_text.parse("symmetry: left-right\no:o|o\n\no o o\n\no o o"))
  expect answer.walls == [Point { x: 2, y: 1 }] and answer.is_only_one
}

test "with a repeat, solving agrees with trying every set, and names each copy in order" (
  seed: u32,
) {
  set_time_limit(120s)
  var rng = random.new(seed)
  var puzzle = samples.blank_border(edit rng, 14, 4)
  for spot in rng.sample(puzzle.outline.inner_spots(), 5) {
    puzzle.mark(spot, if rng.chance(0.5) { :dotted_flat } else { :dotted_upright })
  }

  answers = model.all_designs(model.closed(puzzle))
  if answers.is_empty() {
    expect solve(puzzle) fails NoAnswer { .. }
    return
  }

  answer = solve(puzzle)
  expect answers.has(model.choices_in(answer.design)) and answer.is_only_one == (answers.size == 1)
  expect answer.design.wall_count() == answers.map(design => model.walls_in(design)).min()
  expect answer.walls
    == puzzle.outline.inner_spots().filter(spot => answer.design.choice_at(spot).is_wall())
}

import ./fold { Obstacle }
import ./grid { Outline }
import ./model
import ./panel_text
import ./plain/puzzle as plain
import ./samples
import ./symmetry { Symmetry }

test "solving places dotted walls, and no others" {
  answer = solve(panel_text.parse("o:o\n\no o"))
  expect answer.walls == [Point { x: 2, y: 1 }] and answer.is_only_one
  expect answer.design.wall_count() == 1
  expect not solve(panel_text.parse("o:o\n\no:o")).is_only_one
  expect solve(panel_text.parse("o o\n\no o")) fails Obstacle(_)
}

test "a dotted wall is placed with its copies, even those that aren't drawn" {
  answer = solve(panel_text.parse("symmetry: left-right\no:o o\n\no o o\n\no o o"))
  expect answer.walls == [Point { x: 2, y: 1 }, Point { x: 4, y: 1 }] and answer.is_only_one
}

test "trying every set of dotted walls finds one answer, which keeps the panel's marks" (
  seed: u32,
) {
  var rng = random.new(seed)
  panel = samples.random_panel(edit rng, 5, 40)
  made = make(panel, Wish { missing: 2, decoys: 3, walls: none, seed }) catch Obstacle(_) { return }
  var puzzle = made else return
  expect model.loops_in(puzzle.as_drawn()) > 1
  answer = solve(puzzle).design
  expect panel.is_kept_by(answer)
  for spot in puzzle.outline.inner_spots() {
    if panel.mark_at(spot).choices().size == 1 { expect not puzzle.mark_at(spot).is_dotted() }
    if puzzle.mark_at(spot) is :blank { puzzle.mark(spot, :crossing) }
  }

  expect model.all_designs(puzzle) == [model.choices_in(answer)]
}

test "a roomy panel gets all the dotted walls that were wished for" {
  panel = Panel.blank(Outline.rectangle(9, 9), each(Symmetry.all))
  puzzle = make(panel, Wish { missing: 3, decoys: 5, walls: none, seed: 1 }) else panic("no puzzle")
  dotted = puzzle.outline.inner_spots().filter(spot => puzzle.mark_at(spot).is_dotted())
  expect count_sets(puzzle, dotted) == 8 and count_sets(puzzle, solve(puzzle).walls) == 3
}

fn count_sets(puzzle: Panel, spots: [Point]) -> Int {
  Set.of(
    spots.map(
      spot => puzzle.symmetry.copies_of(puzzle.outline, spot)
        .map(other => (other.x, other.y))
        .sorted()
    )
  ).size
}

test "a puzzle with two answers, with none, or with nothing missing isn't fair" {
  expect is_fair(panel_text.parse("o:o\n\no o"))
  expect not is_fair(panel_text.parse(each("o:o\n\no:o", "o o\n\no o", "o:o")))
}

test "it makes the puzzle that solving for each dotted wall does" (seed: u32) {
  set_time_limit(120s)
  var rng = random.new(seed)
  panel = if rng.chance(0.5) {
    samples.open_panel(edit rng, 6)
  } else {
    samples.random_panel(edit rng, 6, 40)
  }

  walls: Size? = if rng.chance(0.5) { none } else { rng.below(30) }
  wish = Wish { missing: rng.between(1, 8), decoys: rng.below(12), walls, seed }
  expected = plain.make(panel, wish) catch _ {
    expect make(panel, wish) fails Obstacle(_)
    return
  }

  expect make(panel, wish) == expected
}

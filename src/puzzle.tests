import ./fold { Obstacle }
import ./panel_text

test "solving places dotted walls, and no others" {
  answer = solve(panel_text.parse("o:o\n\no o"))
  expect answer.walls == [Point { x: 2, y: 1 }] and answer.is_only_one
  expect answer.design.wall_count() == 1
  expect not solve(panel_text.parse("o:o\n\no:o")).is_only_one
  expect solve(panel_text.parse("o o\n\no o")) fails Obstacle(_)
}

test "a dotted wall is placed with its copies, even those that aren't drawn" {
  answer = solve(panel_text.parse("symmetry: left-right\no:o o\n\no o o\n\no o o"))
  expect answer.walls == [Point { x: 2, y: 1 }, Point { x: 4, y: 1 }] and answer.is_only_one
}

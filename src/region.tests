import random
import ./census
import ./panel_text
import ./samples

test "a wall or a gap cuts a panel apart, but not if the wall may be left out" {
  expect is_cut_apart(panel_text.parse(each("o|o", "o   o", "o o|o o", "oxo\nx x\noxo")))
  expect not is_cut_apart(panel_text.parse(each("o", "o:o", "o-o", "oxo\nx ~\noxo")))
}

test "with no symmetry, a panel is cut apart just when it has no design" (seed: u32) {
  var rng = random.new(seed)
  var panel = samples.random_panel(edit rng, 4, 300)
  panel.symmetry = :asymmetric
  expect is_cut_apart(panel) == (census.of(panel) is none)
}

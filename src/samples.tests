// Random panels for tests.
import random
import ./grid { Outline, Point }
import ./panel { Mark, Panel }
import ./symmetry { Symmetry }

// The outline has the symmetry, and may have holes or be in pieces.
pub fn random_outline(edit rng: random.Rng, symmetry: Symmetry, max_side: Int) -> Outline {
  width = rng.between(1, max_side)
  height = if symmetry is :quarter_turn { width } else { rng.between(1, max_side) }
  var outline = Outline.rectangle(width, height)
  for _ in 0..rng.below(width * height / 6 + 1) {
    hole = Point { x: 2 * rng.below(width) + 1, y: 2 * rng.below(height) + 1 }
    for center in symmetry.copies_of(outline, hole) {
      outline.cells[center.y / 2 * width + center.x / 2] = false
    }
  }

  if outline.cells.has(true) { outline } else { Outline.rectangle(width, height) }
}

// Only one copy of each marked spot has its mark, so the marks never conflict. At most `max_open`
// sets of copies are left with a choice.
pub fn random_panel(edit rng: random.Rng, max_side: Int, max_open: Int) -> Panel {
  symmetry = Symmetry.all[rng.below(Symmetry.all.size)]
  var panel = Panel.blank(random_outline(edit rng, symmetry, max_side), symmetry)
  var spots = panel.outline.inner_spots(), seen = Set<Point>(), open = 0
  rng.shuffle(edit spots)
  marked_share = rng.float()
  for spot in spots {
    if seen.has(spot) { continue }
    seen.extend(symmetry.copies_of(panel.outline, spot))
    mark: Mark = if open == max_open {
      [Mark.crossing, Mark.crossing, Mark.flat, Mark.upright][rng.below(4)]
    } else if rng.chance(marked_share) {
      Mark.all[rng.below(Mark.all.size)]
    } else {
      :blank
    }

    if mark.choices().size > 1 { open += 1 }
    panel.mark(spot, mark)
  }

  panel
}

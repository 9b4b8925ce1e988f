// Panels for tests, most of them random.
import random
import ./grid { Outline, Point }
import ./model
import ./panel { Mark, Panel }
import ./repeat { Period, Repeat }
import ./symmetry { Symmetry }

pub fn rectangle(
  width: Size,
  height: Size,
  symmetry: Symmetry = :asymmetric,
  period: Period? = none,
) -> Panel {
  Panel.blank(Outline.rectangle(width, height), symmetry, Repeat { period })
}

// Takes out a cell and its images, so that the outline keeps its symmetry.
fn cut_hole(edit outline: Outline, symmetry: Symmetry, column: Int, row: Int) {
  for center in symmetry.images_of(outline, Point { x: 2 * column + 1, y: 2 * row + 1 }) {
    outline.cells[outline.cell_index(center)] = false
  }
}

// The outline has the symmetry, and may have holes or be in pieces.
pub fn random_outline(edit rng: random.Rng, symmetry: Symmetry, max_side: Int) -> Outline {
  width = rng.between(1, max_side)
  height = if symmetry is :quarter_turn { width } else { rng.between(1, max_side) }
  var outline = Outline.rectangle(width, height)
  for _ in 0..rng.below(width * height / 6 + 1) {
    cut_hole(edit outline, symmetry, rng.below(width), rng.below(height))
  }

  if outline.cells.has(true) { outline } else { Outline.rectangle(width, height) }
}

// Only one copy of each marked spot has its mark, so the marks never conflict. At most `max_open`
// sets of copies are left with a choice.
pub fn random_panel(edit rng: random.Rng, max_side: Int, max_open: Int) -> Panel {
  symmetry = Symmetry.all[rng.below(Symmetry.all.size)]
  var panel = Panel.blank(random_outline(edit rng, symmetry, max_side), symmetry)
  var spots = panel.outline.inner_spots(), seen = Set<Point>(), open = 0
  rng.shuffle(edit spots)
  marked_share = rng.float()
  for spot in spots {
    if seen.has(spot) { continue }
    seen.extend(symmetry.images_of(panel.outline, spot))
    mark: Mark = if open == max_open {
      [Mark.crossing, Mark.crossing, Mark.flat, Mark.upright][rng.below(4)]
    } else if rng.chance(marked_share) {
      Mark.all[rng.below(Mark.all.size)]
    } else {
      :blank
    }

    if mark.choices().size > 1 { open += 1 }
    panel.mark(spot, mark)
  }

  panel
}

// A panel such as a decorator would draw: a rectangle, perhaps with a block or two cut out of it,
// and a few marks.
pub fn open_panel(edit rng: random.Rng, max_side: Int) -> Panel {
  symmetry: Symmetry = if rng.chance(0.3) { :asymmetric } else { Symmetry.all[rng.below(6)] }
  width = rng.between(2, max_side) | Int(rng.chance(0.6))
  is_square = symmetry is :quarter_turn or rng.chance(0.2)
  height = if is_square { width } else { rng.between(2, max_side) | Int(rng.chance(0.6)) }
  var outline = Outline.rectangle(width, height)
  for _ in 0..rng.below(3) {
    (left, top) = (rng.below(width), rng.below(height))
    for y in top..min(height, top + rng.below(height / 2 + 1)) {
      for x in left..min(width, left + width / 4) { cut_hole(edit outline, symmetry, x, y) }
    }
  }

  if not outline.cells.has(true) { outline = Outline.rectangle(width, height) }
  var panel = Panel.blank(outline, symmetry)
  for spot in rng.sample(panel.outline.inner_spots(), rng.below(8)) {
    copies = symmetry.images_of(panel.outline, spot)
    if copies.all(other => panel.mark_at(other) is :blank) {
      panel.mark(spot, Mark.all[rng.below(6)])
    }
  }

  panel
}

// An open panel in which a few spots and their copies have any mix of blanks, fixed crossings and
// dotted walls. Those never conflict, but they may leave only a crossing between them.
pub fn mixed_panel(edit rng: random.Rng, max_side: Int) -> Panel {
  var panel = open_panel(edit rng, max_side)
  for spot in rng.sample(panel.outline.inner_spots(), rng.between(1, 4)) {
    for other, _ in model.copies(panel, spot, :crossing) {
      panel.mark(other, [Mark.blank, :crossing, :dotted_flat, :dotted_upright][rng.below(4)])
    }
  }

  panel
}

// A strip that's up to four cells across, or for a quarter turn a small square, with a few holes
// and marks. The marks may keep it from having a design, but they never conflict.
pub fn strip_panel(edit rng: random.Rng) -> Panel {
  symmetry = Symmetry.all[rng.below(6)]
  (long, short) = (rng.between(6, 20), rng.between(2, 4))
  side = rng.between(4, 7)
  var outline = if symmetry is :quarter_turn {
    Outline.rectangle(side, side)
  } else if rng.chance(0.5) {
    Outline.rectangle(long, short)
  } else {
    Outline.rectangle(short, long)
  }

  for _ in 0..rng.below(3) {
    cut_hole(edit outline, symmetry, rng.below(outline.width), rng.below(outline.height))
  }

  var panel = Panel.blank(outline, symmetry)
  for spot in rng.sample(outline.inner_spots(), rng.below(12)) {
    if model.copies(panel, spot, :crossing).all((other, _) => panel.mark_at(other) is :blank) {
      panel.mark(spot, Mark.all[rng.below(6)])
    }
  }

  panel
}

// Tassels of any length and width, which hang from a band and may touch, with a few marks. A mirror
// or a turn adds more that point other ways.
pub fn fringe_panel(edit rng: random.Rng) -> Panel {
  symmetry: Symmetry = if rng.chance(0.5) { :asymmetric } else { Symmetry.all[rng.below(6)] }
  width = rng.between(7, 19)
  height = if symmetry is :quarter_turn { width } else { rng.between(7, 19) }
  var outline = Outline.rectangle(width, height)
  for x in 0..width {
    if not rng.chance(0.3) { continue }
    for y in rng.between(1, height)..height { cut_hole(edit outline, symmetry, x, y) }
  }

  if not outline.cells.has(true) { outline = Outline.rectangle(width, height) }
  var panel = Panel.blank(outline, symmetry)
  for spot in rng.sample(outline.inner_spots(), rng.below(12)) {
    if model.copies(panel, spot, :crossing).all((other, _) => panel.mark_at(other) is :blank) {
      panel.mark(spot, Mark.all[rng.below(6)])
    }
  }

  panel
}

// A large panel that has a design, since its marks are taken from one. Just `open` sets of copies
// have a choice, and those on an axis are the likeliest to.
pub fn planted_panel(edit rng: random.Rng, max_side: Int, open: Int) -> Panel {
  loop {
    var panel = open_panel(edit rng, max_side)
    design = model.untangle(panel, rng.float() / 3.0, edit rng) else continue
    var spots = panel.outline.inner_spots(), seen = Set<Point>(), left = open
    rng.shuffle(edit spots)
    on_axis = spots.filter(spot => spot.x == panel.outline.width or spot.y == panel.outline.height)
    for spot in on_axis.first_items(open / 3) + spots {
      if seen.has(spot) { continue }
      copies = model.copies(panel, spot, :crossing).keys()
      seen.extend(copies)
      for other in copies { panel.mark(other, :blank) }
      if left > 0 {
        left -= 1
      } else {
        panel.mark(spot, [Mark.flat, :upright, :crossing][Int(design[spot])])
      }
    }

    return panel
  }
}

// A blank border, which may have holes. Like every border here it has a repeat, which is usually
// shorter than it is.
pub fn blank_border(edit rng: random.Rng, max_width: Int, max_height: Int) -> Panel {
  symmetry = Symmetry.all[rng.below(5)]
  (width, height) = (rng.between(2, max_width), rng.between(1, max_height))
  var outline = Outline.rectangle(width, height)
  for _ in 0..rng.below(3) {
    cut_hole(edit outline, symmetry, rng.below(width), rng.below(height))
  }

  if not outline.cells.has(true) or height == 1 { outline = Outline.rectangle(width, height) }
  Panel.blank(outline, symmetry, Repeat { period: rng.between(1, rng.between(1, width)) })
}

// The same with marks, which may contradict each other.
pub fn scribbled_border(edit rng: random.Rng) -> Panel {
  var panel = blank_border(edit rng, 12, 4)
  for spot in rng.sample(panel.outline.inner_spots(), rng.below(9)) {
    panel.mark(spot, Mark.all[rng.below(6)])
  }

  panel
}

// A border whose marks never contradict each other, and leave at most `max_open` families open.
pub fn marked_border(
  edit rng: random.Rng,
  max_width: Int,
  max_height: Int,
  max_open: Int,
) -> Panel {
  var panel = blank_border(edit rng, max_width, max_height)
  var spots = panel.outline.inner_spots(), seen = Set<Point>(), open = 0
  rng.shuffle(edit spots)
  for spot in spots {
    if seen.has(spot) { continue }
    seen.extend(model.copies(panel, spot, :crossing).keys())
    mark: Mark = if open == max_open {
      if rng.chance(0.8) { :crossing } else { [Mark.flat, :upright][rng.below(2)] }
    } else if rng.chance(0.3) {
      Mark.all[rng.below(6)]
    } else {
      :blank
    }

    if mark.has_choice() { open += 1 }
    panel.mark(spot, mark)
  }

  panel
}

// A puzzle such as a decorator would write, with some of each mark's copies left out and others
// dotted. Its marks are taken from a design, so it has an answer unless a stray one spoils that.
pub fn handwritten_puzzle(edit rng: random.Rng) -> Panel {
  loop {
    var panel = if rng.chance(0.5) { open_panel(edit rng, 5) } else { blank_border(edit rng, 9, 3) }
    design = model.untangle(panel, rng.float() / 2.0, edit rng) else continue
    var spots = panel.outline.inner_spots(), written = Set<Point>()
    rng.shuffle(edit spots)
    for spot in spots {
      if written.has(spot) and rng.chance(0.8) { continue }
      marks: List<Mark> = match design[spot] {
        :flat => [:flat, :dotted_flat]
        :upright => [:upright, :dotted_upright]
        :crossing => [:blank, :blank, :crossing, :dotted_flat, :dotted_upright]
      }

      panel.mark(spot, marks[rng.below(marks.size)])
      written.extend(model.copies(panel, spot, :crossing).keys())
    }

    for spot in rng.sample(spots, Int(rng.chance(0.3))) { panel.mark(spot, Mark.all[rng.below(6)]) }
    if panel.has_dotted_walls() { return panel }
  }
}

// A border whose rows may stop short at either end, with a few solid walls and fixed crossings.
// Those may contradict each other, and the repeat may be wider than the border.
pub fn ragged_border(edit rng: random.Rng) -> Panel {
  symmetry = Symmetry.all[rng.below(5)]
  (width, height) = (rng.between(1, 12), rng.between(1, 4))
  var outline = Outline.rectangle(width, height)
  for _ in 0..rng.below(3) {
    row = rng.below(height)
    for column in 0..rng.below(width / 3 + 1) {
      x = if symmetry is :asymmetric | :top_bottom and row % 2 == 1 {
        width - 1 - column
      } else {
        column
      }

      cut_hole(edit outline, symmetry, x, row)
    }
  }

  var panel = Panel.blank(outline, symmetry, Repeat { period: rng.between(1, width + 2) })
  for spot in rng.sample(outline.inner_spots(), rng.below(5)) {
    panel.mark(spot, [Mark.flat, :upright, :crossing][rng.below(3)])
  }

  panel
}

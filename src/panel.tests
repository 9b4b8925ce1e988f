import random
import ./model
import ./panel_text
import ./plain/panel_text as plain_text
import ./samples

fn spread(symmetry: Symmetry, drawing: Str) -> Text {
  var panel = panel_text.parse(drawing)
  panel.symmetry = symmetry
  plain_text.print(panel.with_copies()).lines()[1..].join("\n")
}

test "marks are copied to their symmetric spots" {
  expect spread(:left_right, "o|o o\n~\no o o") == "o|o|o\n~   ~\no o o"
  expect spread(:quarter_turn, "o|o o\n\no o o\n\no o o") == "o|o o\n    -\no o o\n-\no o|o"
}

test "marks that meet allow only what both do" {
  expect spread(:left_right, "o:o|o") == "o|o|o"
  expect spread(:left_right, "o:o~o") == "oxoxo"
  expect spread(:left_right, "o|o-o") fails :conflict(:left_right, Point { x: 4, y: 1 })
  expect spread(:half_turn, "oxo|o") fails :conflict(_, _)
  expect spread(:quarter_turn, "o o") fails :lopsided(:quarter_turn)
}

fn is_kept(panel: Str, design: Str) -> Bool {
  panel_text.parse(panel).is_kept_by(panel_text.parse(design).as_drawn())
}

test "a design has to keep the outline, the marks and the symmetry" {
  expect is_kept("o|o o", "o|o-o") and is_kept("o:o:o", "o|o o")
  expect not is_kept("o|o o", "o o o") and not is_kept("o|o o", "o-o o")
  expect not is_kept("oxo", "o-o") and not is_kept("o:o", "o-o") and not is_kept("o o", "o o o")
  expect not is_kept("symmetry: left-right\no o o", "o-o o")
  expect is_kept("repeat: 2\no o o o", "o-o o-o") and not is_kept("repeat: 2\no o o o", "o-o o o")
}

fn repeated(text: Str) -> Text {
  plain_text.print(panel_text.parse(text).with_copies()).lines()[2..].join("\n")
}

test "marks are copied along the repeat and by the symmetry, copies of copies too" {
  expect repeated("repeat: 2\no o o|o o o") == "o|o o|o o|o"
  expect repeated("repeat: 1\no:o   o o") == "o:o   o:o"
  expect repeated("repeat: 3\nsymmetry: left-right\no-o o o o o o") == "o-o o-o-o o-o"
  expect repeated("repeat: 1\no:o~o o") == "oxoxoxo"
  expect repeated("repeat: 3\no:o~o") == "o:o~o"
}

test "a contradiction along the repeat blames a mark that was written" {
  expect repeated("repeat: 1\no o:o|oxo") fails :repeat_conflict(:asymmetric, _, Point {
    x: 6,
    y: 1,
  })
}

test "a copied mark allows what the model does, and the fixed crossings are the model's" (
  seed: u32,
) {
  var rng = random.new(seed)
  panel = samples.scribbled_border(edit rng)
  spots = panel.outline.inner_spots()
  if spots.any(spot => model.ways_to_decide(panel, spot).is_empty()) {
    expect panel.with_copies() fails SymmetryError(_)
    return
  }

  copied = panel.with_copies()
  for spot in spots {
    expect copied.mark_at(spot).choices() == model.ways_to_decide(panel, spot).map(way => way[spot])
  }

  var printed = Panel.blank(panel.outline, panel.symmetry, panel.repeat)
  printed.keep_crossings_of(panel)
  expect spots.filter(spot => printed.mark_at(spot) is :crossing) == model.fixed_crossings(panel)
}

test "the gap that stands for an open family is the first of the model's copies" (seed: u32) {
  var rng = random.new(seed)
  given = if rng.chance(0.7) {
    samples.marked_border(edit rng, 12, 4, 20)
  } else {
    samples.random_panel(edit rng, 6, 20)
  }

  var firsts = List<Point>()
  given.with_copies().each_open_family(gap => firsts.push(gap))
  expect firsts == given.outline.inner_spots().filter(
    gap => model.ways_to_decide(given, gap).size > 1
      and model.copies(given, gap, :crossing)
        .all((other, _) => (other.y, other.x) >= (gap.y, gap.x))
  )
}

test "a design has a repeat just if the model's copies of each gap match it" (seed: u32) {
  var rng = random.new(seed)
  var panel = samples.scribbled_border(edit rng)
  panel.symmetry = :asymmetric
  if rng.chance(0.5) {
    panel = panel.with_copies() catch _ { return }
  }

  design = panel.as_drawn()
  expect design.has_repeat(panel.repeat) == panel.outline.inner_spots().all(
    spot => model.copies(panel, spot, design.choice_at(spot))
      .all((other, choice) => design.choice_at(other) == choice)
  )
}

fn resize(text: Str, width: Size) -> Text {
  plain_text.print(panel_text.parse(text).resized(width)).lines()[2..].join("\n")
}

test "every row gains or loses the same cells at its right end" {
  expect resize("repeat: 1\n  o o\n\no o o o\n\no o o", 6)
    == "  o o o o\n\no o o o o o\n\no o o o o"
  expect resize("repeat: 1\n  o o\n\no o o o\n\no o o", 3) == "  o\n\no o o\n\no o"
}

test "a resized border's gap is blank if no old gap is alike to it" {
  expect resize("repeat: 3\no-oxo", 7) == "o-oxo o-oxo o"
  expect resize("repeat: 1000000\no-oxo", 7) == "o-oxo o o o o"
}

test "marks are copied before the border is resized, even from the part that's cut off" {
  expect resize("repeat: 2\no o o o-o", 3) == "o o-o"
  expect resize("repeat: 9\nsymmetry: left-right\no-o o o", 6) == "o-o o-o o o"
}

test "a border can't be resized without a repeat, solid walls and whole rows" {
  expect resize("o o", 2) fails ResizeError.no_repeat
  expect resize("repeat: 1\no|o:o", 2) fails ResizeError.dotted(Point { x: 4, y: 1 })
  expect resize("repeat: 1\no o o\n\no   o", 3) fails ResizeError.hole(2)
  expect resize("repeat: 1\no\n\n\n\no", 3) fails ResizeError.hole(2)
  expect resize("repeat: 1\no o o o\n\n  o o", 2) fails ResizeError.too_narrow(3)
  expect resize("repeat: 2\no o-o oxo", 1) fails :repeat_conflict(_, _, _)
  expect resize("repeat: 2\nsymmetry: half-turn\no o\n\no", 3) fails :lopsided(:half_turn)
}

// Rule 8.
test "a resized border is the model's, and is refused just if the model refuses it" (seed: u32) {
  var rng = random.new(seed)
  panel = if rng.chance(0.8) {
    samples.ragged_border(edit rng)
  } else {
    samples.scribbled_border(edit rng)
  }

  width = rng.between(1, 20)
  border: Panel? = panel.resized(width) catch _ { none }
  expect border == model.resized(panel, width)
}

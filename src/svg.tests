import random
import ./grid { Outline }
import ./panel { Mark }
import ./panel_text
import ./plain/svg as plain
import ./samples

fn drawn(panel: Panel, limits: Limits = Limits {}) -> Text {
  var picture = ""
  draw(panel, piece => picture.add(piece.utf8_lossy()), limits)
  picture
}

// Returns the paths that are stroked in a color.
fn paths_in(picture: Str, color: Str) -> List<Text> {
  picture.lines().filter(line => line.contains("stroke=\"{color}\"")).map(line => {
    path: Text = line.split('"').get(1) else panic("a path has data")
    path
  })
}

fn pixel(text: Str) -> (F64, F64) {
  [x, y] = text.split(',').filter_map(part => part.to_float()) else panic("not a point: {text}")
  (x, y)
}

// Reads a path back, and returns each crossing that a curve ends at, and whether it's falling
// there. Only a crossing lies on the grid of half cells.
fn crossings_on(path: Str) -> List<(Text, Bool)> {
  var crossings = List<(Text, Bool)>()
  for command in path.replace("M", "C").trim_suffix("Z").split('C') {
    [_, pull, end] = command.words().list() else continue
    ((pull_x, pull_y), (x, y)) = (pixel(pull), pixel(end))
    if (x / 24.0).round() * 24.0 == x and (y / 24.0).round() * 24.0 == y {
      crossings.push((end, (x - pull_x) * (y - pull_y) > 0.0))
    }
  }

  crossings
}

test "in the picture, each crossing has one bridge, and a ribbon takes every second one" (
  seed: u32,
) {
  var rng = random.new(seed)
  panel = samples.random_panel(edit rng, 5, 30)
  paths = paths_in(drawn(panel), ink)
  (loops, bridges) =
    (paths[..paths.size / 2], paths[paths.size / 2..].flat_map(path => crossings_on(path)))
  design = panel.as_drawn()
  expect bridges.size == design.outline.inner_spots().size - design.wall_count()
  expect Set.of(bridges.map(bridge => bridge.0)).size == bridges.size
  expect loops.sum(path => crossings_on(path).size) == 2 * bridges.size
  for path in loops {
    is_on_top = crossings_on(path).map(crossing => bridges.has(crossing))
    for at, is_over in is_on_top { expect is_over != is_on_top[(at + 1) % is_on_top.size] }
  }
}

test "strands have their own colors, except in a puzzle" {
  expect not paths_in(drawn(panel_text.parse("o o\n\no o")), ribbon_colors[1]).is_empty()
  puzzle = drawn(panel_text.parse("o:o\n\no o"))
  expect paths_in(puzzle, ribbon_colors[1]).is_empty()
  expect paths_in(puzzle, "#b3122b") == ["M48.0,9.6L48.0,38.4"]
}

test "only a puzzle has a question under it" {
  expect drawn(panel_text.parse("symmetry: top-bottom\no:o"))
    .contains(">Which dotted walls make one strand, with top-bottom symmetry?</text>")
  expect not drawn(panel_text.parse("o|o")).contains("<text")
}

test "the picture is the plain version's" (seed: u32) {
  var rng = random.new(seed)
  panel = samples.random_panel(edit rng, 8, 30)
  expect drawn(panel) == plain.draw(panel)
}

fn small_limits(edit rng: random.Rng) -> Limits {
  Limits { path_length: rng.between(1, 30), unbroken_bytes: rng.below(20_000) }
}

test "it's the same where paths are cut, and blank lines are put between them" (seed: u32) {
  var rng = random.new(seed)
  (panel, limits) = (samples.random_panel(edit rng, 8, 30), small_limits(edit rng))
  expect drawn(panel, limits) == plain.draw(panel, limits)
}

// Reads back each curve and line of a picture, with its stroke, in the order in which they're
// painted.
fn strokes_in(picture: Str) -> List<Text> {
  var strokes = List<Text>()
  for line in picture.lines() {
    path = line.strip_prefix(`<path d="`) else continue
    (commands, some(style)) = path.cut('"') else panic("a path has a style")
    for subpath in commands.trim_suffix("Z").split('M') {
      steps = subpath.replace("L", "C").split('C').map(step => "{step}")
      for at in 1..steps.size {
        start = steps[at - 1].words().last() else panic("a step has an end")
        strokes.push("{start} {steps[at]} {style.replace(` stroke-linecap="round"`, "")}")
      }
    }
  }

  strokes
}

test "cutting paths changes no stroke, and leaves no square end on a ribbon" (seed: u32) {
  var rng = random.new(seed)
  panel = samples.random_panel(edit rng, 8, 30)
  (whole, cut) = (drawn(panel), drawn(panel, small_limits(edit rng)))
  expect strokes_in(cut) == strokes_in(whole)

  // A loop has half of the paths in ink, and its bridges have the rest.
  inked = cut.lines().filter(line => line.starts_with("<path") and line.contains(ink))
  for line in inked[..inked.size / 2] {
    expect line.contains(`Z"`) or line.contains(`stroke-linecap="round"`)
  }
}

test "it's the same far from the corner, where numbers are too long for a word" {
  (width, height) = each((2100, 1), (1, 2100))
  var panel = Panel.blank(Outline.rectangle(width, height), :asymmetric)
  for number, spot in panel.outline.inner_spots() {
    panel.mark(
      spot,
      [Mark.blank, :blank, :flat, :upright, :blank, :dotted_flat, :crossing][number % 7],
    )
  }

  expect drawn(panel) == plain.draw(panel)
}

test "it's the same where long runs pass from shorter numbers to longer ones" {
  var rng = random.new(1)
  (width, height) = each((25, 24), (213, 4), (4, 213))
  var panel = Panel.blank(Outline.rectangle(width, height), :asymmetric)
  for spot in rng.sample(panel.outline.inner_spots(), each(0, 150)) {
    panel.mark(spot, Mark.all[rng.below(4)])
  }

  expect drawn(panel) == plain.draw(panel)
}

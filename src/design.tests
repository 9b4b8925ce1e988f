import random
import ./model
import ./plain/design as plain
import ./samples

// The outline may have holes, and be in several pieces.
fn random_design(seed: u32) -> Design {
  var rng = random.new(seed)
  (width, height) = (rng.between(1, 7), rng.between(1, 7))
  cells = List.filled_by(width * height, _ => rng.chance(0.85))
  var design = Design.plain(Outline { width, height, cells })
  for spot in design.outline.inner_spots() { design.choose(spot, Choice.all[rng.below(3)]) }
  design
}

fn Design.strands(self) -> List<List<Port>> {
  tracer = Tracer(self)
  tracer.strand_starts().map(start => {
    var strand = List<Port>()
    for run in tracer.trace(start) {
      expect run.from == @choice_at(run.port.spot)
      expect run.to == @choice_at(run.port.ahead(run.segments))
      for passed in 0..run.segments {
        strand.push(Port { ..run.port, spot: run.port.ahead(passed) })
      }
    }

    strand
  })
}

test "a rectangle with no walls has as many strands as its sides' greatest common divisor" {
  (width, height) = (each(1..=8), each(1..=8))
  expect Design.plain(Outline.rectangle(width, height)).strands().size == width.gcd(height)
}

test "a wall along a side parts two cells, and one across it doesn't" {
  var design = Design.plain(Outline.rectangle(2, 1))
  design.choose(Point { x: 2, y: 1 }, :upright)
  expect design.wall_count() == 1 and not design.is_single_strand()
  design.choose(Point { x: 2, y: 1 }, :flat)
  expect design.wall_count() == 1 and design.is_single_strand()
}

test "the strands pass along every segment exactly once" (seed: u32) {
  design = random_design(seed)
  expect design.strands().size == model.loops_in(design)
  var middles = Set<(Int, Int)>()
  for port in design.strands().flat_map(strand => strand) {
    (from, to) = (port.spot, port.far_end().spot)
    expect middles.add((from.x + to.x, from.y + to.y))
  }

  expect middles.size == 4 * design.outline.cells.count(is_cell => is_cell)
}

test "crossings alternate over and under" (seed: u32) {
  design = random_design(seed)
  for strand in design.strands() {
    crossings = strand.filter(port => design.choice_at(port.spot) is :crossing)
    for at, port in crossings {
      expect port.is_over() != crossings[(at + 1) % crossings.size].is_over()
      expect port.is_over() != port.through(:flat).is_over()
    }
  }
}

test "walls in a pinwheel have a quarter turn, but no mirror" {
  var design = Design.plain(Outline.rectangle(3, 3))
  design.choose(Point { x: 2, y: 1 }, :upright)
  design.choose(Point { x: 4, y: 5 }, :upright)
  design.choose(Point { x: 5, y: 2 }, :upright)
  design.choose(Point { x: 1, y: 4 }, :upright)
  expect design.has_symmetry(:half_turn) and not design.has_symmetry(:quarter_turn)
  design.choose(Point { x: 5, y: 2 }, :flat)
  design.choose(Point { x: 1, y: 4 }, :flat)
  expect design.has_symmetry(:quarter_turn) and not design.has_symmetry(:left_right)
}

test "it traces and counts as the plain version does" (seed: u32) {
  design = random_design(seed)
  expect design.strands() == plain.strands(design)
  expect design.is_single_strand() == (plain.strands(design).size == 1)
  expect design.wall_count() == plain.wall_count(design)
}

test "it does so where a run is longer than a word" (seed: u32) {
  var rng = random.new(seed)
  var design = Design.plain(Outline.rectangle(rng.between(13, 45), rng.between(13, 45)))
  for spot in rng.sample(design.outline.inner_spots(), 20) {
    design.choose(spot, Choice.all[rng.below(2)])
  }

  expect design.strands() == plain.strands(design)
}

test "a plain design has its border, and crossings within it" (seed: u32) {
  var rng = random.new(seed)
  outline = samples.random_outline(edit rng, :asymmetric, 40)
  design = Design.plain(outline)
  for index in 0..outline.spot_count() {
    spot = outline.spot_at(index)
    codes = [0, spot.border_wall().code, Choice.crossing.code]
    expect packed.get(design.choices, two_bits, index) == codes[plain.cells_beside(outline, spot)]
  }
}

test "it judges symmetry and marks as the plain version does" (seed: u32) {
  var rng = random.new(seed)
  panel = samples.random_panel(edit rng, 20, 300)
  var design = panel.with_copies().as_drawn()
  spots = panel.outline.inner_spots()
  drawn = panel.as_drawn()
  for spot in spots { expect drawn.choice_at(spot) == panel.mark_at(spot).shows }
  expect panel.is_kept_by(design)
  for spot in rng.sample(spots, 2) {
    choice = Choice.all[rng.below(3)]
    design.choose_images(if rng.chance(0.5) { panel.symmetry } else { :asymmetric }, spot, choice)
    expect panel.is_kept_by(design) == plain.is_kept(panel, design)
    for symmetry in Symmetry.all {
      expect design.has_symmetry(symmetry) == plain.has_symmetry(design, symmetry)
    }
  }
}

test "a route has the runs that were traced, however long they are" {
  var design = Design.plain(Outline.rectangle(each(64, 130), 128))
  design.choose(Point { x: 127, y: 128 }, :upright)
  tracer = Tracer(design)
  expect tracer.routes().map(route => route.start) == tracer.strand_starts()
  for route in tracer.routes() {
    expect route.replay().list() == tracer.trace(route.start).list()
  }
}

// A slow model that's written from the spec's words, and shares no logic with the program.
import random
import ./design { Design }
import ./grid { Choice, Outline, Point }
import ./panel { Mark, Panel }

// Counts loops by rolling a ball. It's always at the middle of a segment, in quarter cells.
pub fn count_loops(outline: Outline, choice_at: fn(Point) -> Choice) -> Int {
  var seen = Set<(Int, Int)>(), loops = 0
  for start_y in 1..4 * outline.height by 2 {
    for start_x in 1..4 * outline.width by 2 {
      if not covers(outline, start_x, start_y) or seen.has((start_x, start_y)) { continue }
      loops += 1
      var x = start_x, y = start_y, dx = 1, dy = if x % 4 == y % 4 { -1 } else { 1 }
      while seen.add((x, y)) {
        (x, y) = (x + dx, y + dy)
        choice: Choice = if covers(outline, x + dx, y + dy) {
          choice_at(Point { x: x / 2, y: y / 2 })
        } else if x % 4 == 0 {
          :upright
        } else {
          :flat
        }

        if choice is :upright { dx = -dx }
        if choice is :flat { dy = -dy }
        (x, y) = (x + dx, y + dy)
      }
    }
  }

  loops
}

pub fn covers(outline: Outline, x: Int, y: Int) -> Bool {
  0 < x < 4 * outline.width
    and 0 < y < 4 * outline.height
    and outline.cells[y / 4 * outline.width + x / 4]
}

pub fn loops_in(design: Design) -> Int {
  count_loops(design.outline, spot => design.choice_at(spot))
}

// Returns where a choice has to be repeated, and how it looks there.
fn repeats(panel: Panel, spot: Point, choice: Choice) -> List<(Point, Choice)> {
  Point { x, y } = spot
  (far_x, far_y) = (2 * panel.outline.width - x, 2 * panel.outline.height - y)
  turned: Choice = match choice {
    :flat => :upright
    :upright => :flat
    :crossing => :crossing
  }

  beside = (Point { x: far_x, y }, choice)
  below = (Point { x, y: far_y }, choice)
  opposite = (Point { x: far_x, y: far_y }, choice)
  match "{panel.symmetry}" {
    "left-right" => [beside]
    "top-bottom" => [below]
    "both-mirrors" => [beside, below, opposite]
    "half-turn" => [opposite]
    "quarter-turn" => [
      (Point { x: far_y, y: x }, turned),
      opposite,
      (Point { x: y, y: far_x }, turned),
    ]
    else => []
  }
}

fn is_allowed(panel: Panel, spot: Point, choice: Choice) -> Bool {
  symbols = match choice {
    :crossing => " x~:"
    :flat => " -~"
    :upright => " |:"
  }

  symbols.has(panel.mark_at(spot).symbol)
}

// Returns a choice at a spot, and at each of its copies, and at their copies too.
pub fn copies(panel: Panel, spot: Point, choice: Choice) -> Map<Point, Choice> {
  var placed = Map.of_pairs(repeats(panel, spot, choice) + [(spot, choice)])
  period = panel.repeat.period else return placed
  var waiting = placed.keys()
  while waiting.pop() is some(from) {
    for (other, copied) in repeats(panel, from, placed[from])
        + alike(panel, period, from, placed[from]) {
      if placed.has(other) { continue }
      placed[other] = copied
      waiting.push(other)
    }
  }

  placed
}

// Returns the gaps that are a whole number of repeats along the same line, each with the choice.
fn alike(panel: Panel, period: Int, spot: Point, choice: Choice) -> List<(Point, Choice)> {
  var gaps = List<(Point, Choice)>()
  for cells in -panel.outline.width..=panel.outline.width {
    if cells % period != 0 { continue }
    (x, y) = (spot.x + 2 * cells, spot.y)
    if covers(panel.outline, 2 * x - 1, 2 * y - 1) and covers(panel.outline, 2 * x + 1, 2 * y + 1) {
      gaps.push((Point { x, y }, choice))
    }
  }

  gaps
}

// Returns each way to decide a spot and its copies that keeps their marks.
pub fn ways_to_decide(panel: Panel, spot: Point) -> List<Map<Point, Choice>> {
  Choice.all
    .map(choice => copies(panel, spot, choice))
    .filter(placed => placed.all((at, copied) => is_allowed(panel, at, copied)))
}

// Returns the spots where the marks, with their copies, allow only a crossing.
pub fn fixed_crossings(panel: Panel) -> List<Point> {
  panel.outline.inner_spots()
    .filter(spot => ways_to_decide(panel, spot).map(way => way[spot]) == [Choice.crossing])
}

// Returns the puzzle with a fixed crossing at each spot that has no mark on it or on its copies.
pub fn closed(puzzle: Panel) -> Panel {
  var panel = puzzle
  for spot in puzzle.outline.inner_spots() {
    if copies(puzzle, spot, :crossing).all((other, _) => puzzle.mark_at(other) is :blank) {
      panel.mark(spot, :crossing)
    }
  }

  panel
}

// Returns the walls that a picture of a puzzle shows, solid or dotted. Each mark is as it's
// written, and a blank gap shows whatever the marks on its copies leave open there.
pub fn pictured_walls(puzzle: Panel) -> Map<Point, Mark> {
  var walls = Map<Point, Mark>()
  for gap in puzzle.outline.inner_spots() {
    mark: Mark = if puzzle.mark_at(gap) is not :blank {
      puzzle.mark_at(gap)
    } else {
      match ways_to_decide(puzzle, gap).map(way => way[gap]) {
        [:flat] => :flat
        [:upright] => :upright
        [:flat, :crossing] => :dotted_flat
        [:upright, :crossing] => :dotted_upright
        else => :blank
      }
    }

    if mark is not :blank | :crossing { walls[gap] = mark }
  }

  walls
}

// Returns a border at another width, or none if that's bad input. Its rows grow or shrink a cell at
// a time.
pub fn resized(panel: Panel, width: Int) -> Panel? {
  (period, gaps) = (try panel.repeat.period, panel.outline.inner_spots())
  if gaps.any(gap => "~:".has(panel.mark_at(gap).symbol) or ways_to_decide(panel, gap).is_empty()) {
    return none
  }

  var cells = List<Bool>()
  for old_row in panel.outline.cells.chunks(panel.outline.width) {
    columns = List.filled_by(old_row.size, column => column)
    var kept = columns.filter(column => old_row[column])
    if (try kept.last()) - kept[0] + 1 != kept.size { return none }
    for _ in panel.outline.width..width { kept.push(kept[kept.size - 1] + 1) }
    for _ in width..panel.outline.width { _ = kept.pop() }
    if kept.is_empty() { return none }
    cells.append(List.filled_by(width, column => kept.has(column)))
  }

  outline = Outline { width, height: panel.outline.height, cells }
  var border = Panel.blank(outline, panel.symmetry, panel.repeat)
  for old_gap in gaps {
    [way] = ways_to_decide(panel, old_gap) else continue
    for gap in border.outline.inner_spots() {
      if gap.y == old_gap.y and (gap.x - old_gap.x) % (2 * period) == 0 {
        border.mark(gap, [Mark.flat, :upright, :crossing][Int(way[old_gap])])
      }
    }
  }

  border
}

// Whether some gap that has a wall or an x, once the marks are copied, is alike to none of a
// border's.
pub fn loses_marks(panel: Panel, border: Panel) -> Bool {
  period = panel.repeat.period else panic("a border has a repeat")
  gaps = border.outline.inner_spots()
  panel.outline.inner_spots().any(
    old_gap => ways_to_decide(panel, old_gap).size == 1
      and not gaps.any(gap => gap.y == old_gap.y and (gap.x - old_gap.x) % (2 * period) == 0)
  )
}

// Whether a panel is one loop as it's drawn, and each of its marks is on all of its copies.
pub fn is_finished(panel: Panel) -> Bool {
  count_loops(panel.outline, spot => panel.mark_at(spot).shows) == 1
    and panel.outline.inner_spots().all(
      spot => copies(panel, spot, :crossing)
        .all((other, _) => panel.mark_at(other) == panel.mark_at(spot))
    )
}

// Tries every symmetric way to keep a panel's marks, and returns those that make one loop.
pub fn all_designs(panel: Panel) -> List<Map<Point, Choice>> {
  var designs: List<Map<Point, Choice>> = [Map()]
  for spot in panel.outline.inner_spots() {
    if designs.all(design => design.has(spot)) { continue }
    var extended = List<Map<Point, Choice>>()
    for placed in ways_to_decide(panel, spot) {
      for design in designs {
        var next = design
        for at, copied in placed { next[at] = copied }
        extended.push(next)
      }
    }

    designs = extended
  }

  designs.filter(
    design => count_loops(panel.outline, spot => design.get(spot) else panic("undecided")) == 1
  )
}

// Starts with a wall at about `share` of the open spots, and makes any change that leaves fewer
// loops. Returns the design if that ends with one. It needn't have the fewest walls.
pub fn untangle(panel: Panel, share: F64, edit rng: random.Rng) -> Map<Point, Choice>? {
  var design = Map<Point, Choice>(), changes = List<Map<Point, Choice>>()
  for spot in panel.outline.inner_spots() {
    if design.has(spot) { continue }
    ways = ways_to_decide(panel, spot)
    first = if rng.chance(share) { rng.choice(ways) } else { ways.min_by(way => walls_in(way)) }
    for at, choice in try first { design[at] = choice }
    if ways.size > 1 { changes.extend(ways) }
  }

  rng.shuffle(edit changes)
  var loops = count_loops(panel.outline, spot => design[spot])
  for change in changes + changes {
    if loops == 1 { break }
    changed = count_loops(panel.outline, spot => change.get(spot) else design[spot])
    if changed >= loops { continue }
    loops = changed
    for at, choice in change { design[at] = choice }
  }

  if loops == 1 { design } else { none }
}

pub fn choices_in(design: Design) -> Map<Point, Choice> {
  Map.of(design.outline.inner_spots(), spot => (spot, design.choice_at(spot)))
}

pub fn walls_in(design: Map<Point, Choice>) -> Int {
  design.count((_, choice) => choice is not :crossing)
}

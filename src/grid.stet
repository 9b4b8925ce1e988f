// The geometry of a panel.
//
// Distances are in half cells, with y growing downward, so a cell's center has two odd coordinates.
// The middle of a cell's side has one, and is called a spot. Each cell holds four diagonal segments
// that join its four spots. At each spot, the strand either goes straight on or bounces off a wall.
import masks

pub data Point { x: Int, y: Int }

// One of the four diagonal directions. Bit 0 is set for right, and bit 1 for down.
pub type Heading = Int where 0 <= it <= 3

// What a spot holds. A strand that comes in by one of the spot's ports goes out by the port whose
// heading differs in the bits of `code`.
pub table Choice | code: Heading {
  flat           | 1
  upright        | 2
  crossing       | 3
}

pub fn Choice.is_wall(self) -> Bool { self is not :crossing }

// One end of a segment: the spot that it touches, and the direction in which it leads away.
pub data Port { spot: Point, heading: Heading }

pub fn Port.step_x(self) -> Int { 2 * (@heading & 1) - 1 }

pub fn Port.step_y(self) -> Int { (@heading & 2) - 1 }

// Each quarter of a cell has one segment. These give the corner of the one that a port is in.
pub spec fn Port.left(self) -> Int {
  if @heading % 2 == 1 { @spot.x } else { @spot.x - 1 }
}

pub spec fn Port.top(self) -> Int {
  if @heading >= 2 { @spot.y } else { @spot.y - 1 }
}

// Whether a spot is some segments straight on from this port.
pub spec fn Port.leads_to(self, spot: Point, segments: Int) -> Bool {
  spot.x == (if @heading % 2 == 1 { @spot.x + segments } else { @spot.x - segments })
    and spot.y == (if @heading >= 2 { @spot.y + segments } else { @spot.y - segments })
}

// Returns the spot that's some segments straight on from this port.
pub inline fn Port.ahead(self, segments: Int) -> Point {
  claim @leads_to(result, segments)

  Point { x: @spot.x + segments * @step_x(), y: @spot.y + segments * @step_y() }
}

// Returns the other end of this port's segment.
pub fn Port.far_end(self) -> Port {
  Port { spot: Point { x: @spot.x + @step_x(), y: @spot.y + @step_y() }, heading: @heading ^ 3 }
}

// Returns the port at the same spot that the choice connects this one to.
pub fn Port.through(self, choice: Choice) -> Port {
  Port { spot: @spot, heading: @heading ^ choice.code }
}

// Returns the center of the cell that this port's segment lies in.
pub fn Port.cell(self) -> Point {
  if @spot.is_on_flat_side() {
    Point { x: @spot.x, y: @spot.y + @step_y() }
  } else {
    Point { x: @spot.x + @step_x(), y: @spot.y }
  }
}

// Whether this port's segment runs from top left to bottom right.
pub fn Port.is_falling(self) -> Bool { @heading == 0 or @heading == 3 }

// Whether the strand through this port is on top, if its spot is a crossing.
pub fn Port.is_over(self) -> Bool { @is_falling() == @spot.is_on_flat_side() }

// Returns the spot at a position among those that are `y` half cells from the top.
pub fn Point.on_line(y: Int, position: Int) -> Point { Point { x: 2 * position + 1 - (y & 1), y } }

// Whether this is the middle of a cell's side, and not a center or a corner.
pub fn Point.is_spot(self) -> Bool { (@x ^ @y) & 1 == 1 }

// Whether this spot is on the top or the bottom of a cell.
pub fn Point.is_on_flat_side(self) -> Bool { @x & 1 == 1 }

// Returns the wall that lies along this spot's side, as the border does.
pub fn Point.border_wall(self) -> Choice {
  if @is_on_flat_side() { :flat } else { :upright }
}

// Says where an inner spot is, in a user's words.
pub fn Point.describe(self) -> Text {
  side = if @is_on_flat_side() { "below" } else { "right of" }
  "{side} the cell in row {(@y + 1) / 2}, column {(@x + 1) / 2}"
}

// The cells that a panel covers, row by row, within a box of `width` by `height` cells.
pub data Outline { width: Size, height: Size, cells: List<Bool> } where cells.size == width * height

// Whether the panel has a cell in this row and column, which may be outside the box.
pub spec fn Outline.is_cell(self, row: Int, column: Int) -> Bool {
  opaque

  claim if result { 0 <= row < @height and 0 <= column < @width }

  0 <= row < @height and 0 <= column < @width and @cells[row * @width + column]
}

// Returns how many cells come before a place, in reading order.
pub spec fn Outline.cells_before(self, row: Int, column: Int) -> Int {
  decreases (max(row, 0), max(column, 0))
  claim result >= 0

  if column > 0 {
    return @cells_before(row, column - 1) + Int(@is_cell(row, column - 1))
  }

  if row > 0 { @cells_before(row - 1, @width) } else { 0 }
}

pub fn Outline.rectangle(width: Size, height: Size) -> Outline {
  Outline { width, height, cells: List.filled(width * height, true) }
}

pub fn Outline.cell_row(self, row: Int) -> [Bool] { @cells[row * @width..(row + 1) * @width] }

// An unbroken run of cells in a row, from the column `start` up to `end`.
pub data Span { row: Size, start: Size, end: Size }

// Goes through an outline's spans in reading order.
pub type Spans {
  pub readonly outline: read Outline,
  pub readonly row: Size = 0,
  pub readonly column: Size = 0,
}
  claim @column <= @outline.width
    and (@row < @outline.height or (@row == @outline.height and @column == 0))
  claim @column == 0 or not @outline.is_cell(@row, @column)

pub fn Outline.spans(self) -> Spans { Spans { outline: self } }

// Whether a cell is in one of the spans so far.
pub spec fn Spans.has_given(self, row: Int, column: Int) -> Bool {
  @outline.is_cell(row, column) and (row < @row or (row == @row and column < @column))
}

pub Spans is Iterator {
  inline fn next(edit self) -> Span? {
    claim @outline == old @outline
    claim if result is some(span) {
      span.row == @row
        and span.start < span.end == @column
        and (old @row < span.row or (old @row == span.row and old @column <= span.start))
        and not @outline.is_cell(span.row, span.start - 1)
    }

    claim if result is none { @row == @outline.height }
    claim every row in 0..@outline.height {
      every column in 0..@outline.width {
        @has_given(row, column)
          == ((old self).has_given(row, column)
            or (result is some(span) and row == span.row and span.start <= column < span.end))
      }
    }

    claim @outline.cells_before(@row, @column)
      == @outline.cells_before(old @row, old @column)
        + if result is some(span) { span.end - span.start } else { 0 }

    while @row < @outline.height {
      invariant @outline.cells_before(@row, @column) == @outline.cells_before(old @row, old @column)

      cells = @outline.cell_row(@row)
      if find_flag(cells[@column..], true) is some(gap) {
        start = @column + gap
        end = start + (find_flag(cells[start..], false) else cells.size - start)
        proof @outline.count_stretch(@row, @column, start, false)
        proof @outline.count_stretch(@row, start, end, true)
        @column = end
        return Span { row: @row, start, end }
      }

      proof @outline.count_stretch(@row, @column, @outline.width, false)
      (@row, @column) = (@row + 1, 0)
    }

    none
  }
}

proof fn Outline.count_stretch(self, row: Int, start: Int, end: Int, are_cells: Bool) {
  require 0 <= start <= end, every column in start..end { @is_cell(row, column) == are_cells }
  claim @cells_before(row, end)
    == @cells_before(row, start) + if are_cells { end - start } else { 0 }
}

// This is `find`, for short rows.
pub inline fn find_flag(flags: [Bool], wanted: Bool) -> Int? {
  claim if result is some(at) { 0 <= at < flags.size and flags[at] == wanted }
  claim every at in 0..(result else flags.size) { flags[at] != wanted }

  var start: Size = 0
  while start + 32 <= flags.size {
    found = masks.bitmask_x32(at => flags[start + at] == wanted)
    if found != 0 { return start + found.trailing_zeros() }
    start += 32
  }

  // The last block overlaps the one before, which had nothing.
  if flags.size < 32 { return flags.find(wanted) }
  found = masks.bitmask_x32(at => flags[flags.size - 32 + at] == wanted)
  if found == 0 { none } else { flags.size - 32 + found.trailing_zeros() }
}

pub fn Outline.has_cell(self, center: Point) -> Bool {
  claim if center.x % 2 != 0 and center.y % 2 != 0 {
    result == @is_cell(center.y >> 1, center.x >> 1)
  }

  0 < center.x < 2 * @width and 0 < center.y < 2 * @height and @cells[@cell_index(center)]
}

pub fn Outline.cell_index(self, center: Point) -> Int { (center.y >> 1) * @width + (center.x >> 1) }

pub fn Outline.has_port(self, port: Port) -> Bool {
  claim if @has_spot(port.spot) { result == @has_end(port) }

  // Both name the same cell. Without this step, the proof takes a long search.
  prove if @has_spot(port.spot) {
    port.cell() == Point { x: 2 * (port.left() >> 1) + 1, y: 2 * (port.top() >> 1) + 1 }
  }

  @has_cell(port.cell())
}

// Whether a port is an end of one of the panel's segments.
pub spec fn Outline.has_end(self, port: Port) -> Bool {
  @has_spot(port.spot) and @is_cell(port.top() >> 1, port.left() >> 1)
}

// Returns the first port in reading order, which leads down from the top of the first cell.
pub fn Outline.first_port(self) -> Port? {
  claim if result is some(port) {
    @has_end(port)
      and port.spot.x % 2 == 1
      and port.heading == 2
      and not @has_cell_before(port.spot)
  }

  claim if result is none {
    every row in 0..@height {
      every column in 0..@width { not @is_cell(row, column) }
    }
  }

  cell = try @cells.find(true)
  (row, column) = (cell / @width, cell % @width)
  Port { spot: Point.on_line(2 * row, column), heading: 2 }
}

// Whether there's a cell above a spot that's on a flat side, or else to the left of it.
pub spec fn Outline.has_cell_before(self, spot: Point) -> Bool {
  @is_cell((spot.y - 1) >> 1, (spot.x - 1) >> 1)
}

// Whether there's one on its other side.
pub spec fn Outline.has_cell_after(self, spot: Point) -> Bool { @is_cell(spot.y >> 1, spot.x >> 1) }

pub spec fn Outline.is_between_cells(self, spot: Point) -> Bool {
  @has_spot(spot) and @has_cell_before(spot) and @has_cell_after(spot)
}

// Whether a spot is between two cells, so that it may hold any choice.
pub inline fn Outline.is_inner(self, spot: Point) -> Bool {
  claim (result and spot.is_spot()) == @is_between_cells(spot)

  0 < spot.x < 2 * @width
    and 0 < spot.y < 2 * @height
    and @cells[@cell_index(Point { x: spot.x - 1, y: spot.y - 1 })]
    and @cells[@cell_index(spot)]
}

// Whether a point is a spot of the box, even one that's outside the panel.
pub spec fn Outline.has_spot(self, spot: Point) -> Bool {
  0 <= spot.x <= 2 * @width and 0 <= spot.y <= 2 * @height and (spot.x + spot.y) % 2 == 1
}

// Returns how many spots are above a line. An odd line has one more than an even one.
pub spec fn Outline.spots_above(self, y: Int) -> Int {
  opaque

  claim if y >= 0 { result >= 0 }
  claim if y == 0 { result == 0 }

  y * @width + y / 2
}

pub spec fn Outline.number_of(self, spot: Point) -> Int { @spots_above(spot.y) + spot.x / 2 }

pub proof fn Outline.lines_are_in_order(self, upper: Int, lower: Int) {
  about @spots_above(upper), @spots_above(lower)
  claim if 0 <= upper < lower {
    @spots_above(upper) + @width + upper % 2 <= @spots_above(lower)
  }

  claim if 0 <= upper and lower == upper + 1 {
    @spots_above(upper) + @width + upper % 2 == @spots_above(lower)
  }
}

// Spots are numbered in reading order over the whole box, including those outside the panel. The
// points of the box have an odd number in each row, so every second one is a spot.
pub fn Outline.spot_count(self) -> Size {
  claim result == @spots_above(2 * @height + 1)

  @points_per_row() * (2 * @height + 1) / 2
}

pub fn Outline.spot_index(self, spot: Point) -> Int {
  claim if @has_spot(spot) { result == @number_of(spot) }

  (spot.y * @points_per_row() + spot.x) >> 1
}

pub fn Outline.spot_at(self, index: Int) -> Point {
  Point { x: (2 * index + 1) % @points_per_row(), y: (2 * index + 1) / @points_per_row() }
}

// Returns the number of the first spot that's `y` half cells from the top.
pub fn Outline.line_start(self, y: Int) -> Int {
  claim if y >= 0 { result == @spots_above(y) }

  (y * @points_per_row()) >> 1
}

// Does what `spot_at` does without dividing, for numbers that never fall.
pub type SpotCursor {
  pub readonly outline: read Outline,
  y: Size = 0,
  pub readonly line_start: Int = 0,
  line_end: Int,
}
  claim @line_start == @outline.spots_above(@y) and @line_end == @outline.spots_above(@y + 1)

pub inline fn SpotCursor.new(outline: Outline) -> SpotCursor {
  claim result.outline == outline and result.line_start == 0

  SpotCursor { outline, line_end: outline.line_start(1) }
}

pub inline fn SpotCursor.spot_at(edit self, index: Int) -> Point {
  proved require @line_start <= index < @outline.spots_above(2 * @outline.height + 1)
  claim @outline == old @outline and @line_start <= index
  claim @outline.has_spot(result) and @outline.number_of(result) == index

  while index >= @line_end {
    (@y, @line_start, @line_end) = (@y + 1, @line_end, @outline.line_start(@y + 2))
  }

  Point.on_line(@y, index - @line_start)
}

fn Outline.points_per_row(self) -> Int { 2 * @width + 1 }

pub fn Outline.port_count(self) -> Size { 4 * @spot_count() }

pub fn Outline.port_index(self, port: Port) -> Int { 4 * @spot_index(port.spot) + port.heading }

pub fn Outline.port_at(self, index: Size) -> Port {
  Port { spot: @spot_at(index / 4), heading: index % 4 }
}

// Returns the spots that are between two cells, in reading order.
pub fn Outline.inner_spots(self) -> List<Point> {
  claim every spot: Point { result.has(spot) == @is_between_cells(spot) }

  var spots = List<Point>()
  for y in 0..2 * @height {
    for position in 0..@width {
      invariant every spot: Point {
        spots.has(spot)
          == (@is_between_cells(spot) and (spot.y < y or (spot.y == y and spot.x / 2 < position)))
      }

      if @is_inner(Point.on_line(y, position)) { spots.push(Point.on_line(y, position)) }
    }
  }

  spots
}

pub inline fn Outline.each_inner_spot(self, visit: fn(Point)) {
  for y in 1..2 * @height {
    (before, after) = (@cell_row((y - 1) / 2), @cell_row(y / 2))
    for at in (y & 1)..@width {
      if before[at - (y & 1)] and after[at] { visit(Point.on_line(y, at)) }
    }
  }
}

// At a crossing, each strand is on one level all the way through, and the two are on different
// ones.
pub proof fn one_strand_is_on_top(port: Port) {
  claim port.through(:crossing).is_over() == port.is_over()
  claim port.through(:flat).is_over() != port.is_over()
  claim port.through(:upright).is_over() != port.is_over()
}

// Going straight on, a strand is over at every second crossing.
pub proof fn levels_alternate(port: Port, segments: Size) {
  claim (Port { ..port, spot: port.ahead(segments) }.is_over() != port.is_over())
    == (segments % 2 == 1)
}

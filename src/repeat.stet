// How often a border's motif comes around again, from left to right.
import ./grid { Point }

pub type Period = Int where 1 <= it <= 1_000_000

// `period` is in cells, and is none if the panel doesn't repeat.
pub data Repeat { period: Period? = none }

pub Repeat is Shown {
  fn text(self) -> Text {
    if @period is some(cells) { "{cells}" } else { "none" }
  }
}

pub Repeat is FromText {
  misfit = "must be none, or a whole number from 1 to 1000000"
  fn read(text: Str) -> Repeat? {
    if text == "none" { return Repeat {} }
    Repeat { period: try Period.of(try text.parse_digits(10)) }
  }
}

// Returns the words that ask for this repeat, at the end of a sentence.
pub fn Repeat.as_condition(self) -> Text {
  period = @period else return ""
  if period == 1 { ", repeating every column" } else { ", repeating every {period} columns" }
}

// Whether two points are on the same line, and a whole number of repeats apart. This is the rule,
// and `in_first_motif` is the code's version of it.
pub spec fn Repeat.ties(self, a: Point, b: Point) -> Bool {
  opaque

  if @period is some(period) { a.y == b.y and (a.x - b.x) % (2 * period) == 0 } else { a == b }
}

// Returns where a point would be in the leftmost motif, which may have no cell there.
pub fn Repeat.in_first_motif(self, point: Point) -> Point {
  claim result.x == @phase_of(point.x) and result.y == point.y

  period = @period else return point
  Point { x: point.x.floor_mod(2 * period), y: point.y }
}

// This is `in_first_motif`, for claims about any point.
pub spec fn Repeat.place_of(self, point: Point) -> Point {
  Point { ..point, x: @phase_of(point.x) }
}

pub spec fn Repeat.phase_of(self, x: Int) -> Int {
  opaque

  if @period is some(period) { x.floor_mod(2 * period) } else { x }
}

pub proof fn Repeat.ties_by_phase(self, a: Point, b: Point) {
  about @ties(a, b)
  claim @ties(a, b) == (a.y == b.y and @phase_of(a.x) == @phase_of(b.x))
}

// A slow model that's written from the spec's words, and shares no logic with the program.
import ./design { Design }
import ./grid { Choice, Outline, Point }

// Counts loops by rolling a ball. It's always at the middle of a segment, in quarter cells.
pub fn count_loops(outline: Outline, choice_at: fn(Point) -> Choice) -> Int {
  var seen = Set<(Int, Int)>(), loops = 0
  for start_y in 1..4 * outline.height by 2 {
    for start_x in 1..4 * outline.width by 2 {
      if not covers(outline, start_x, start_y) or seen.has((start_x, start_y)) { continue }
      loops += 1
      var x = start_x, y = start_y, dx = 1, dy = if x % 4 == y % 4 { -1 } else { 1 }
      while seen.add((x, y)) {
        (x, y) = (x + dx, y + dy)
        choice: Choice = if covers(outline, x + dx, y + dy) {
          choice_at(Point { x: x / 2, y: y / 2 })
        } else if x % 4 == 0 {
          :upright
        } else {
          :flat
        }

        if choice is :upright { dx = -dx }
        if choice is :flat { dy = -dy }
        (x, y) = (x + dx, y + dy)
      }
    }
  }

  loops
}

fn covers(outline: Outline, x: Int, y: Int) -> Bool {
  0 < x < 4 * outline.width
    and 0 < y < 4 * outline.height
    and outline.cells[y / 4 * outline.width + x / 4]
}

pub fn loops_in(design: Design) -> Int {
  count_loops(design.outline, spot => design.choice_at(spot))
}

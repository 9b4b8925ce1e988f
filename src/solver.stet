// Finds which of a puzzle's dotted walls make it one strand.
import ./design { Design }
import ./fold { Obstacle }
import ./grid { Point }
import ./panel { Panel }
import ./search { Goal }
import ./table_search { Tuning }

// `walls` has the spots of the dotted walls that are placed.
pub data Answer { design: Design, walls: List<Point>, is_only_one: Bool }

// `conditions` has the words for the symmetry and the repeat.
pub data NoAnswer { conditions: Text }

pub NoAnswer is Shown {
  fn text(self) -> Text { "no set of the dotted walls makes one strand{@conditions}" }
}

// Whether a design has a wall at a spot where the puzzle has no solid one.
pub spec fn is_missing(puzzle: Panel, design: Design, spot: Point) -> Bool {
  design.has_wall(spot) and puzzle.mark_on(spot) is not :flat | :upright
}

// Only dotted walls may be placed. If there are several answers, it returns one with the fewest.
// With a repeat, it may fail with GaveUp.
pub fn solve(puzzle: Panel) -> Answer {
  claim if succeeds {
    result.design.is_one_strand() and puzzle.accepts(result.design)
  }

  claim if succeeds {
    every spot in result.walls { is_missing(puzzle, result.design, spot) }
  }

  // No dotted wall is placed without being named.
  claim if succeeds {
    every spot: Point {
      if puzzle.mark_on(spot).is_dotted() and result.design.has_wall(spot) {
        result.walls.has(spot)
      }
    }
  }

  var closed = puzzle.with_copies()
  closed.close_blanks()

  // What's in the way there needn't be in the way of a design for the puzzle's own panel.
  found = search.find(closed, Goal { counts: true }, Tuning { max_rows: 2 }) catch Obstacle(_) {
    fail NoAnswer { conditions: puzzle.conditions() }
  }

  var walls = List<Point>(), unseen = found.design.walls()
  while unseen.next() is some((spot, _)) {
    invariant every other in walls { is_missing(puzzle, found.design, other) }
    invariant every other: Point {
      if puzzle.mark_on(other).is_dotted() and found.design.has_wall(other) {
        unseen.is_left(other) or walls.has(other)
      }
    }

    // Copying the marks dots some blank spots, and makes a dotted wall solid if its copy is.
    if closed.mark_at(spot).is_dotted() or puzzle.mark_at(spot).is_dotted() { walls.push(spot) }
  }

  Answer { design: found.design, walls, is_only_one: found.is_only_one == true }
}

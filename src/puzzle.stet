// Puzzles, which ask which of a panel's dotted walls make it one strand.
import ./design { Design }
import ./grid { Point }
import ./panel { Panel }
import ./search { Goal }

// `walls` has the spots of the dotted walls that are placed.
pub data Answer { design: Design, walls: List<Point>, is_only_one: Bool }

// Only dotted walls may be placed. If there are several answers, it returns one with the fewest.
pub fn solve(puzzle: Panel) -> Answer {
  var closed = puzzle.made_symmetric()
  spots = closed.outline.inner_spots()
  for spot in spots {
    if closed.mark_at(spot) is :blank { closed.mark(spot, :crossing) }
  }

  found = search.find(closed, Goal { max_rows: 2 })
  walls = spots.filter(
    spot => closed.mark_at(spot).is_dotted() and found.design.choice_at(spot).is_wall()
  )
  Answer { design: found.design, walls, is_only_one: found.ways == 1 }
}

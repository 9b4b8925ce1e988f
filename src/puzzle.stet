// Puzzles, which ask which of a panel's dotted walls make it one strand.
import random
import ./design { Design }
import ./grid { Choice, Point }
import ./panel { Mark, Panel, allows }
import ./search { Goal }

// `walls` has the spots of the dotted walls that are placed.
pub data Answer { design: Design, walls: List<Point>, is_only_one: Bool }

// Only dotted walls may be placed. If there are several answers, it returns one with the fewest.
pub fn solve(puzzle: Panel) -> Answer {
  var closed = puzzle.made_symmetric()
  spots = closed.outline.inner_spots()
  for spot in spots {
    if closed.mark_at(spot) is :blank { closed.mark(spot, :crossing) }
  }

  found = search.find(closed, Goal { max_rows: 2, counts: true })
  walls = spots.filter(
    spot => closed.mark_at(spot).is_dotted() and found.design.choice_at(spot).is_wall()
  )
  Answer { design: found.design, walls, is_only_one: found.is_only_one == true }
}

pub type Missing = Int where it >= 1

// A wall and its copies count as one of the `missing` or the `decoys`. `walls` is how many the
// answer adds to the panel.
pub data Wish { missing: Missing, decoys: Size, walls: Size?, seed: Int }

// Not every design makes a good puzzle, so this many are tried.
const attempts = 12

// By default, the first design has a wall at one in this many of its open spots.
const spots_per_wall = 6

// Returns a puzzle with one answer, which is a design for the panel. It has fewer dotted walls than
// were wished for if there's no room for more, and is none if no wall could be taken out.
pub fn make(panel: Panel, wish: Wish) -> Panel? {
  claim if succeeds {
    if result is some(puzzle) { is_fair(puzzle) }
  }

  symmetric = panel.made_symmetric()
  open = symmetric.outline.inner_spots().filter(spot => symmetric.mark_at(spot).choices().size > 1)
  var rng = random.new(wish.seed)
  var best = Draft { puzzle: symmetric }
  var usual_walls = open.size / spots_per_wall
  for _ in 0..attempts {
    goal = Goal { walls: wish.walls else usual_walls, seed: rng.below(1 << 62) }
    draft = draft_from(symmetric, search.find(symmetric, goal).design, open, wish, edit rng)
    if (draft.missing, draft.decoys) > (best.missing, best.decoys) { best = draft }
    if best.missing == wish.missing and best.decoys == wish.decoys { break }

    // A small panel can need more walls than usual, before it has any that the strand depends on.
    if best.missing == 0 { usual_walls += 1 }
  }

  if best.missing == 0 { return none }
  puzzle = best.puzzle
  if not is_fair(puzzle) { panic("the puzzle breaks a rule") }
  puzzle
}

// Whether a puzzle has exactly one answer, which places at least one wall.
pub fn is_fair(puzzle: Panel) -> Bool {
  answer = solve(puzzle) catch _ { return false }
  answer.is_only_one and not answer.walls.is_empty()
}

type Draft { puzzle: Panel, missing: Size = 0, decoys: Size = 0 }

// Turns walls of the design into dotted ones, and then adds dotted walls at its crossings. Each is
// kept only if the design is still the one answer.
fn draft_from(
  panel: Panel,
  design: Design,
  open: [Point],
  wish: Wish,
  edit rng: random.Rng,
) -> Draft {
  var draft = Draft { puzzle: Panel.of_design(design, panel.symmetry) }
  var offers = offers_for(panel, open)
  rng.shuffle(edit offers)
  for (spot, mark) in offers {
    if draft.missing == wish.missing { break }
    choice = design.choice_at(spot)
    if choice.is_wall() and allows(mark, choice) and draft.try_dotting(spot, mark) {
      draft.missing += 1
    }
  }

  for (spot, mark) in offers {
    if draft.missing == 0 or draft.decoys == wish.decoys { break }
    if draft.puzzle.mark_at(spot) is :blank and draft.try_dotting(spot, mark) { draft.decoys += 1 }
  }

  draft
}

// Returns the dotted walls that the panel's marks allow, with one of each set of copies.
fn offers_for(panel: Panel, open: [Point]) -> List<(Point, Mark)> {
  var offers = List<(Point, Mark)>()
  for spot in open {
    copies = panel.symmetry.copies_of(panel.outline, spot)
    if copies.any(other => (other.y, other.x) < (spot.y, spot.x)) { continue }
    if allows(panel.mark_at(spot), :flat) { offers.push((spot, :dotted_flat)) }
    if allows(panel.mark_at(spot), :upright) { offers.push((spot, :dotted_upright)) }
  }

  offers
}

// Returns false, and changes nothing, if the dotted wall would allow a second answer.
fn Draft.try_dotting(edit self, spot: Point, mark: Mark) -> Bool {
  var trial = copy @puzzle
  for other in trial.symmetry.copies_of(trial.outline, spot) { trial.mark(other, :blank) }
  trial.mark(spot, mark)
  if not solve(trial).is_only_one { return false }
  @puzzle = trial.made_symmetric()
  true
}

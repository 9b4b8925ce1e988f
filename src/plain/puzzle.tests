// The plain way to make a puzzle, which solves it again for each dotted wall that it tries.
import random
import /src/design { Design }
import /src/grid { Point }
import /src/panel { Mark, Panel, allows }
import /src/puzzle { Wish }
import ./search { Goal }

const attempts = 12
const spots_per_wall = 6

fn has_one_answer(puzzle: Panel) -> Bool {
  var closed = puzzle.with_copies()
  for spot in closed.outline.inner_spots() {
    if closed.mark_at(spot) is :blank { closed.mark(spot, :crossing) }
  }

  search.find(closed, Goal { max_rows: 2 }).ways == 1
}

pub fn make(panel: Panel, wish: Wish) -> Panel? {
  symmetric = panel.with_copies()
  open = symmetric.outline.inner_spots().filter(spot => symmetric.mark_at(spot).choices().size > 1)
  var rng = random.new(wish.seed)
  var best = Draft { puzzle: symmetric }
  var usual_walls = open.size / spots_per_wall
  for _ in 0..attempts {
    goal = Goal { walls: wish.walls else usual_walls, seed: rng.below(1 << 62) }
    draft = draft_from(symmetric, search.find(symmetric, goal).design, open, wish, edit rng)
    if (draft.missing, draft.decoys) > (best.missing, best.decoys) { best = draft }
    if best.missing == wish.missing and best.decoys == wish.decoys { break }

    // A small panel can need more walls than usual, before it has any that the strand depends on.
    if best.missing == 0 { usual_walls += 1 }
  }

  if best.missing == 0 { return none }
  for spot in symmetric.outline.inner_spots() {
    if symmetric.mark_at(spot) is :crossing { best.puzzle.mark(spot, :crossing) }
  }

  best.puzzle
}

type Draft { puzzle: Panel, missing: Size = 0, decoys: Size = 0 }

// Turns walls of the design into dotted ones, and then adds dotted walls at its crossings. Each is
// kept only if the design is still the one answer.
fn draft_from(
  panel: Panel,
  design: Design,
  open: [Point],
  wish: Wish,
  edit rng: random.Rng,
) -> Draft {
  var draft = Draft { puzzle: Panel.of_design(design, panel.symmetry) }
  var offers = offers_for(panel, open)
  rng.shuffle(edit offers)
  for (spot, mark) in offers {
    if draft.missing == wish.missing { break }
    choice = design.choice_at(spot)
    if choice.is_wall() and allows(mark, choice) and draft.try_dotting(spot, mark) {
      draft.missing += 1
    }
  }

  for (spot, mark) in offers {
    if draft.missing == 0 or draft.decoys == wish.decoys { break }
    if draft.puzzle.mark_at(spot) is :blank and draft.try_dotting(spot, mark) { draft.decoys += 1 }
  }

  draft
}

// Returns the dotted walls that the panel's marks allow, with one of each set of copies.
fn offers_for(panel: Panel, open: [Point]) -> List<(Point, Mark)> {
  var offers = List<(Point, Mark)>()
  for spot in open {
    copies = panel.symmetry.images_of(panel.outline, spot)
    if copies.any(other => (other.y, other.x) < (spot.y, spot.x)) { continue }
    if allows(panel.mark_at(spot), :flat) { offers.push((spot, :dotted_flat)) }
    if allows(panel.mark_at(spot), :upright) { offers.push((spot, :dotted_upright)) }
  }

  offers
}

// Returns false, and changes nothing, if the dotted wall would allow a second answer.
fn Draft.try_dotting(edit self, spot: Point, mark: Mark) -> Bool {
  var trial = copy @puzzle
  for other in trial.symmetry.images_of(trial.outline, spot) { trial.mark(other, :blank) }
  trial.mark(spot, mark)
  if not has_one_answer(trial) { return false }
  @puzzle = trial.with_copies()
  true
}

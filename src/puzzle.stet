// Makes puzzles, which ask which of a panel's dotted walls make it one strand.
import random
import ./budget { Budget, GaveUp }
import ./design { Design }
import ./dots { Links }
import ./draft { Draft, Method, draft_from }
import ./fold { Obstacle }
import ./grid { Point }
import ./offers { offers_for }
import ./panel { Panel, SymmetryError }
import ./search { Goal, Loom }
import ./solver { is_missing, solve }

pub type Missing = Int where it >= 1

// A wall and its copies count as one of the `missing` or the `decoys`. `walls` is how many the
// answer adds to the panel.
pub data Wish { missing: Missing, decoys: Size, walls: Size?, seed: Int }

// Not every design makes a good puzzle, so this many are tried.
const attempts = 12

// The steps that each of them gets, with a repeat. One that's given up on is still counted. All of
// them come from one budget, which remembers if any ran out.
pub data Limits {
  for_design: Size = 100_000_000,
  for_dots: Size = 100_000_000,

  // The trial of a dotted wall does just what `solve` will, and may take only a small part of its
  // steps. So `solve` never gives up on a puzzle that's made here.
  per_trial: Size = 2_000_000,
}

// By default, the first design has a wall at one in this many of its open spots.
const spots_per_wall = 6

// Returns a puzzle with one answer, which is a design for the panel. It has fewer dotted walls than
// were wished for if there's no room for more, and is none if no wall could be taken out. In that
// case it fails with GaveUp instead, if it ran out of steps anywhere.
pub fn make(panel: Panel, wish: Wish, limits: Limits = Limits {}) -> Panel? {
  claim if succeeds {
    if result is some(puzzle) { is_fair(puzzle, panel) and has_answer(puzzle, panel) }
  }

  claim if succeeds {
    if result is some(puzzle) { puzzle.has_crossings_of(panel) }
  }

  // It's refused on the same terms as a search is.
  claim every design: Design {
    if design.is_one_strand() and panel.accepts(design) {
      succeeds
        or (fails Obstacle.wrong_twist and panel.symmetry is not :asymmetric)
        or (panel.has_short_repeat() and (fails Obstacle.wrong_repeat or fails GaveUp {}))
        or (panel.has_turned_repeat() and fails SymmetryError.turned_repeat)
    }
  }

  copied = panel.with_copies()
  loom = Loom(copied)
  method: Method = if panel.has_short_repeat() {
    :by_trial(limits.per_trial)
  } else {
    :by_chords(Links(loom.network))
  }

  offers = offers_for(copied)
  var rng = random.new(wish.seed), best: Draft? = none, budget = Budget(0)
  var usual_walls = copied.open_gap_count() / spots_per_wall
  for _ in 0..attempts {
    invariant if best is some(draft) { panel.accepts(draft.design) }
    invariant if budget.has_run_out { panel.has_short_repeat() }

    goal = Goal { walls: wish.walls else usual_walls, seed: rng.below(1 << 62) }
    budget.refill(limits.for_design)
    found = loom.find(copied, goal, edit budget) catch GaveUp {} { continue }
    budget.refill(limits.for_dots)
    draft = draft_from(panel, method, take found.design, offers, wish, edit budget, edit rng)
    if draft.score() > (best?.score() else (0, 0)) { best = draft }
    if best?.score() == (wish.missing, wish.decoys) { break }

    // A small panel can need more walls than usual, before it has any that the strand depends on.
    if best is none { usual_walls += panel.motif_count() }
  }

  if best is none and budget.has_run_out { fail GaveUp {} }
  draft = try best
  var puzzle = Panel.of_design(draft.design, panel.symmetry, panel.repeat)
  for offer in draft.missing + draft.decoys {
    invariant every spot: Point { puzzle.mark_on(spot) is not :crossing }

    puzzle.mark_copies(panel.outline.spot_at(offer.spot_index()), offer.mark())
  }

  puzzle.keep_crossings_of(panel)
  if not is_fair(puzzle, panel) { panic("the puzzle breaks a rule") }
  puzzle
}

// Whether some design for the panel keeps the puzzle's marks too, and has a wall that's missing
// from it.
spec fn has_answer(puzzle: Panel, panel: Panel) -> Bool {
  any design: Design {
    design.is_one_strand()
      and puzzle.accepts(design)
      and panel.accepts(design)
      and any spot: Point { is_missing(puzzle, design, spot) }
  }
}

// Whether a puzzle has exactly one answer, which places at least one wall, and is a design for the
// panel. That there's no second answer is only the solver's word.
pub fn is_fair(puzzle: Panel, panel: Panel) -> Bool {
  claim if result { has_answer(puzzle, panel) }

  answer = solve(puzzle) catch _ { return false }
  prove answer.walls.is_empty() or is_missing(puzzle, answer.design, answer.walls[0])
  answer.is_only_one and not answer.walls.is_empty() and panel.is_kept_by(answer.design)
}

// Puzzles, which ask which of a panel's dotted walls make it one strand.
import random
import ./budget { Budget, GaveUp }
import ./design { Design }
import ./dots { Dots, Links }
import ./dots_by_trial { Trials }
import ./fold { Obstacle }
import ./grid { Choice, Point }
import ./panel { Mark, Panel, allows }
import ./search { Goal, Loom }
import ./table_search { Tuning }

// `walls` has the spots of the dotted walls that are placed.
pub data Answer { design: Design, walls: List<Point>, is_only_one: Bool }

// `conditions` has the words for the symmetry and the repeat.
pub data NoAnswer { conditions: Text }

pub NoAnswer is Shown {
  fn text(self) -> Text { "no set of the dotted walls makes one strand{@conditions}" }
}

// Whether a design has a wall at a spot where the puzzle has no solid one.
spec fn is_missing(puzzle: Panel, design: Design, spot: Point) -> Bool {
  design.has_wall(spot) and puzzle.mark_on(spot) is not :flat | :upright
}

// Only dotted walls may be placed. If there are several answers, it returns one with the fewest.
// With a repeat, it may fail with GaveUp.
pub fn solve(puzzle: Panel) -> Answer {
  claim if succeeds {
    result.design.is_one_strand() and puzzle.accepts(result.design)
  }

  claim if succeeds {
    every spot in result.walls { is_missing(puzzle, result.design, spot) }
  }

  // No dotted wall is placed without being named.
  claim if succeeds {
    every spot: Point {
      if puzzle.mark_on(spot).is_dotted() and result.design.has_wall(spot) {
        result.walls.has(spot)
      }
    }
  }

  var closed = puzzle.with_copies()
  closed.close_blanks()

  // What's in the way there needn't be in the way of a design for the puzzle's own panel.
  found = search.find(closed, Goal { counts: true }, Tuning { max_rows: 2 }) catch Obstacle(_) {
    fail NoAnswer { conditions: puzzle.conditions() }
  }

  var walls = List<Point>(), unseen = found.design.walls()
  while unseen.next() is some((spot, _)) {
    invariant every other in walls { is_missing(puzzle, found.design, other) }
    invariant every other: Point {
      if puzzle.mark_on(other).is_dotted() and found.design.has_wall(other) {
        unseen.is_left(other) or walls.has(other)
      }
    }

    // Copying the marks dots some blank spots, and makes a dotted wall solid if its copy is.
    if closed.mark_at(spot).is_dotted() or puzzle.mark_at(spot).is_dotted() { walls.push(spot) }
  }

  Answer { design: found.design, walls, is_only_one: found.is_only_one == true }
}

pub type Missing = Int where it >= 1

// A wall and its copies count as one of the `missing` or the `decoys`. `walls` is how many the
// answer adds to the panel.
pub data Wish { missing: Missing, decoys: Size, walls: Size?, seed: Int }

// Not every design makes a good puzzle, so this many are tried.
const attempts = 12

// The steps that each of them gets, with a repeat. One that's given up on is still counted.
pub data Limits {
  for_design: Size = 100_000_000,
  for_dots: Size = 100_000_000,

  // The trial of a dotted wall does just what `solve` will, and may take only a small part of its
  // steps. So `solve` never gives up on a puzzle that's made here.
  per_trial: Size = 2_000_000,
}

// By default, the first design has a wall at one in this many of its open spots.
const spots_per_wall = 6

// Returns a puzzle with one answer, which is a design for the panel. It has fewer dotted walls than
// were wished for if there's no room for more, and is none if no wall could be taken out. In that
// case it fails with GaveUp instead, if it ran out of steps anywhere.
pub fn make(panel: Panel, wish: Wish, limits: Limits = Limits {}) -> Panel? {
  claim if succeeds {
    if result is some(puzzle) { is_fair(puzzle, panel) and has_answer(puzzle, panel) }
  }

  claim if succeeds {
    if result is some(puzzle) { puzzle.has_crossings_of(panel) }
  }

  // It's refused on the same terms as a search is.
  claim every design: Design {
    if design.is_one_strand() and panel.accepts(design) {
      succeeds
        or (fails Obstacle.wrong_twist and panel.symmetry is not :asymmetric)
        or (panel.has_short_repeat() and (fails Obstacle.wrong_repeat or fails GaveUp {}))
    }
  }

  copied = panel.with_copies()
  loom = Loom(copied)
  links: Links? = if panel.has_short_repeat() { none } else { Links(loom.network) }
  offers = offers_for(copied)
  var rng = random.new(wish.seed), best: Draft? = none, budget = Budget(0)
  var usual_walls = copied.open_gap_count() / spots_per_wall
  for _ in 0..attempts {
    invariant if best is some(draft) { panel.accepts(draft.design) }
    invariant if budget.has_run_out { panel.has_short_repeat() }

    goal = Goal { walls: wish.walls else usual_walls, seed: rng.below(1 << 62) }
    budget.refill(limits.for_design)
    found = loom.find(copied, goal, edit budget) catch GaveUp {} { continue }
    budget.refill(limits.for_dots)
    draft = draft_from(panel, links, take found.design, offers, wish, limits, edit budget, edit rng)
    if draft.score() > (best?.score() else (0, 0)) { best = draft }
    if best?.score() == (wish.missing, wish.decoys) { break }

    // A small panel can need more walls than usual, before it has any that the strand depends on.
    if best is none { usual_walls += panel.motif_count() }
  }

  if best is none and budget.has_run_out { fail GaveUp {} }
  draft = try best
  var puzzle = Panel.of_design(draft.design, panel.symmetry, panel.repeat)
  for offer in draft.missing + draft.decoys {
    invariant every spot: Point { puzzle.mark_on(spot) is not :crossing }

    puzzle.mark_copies(panel.outline.spot_at(offer.spot_index()), offer.mark())
  }

  puzzle.keep_crossings_of(panel)
  if not is_fair(puzzle, panel) { panic("the puzzle breaks a rule") }
  puzzle
}

// Whether some design for the panel keeps the puzzle's marks too, and has a wall that's missing
// from it.
spec fn has_answer(puzzle: Panel, panel: Panel) -> Bool {
  any design: Design {
    design.is_one_strand()
      and puzzle.accepts(design)
      and panel.accepts(design)
      and any spot: Point { is_missing(puzzle, design, spot) }
  }
}

// Whether a puzzle has exactly one answer, which places at least one wall, and is a design for the
// panel. That there's no second answer is only the solver's word.
pub fn is_fair(puzzle: Panel, panel: Panel) -> Bool {
  claim if result { has_answer(puzzle, panel) }

  answer = solve(puzzle) catch _ { return false }
  prove answer.walls.is_empty() or is_missing(puzzle, answer.design, answer.walls[0])
  answer.is_only_one and not answer.walls.is_empty() and panel.is_kept_by(answer.design)
}

// A dotted wall that the panel's marks allow, at the first of its copies.
type Offer { packed: Size }

fn Offer.at(spot_index: Size, wall: Choice) -> Offer {
  Offer { packed: 4 * spot_index + wall.code }
}

fn Offer.spot_index(self) -> Size { @packed >> 2 }

fn Offer.wall(self) -> Choice {
  if @packed & 3 == Choice.flat.code { :flat } else { :upright }
}

fn Offer.mark(self) -> Mark {
  if @wall() is :flat { :dotted_flat } else { :dotted_upright }
}

type Draft { design: Design, missing: List<Offer>, decoys: List<Offer> }

fn Draft.score(self) -> (Int, Int) { (@missing.size, @decoys.size) }

// `links` is none if the panel has a short repeat.
fn draft_from(
  panel: Panel,
  links: Links?,
  take design: Design,
  offers: [Offer],
  wish: Wish,
  limits: Limits,
  edit budget: Budget,
  edit rng: random.Rng,
) -> Draft {
  claim result.design == old design
  claim links is none or budget == old budget

  var shuffled = offers.list()
  rng.shuffle(edit shuffled)
  if links is some(known) {
    var dots = Dots(known, design)
    (missing, decoys) = choose_offers(
      design,
      shuffled,
      wish,
      (offer, other) => dots.try_adding(offer.spot_index(), other),
    )
    return Draft { design, missing, decoys }
  }

  var trials = Trials(panel, design, limits.per_trial)
  (missing, decoys) = choose_offers(
    design,
    shuffled,
    wish,
    (offer, _) => trials.try_adding(
      panel.outline.spot_at(offer.spot_index()),
      offer.mark(),
      edit budget,
    ),
  )
  Draft { design, missing, decoys }
}

// Turns walls of the design into dotted ones, and then adds dotted walls at its crossings. Each is
// kept only if the design is still the one answer, once its spot may have the other choice too.
fn choose_offers(
  design: Design,
  offers: [Offer],
  wish: Wish,
  try_adding: fn(Offer, Choice) -> Bool,
) -> (List<Offer>, List<Offer>) {
  var missing = List<Offer>(), decoys = List<Offer>()
  for offer in offers {
    if missing.size == wish.missing { break }
    if design.code_at(offer.spot_index()) == offer.wall().code and try_adding(offer, :crossing) {
      missing.push(offer)
    }
  }

  for offer in offers {
    if missing.is_empty() or decoys.size == wish.decoys { break }
    if design.code_at(offer.spot_index()) == Choice.crossing.code
        and try_adding(offer, offer.wall()) {
      decoys.push(offer)
    }
  }

  (missing, decoys)
}

// The panel's marks have to be copied.
fn offers_for(panel: Panel) -> List<Offer> {
  var offers = List<Offer>()
  panel.each_open_family(
    gap => for wall in [Choice.flat, Choice.upright] {
      if allows(panel.mark_at(gap), wall) {
        offers.push(Offer.at(panel.outline.spot_index(gap), wall))
      }
    }
  )

  offers
}

// Decides which dotted walls a repeating design can take and still be the only answer.
//
// Each copy of a dotted wall has its own chord, and those may mend each other's cuts. So unlike
// src/dots.stet, this solves the puzzle again for each one.
import ./border
import ./budget { Budget, GaveUp }
import ./design { Design }
import ./fold
import ./grid { Point }
import ./panel { Mark, Panel }

// Setting a trial up takes about this long for each spot of the panel.
const steps_per_spot = 5

pub type Trials {
  puzzle: Panel,  // with a fixed crossing at each blank spot
  steps_per_trial: Size,
}

// The design has to be one for the panel.
pub fn Trials.new(panel: Panel, design: Design, steps_per_trial: Size) -> Trials {
  var puzzle = Panel.of_design(design, panel.symmetry, panel.repeat)
  puzzle.close_blanks()
  Trials { puzzle, steps_per_trial }
}

// Dots a spot and its copies, unless that would allow a second answer, or it takes too long to rule
// one out. Returns whether it did. The mark has to allow the design's choice.
pub fn Trials.try_adding(edit self, spot: Point, dotted: Mark, edit budget: Budget) -> Bool {
  before = @puzzle.mark_at(spot)
  if before.is_dotted() { return false }
  budget.spend(steps_per_spot * @puzzle.outline.spot_count()) catch GaveUp {} { return false }
  @puzzle.mark_copies(spot, dotted)
  var trial = budget.split_off(@steps_per_trial)
  network = fold.fold(@puzzle) catch _ { panic("the design is an answer") }
  is_fair = border.has_one_design(network, edit trial) catch GaveUp {} { false }
  budget.take_back(trial)
  if not is_fair { @puzzle.mark_copies(spot, before) }
  is_fair
}

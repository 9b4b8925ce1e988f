// Finds a single-stranded design for a panel, and checks it before anyone else sees it.
//
// There are two searches. src/table_search.stet always finishes, but can't keep to a repeat. So a
// panel whose repeat ties some of its gaps together goes to src/border.stet, which may give up.
import ./border
import ./budget { Budget, GaveUp }
import ./design { Design }
import ./fold { Network, Obstacle }
import ./panel { Panel, SymmetryError }
import ./region
import ./sweep { Sweep }
import ./table_search { Tuning }
import ./twist_costs { TwistCosts }

// A search adds as near to `walls` walls as it can. If that's none, only the fewest will do. The
// seed picks among the designs that are equally near. It takes longer if it also `counts` them.
pub data Goal { walls: Size? = none, seed: Int = 0, counts: Bool = false }

// `is_only_one` is none unless the designs were counted.
pub data Found { design: Design, is_only_one: Bool? }

// Fails with an Obstacle only if the panel has no design. `tuning` is for the table, and
// `max_steps` is for a border.
pub fn find(
  panel: Panel,
  goal: Goal,
  tuning: Tuning = Tuning {},
  max_steps: Size = border.usual_steps,
) -> Found {
  claim if succeeds { result.design.is_one_strand() }
  claim if succeeds { panel.accepts(result.design) }

  // Rule 5, for every refusal but those about the twist and the repeat, which are only tested.
  claim every design: Design {
    if design.is_one_strand() and panel.accepts(design) {
      succeeds
        or (fails Obstacle.wrong_twist and panel.symmetry is not :asymmetric)
        or (panel.has_short_repeat() and (fails Obstacle.wrong_repeat or fails GaveUp {}))
        or (panel.has_turned_repeat() and fails SymmetryError.turned_repeat)
    }
  }

  var budget = Budget(max_steps)

  // Copying a large panel takes a while, and with no symmetry or repeat there's nothing to add.
  if panel.symmetry is :asymmetric and panel.repeat.period is none {
    return Loom(panel).find(panel, goal, edit budget, tuning)
  }

  copied = panel.with_copies()
  Loom(copied).find(panel, goal, edit budget, tuning)
}

// All that's worked out about a panel before a goal is chosen.
pub type Loom {
  pub readonly network: Network,
  pub readonly sweep: Sweep,
  pub readonly fixed: Design,  // has the fixed walls
  pub readonly twist_costs: TwistCosts,
  pub readonly twist_cost: Size,  // the walls that the axis spots need
}

// The panel's marks have to be copied. Fails with an Obstacle if it has no design, even one that
// doesn't repeat.
pub fn Loom.new(panel: Panel) -> Loom {
  claim if fails :wrong_twist { panel.symmetry is not :asymmetric }
  claim if fails :cut_off {
    every design: Design { not (panel.is_obeyed_by(design) and design.is_one_strand()) }
  }

  network = fold.fold(panel)
  plan = sweep.plan(network) catch _ {
    if not region.is_cut_apart(panel) { panic("the sweep refused a panel that's in one piece") }
    fail Obstacle.cut_off
  }

  twist_costs = TwistCosts(panel.symmetry, network.axis_spots)
  twist_cost = twist_costs.before(0)[network.twist.index()] else fail Obstacle.wrong_twist
  Loom { network, sweep: plan, fixed: panel.as_drawn(), twist_costs, twist_cost }
}

// `panel` is the one that the decorator gave, whose marks the design is checked against.
pub fn Loom.find(
  self,
  panel: Panel,
  goal: Goal,
  edit budget: Budget,
  tuning: Tuning = Tuning {},
) -> Found {
  claim if succeeds {
    result.design.is_one_strand() and panel.accepts(result.design)
  }

  claim panel.has_short_repeat() or budget == old budget
  claim if fails {
    panel.has_short_repeat() and (fails Obstacle.wrong_repeat or fails GaveUp {})
  }

  found = if panel.has_short_repeat() {
    border.weave(@network, goal, edit budget)
  } else {
    table_search.weave(self, goal, tuning)
  }

  if not (found.design.is_single_strand() and panel.is_kept_by(found.design)) {
    panic("the search made a design that breaks a rule")
  }

  found
}

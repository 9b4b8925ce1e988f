import ./fold
import /src/grid { Outline }
import /src/panel_text
import /src/symmetry { Symmetry }

fn sweep_of(panel: Panel) -> Sweep { plan(panel, fold.fold(panel)) }

fn rectangle(width: Size, height: Size, symmetry: Symmetry = :asymmetric) -> Sweep {
  sweep_of(Panel.blank(Outline.rectangle(width, height), symmetry))
}

test "the frontier spans the shorter side, or half of it beside a mirror" {
  // Each cell has two loose ends, and the junction that's being woven needs four slots of its own.
  expect rectangle(6, 40).slot_count == 16 and rectangle(40, 6).slot_count == 16
  expect rectangle(6, 40).scale == 2
  expect rectangle(12, 40, :left_right).slot_count == 16
}

test "it counts the loops of a panel with no walls" {
  (width, height) = (each(1..=6), each(1..=6))
  expect rectangle(width, height).loops == width.gcd(height)
}

test "the arms of an arch become islands" {
  sweep = sweep_of(panel_text.parse("o o o\n\no   o\n\no   o\n\no   o"))
  expect sweep.steps.any(step => step.islands.count == 2)
  for step in sweep.steps {
    if step.islands.count == 2 {
      expect step.islands.of_slot.has(1) and step.islands.of_slot.has(2)
    }
  }
}

test "a network that's in pieces is an obstacle" {
  expect sweep_of(panel_text.parse("o o|o o")) fails :cut_off
}

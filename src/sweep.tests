import random
import ./panel_text
import ./plain/fold as plain_fold
import ./plain/sweep as plain
import ./samples
import ./symmetry { Symmetry }

fn sweep_of(panel: Panel) -> Sweep { plan(fold.fold(panel)) }

fn rectangle(width: Size, height: Size, symmetry: Symmetry = :asymmetric) -> Sweep {
  sweep_of(Panel.blank(Outline.rectangle(width, height), symmetry))
}

test "the frontier spans the shorter side, or half of it beside a mirror" {
  // Each cell has two loose ends.
  expect rectangle(6, 40).max_ends == 12 and rectangle(40, 6).max_ends == 12
  expect rectangle(12, 40, :left_right).max_ends == 12
}

test "it counts the loops of a panel with no walls" {
  (width, height) = (each(1..=6), each(1..=6))
  expect rectangle(width, height).loops == width.gcd(height)
}

test "the arms of an arch become islands" {
  sweep = sweep_of(panel_text.parse("o o o\n\no   o\n\no   o\n\no   o"))
  expect sweep.steps.any(step => step.islands == 2)
}

test "a network that's in pieces, or has a loop that meets no junction, is an obstacle" {
  expect sweep_of(panel_text.parse(each("o o|o o", "o|o o", "o|o"))) fails :cut_off
}

test "it takes the junctions in the plain version's order, and finds the same islands" (seed: u32) {
  var rng = random.new(seed)
  panel = samples.random_panel(edit rng, 12, 300).with_copies()
  listed = plain_fold.fold(panel) catch obstacle {
    if obstacle is :cut_off { expect sweep_of(panel) fails :cut_off }
    return
  }

  expected = plain.plan(panel, listed) catch _ {
    expect sweep_of(panel) fails :cut_off
    return
  }

  sweep = sweep_of(panel)
  expect sweep.loops == expected.loops and sweep.junction_count == expected.steps.size
  var passed = 0
  for step in sweep.steps {
    for number in 0..=step.followers {
      spot = sweep.view.move_point(panel.outline, step.follower(number))
      copies = panel.symmetry.images_of(panel.outline, spot)
      expect copies.has(listed.junctions[expected.steps[passed].junction].spot)
      expect step.islands == expected.steps[passed].islands.count
      passed += 1
    }
  }
}

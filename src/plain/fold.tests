import random
import /src/design { Design }
import /src/model
import /src/panel_text
import /src/samples

fn fold_text(text: Str) -> Network { fold(panel_text.parse(text).made_symmetric()) }

test "only spots with a choice are left, and one of each set of copies" {
  network = fold_text("symmetry: left-right\no o o\n\no o|o")
  expect network.junctions.map(junction => junction.spot)
    == [Point { x: 2, y: 1 }, Point { x: 1, y: 2 }]
  expect network.axis_spots.map(axis => axis.spot) == [Point { x: 3, y: 2 }]
}

test "a loop that meets no junction is an obstacle" {
  expect fold_text("o|o o") fails :cut_off
  expect fold_text("o|o") fails :cut_off
  expect fold_text("symmetry: left-right\no o o\n\no   o\n\no o o") fails :wrong_twist
}

// Whether the junctions make one loop, with the choices that the design has at them.
fn is_one_loop(network: Network, design: Design) -> Bool {
  if network.junctions.is_empty() { return true }
  start = End { junction: 0, heading: 0 }
  var end = start, links = 0
  while links == 0 or end != start {
    next = network.junctions[end.junction].links[end.heading]
    choice = design.choice_at(network.junctions[next.junction].spot)
    end = End { ..next, heading: next.heading ^ choice.code }
    links += 1
  }

  links == 2 * network.junctions.size
}

fn unfolds_to_one_strand(panel: Panel, design: Design) -> Bool {
  network = fold(panel) catch _ { return false }
  var twist = network.twist
  for axis in network.axis_spots {
    for (choice, added) in axis.choices {
      if choice == design.choice_at(axis.spot) { twist = twist.plus(added) }
    }
  }

  is_one_loop(network, design) and twist.unfolds_whole(panel.symmetry)
}

test "a design is one strand just when it folds to one loop with the right twist" (seed: u32) {
  var rng = random.new(seed)
  panel = samples.random_panel(edit rng, 5, 20).made_symmetric()
  for _ in 0..10 {
    var design = panel.as_drawn()
    for spot in panel.outline.inner_spots() {
      choices = panel.mark_at(spot).choices()
      design.choose_copies(panel.symmetry, spot, choices[rng.below(choices.size)])
    }

    expect unfolds_to_one_strand(panel, design) == (model.loops_in(design) == 1)
  }
}

import random
import ./design { Design }
import ./model
import ./panel_text
import ./plain/fold as plain
import ./samples

fn Network.junctions(self) -> List<Point> {
  var spots = List<Point>(), line = List.filled(@panel.outline.width + 3, true)
  for y in 0..=2 * @panel.outline.height {
    @find_junctions(y, edit line)
    for at, is_junction in line {
      if is_junction { spots.push(Point.on_line(y, at - 1)) }
    }
  }

  spots
}

test "only spots with a choice are left, and one of each set of copies" {
  panel = panel_text.parse("symmetry: left-right\no o o\n\no o|o").with_copies()
  network = fold(panel)
  expect network.junctions() == [Point { x: 2, y: 1 }, Point { x: 1, y: 2 }]
  expect network.axis_spots.map(axis => axis.spot) == [Point { x: 3, y: 2 }]
}

test "a path with more than two ends is an obstacle" {
  panel = panel_text.parse("symmetry: left-right\no o o\n\no   o\n\no o o")
  expect fold(panel) fails :wrong_twist
}

test "the network is the one that the plain version lists" (seed: u32) {
  var rng = random.new(seed)
  panel = samples.random_panel(edit rng, 10, 300).with_copies()
  expected = plain.fold(panel) catch obstacle {
    if obstacle is :wrong_twist { expect fold(panel) fails :wrong_twist }
    return
  }

  network = fold(panel)
  expect network.twist == expected.twist and network.copies == expected.copies
  expect network.axis_spots.map(axis => (axis.spot, axis.copies, axis.choices))
    == expected.axis_spots.map(axis => (axis.spot, axis.copies, axis.choices))
  expect network.junctions() == expected.junctions.map(junction => junction.spot)
  expect network.junctions()
    == panel.outline.inner_spots().filter(spot => network.is_junction(spot))
  for junction in expected.junctions {
    for heading, link in junction.links {
      expect network.walk(Port { spot: junction.spot, heading }).0
        == Port { spot: expected.junctions[link.junction].spot, heading: link.heading }
    }
  }
}

// Whether the network makes one loop, with the choices that the design has at its junctions.
fn is_one_loop(network: Network, design: Design) -> Bool {
  any_port = network.some_port() else panic("the panel has a cell")
  start = network.junctions().first().map(spot => Port { spot, heading: 0 })
    else return 2 * network.walk(any_port).1 == network.port_count()

  var port = start, segments = 0
  while segments == 0 or port != start {
    (arrival, passed) = network.walk(port)
    port = arrival.through(design.choice_at(arrival.spot))
    segments += passed
  }

  2 * segments == network.port_count()
}

fn unfolds_to_one_strand(panel: Panel, design: Design) -> Bool {
  network = fold(panel) catch _ { return false }
  var twist = network.twist
  for axis in network.axis_spots {
    for (choice, added) in axis.choices {
      if choice == design.choice_at(axis.spot) { twist = twist.plus(added) }
    }
  }

  is_one_loop(network, design) and twist.unfolds_whole(panel.symmetry)
}

test "a design is one strand just when it folds to one loop with the right twist" (seed: u32) {
  var rng = random.new(seed)
  panel = samples.random_panel(edit rng, 5, 20).with_copies()
  for _ in 0..10 {
    var design = panel.as_drawn()
    for spot in panel.outline.inner_spots() {
      choices = panel.mark_at(spot).choices()
      design.choose_images(panel.symmetry, spot, choices[rng.below(choices.size)])
    }

    expect unfolds_to_one_strand(panel, design) == (model.loops_in(design) == 1)
  }
}

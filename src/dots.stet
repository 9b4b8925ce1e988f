// Decides which dotted walls a design can take and still be the only answer, without solving.
//
// The folded strand is one loop, which passes each junction twice. Those two places on the loop are
// the ends of a chord. Changing a junction's choice either keeps one loop, which is a second
// answer, or cuts the loop in two along its chord. Two such cuts mend each other if their chords
// cross. If no chords cross, any set of cuts leaves several loops. The axis spots only affect the
// twist.
import ./design { Design }
import ./fold { Network }
import ./grid { Choice, Heading, Point, Port }
import ./symmetry { Symmetry }
import ./twist { Twist }

// `start` and `end` count the junctions along the loop from 1. `cut` is the code of the choice that
// cuts it, once both ends are known.
type Chord { start: u32 = 0, end: u32 = 0, cut: u8 = 0 }

fn Chord.crosses(self, other: Chord) -> Bool {
  ((@start < other.start) & (other.start < @end)) != ((@start < other.end) & (other.end < @end))
}

// A network's links, listed once so that many designs can be traced.
pub type Links {
  network: read Network,
  arrivals: List<Size>,  // by the index of a junction's port, that of the port that it leads to
  start: Size?,          // any one of those
}

pub fn Links.new(network: Network) -> Links {
  outline = network.panel.outline
  var arrivals = List.filled(outline.port_count(), Size(0)), start: Size? = none
  outline.each_inner_spot(spot => if network.is_junction(spot) {
    for heading in 0..4 {
      port = outline.port_index(Port { spot, heading })
      if arrivals[port] != 0 { continue }
      arrival = outline.port_index(network.walk(Port { spot, heading }).0)
      (arrivals[port], arrivals[arrival], start) = (arrival, port, port)
    }
  })

  Links { network, arrivals, start }
}

pub type Dots {
  network: read Network,
  design: read Design,
  chords: List<Chord>,  // by spot index
  dotted: List<Chord> = [],
  dotted_on_axis: Set<Point> = Set(),
  totals: List<Total>,  // for each way to choose at those spots, and first for the design's
}

// The design has to be one for the links' network.
pub fn Dots.new(links: Links, design: Design) -> Dots {
  network = links.network
  var chords = List.filled(design.outline.spot_count(), Chord {})
  if links.start is some(start) {
    var arrival = start, passed: u32 = 0
    while passed == 0 or arrival != start {
      passed += 1
      exit = arrival ^ design.code_at(arrival >> 2)

      // The loop is cut by joining the way in at one pass to the way out at the other.
      edit chord = chords[arrival >> 2]
      chord.cut ^= u8((if chord.end == 0 { arrival } else { exit }) & 3)
      (chord.start, chord.end) = (chord.end, passed)
      arrival = links.arrivals[exit]
    }
  }

  var twist = network.twist
  for axis in network.axis_spots {
    twist = twist.plus(axis.twist_of(design.choice_at(axis.spot)))
  }

  Dots { network, design, chords, totals: [Total {}.replacing(Twist {}, twist)] }
}

// Lets a spot and its copies have a second choice, unless that would allow a second answer. Returns
// whether it did. The spot must be the first of its copies. A junction has just one choice that
// cuts the loop, and mustn't be offered that twice.
pub inline fn Dots.try_adding(edit self, spot_index: Size, other: Choice) -> Bool {
  chord = @chords[spot_index]
  if chord.start == 0 {
    return @try_on_axis(@design.outline.spot_at(spot_index), other)
  }

  if Int(chord.cut) != other.code or @dotted.any(earlier => earlier.crosses(chord)) { return false }
  @dotted.push(chord)
  true
}

// There would be a second answer if this choice unfolded to one strand, with any of the others.
fn Dots.try_on_axis(edit self, spot: Point, other: Choice) -> Bool {
  if @dotted_on_axis.has(spot) { return false }
  axis = @network.axis_spot_at(spot)
  (chosen, instead) = (axis.twist_of(@design.choice_at(spot)), axis.twist_of(other))
  changed = @totals.map(total => total.replacing(chosen, instead))
  if changed.any(total => total.unfolds_whole(@network.panel.symmetry)) { return false }
  @dotted_on_axis.add(spot)

  // The design has at most two turns for later choices to take away, and an answer has at most two.
  for total in changed {
    if total.turns <= 4 { @totals.push_unique(total) }
  }

  true
}

// A twist whose turns are counted in full, so that a choice's share can be taken out again.
type Total { turns: Size = 0, flips: Heading = 0, has_odd_seams: Bool = false }

fn Total.replacing(self, removed: Twist, added: Twist) -> Total {
  Total {
    turns: @turns - removed.turns + added.turns,
    flips: @flips ^ removed.flips ^ added.flips,
    has_odd_seams: @has_odd_seams != (removed.has_odd_seams != added.has_odd_seams),
  }
}

fn Total.unfolds_whole(self, symmetry: Symmetry) -> Bool {
  @turns <= 2
    and Twist { turns: @turns, flips: @flips, has_odd_seams: @has_odd_seams }.unfolds_whole(
      symmetry
    )
}

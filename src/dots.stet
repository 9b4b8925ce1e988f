// Decides which dotted walls a design can take and still be the only answer, without solving.
//
// The folded strand is one loop, which passes each junction twice. Those two places on the loop are
// the ends of a chord. Changing a junction's choice either keeps one loop, which is a second
// answer, or cuts the loop in two along its chord. Two such cuts mend each other if their chords
// cross. If no chords cross, any set of cuts leaves several loops. The axis spots only affect the
// twist.
import ./design { Design }
import ./fold { Network }
import ./grid { Choice, Point, Port }
import ./twist { Twist }

// `start` and `end` count the junctions along the loop from 1. `cut` is the code of the choice that
// cuts it, once both ends are known.
type Chord { start: u32 = 0, end: u32 = 0, cut: u8 = 0 }

fn Chord.crosses(self, other: Chord) -> Bool {
  ((@start < other.start) & (other.start < @end)) != ((@start < other.end) & (other.end < @end))
}

// A network's links, listed once so that many designs can be traced.
pub type Links {
  network: read Network,
  arrivals: List<Size>,  // by the index of a junction's port, that of the port that it leads to
  start: Size?,          // any one of those
}

pub fn Links.new(network: Network) -> Links {
  outline = network.panel.outline
  var arrivals = List.filled(outline.port_count(), Size(0)), start: Size? = none
  outline.each_inner_spot(spot => if network.is_junction(spot) {
    for heading in 0..4 {
      port = outline.port_index(Port { spot, heading })
      if arrivals[port] != 0 { continue }
      arrival = outline.port_index(network.walk(Port { spot, heading }).0)
      (arrivals[port], arrivals[arrival], start) = (arrival, port, port)
    }
  })

  Links { network, arrivals, start }
}

pub type Dots {
  network: read Network,
  design: read Design,
  chords: List<Chord>,  // by spot index
  dotted: List<Chord> = [],
  axis_others: List<Choice?>,  // the second choice at each axis spot that's dotted
}

// The design has to be one for the links' network.
pub fn Dots.new(links: Links, design: Design) -> Dots {
  network = links.network
  var chords = List.filled(design.outline.spot_count(), Chord {})
  if links.start is some(start) {
    var arrival = start, passed: u32 = 0
    while passed == 0 or arrival != start {
      passed += 1
      exit = arrival ^ design.code_at(arrival >> 2)

      // The loop is cut by joining the way in at one pass to the way out at the other.
      edit chord = chords[arrival >> 2]
      chord.cut ^= u8((if chord.end == 0 { arrival } else { exit }) & 3)
      (chord.start, chord.end) = (chord.end, passed)
      arrival = links.arrivals[exit]
    }
  }

  Dots { network, design, chords, axis_others: List.filled(network.axis_spots.size, none) }
}

// Lets a spot and its copies have a second choice, unless that would allow a second answer. Returns
// whether it did. The spot must be the first of its copies. A junction has just one choice that
// cuts the loop, and mustn't be offered that twice.
pub inline fn Dots.try_adding(edit self, spot_index: Size, other: Choice) -> Bool {
  chord = @chords[spot_index]
  if chord.start == 0 {
    return @try_on_axis(@design.outline.spot_at(spot_index), other)
  }

  if Int(chord.cut) != other.code or @dotted.any(earlier => earlier.crosses(chord)) { return false }
  @dotted.push(chord)
  true
}

fn Dots.try_on_axis(edit self, spot: Point, other: Choice) -> Bool {
  at = @network.axis_spots.find_where(axis => axis.spot == spot) else panic("the spot is open")
  if @axis_others[at] is not none { return false }
  @axis_others[at] = other
  if not @has_second_twist() { return true }
  @axis_others[at] = none
  false
}

// Whether some other choices on the axes would unfold to one strand too.
fn Dots.has_second_twist(self) -> Bool {
  var own = @network.twist, others = List<Twist>(), next = List<Twist>()
  for at, axis in @network.axis_spots {
    chosen = axis.twist_of(@design.choice_at(axis.spot))
    for twist in others { next.push_unique(twist.plus(chosen)) }
    if @axis_others[at] is some(other) {
      others.push(own)
      for twist in others { next.push_unique(twist.plus(axis.twist_of(other))) }
    }

    own = own.plus(chosen)
    swap(edit others, edit next)
    next.clear()
  }

  others.any(twist => twist.unfolds_whole(@network.panel.symmetry))
}

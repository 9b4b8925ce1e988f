// Decides which dotted walls a design can take and still be the only answer, without solving.
//
// The folded strand is one loop, which passes each junction twice. Those two places on the loop are
// the ends of a chord. Changing a junction's choice either keeps one loop, which is a second
// answer, or cuts the loop in two along its chord. Two such cuts mend each other if their chords
// cross. If no chords cross, any set of cuts leaves several loops. The axis spots only affect the
// twist.
import ./design { Design }
import ./fold { Network }
import ./grid { Choice, Point }
import ./twist { Twist }

// `start` and `end` count the junctions along the loop from 1. `cut` is the code of the choice that
// cuts it, once both ends are known.
type Chord { start: u32 = 0, end: u32 = 0, cut: u8 = 0 }

fn Chord.crosses(self, other: Chord) -> Bool {
  (@start < other.start < @end) != (@start < other.end < @end)
}

pub type Dots {
  network: read Network,
  design: read Design,
  chords: List<Chord>,  // by spot index
  dotted: List<Chord> = [],
  axis_others: List<Choice?>,  // the second choice at each axis spot that's dotted
}

// The design has to be one for the network.
pub fn Dots.new(network: Network, design: Design) -> Dots {
  outline = design.outline
  var chords = List.filled(outline.spot_count(), Chord {})
  any_port = network.some_port() else panic("a design has a cell")
  start = network.walk(any_port).0
  var arrival = start, passed: u32 = 0
  while network.is_junction(start.spot) and (passed == 0 or arrival != start) {
    passed += 1
    exit = arrival.through(design.choice_at(arrival.spot))

    // The loop is cut by joining the way in at one pass to the way out at the other.
    edit chord = chords[outline.spot_index(arrival.spot)]
    if chord.start == 0 {
      chord = Chord { start: passed, cut: u8(arrival.heading) }
    } else {
      (chord.end, chord.cut) = (passed, chord.cut ^ u8(exit.heading))
    }

    arrival = network.walk(exit).0
  }

  Dots { network, design, chords, axis_others: List.filled(network.axis_spots.size, none) }
}

// Lets a spot and its copies have a second choice, unless that would allow a second answer. Returns
// whether it did. The spot must be the first of its copies. A junction has just one choice that
// cuts the loop, and mustn't be offered that twice.
pub fn Dots.try_adding(edit self, spot: Point, other: Choice) -> Bool {
  chord = @chords[@design.outline.spot_index(spot)]
  if chord.start == 0 { return @try_on_axis(spot, other) }
  if Int(chord.cut) != other.code or @dotted.any(earlier => earlier.crosses(chord)) { return false }
  @dotted.push(chord)
  true
}

fn Dots.try_on_axis(edit self, spot: Point, other: Choice) -> Bool {
  at = @network.axis_spots.find_where(axis => axis.spot == spot) else panic("the spot is open")
  if @axis_others[at] is not none { return false }
  @axis_others[at] = other
  if not @has_second_twist() { return true }
  @axis_others[at] = none
  false
}

// Whether some other choices on the axes would unfold to one strand too.
fn Dots.has_second_twist(self) -> Bool {
  var own = @network.twist, others = List<Twist>(), next = List<Twist>()
  for at, axis in @network.axis_spots {
    chosen = axis.twist_of(@design.choice_at(axis.spot))
    for twist in others { next.push_unique(twist.plus(chosen)) }
    if @axis_others[at] is some(other) {
      others.push(own)
      for twist in others { next.push_unique(twist.plus(axis.twist_of(other))) }
    }

    own = own.plus(chosen)
    swap(edit others, edit next)
    next.clear()
  }

  others.any(twist => twist.unfolds_whole(@network.panel.symmetry))
}

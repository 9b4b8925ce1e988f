// Whether one loop in a folded panel unfolds into one strand, or into several copies of a shorter
// one.
//
// Folded, a strand that meets its own image head on, as it does where it cuts a mirror squarely,
// turns back on itself. Otherwise it can pass a seam, and come out in the next copy of the folded
// piece. Only the totals of those two events matter, and not their order.
import ./grid { Heading }
import ./symmetry { Symmetry }

// A single path has two ends, so 3 stands for any number that's too many.
type Turns = Int where 0 <= it <= 3

// `flips` has the axes that were reversed an odd number of times by the turns.
pub data Twist { turns: Turns = 0, flips: Heading = 0, has_odd_seams: Bool = false }

pub const twist_count = 32

pub fn Twist.index(self) -> Size { 8 * @turns + 2 * @flips + Int(@has_odd_seams) }

pub fn Twist.from_index(index: Size) -> Twist {
  require index < twist_count

  Twist { turns: index / 8, flips: index / 2 % 4, has_odd_seams: index % 2 == 1 }
}

pub fn Twist.plus(self, other: Twist) -> Twist {
  Twist {
    turns: min(@turns + other.turns, 3),
    flips: @flips ^ other.flips,
    has_odd_seams: @has_odd_seams != other.has_odd_seams,
  }
}

// Whether a loop with this twist reaches every copy of the folded piece.
pub fn Twist.unfolds_whole(self, symmetry: Symmetry) -> Bool {
  match symmetry {
    :asymmetric => true
    // Going around a loop again and again only repeats one motion, which isn't enough here. The
    // strand has to turn back in two different ways.
    :both_mirrors => @turns == 2 and @flips != 0
    :left_right | :top_bottom | :half_turn | :quarter_turn =>
      @turns == 2 or (@turns == 0 and @has_odd_seams)
  }
}

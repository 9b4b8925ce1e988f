// Goes through every design of a motif that's near enough to a number of walls.
//
// Walls are added in the order of their families, and each set of them is traced with crossings
// everywhere else. A wall at a junction joins two loops at most, so the loops say how many more
// walls a set needs, and how late the next one may come.
import ./budget { Budget }
import ./grid { Choice }
import ./islands { root_of }
import ./motif { Loops, Motif }
import ./twist { Twist }

// A set of walls, whose next one is being tried at `family`. It has to come before `end`.
type Branch { family: Size, walls: Size, twist: Twist, end: Size = 0, tried: Size = 0 }

pub type Hunt {
  motif: read Motif,
  target: Size,        // walls
  pub most_miss: Int,  // This may be lowered along the way.

  // No design that was skipped has a smaller miss. It's none if none was skipped.
  pub readonly skipped_miss: Int? = none,
  pub readonly choices: List<Choice>,
  rooms: List<Size>,  // the most walls from each family on
  lightest: Size,     // the fewest walls of any family
  branches: List<Branch> = [],
  has_begun: Bool = false,
  loops: Loops = Loops(),
  parents: List<u32> = [],  // by loop, scratch space
}

pub fn Hunt.new(motif: Motif, target: Size, most_miss: Int) -> Hunt {
  var rooms = List.filled(motif.families.size + 1, Size(0))
  for at, family in reverse motif.families { rooms[at] = rooms[at + 1] + family.copies }
  lightest = motif.families.min_by(family => family.copies)?.copies else 0
  Hunt {
    motif,
    target,
    most_miss,
    choices: List.filled(motif.families.size, Choice.crossing),
    rooms,
    lightest,
  }
}

// Leaves the next design in `choices`, or returns false if there are no more.
pub fn Hunt.next(edit self, edit budget: Budget) -> Bool {
  if not replace(edit @has_begun, true) {
    if @visit(Branch { family: 0, walls: 0, twist: @motif.network.twist }, edit budget) {
      return true
    }
  }

  while @branches.pop() is some(branch) {
    Branch { family: at, walls, twist, tried, .. } = branch
    family = @motif.families[at]
    if tried == family.walls.size {
      @choices[at] = :crossing
      if at + 1 < branch.end {
        @branches.push(Branch {
          ..branch,
          family: at + 1,
          twist: @motif.twist_after(twist, at, :crossing),
          tried: 0,
        })
      }

      continue
    }

    wall = family.walls[tried]
    @choices[at] = wall
    @branches.push(Branch { ..branch, tried: tried + 1 })
    child = Branch {
      family: at + 1,
      walls: walls + family.copies,
      twist: @motif.twist_after(twist, at, wall),
    }

    if @visit(child, edit budget) { return true }
  }

  false
}

// Keeps a branch if more walls could lead to a design. Returns whether it's one as it is.
fn Hunt.visit(edit self, branch: Branch, edit budget: Budget) -> Bool {
  twist_cost = @motif.twist_cost(branch.twist, branch.family) else return false
  most = branch.walls + @rooms[branch.family]
  if not @is_in_reach(branch.walls + twist_cost, most) { return false }
  budget.spend(@motif.steps_per_trace())
  @motif.trace(@choices, edit @loops)
  needed = @motif.network.copies * (@loops.count - 1) + twist_cost
  if @is_in_reach(branch.walls + max(needed, @lightest), most) {
    end = @end_for_next_wall(branch.family)
    if branch.family < end { @branches.push(Branch { ..branch, end }) }
  }

  needed == 0 and @is_in_reach(branch.walls, branch.walls)
}

// Whether some number of walls from `least` to `most` is near enough.
fn Hunt.is_in_reach(edit self, least: Int, most: Int) -> Bool {
  miss = max(0, max(least - @target, @target - most))
  if miss <= @most_miss { return true }
  @skipped_miss = min(miss, @skipped_miss else miss)
  false
}

// Returns the first family from which the junctions no longer connect all the loops.
fn Hunt.end_for_next_wall(edit self, first: Size) -> Size {
  if @loops.count == 1 { return @motif.families.size }
  @parents.clear()
  for name in 0..=@loops.count { @parents.push(u32(name)) }
  var apart = @loops.count
  for at in reverse first..@motif.families.size {
    for junction in @motif.families[at].junctions {
      (one, other) = @loops.at(junction, :crossing)
      (root, other_root) = (root_of(edit @parents, one), root_of(edit @parents, other))
      if root == other_root { continue }
      @parents[max(root, other_root)] = min(root, other_root)
      apart -= 1
      if apart == 1 { return at + 1 }
    }
  }

  first
}

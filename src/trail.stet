// Remembers which walls each row has placed.
//
// Rows share most of their walls, so they're kept as a tree. Every so often, the part that all rows
// share moves into the design, at two bits a spot, and the part that none has is dropped.
import ./design { Design }
import ./grid { Choice, Point }
import ./symmetry { Symmetry }

// Names a row's latest wall. At 0, the row has none but the design's.
pub type Tip = u32

type Node { earlier: Tip, wall: Choice, spot_index: Int }

const first_limit = 1024

pub type Trail { design: Design, symmetry: Symmetry, nodes: List<Node>, limit: Size }

pub fn Trail.new(take design: Design, symmetry: Symmetry) -> Trail {
  root = Node { earlier: 0, wall: :crossing, spot_index: 0 }
  Trail { design, symmetry, nodes: [root], limit: first_limit }
}

// Places a wall in one row.
pub inline fn Trail.extend(edit self, tip: Tip, spot: Point, wall: Choice) -> Tip {
  @nodes.push(Node { earlier: tip, wall, spot_index: @design.outline.spot_index(spot) })
  u32(@nodes.size - 1)
}

// Places a wall in every row.
pub fn Trail.place(edit self, spot: Point, wall: Choice) {
  @design.choose_images(@symmetry, spot, wall)
}

pub inline fn Trail.is_overgrown(self) -> Bool { @nodes.size >= @limit }

// Keeps just the walls in which the rows differ, and updates their tips.
pub fn Trail.prune(edit self, edit tips: [Tip]) {
  // Each entry first counts the rows that have its wall, and then gives its new tip.
  var uses = List.filled(@nodes.size, u32(0)), kept = 1
  for tip in tips { uses[tip] += 1 }
  for at in reverse 1..uses.size { uses[@nodes[at].earlier] += uses[at] }
  uses[0] = 0
  for at in 1..uses.size {
    if uses[at] == 0 { continue }
    node = copy @nodes[at]
    if Int(uses[at]) == tips.size {
      @place(@design.outline.spot_at(node.spot_index), node.wall)
      uses[at] = 0
    } else {
      @nodes[kept] = Node { ..node, earlier: uses[node.earlier] }
      uses[at] = u32(kept)
      kept += 1
    }
  }

  @nodes.truncate(kept)
  for edit tip in tips { tip = uses[tip] }
  @limit = first_limit + 2 * kept
}

pub fn Trail.finish(take self, tip: Tip) -> Design {
  var tips = [tip]
  @prune(edit tips)
  take @design
}

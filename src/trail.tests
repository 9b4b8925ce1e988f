import random
import ./grid { Outline }

test "each row keeps its own walls, however often the trail is pruned" (seed: u32) {
  var rng = random.new(seed)
  plain = Design.plain(Outline.rectangle(6, 6))
  var trail = Trail(plain, :asymmetric), tips = [u32(0); 3], designs = [plain, plain, plain]
  for spot in plain.outline.inner_spots() {
    (from, to, wall) = (rng.below(3), rng.below(3), Choice.all[rng.below(2)])
    (tips[to], designs[to]) = (trail.extend(tips[from], spot, wall), designs[from])
    designs[to].choose(spot, wall)
    if rng.chance(0.2) { trail.prune(edit tips) }
  }

  for row, tip in tips { expect trail.finish(tip) == designs[row] }
}

import ./fold { Obstacle }
import ./model
import ./panel_text
import ./samples
import ./search { Loom }

test "a family has each copy of a gap once" {
  panel = panel_text.parse("symmetry: left-right\nrepeat: 3\no o o o o o o")
  network = fold.fold(panel)
  expect Motif(network, 1).families.map(family => family.copies).sorted() == [2, 4]
}

// Whether the choices at the axis spots let one loop unfold into one strand.
fn Motif.unfolds_whole(self, choices: [Choice]) -> Bool {
  var twist = @network.twist
  for family in @first_on_axis..@families.size {
    twist = @twist_after(twist, family, choices[family])
  }

  twist.unfolds_whole(@network.panel.symmetry)
}

test "one loop that unfolds whole is what the model calls one strand" (seed: u32) {
  var rng = random.new(seed)
  panel = samples.scribbled_border(edit rng).with_copies() catch _ { return }
  loom = Loom(panel) catch Obstacle(_) { return }
  motif = Motif(loom.network, seed)
  var loops = Loops()
  for _ in 0..20 {
    choices = motif.families.map(family => if rng.chance(0.7) {
      Choice.crossing
    } else {
      rng.choice(family.choices()) else panic("it's open")
    })

    design = motif.design_of(choices)
    motif.trace(choices, edit loops)
    expect panel.is_kept_by(design)
    expect (loops.count == 1 and motif.unfolds_whole(choices)) == (model.loops_in(design) == 1)
    if model.loops_in(design) == 1 { expect motif.twist_cost(loom.network.twist, 0) is not none }
  }
}

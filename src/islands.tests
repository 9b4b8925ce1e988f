import ./fold
import ./panel_text

test "the loose ends on one arm of an arch are strays" {
  panel = panel_text.parse("o o o\n\no   o\n\no   o\n\no   o")
  plan = sweep.plan(fold.fold(panel))
  var islands = Islands(plan)
  for step in plan.steps {
    islands.enter(step)
    if islands.count == 2 {
      islands.number()
      expect not islands.strays.is_empty()
      expect islands.strays.all(slot => islands.of_slot[slot] == 1)
    }
  }
}

import random
import ./samples
import ./search { Goal }

// Returns each row's walls, its price above the best one's, and its pairing.
fn Beam.contents<T: Field>(self) -> List<(Int, Int, List<T>)> {
  List.filled_by(
    @rows.size,
    rank => (
      @tally(rank).walls,
      @rows.prices[rank] - @rows.prices[0],
      @table.row(@rows.places[rank]).list(),
    ),
  )
}

test "at each deadline, the table is the one that a beam without naps has" (seed: u32) {
  set_time_limit(120s)
  var rng = random.new(seed)
  panel = samples.open_panel(edit rng, 36).made_symmetric()
  loom = Loom(panel) catch _ { return }
  rows = [2, rng.between(2, 32), 32][rng.below(3)]
  goal = Goal { seed, max_rows: rows, warm_up: rng.below(rows) }
  var search = Search(loom, goal), awake_search = Search(loom, goal)
  var beam = Beam.new<u32>(search, loom), awake = Beam.new<u32>(awake_search, loom)
  while beam.front.reached < loom.sweep.junction_count {
    if beam.is_drowsy(search) and not beam.weave_to_deadline(edit search) { return }
    awake.weave_to(edit awake_search, beam.front.reached)
    expect beam.contents() == awake.contents()
    beam.weave_to(
      edit search,
      min(beam.front.reached + 1 + rng.below(9), loom.sweep.junction_count),
    )
  }
}

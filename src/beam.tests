import random
import ./samples
import ./search { Goal }
import ./table_search { Tuning }

// Returns each row's walls, its price above the best one's, and its pairing.
fn Beam.contents<T: Field>(self) -> List<(Int, Int, List<T>)> {
  List.filled_by(
    @rows.size,
    rank => (
      @tally(rank).walls,
      @rows.prices[rank] - @rows.prices[0],
      @table.row(@rows.places[rank]).list(),
    ),
  )
}

test "at each deadline, the table is the one that a beam without naps has" (seed: u32) {
  set_time_limit(120s)
  var rng = random.new(seed)
  panel = samples.open_panel(edit rng, 36).with_copies()
  loom = Loom(panel) catch _ { return }
  rows = [2, rng.between(2, 32), 32][rng.below(3)]
  (goal, tuning) = (Goal { seed }, Tuning { max_rows: rows, warm_up: rng.below(rows) })
  var search = Search(loom, goal, tuning), awake_search = Search(loom, goal, tuning)
  var beam = Beam.new<u32>(search, loom), awake = Beam.new<u32>(awake_search, loom)
  while beam.front.reached < loom.sweep.junction_count {
    if beam.is_drowsy(search) and not beam.weave_to_deadline(edit search) { return }
    awake.weave_to(edit awake_search, beam.front.reached)
    expect beam.contents() == awake.contents()
    beam.weave_to(
      edit search,
      min(beam.front.reached + 1 + rng.below(9), loom.sweep.junction_count),
    )
  }
}

// Returns how many of the rows' answers came from the survey, and were compared.
fn compare_survey_with_following(seed: Int) -> Int {
  var rng = random.new(seed), compared = 0
  panel = samples.open_panel(edit rng, 14).with_copies()
  loom = Loom(panel) catch _ { return 0 }
  var search =
    Search(loom, Goal { seed, walls: rng.below(60), counts: true }, Tuning { max_rows: 6 })
  var beam = Beam.new<u32>(search, loom)
  beam.regime = :exact
  survey_chance = rng.float() / 8.0
  while beam.front.reached < loom.sweep.junction_count {
    beam.weave_to(edit search, beam.front.reached + 1)
    if rng.chance(survey_chance) { beam.make_survey() }
    loose = List
      .filled_by(loom.sweep.slot_count, slot => u32(slot))
      .filter(slot => beam.islands.is_loose(slot))
    for place in beam.places().list() {
      [a, b] = rng.sample(loose, 2) else continue
      meeting = beam.survey.meeting(place, a, b) else continue
      expect meeting == beam.follow(place, a, b)
      compared += 1
    }

    // Left to itself, the beam would make a new survey before the old one had aged.
    beam.pieces_followed = 0
  }

  compared
}

test "the survey says how any two ends meet, just as following the strand does" (seed: u32) {
  set_time_limit(120s)
  _ = compare_survey_with_following(seed)
}

test "the survey knows enough rows for that test to compare thousands of answers" {
  expect List.filled_by(40, seed => compare_survey_with_following(seed)).sum() > 5000
}

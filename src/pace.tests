import ./plain/pace as plain
import ./samples

test "one wall falls due in each stretch" (seed: u32) {
  var pace = Pace(5, 100, seed)
  for stretch in 1..=5 {
    for _ in 0..20 { pace.advance(1) }
    expect pace.walls_due == stretch and pace.room() == 100 - 20 * stretch
  }
}

test "it keeps the plain version's schedule" (seed: u32) {
  var rng = random.new(seed)
  panel = samples.random_panel(edit rng, 8, 20).with_copies()
  spots = panel.outline.inner_spots().filter(spot => panel.mark_at(spot).has_choice())
  places = spots.map(spot => plain.Place { spot, copies: 1 << rng.below(3) })
  (fixed, walls) = (panel.as_drawn(), rng.below(100))
  var pace = Pace(walls, places.sum(place => place.copies), seed), plain_rng = random.new(seed)
  for at, expected in plain.schedule(fixed, places, walls, edit plain_rng) {
    pace.advance(places[at].copies)
    expect (pace.walls_due, pace.room()) == (expected.walls_due, expected.room)
    expect pace.prices_at(fixed, spots[at]) == [expected.flat_price, expected.upright_price]
  }
}

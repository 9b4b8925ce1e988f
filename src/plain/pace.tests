import /src/grid { Outline }

test "one wall falls due in each stretch" (seed: u32) {
  var rng = random.new(seed)
  strip = Design.plain(Outline.rectangle(101, 1))
  places = strip.outline.inner_spots().map(spot => Place { spot, copies: 1 })
  paces = schedule(strip, places, 5, edit rng)
  for stretch in 1..=5 { expect paces[20 * stretch - 1].walls_due == stretch }
  expect paces[0].room == 99 and paces[99].room == 0
}

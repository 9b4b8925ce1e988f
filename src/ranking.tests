import random

test "it sorts by miss, then by price, and then by number, however far apart they are" (seed: u32) {
  var rng = random.new(seed), ranking = Ranking()
  for _ in 0..3 {
    (miss_span, price_span) = (1 << rng.below(14), 1 << rng.below(40))
    (share, base) = (rng.float() * 1.2, rng.below(1 << 55))
    var expected = List<(Int, Int, Candidate)>()
    for number in 0..4 * max_rows {
      if number % 4 == 3 { continue }
      (miss, price) = (base + rng.below(miss_span), base + rng.below(price_span))
      is_wanted = rng.chance(share)
      ranking.offer(u8(number), miss, price, is_wanted)
      if is_wanted { expected.push((miss, price, u8(number))) }
    }

    order = ranking.take_order()
    expect order.candidates[..order.size] == expected.sorted().map(entry => entry.2)
  }
}

// Puts the candidates for the next table in order.

// The most rows that a table has.
pub const max_rows = 32

// Each row has three choices.
const capacity = 3 * max_rows

// A candidate's number is four times its parent's, plus its choice's.
pub type Candidate = u8 where it < 128

// `miss` is the least by which a candidate must miss the goal. The price settles ties.
pub type Ranking {
  candidates: [Candidate; capacity] = [0; capacity],
  misses: [Int; capacity] = [0; capacity],
  prices: [Int; capacity] = [0; capacity],
  size: Size = 0,
}

pub fn Ranking.new() -> Ranking { Ranking {} }

// Candidates have to be offered in the order of their numbers, which settles the last ties. Whether
// one is wanted is hard to predict, so it's stored either way.
pub inline fn Ranking.offer(
  edit self,
  candidate: Candidate,
  miss: Int,
  price: Int,
  is_wanted: Bool,
) {
  (@candidates[@size], @misses[@size], @prices[@size]) = (candidate, miss, price)
  @size += Int(is_wanted)
}

pub data Order { candidates: [Candidate; capacity], size: Size }

// Returns the candidates from best to worst, and forgets them.
pub simd fn Ranking.take_order(edit self) -> Order {
  size = replace(edit @size, 0)
  var keys = Keys()
  if size == 0 { return keys.order() }
  (misses, prices) = (@misses[..size], @prices[..size])
  ((least_miss, most_miss), (least_price, most_price)) = (range_of(misses), range_of(prices))
  (miss_span, price_span) = (most_miss - least_miss + 1, most_price - least_price + 1)
  if i128(miss_span) * i128(price_span) < cost_limit {
    for at in 0..size {
      keys.add((misses[at] - least_miss) * price_span + (prices[at] - least_price), @candidates[at])
    }
  } else {
    positions = List.filled_by(size, at => at).sorted_by(at => (misses[at], prices[at]))
    for rank, at in positions { keys.add(rank, @candidates[at]) }
  }

  keys.order()
}

inline fn range_of(numbers: [Int]) -> (Int, Int) {
  var least = Int.max_value(), most = Int.min_value()
  for number in numbers { (least, most) = (min(least, number), max(most, number)) }
  (least, most)
}

pub const cost_limit = 1 << 23
type Cost = Int where 0 <= it < cost_limit

// Candidates whose costs are small, so that each fits in one lane along with its number.
pub type Keys { keys: [i32; capacity], size: Size }

pub inline fn Keys.new() -> Keys { Keys { keys: [i32.max_value(); capacity], size: 0 } }

pub inline fn Keys.add(edit self, cost: Cost, candidate: Candidate) {
  @keys[@size] = i32(128 * cost + Int(candidate))
  @size += 1
}

// A key's rank is how many others are less, which takes no branches to find.
pub inline fn Keys.order(self) -> Order {
  var order = Order { candidates: [0; capacity], size: @size }
  for start in 0..@size by 32 {
    var mine = [i32(0); 32], ranks = [i32(0); 32]
    for k in 0..32 { mine[k] = @keys[start + k] }
    for other in @keys[..@size] {
      for k in 0..32 { ranks[k] = ranks[k] +% i32(other < mine[k]) }
    }

    for k in 0..min(32, @size - start) { order.candidates[ranks[k]] = u8(@keys[start + k] & 127) }
  }

  order
}

// The frontier between the part of a panel that's woven and the part that isn't.
//
// Each loose end of strand has a slot. A row is one way for those ends to pair up through the woven
// part: the packed field at each slot holds the slot of its partner. A slot that's free holds 0, so
// that equal pairings have equal words.
import /src/packed { Scale }

pub inline fn partner(row: [u64], scale: Scale, slot: Size) -> Size { packed.get(row, scale, slot) }

// Makes two slots the ends of one piece of strand.
pub inline fn pair(edit row: [u64], scale: Scale, a: Size, b: Size) {
  packed.set(edit row, scale, a, b)
  packed.set(edit row, scale, b, a)
}

// Ties two loose ends together, and frees their slots. Returns true if that closes a loop.
pub inline fn tie(edit row: [u64], scale: Scale, a: Size, b: Size) -> Bool {
  (far_a, far_b) = (partner(row, scale, a), partner(row, scale, b))
  pair(edit row, scale, far_a, far_b)
  packed.set(edit row, scale, a, 0)
  packed.set(edit row, scale, b, 0)
  far_a == b
}

// A set of rows of the same length, numbered in the order that they were added. They're stored end
// to end, and found by open addressing.
pub type Table {
  row_words: Size,
  capacity: Size,
  words: List<u64>,
  buckets: List<u32>,  // Each is 0, or one more than a row's number. At least half are 0.
  pub readonly size: Size,
}

pub fn Table.new(row_words: Size, capacity: Size) -> Table {
  Table {
    row_words,
    capacity,
    words: List.filled(row_words * capacity, u64(0)),
    buckets: List.filled(2 << capacity.bit_width(), u32(0)),
    size: 0,
  }
}

pub inline fn Table.row(self, number: Size) -> edit [u64] {
  @words[number * @row_words..(number + 1) * @row_words]
}

pub type Added = new | known(Size) | full

pub fn Table.add(edit self, row: [u64]) -> Added {
  var bucket = Int(hash(row) >> 32) & (@buckets.size - 1)
  while @buckets[bucket] != 0 {
    number = Int(@buckets[bucket]) - 1
    if @row(number) == row { return :known(number) }
    bucket = (bucket + 1) & (@buckets.size - 1)
  }

  if @size == @capacity { return :full }
  @row(@size).copy_from(row)
  @size += 1
  @buckets[bucket] = u32(@size)
  :new
}

pub fn Table.clear(edit self) {
  @buckets.fill(0)
  @size = 0
}

// Each word is mixed on its own, so that no multiplication waits for the one before. The factor is
// 2^64 over the golden ratio.
inline fn hash(row: [u64]) -> u64 {
  factor = u64(0x9e37_79b9_7f4a_7c15)
  var sum: u64 = 0, salt: u64 = 0
  for word in row {
    salt = salt +% factor
    sum = sum +% (((word ^ salt) *% factor) ^ (word ^ salt).mul_high(factor))
  }

  sum
}

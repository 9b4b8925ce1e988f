// Small numbers that are packed side by side in 64-bit words.

// Each field takes 2 to the power of this many bits, so none is split between two words.
pub type Scale = Int where 1 <= it <= 5

pub fn words_for(scale: Scale, field_count: Size) -> Size { (field_count << scale).ceil_div(64) }

pub inline fn get(words: [u64], scale: Scale, index: Size) -> Size {
  first_bit = index << scale
  Int(field(words[first_bit >> 6], scale, first_bit & 63))
}

pub inline fn set(edit words: [u64], scale: Scale, index: Size, value: Size) {
  require value <= Int(mask(scale))
  claim get(words, scale, index) == value
  claim every other in 0..(64 * words.size) >> scale {
    other == index or get(words, scale, other) == get(old words, scale, other)
  }

  first_bit = index << scale
  words[first_bit >> 6] = with_field(words[first_bit >> 6], scale, first_bit & 63, u64(value))
  prove every other in 0..(64 * words.size) >> scale {
    other == index or get(words, scale, other) == get(old words, scale, other)
  } by {
    fields_are_apart(scale, index, other)
  }
}

// Changes the fields from `start` up to `end`, a word at a time.
pub inline fn update(
  edit words: [u64],
  scale: Scale,
  start: Size,
  end: Size,
  change: fn(u64) -> u64,
) {
  claim is_updated(old words, words, start << scale, end << scale, change)

  var bit = start << scale
  while bit < end << scale {
    invariant start << scale <= bit
      and (bit == start << scale or bit == end << scale or (bit % 64 == 0 and bit < end << scale))
    invariant every at in 0..words.size {
      64 * at + 64 <= bit
        or (64 * at < bit and bit > start << scale)
        or words[at] == (old words)[at]
    }

    count = min(64 - (bit & 63), (end << scale) - bit)
    edit word = words[bit >> 6]
    word = with_bits(word, change(word), bit & 63, count)
    bit += count
  }
}

// Whether the bits from `start` up to `end` are those of the changed words, and the rest are as
// they were.
pub spec fn is_updated(
  was: [u64],
  now: [u64],
  start: Int,
  end: Int,
  change: fn(u64) -> u64,
) -> Bool {
  now.size == was.size and every at in 0..now.size {
    every bit in 0..64 {
      has_bit(now[at], bit)
        == if start <= 64 * at + bit < end {
          has_bit(change(was[at]), bit)
        } else {
          has_bit(was[at], bit)
        }
    }
  }
}

inline fn with_bits(word: u64, other: u64, first: Int, count: Int) -> u64 {
  require 0 <= first < 64, 1 <= count <= 64 - first
  claim every bit in 0..64 {
    has_bit(result, bit)
      == if first <= bit < first + count { has_bit(other, bit) } else { has_bit(word, bit) }
  } by bits

  chosen = (u64.max_value() >> (64 - count)) <<% first
  (word & ~chosen) | (other & chosen)
}

// Clears a word's lowest bit that's set, and returns its position.
pub inline fn take_lowest(edit word: u64) -> Int {
  require word != 0
  claim 0 <= result < 64 and has_bit(old word, result)
  claim every bit in 0..64 {
    has_bit(word, bit) == (has_bit(old word, bit) and bit != result)
  } by bits

  claim every bit in 0..64 {
    if has_bit(word, bit) { bit > result }
  } by bits

  lowest = word.trailing_zeros()
  word &= word - 1
  lowest
}

proof fn fields_are_apart(scale: Scale, a: Size, b: Size) {
  claim ((b << scale) & 63) & ((1 << scale) - 1) == 0
  claim a == b or (a << scale) >> 6 != (b << scale) >> 6 or (a << scale) & 63 != (b << scale) & 63
}

inline fn with_field(word: u64, scale: Scale, shift: Int, value: u64) -> u64 {
  require 0 <= shift < 64, shift & ((1 << scale) - 1) == 0, value <= mask(scale)
  claim field(result, scale, shift) == value by bits
  claim every other in 0..64 {
    if other != shift and other & ((1 << scale) - 1) == 0 {
      field(result, scale, other) == field(word, scale, other)
    }
  } by bits

  (word & ~(mask(scale) <<% shift)) | (value <<% shift)
}

inline fn field(word: u64, scale: Scale, shift: Int) -> u64 {
  require 0 <= shift < 64

  (word >> shift) & mask(scale)
}

inline fn mask(scale: Scale) -> u64 { (u64(1) << (1 << scale)) - 1 }

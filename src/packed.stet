// Small numbers that are packed side by side in 64-bit words.

// Each field takes 2 to the power of this many bits, so none is split between two words.
pub type Scale = Int where 1 <= it <= 5

pub fn words_for(scale: Scale, field_count: Size) -> Size { (field_count << scale).ceil_div(64) }

pub inline fn get(words: [u64], scale: Scale, index: Size) -> Size {
  first_bit = index << scale
  Int(field(words[first_bit >> 6], scale, first_bit & 63))
}

pub inline fn set(edit words: [u64], scale: Scale, index: Size, value: Size) {
  require value <= Int(mask(scale))
  claim get(words, scale, index) == value
  claim every other in 0..(64 * words.size) >> scale {
    other == index or get(words, scale, other) == get(old words, scale, other)
  }

  first_bit = index << scale
  words[first_bit >> 6] = with_field(words[first_bit >> 6], scale, first_bit & 63, u64(value))
  prove every other in 0..(64 * words.size) >> scale {
    other == index or get(words, scale, other) == get(old words, scale, other)
  } by {
    fields_are_apart(scale, index, other)
  }
}

// Changes the fields from `start` up to `end`, a word at a time.
pub inline fn update(
  edit words: [u64],
  scale: Scale,
  start: Size,
  end: Size,
  change: fn(u64) -> u64,
) {
  var bit = start << scale
  while bit < end << scale {
    count = min(64 - (bit & 63), (end << scale) - bit)
    chosen = (u64.max_value() >> (64 - count)) << (bit & 63)
    edit word = words[bit >> 6]
    word = (word & ~chosen) | (change(word) & chosen)
    bit += count
  }
}

proof fn fields_are_apart(scale: Scale, a: Size, b: Size) {
  claim ((b << scale) & 63) & ((1 << scale) - 1) == 0
  claim a == b or (a << scale) >> 6 != (b << scale) >> 6 or (a << scale) & 63 != (b << scale) & 63
}

inline fn with_field(word: u64, scale: Scale, shift: Int, value: u64) -> u64 {
  require 0 <= shift < 64, shift & ((1 << scale) - 1) == 0, value <= mask(scale)
  claim field(result, scale, shift) == value by bits
  claim every other in 0..64 {
    if other != shift and other & ((1 << scale) - 1) == 0 {
      field(result, scale, other) == field(word, scale, other)
    }
  } by bits

  (word & ~(mask(scale) <<% shift)) | (value <<% shift)
}

inline fn field(word: u64, scale: Scale, shift: Int) -> u64 {
  require 0 <= shift < 64

  (word >> shift) & mask(scale)
}

inline fn mask(scale: Scale) -> u64 { (u64(1) << (1 << scale)) - 1 }

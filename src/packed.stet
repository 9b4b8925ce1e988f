// Small numbers that are packed side by side in 64-bit words.

// Each field takes 2 to the power of this many bits, so none is split between two words.
pub type Scale = Int where 1 <= it <= 5

// Returns the smallest scale whose fields can hold every number below `limit`.
pub fn scale_for(limit: Int) -> Scale {
  require limit <= 1 << 32

  var scale: Scale = 1
  while limit > 1 << (1 << scale) { scale += 1 }
  scale
}

pub fn words_for(scale: Scale, field_count: Size) -> Size { (field_count << scale).ceil_div(64) }

pub inline fn get(words: [u64], scale: Scale, index: Size) -> Size {
  first_bit = index << scale
  Int((words[first_bit >> 6] >> (first_bit & 63)) & mask(scale))
}

pub inline fn set(edit words: [u64], scale: Scale, index: Size, value: Size) {
  require value <= Int(mask(scale))

  first_bit = index << scale
  shift = first_bit & 63
  edit word = words[first_bit >> 6]
  word = (word & ~(mask(scale) <<% shift)) | (u64(value) <<% shift)
}

inline fn mask(scale: Scale) -> u64 { (u64(1) << (1 << scale)) - 1 }

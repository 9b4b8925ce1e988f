// Writes the points of a picture quickly. Its numbers are few and are used again and again, so each
// is spelled once, and then copied as a word.
import ./grid { Point }

// A length in tenths of a pixel.
pub type Tenths = Int

pub const half_cell: Tenths = 240

// The most distances from a spot that a picture's points can be at, along either axis.
const max_offsets = 24

// One of those distances, by its position in a pen's list of them.
pub type Offset = u8 where it < max_offsets

// A point that's near a spot, and the character that comes before it.
pub data Dot { prefix: u8, x: Offset, y: Offset }

type WordSize = u8 where 1 <= it <= 8

// The numbers at each offset around one coordinate, each with a comma after it.
type Spellings { words: [u64; max_offsets], sizes: [WordSize; max_offsets] }

// Past this many half cells, a number and its comma don't fit in a word.
pub const max_spelled = 1_000_000 / half_cell

const flush_size = 1 << 18

// The most that's written between two looks at whether the buffer is full.
pub const max_piece = 1 << 13

pub type Pen {
  offsets: List<Tenths>,
  spelled: List<Spellings>,
  buffer: List<u8>,
  size: Size,
  flushed: Size = 0,  // bytes
}

// Returns a pen for a picture whose coordinates go up to `extent` half cells.
pub fn Pen.new(extent: Size, offsets: [Tenths]) -> Pen {
  require offsets.size <= max_offsets

  blank = Spellings { words: [0; max_offsets], sizes: [1; max_offsets] }
  var spelled = List.filled(min(extent, max_spelled) + 1, blank)
  for half_cells, edit spellings in spelled {
    for offset, distance in offsets {
      length = half_cells * half_cell + distance
      if length >= 0 {
        (spellings.words[offset], spellings.sizes[offset]) = spell(length)
      }
    }
  }

  Pen { offsets, spelled, buffer: List.filled(flush_size + max_piece, u8(0)), size: 0 }
}

const three_digits: List<u32> =
  List.filled_by(1000, n => concat([n.zero_pad(3), "\0"]).load_le32(0))

// Returns a length in pixels with a comma after it, and how many bytes that takes.
inline fn spell(length: Tenths) -> (u64, WordSize) {
  (high, low) = (u64(three_digits[length / 1000]), u64(three_digits[length % 1000]))
  word = high | ((low & 0xffff) << 24) | (u64('.') << 40) | ((low >> 16) << 48) | (u64(',') << 56)
  zeros = min((word ^ 0x3030_3030_3030_3030).trailing_zeros() / 8, 4)
  (word >> (8 * zeros), u8(8 - zeros))
}

// Returns the digits of a coordinate and then a comma, as `spell` does.
pub inline fn Pen.spelling(self, half_cells: Int, offset: Offset) -> u64 {
  @spelled[half_cells].words[offset]
}

pub inline fn Pen.dots<n, E>(edit self, spot: Point, dots: [Dot; n], add: fn([u8]) fails E) {
  if @size >= flush_size { @flush(add) }
  if spot.x >= @spelled.size or spot.y >= @spelled.size { return @far_dots(spot, dots) }
  (xs, ys) = (@spelled[spot.x], @spelled[spot.y])
  edit window = @buffer[@size..@size + 128]
  var at = 0
  for k in 0..n {
    window[at] = dots[k].prefix
    window.store_le64(at + 1, xs.words[dots[k].x])
    at += Int(xs.sizes[dots[k].x])

    // The comma after this one is written over.
    window.store_le64(at + 1, ys.words[dots[k].y])
    at += Int(ys.sizes[dots[k].y])
  }

  @size += at
}

fn Pen.far_dots(edit self, spot: Point, dots: [Dot]) {
  for dot in dots {
    (x, y) = (spot.x * half_cell + @offsets[dot.x], spot.y * half_cell + @offsets[dot.y])
    @put("{Char(dot.prefix)}{x / 10}.{x % 10},{y / 10}.{y % 10}")
  }
}

// Writes `size` bytes of two texts that each have zeros where the other has characters. They begin
// at `first` and `second`, and `texts` has to go on to the end of a block after each.
pub inline fn Pen.overlay<E>(
  edit self,
  texts: [u8],
  first: Size,
  second: Size,
  size: Size,
  add: fn([u8]) fails E,
) {
  if @size >= flush_size { @flush(add) }
  var at: Size = 0
  loop {
    edit out = @buffer[@size + at..@size + at + block]
    (left, right) = (texts[first + at..first + at + block], texts[second + at..second + at + block])
    var mixed = [u8(0); 64]
    for part in 0..block / 64 {
      for k in 0..64 { mixed[k] = left[64 * part + k] | right[64 * part + k] }
      for k in 0..64 { out[64 * part + k] = mixed[k] }
    }

    at += block
    if at >= size { break }
  }

  @size += size
}

// Most overlays are shorter than this, so the end of their loop is easy to predict.
pub const block = 256

pub fn Pen.text<E>(edit self, text: [u8], add: fn([u8]) fails E) {
  require text.size <= max_piece

  if @size >= flush_size { @flush(add) }
  @put(text)
}

pub fn Pen.bytes_written(self) -> Size { @flushed + @size }

fn Pen.put(edit self, text: [u8]) {
  @buffer[@size..@size + text.size].copy_from(text)
  @size += text.size
}

pub fn Pen.flush<E>(edit self, add: fn([u8]) fails E) {
  add(@buffer[..@size])
  (@flushed, @size) = (@flushed + @size, 0)
}

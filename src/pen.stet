// Writes the points of a picture quickly. Its numbers are few and are used again and again, so each
// is spelled once, and then copied as a word.
import hint
import ./grid { Point }

// A length in tenths of a pixel.
pub type Tenths = Int

pub const half_cell: Tenths = 240

// The most places that a point can have within its half cell, along either axis.
const max_places = 24
pub type Place = u8 where it < max_places

// A point within a half cell, and the character that comes before it.
pub data Dot { prefix: u8, x: Place, y: Place }

type WordSize = u8 where 1 <= it <= 8

// The numbers at each place in one half cell, each with a comma after it.
type Spellings { words: [u64; max_places], sizes: [WordSize; max_places] }

// Past this many half cells, a number and its comma don't fit in a word.
const max_spelled = 100_000 * 10 / half_cell

const flush_size = 1 << 17

// This holds four dots, even with the longest numbers.
const margin = 256

pub type Pen { places: List<Tenths>, spelled: List<Spellings>, buffer: List<u8>, size: Size }

// Returns a pen for a picture whose longer side has `extent` half cells.
pub fn Pen.new(extent: Size, places: [Tenths]) -> Pen {
  require places.size <= max_places

  var text = [u8(0); 32]
  spelled = List.filled_by(min(extent + 1, max_spelled), half_cells => {
    var spellings = Spellings { words: [0; max_places], sizes: [1; max_places] }
    for place, offset in places {
      size = spell(half_cells * half_cell + offset, edit text)
      (spellings.words[place], spellings.sizes[place]) = (text.load_le64(0), u8(size))
    }

    spellings
  })

  Pen { places, spelled, buffer: List.filled(flush_size + margin, u8(0)), size: 0 }
}

// Writes a length in pixels and then a comma, and returns how many bytes that took.
fn spell(length: Tenths, edit text: [u8]) -> Size {
  var digits = 1, rest = length / 100
  while rest > 0 { (digits, rest) = (digits + 1, rest / 10) }
  rest = length / 10
  for at in reverse 0..digits { (text[at], rest) = ('0' + u8(rest % 10), rest / 10) }
  (text[digits], text[digits + 1], text[digits + 2]) = ('.', '0' + u8(length % 10), ',')
  digits + 3
}

// Writes dots that are in the half cell whose top left corner is given.
pub inline fn Pen.dots<n, E>(edit self, corner: Point, dots: [Dot; n], add: fn([u8]) fails E) {
  require n <= 4

  if @size >= flush_size { @flush(add) }
  if corner.x >= @spelled.size or corner.y >= @spelled.size { return @far_dots(corner, dots) }
  (xs, ys) = (@spelled[corner.x], @spelled[corner.y])
  edit window = @buffer[@size..@size + margin]
  var at = 0
  for k in 0..n {
    window[at] = dots[k].prefix
    window.store_le64(at + 1, xs.words[dots[k].x])
    at += 1 + Int(xs.sizes[dots[k].x])

    // The comma after this one is written over.
    window.store_le64(at, ys.words[dots[k].y])
    at += Int(ys.sizes[dots[k].y]) - 1
  }

  @size += at
}

fn Pen.far_dots(edit self, corner: Point, dots: [Dot]) {
  hint.no_inline()
  for dot in dots {
    @buffer[@size] = dot.prefix
    @size += 1
    @size += spell(corner.x * half_cell + @places[dot.x], edit @buffer[@size..])
    @size += spell(corner.y * half_cell + @places[dot.y], edit @buffer[@size..]) - 1
  }
}

pub fn Pen.text<E>(edit self, text: [u8], add: fn([u8]) fails E) {
  if @size + text.size > flush_size { @flush(add) }
  if text.size > flush_size { return add(text) }
  @buffer[@size..@size + text.size].copy_from(text)
  @size += text.size
}

pub fn Pen.flush<E>(edit self, add: fn([u8]) fails E) {
  hint.no_inline()
  add(@buffer[..@size])
  @size = 0
}

// Reads and writes panels as text, in which each character is a point of the grid.
import masks
import ./grid { Outline, Point }
import ./panel { Mark, Panel }
import ./repeat { Repeat }
import ./symmetry { Symmetry }

const cell_symbol: u8 = 'o'
const symmetry_label = "symmetry:"
const repeat_label = "repeat:"

pub table Mistake  | message: Str {
  unknown_symbol   | "expected o, x, -, |, ~, : or a space"
  misplaced_cell   | "cells must be an even number of columns and of lines apart"
  misplaced_mark   | "a mark must be right between two cells"
  unknown_symmetry | "the symmetry must be none, left-right, top-bottom, both-mirrors, half-turn or quarter-turn"
  second_symmetry  | "the symmetry was already given"
  unknown_repeat   | "the repeat must be none, or a whole number from 1 to 1000000"
  second_repeat    | "the repeat was already given"
}

pub type ParseError = no_cells | at(line: Int, column: Int, mistake: Mistake)

pub ParseError is Shown {
  fn text(self) -> Text {
    match self {
      :no_cells => "the panel has no cells: draw each as an o"
      :at(line, column, mistake) => "line {line}, column {column}: {mistake.message}"
    }
  }
}

const any_symbol = ascii_set("o x-|~:")

// A line of the drawing. Comments, the symmetry and the repeat take up a line, but not a row.
type Row { line: Int, symbols: [u8] }

fn Row.error(self, at: Int, mistake: Mistake) -> ParseError { :at(@line, at + 1, mistake) }

pub fn parse(text: [u8]) -> Panel {
  (rows, symmetry, repeat) = scan(text)
  top = rows.find_where(row => row.symbols.has(cell_symbol)) else fail ParseError.no_cells
  (outline, left) = outline_of(rows[top..])
  var panel = Panel.blank(outline, symmetry, repeat)
  for number, row in rows {
    read_marks(row, Point { x: 1 - left, y: number - top + 1 }, edit panel)
  }

  panel
}

// `start` is the point of the grid that the row begins at.
simd fn read_marks(row: Row, start: Point, edit panel: Panel) {
  for block in 0..row.symbols.size by 32 {
    var marked = marks_among(row.symbols[block..])
    while marked != 0 {
      at = block + marked.trailing_zeros()
      marked &= marked - 1
      spot = Point { x: start.x + at, y: start.y }
      if (spot.x + spot.y) & 1 == 0 or not panel.outline.is_inner(spot) {
        fail row.error(at, :misplaced_mark)
      }

      panel.mark(spot, marks_by_symbol[row.symbols[at]])
    }
  }
}

// Returns a bit for each of the first 32 symbols that's a mark.
inline fn marks_among(symbols: [u8]) -> u32 {
  if symbols.size >= 32 { return masks.bitmask_x32(at => is_mark(symbols[at])) }
  var marked: u32 = 0
  for at, symbol in symbols { marked |= u32(is_mark(symbol)) << at }
  marked
}

inline fn is_mark(symbol: u8) -> Bool { (symbol != ' ') & (symbol != cell_symbol) }

const marks_by_symbol: List<Mark> =
  List.filled_by(256, byte => Mark.all.first_where(mark => Int(mark.symbol) == byte) else :blank)

fn without_byte_order_mark(text: [u8]) -> [u8] { text.strip_prefix("\u{feff}") else text }

fn scan(text: [u8]) -> (List<Row>, Symmetry, Repeat) {
  var rows = List<Row>(), symmetry: Symmetry? = none, repeat: Repeat? = none

  // An editor may put a second mark before one that's already there.
  for index, content in without_byte_order_mark(without_byte_order_mark(text)).lines() {
    line = index + 1
    trimmed = content.trim_start()
    if trimmed.starts_with("#") { continue }
    if trimmed.strip_prefix(symmetry_label) is some(word) {
      if symmetry is not none { fail ParseError.at(line, 1, :second_symmetry) }
      symmetry =
        Symmetry.read(word.trim().utf8_lossy()) else fail ParseError.at(line, 1, :unknown_symmetry)
      continue
    }

    if trimmed.strip_prefix(repeat_label) is some(word) {
      if repeat is not none { fail ParseError.at(line, 1, :second_repeat) }
      repeat =
        Repeat.read(word.trim().utf8_lossy()) else fail ParseError.at(line, 1, :unknown_repeat)
      continue
    }

    row = Row { line, symbols: content }
    known = content.skip(0, any_symbol)
    if known < content.size { fail row.error(known, :unknown_symbol) }
    rows.push(row)
  }

  (rows, symmetry else :asymmetric, repeat else Repeat {})
}

// Also returns where in a row the leftmost cells are. The first row has to have a cell.
simd fn outline_of(rows: [Row]) -> (Outline, Int) {
  first_cell = rows[0].symbols.find_or_end(cell_symbol)
  var left = first_cell, right = first_cell, height = 0
  for number, row in rows {
    start = row.symbols.find(cell_symbol) else continue
    if number % 2 == 1 { fail row.error(start, :misplaced_cell) }

    // Comparing with the first cell blames the one that's out of step, wherever the left edge is.
    if find_cell_from(row.symbols, (first_cell + 1) % 2) is some(at) {
      fail row.error(at, :misplaced_cell)
    }

    left = min(left, start)
    right = max(right, row.symbols.find_last(cell_symbol) else start)
    height = number / 2 + 1
  }

  width = (right - left) / 2 + 1
  var cells = List.filled(width * height, false)
  for y in 0..height {
    symbols = rows[2 * y].symbols
    if symbols.size > left {
      read_cells(symbols[left..], edit cells[y * width..(y + 1) * width])
    }
  }

  (Outline { width, height, cells }, left)
}

// Looks at every second symbol.
inline fn find_cell_from(symbols: [u8], start: Int) -> Int? {
  var at: Size = 0
  while at + 32 <= symbols.size {
    cells =
      masks.bitmask_x32(k => symbols[at + k] == cell_symbol) & (u32(0x5555_5555) << (start & 1))
    if cells != 0 { return at + cells.trailing_zeros() }
    at += 32
  }

  for rest in at + start..symbols.size by 2 {
    if symbols[rest] == cell_symbol { return rest }
  }

  none
}

inline fn read_cells(symbols: [u8], edit cells: [Bool]) {
  for x in 0..min(cells.size, (symbols.size + 1) / 2) { cells[x] = symbols[2 * x] == cell_symbol }
}

// Passes the text to `add` a line at a time.
pub simd fn print<E>(panel: Panel, add: fn([u8]) fails E) {
  add("{symmetry_label} {panel.symmetry}\n")
  if panel.repeat.period is not none { add("{repeat_label} {panel.repeat}\n") }
  var line = List.filled(2 * panel.outline.width + 1, u8(' '))
  for y in 1..2 * panel.outline.height {
    marks = panel.marks_on_line(y)
    if y % 2 == 1 {
      print_cells(panel.outline.cell_row(y / 2), marks[1..], edit line)
    } else {
      print_gaps(marks, edit line)
    }

    size = line[..line.size - 1].trim_end().size
    line[size] = '\n'
    add(line[..=size])
  }
}

inline fn print_cells(cells: [Bool], marks: [Mark], edit line: [u8]) {
  require marks.size == cells.size, line.size > 2 * cells.size

  for x in 0..cells.size {
    (line[2 * x], line[2 * x + 1]) = (if cells[x] { cell_symbol } else { ' ' }, marks[x].symbol)
  }
}

inline fn print_gaps(marks: [Mark], edit line: [u8]) {
  require line.size > 2 * marks.size

  for x in 0..marks.size { (line[2 * x], line[2 * x + 1]) = (marks[x].symbol, ' ') }
}

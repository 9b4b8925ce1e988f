// Reads and writes panels as text, in which each character is a point of the grid.
import ./grid { Outline, Point }
import ./panel { Mark, Panel }
import ./symmetry { Symmetry }

const cell_symbol: u8 = 'o'
const symmetry_label = "symmetry:"

pub table Mistake  | message: Str {
  unknown_symbol   | "expected o, x, -, |, ~, : or a space"
  misplaced_cell   | "cells must be an even number of columns and of lines apart"
  misplaced_mark   | "a mark must be right between two cells"
  unknown_symmetry | "the symmetry must be none, left-right, top-bottom, both-mirrors, half-turn or quarter-turn"
  second_symmetry  | "the symmetry was already given"
}

pub type ParseError = no_cells | at(line: Int, column: Int, mistake: Mistake)

pub ParseError is Shown {
  fn text(self) -> Text {
    match self {
      :no_cells => "the panel has no cells: draw each as an o"
      :at(line, column, mistake) => "line {line}, column {column}: {mistake.message}"
    }
  }
}

const any_symbol = ascii_set("o x-|~:")
const mark_symbol = ascii_set("x-|~:")

// A line of the drawing. Comments and the symmetry take up a line, but not a row.
type Row { line: Int, symbols: [u8] }

fn Row.error(self, at: Int, mistake: Mistake) -> ParseError { :at(@line, at + 1, mistake) }

pub fn parse(text: [u8]) -> Panel {
  (rows, symmetry) = scan(text)
  top = rows.find_where(row => row.symbols.has(cell_symbol)) else fail ParseError.no_cells
  (outline, left) = outline_of(rows[top..])
  var panel = Panel.blank(outline, symmetry)
  for number, row in rows {
    var at = row.symbols.find_in_or_end(mark_symbol)
    while at < row.symbols.size {
      spot = Point { x: at - left + 1, y: number - top + 1 }
      if (spot.x + spot.y) % 2 == 0 or not panel.outline.is_inner(spot) {
        fail row.error(at, :misplaced_mark)
      }

      panel.mark(spot, marks_by_symbol[row.symbols[at]])
      at += 1 + row.symbols[at + 1..].find_in_or_end(mark_symbol)
    }
  }

  panel
}

const marks_by_symbol: List<Mark> =
  List.filled_by(256, byte => Mark.all.first_where(mark => Int(mark.symbol) == byte) else :blank)

fn without_byte_order_mark(text: [u8]) -> [u8] { text.strip_prefix("\u{feff}") else text }

fn scan(text: [u8]) -> (List<Row>, Symmetry) {
  var rows = List<Row>(), symmetry: Symmetry? = none

  // An editor may put a second mark before one that's already there.
  for index, content in without_byte_order_mark(without_byte_order_mark(text)).lines() {
    line = index + 1
    trimmed = content.trim_start()
    if trimmed.starts_with("#") { continue }
    if trimmed.strip_prefix(symmetry_label) is some(word) {
      if symmetry is not none { fail ParseError.at(line, 1, :second_symmetry) }
      symmetry =
        Symmetry.read(word.trim().utf8_lossy()) else fail ParseError.at(line, 1, :unknown_symmetry)
      continue
    }

    row = Row { line, symbols: content }
    known = content.skip(0, any_symbol)
    if known < content.size { fail row.error(known, :unknown_symbol) }
    rows.push(row)
  }

  (rows, symmetry else :asymmetric)
}

// Also returns where in a row the leftmost cells are. The first row has to have a cell.
fn outline_of(rows: [Row]) -> (Outline, Int) {
  first_cell = rows[0].symbols.find_or_end(cell_symbol)
  var left = first_cell, right = first_cell, height = 0
  for number, row in rows {
    start = row.symbols.find(cell_symbol) else continue
    if number % 2 == 1 { fail row.error(start, :misplaced_cell) }

    // Comparing with the first cell blames the one that's out of step, wherever the left edge is.
    if find_cell_from(row.symbols, (first_cell + 1) % 2) is some(at) {
      fail row.error(at, :misplaced_cell)
    }

    left = min(left, start)
    right = max(right, row.symbols.find_last(cell_symbol) else start)
    height = number / 2 + 1
  }

  width = (right - left) / 2 + 1
  var cells = List.filled(width * height, false)
  for y in 0..height {
    symbols = rows[2 * y].symbols
    if symbols.size > left {
      read_cells(symbols[left..], edit cells[y * width..(y + 1) * width])
    }
  }

  (Outline { width, height, cells }, left)
}

// Looks at every second symbol.
fn find_cell_from(symbols: [u8], start: Size) -> Int? {
  for at in start..symbols.size by 2 {
    if symbols[at] == cell_symbol { return at }
  }

  none
}

fn read_cells(symbols: [u8], edit cells: [Bool]) {
  for x in 0..min(cells.size, (symbols.size + 1) / 2) { cells[x] = symbols[2 * x] == cell_symbol }
}

// Passes the text to `add` a line at a time.
pub fn print<E>(panel: Panel, add: fn([u8]) fails E) {
  add("{symmetry_label} {panel.symmetry}\n")
  var line = List.filled(2 * panel.outline.width + 1, u8(' '))
  for y in 1..2 * panel.outline.height {
    marks = panel.marks_on_line(y)
    if y % 2 == 1 {
      for x, is_cell in panel.outline.cell_row(y / 2) {
        line[2 * x] = if is_cell { cell_symbol } else { ' ' }
        line[2 * x + 1] = marks[x + 1].symbol
      }
    } else {
      for x, mark in marks { (line[2 * x], line[2 * x + 1]) = (mark.symbol, ' ') }
    }

    size = line[..line.size - 1].trim_end().size
    line[size] = '\n'
    add(line[..=size])
  }
}

// The plain way to read and write panels, which the program's way is compared with.
import /src/grid { Outline, Point }
import /src/panel { Mark, Panel }
import /src/panel_text { Mistake, ParseError }
import /src/repeat { Repeat }
import /src/symmetry { Symmetry }

const cell_symbol: u8 = 'o'
const symmetry_label = "symmetry:"
const repeat_label = "repeat:"

// A character of the drawing. Comments, the symmetry and the repeat take up a line, but not a row.
type Symbol { byte: u8, line: Int, row: Int, column: Int }

fn Symbol.error(self, mistake: Mistake) -> ParseError { :at(@line, @column, mistake) }

// Places a symbol in the grid whose first cell is at the given row and column.
fn Symbol.point(self, top: Int, left: Int) -> Point {
  Point { x: @column - left + 1, y: @row - top + 1 }
}

pub fn parse(text: Str) -> Panel {
  (symbols, symmetry, repeat) = scan(text)
  cells = symbols.filter(symbol => symbol.byte == cell_symbol)
  top = cells.first()?.row else fail ParseError.no_cells
  left = cells.map(cell => cell.column).min() else fail ParseError.no_cells
  var panel = Panel.blank(outline_of(cells, top, left), symmetry, repeat)
  for symbol in symbols {
    mark = mark_for(symbol.byte) else continue
    spot = symbol.point(top, left)
    if (spot.x + spot.y) % 2 == 0 or not panel.outline.is_inner(spot) {
      fail symbol.error(:misplaced_mark)
    }

    panel.mark(spot, mark)
  }

  panel
}

fn mark_for(byte: u8) -> Mark? { Mark.all.first_where(mark => mark.symbol == byte) }

fn scan(text: Str) -> (List<Symbol>, Symmetry, Repeat) {
  var symbols = List<Symbol>(), symmetry: Symmetry? = none, repeat: Repeat? = none, row = 0
  for index, content in text.trim_prefix("\u{feff}").lines() {
    line = index + 1
    if content.trim_start().starts_with("#") { continue }
    if content.trim_start().strip_prefix(symmetry_label) is some(word) {
      if symmetry is not none { fail ParseError.at(line, 1, :second_symmetry) }
      symmetry = Symmetry.read(word.trim()) else fail ParseError.at(line, 1, :unknown_symmetry)
      continue
    }

    if content.trim_start().strip_prefix(repeat_label) is some(word) {
      if repeat is not none { fail ParseError.at(line, 1, :second_repeat) }
      repeat = Repeat.read(word.trim()) else fail ParseError.at(line, 1, :unknown_repeat)
      continue
    }

    for at, byte in content.bytes {
      if byte == ' ' { continue }
      symbol = Symbol { byte, line, row, column: at + 1 }
      if byte != cell_symbol and mark_for(byte) is none { fail symbol.error(:unknown_symbol) }
      symbols.push(symbol)
    }

    row += 1
  }

  (symbols, symmetry else :asymmetric, repeat else Repeat {})
}

fn outline_of(cells: [Symbol], top: Int, left: Int) -> Outline {
  var width = 0, height = 0
  for cell in cells {
    // Comparing with the first cell blames the one that's out of step, wherever the left edge is.
    if (cell.column - cells[0].column) % 2 != 0 or (cell.row - top) % 2 != 0 {
      fail cell.error(:misplaced_cell)
    }

    width = max(width, (cell.column - left) / 2 + 1)
    height = max(height, (cell.row - top) / 2 + 1)
  }

  var is_cell = List.filled(width * height, false)
  for cell in cells {
    is_cell[(cell.row - top) / 2 * width + (cell.column - left) / 2] = true
  }

  Outline { width, height, cells: is_cell }
}

pub fn print(panel: Panel) -> Text {
  var text = "{symmetry_label} {panel.symmetry}\n"
  if panel.repeat.period is some(period) { text.add("{repeat_label} {period}\n") }
  for y in 1..2 * panel.outline.height {
    var line = ""
    for x in 1..2 * panel.outline.width { line.push(symbol_at(panel, Point { x, y })) }
    text.add("{line.trim_end()}\n")
  }

  text
}

fn symbol_at(panel: Panel, point: Point) -> u8 {
  if (point.x + point.y) % 2 == 1 { return panel.mark_at(point).symbol }
  if point.x % 2 == 1 and panel.outline.has_cell(point) { cell_symbol } else { ' ' }
}

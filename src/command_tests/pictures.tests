// Reads the walls back from both kinds of picture.
import /src/grid { Point }
import /src/panel { Mark }

pub fn walls_in_sketch(drawing: Str) -> Map<Point, Mark> {
  var walls = Map<Point, Mark>()
  for row, line in drawing.lines() {
    for column, symbol in line.char_list() {
      walls[Point { x: column / 2, y: row / 2 }] = match symbol {
        '━' => :flat
        '┃' => :upright
        '┅' => :dotted_flat
        '┇' => :dotted_upright
        else => continue
      }
    }
  }

  walls
}

// A solid wall is a gray line, and a dotted one is red. A half cell is 24 pixels.
pub fn walls_in_svg(picture: Str) -> Map<Point, Mark> {
  var walls = Map<Point, Mark>()
  for element in picture.lines() {
    is_dotted = element.contains("#b3122b")
    if not is_dotted and not element.contains("#b9ab8e") { continue }
    for line in (element.split('"').get(1) else panic("a path has data")).split('M') {
      [left, top, right, bottom] =
        line.replace("L", ",").split(',').filter_map(number => number.to_float()) else continue
      [x, y] = [left + right, top + bottom].filter_map(sum => (sum / 48.0).round().to_int())
        else panic("not a line: {line}")
      walls[Point { x, y }] = if top == bottom {
        if is_dotted { :dotted_flat } else { :flat }
      } else {
        if is_dotted { :dotted_upright } else { :upright }
      }
    }
  }

  walls
}

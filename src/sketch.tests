import random
import ./model
import ./panel_text
import ./samples

test "a sketch shows walls, dotted walls and the strand that's on top" {
  drawing = draw(panel_text.parse("o o|o\n  ~\no o"))
  expect drawing.replace("{diagonal(true)}", `\`).replace("{diagonal(false)}", "/").lines() == [
    `  ─   ─   ─`,
    ` / \ / \ / \`,
    `│   /   ┃   │`,
    ` \ / \ / \ /`,
    `  \   ┅   ─`,
    ` / \ / \`,
    `│   /   │`,
    ` \ / \ /`,
    `  ─   ─`,
    "Which dotted walls make one strand?",
  ]
}

const falling = '\u{2572}'
const rising = '\u{2571}'

// Follows each strand through the characters of a drawing, as a reader's eye would. Returns whether
// it's on top at each of its crossings. A dotted wall hides its crossing's level.
fn levels_in(drawing: Str) -> List<List<Bool?>> {
  rows = drawing.lines().map(line => line.char_list())
  var seen = Set<(Int, Int)>(), strands = List<List<Bool?>>()
  for start_y in 1..rows.size by 2 {
    for start_x in 1..rows[start_y].size by 2 {
      if rows[start_y][start_x] == ' ' or seen.has((start_x, start_y)) { continue }
      var x = start_x, y = start_y, dx = 1, dy = if rows[y][x] == falling { 1 } else { -1 }
      var levels = List<Bool?>()
      while seen.add((x, y)) {
        expect rows[y][x] == if dx == dy { falling } else { rising }
        (x, y) = (x + dx, y + dy)
        match rows[y][x] {
          '─' | '━' => dy = -dy
          '│' | '┃' => dx = -dx
          '┅' | '┇' => levels.push(none)
          symbol => {
            expect symbol == falling or symbol == rising
            levels.push((symbol == falling) == (dx == dy))
          }
        }

        (x, y) = (x + dx, y + dy)
      }

      expect (x, y) == (start_x, start_y)
      strands.push(levels)
    }
  }

  strands
}

test "read back from the text, each strand goes over and under by turns" (seed: u32) {
  var rng = random.new(seed)
  panel = if rng.chance(0.5) {
    samples.random_panel(edit rng, 12, 300)
  } else {
    samples.open_panel(edit rng, 12)
  }

  strands = levels_in(draw(panel).trim_suffix("{panel.question()}\n"))
  expect strands.size == model.count_loops(panel.outline, spot => panel.mark_at(spot).shows)
  crossings = panel.outline.inner_spots().count(spot => panel.mark_at(spot) is not :flat | :upright)
  expect strands.sum(levels => levels.size) == 2 * crossings
  for levels in strands {
    expect levels.size % 2 == 0
    first = levels.find_where(level => level is not none) else continue
    for at, level in levels {
      if level is not none { expect (level == levels[first]) == (at % 2 == first % 2) }
    }
  }
}

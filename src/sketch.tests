import ./panel_text

test "a sketch shows walls, dotted walls and the strand that's on top" {
  drawing = draw(panel_text.parse("o o|o\n  ~\no o"))
  expect drawing.replace("{diagonal(true)}", `\`).replace("{diagonal(false)}", "/").lines() == [
    `  ─   ─   ─`,
    ` / \ / \ / \`,
    `│   /   ┃   │`,
    ` \ / \ / \ /`,
    `  \   ┅   ─`,
    ` / \ / \`,
    `│   /   │`,
    ` \ / \ /`,
    `  ─   ─`,
  ]
}

import ./panel_text
import ./plain/panel_text as plain_text

fn spread(symmetry: Symmetry, drawing: Str) -> Text {
  var panel = panel_text.parse(drawing)
  panel.symmetry = symmetry
  plain_text.print(panel.made_symmetric()).lines()[1..].join("\n")
}

test "marks are copied to their symmetric spots" {
  expect spread(:left_right, "o|o o\n~\no o o") == "o|o|o\n~   ~\no o o"
  expect spread(:quarter_turn, "o|o o\n\no o o\n\no o o") == "o|o o\n    -\no o o\n-\no o|o"
}

test "marks that meet allow only what both do" {
  expect spread(:left_right, "o:o|o") == "o|o|o"
  expect spread(:left_right, "o:o~o") == "oxoxo"
  expect spread(:left_right, "o|o-o") fails :conflict(:left_right, Point { x: 4, y: 1 })
  expect spread(:half_turn, "oxo|o") fails :conflict(_, _)
  expect spread(:quarter_turn, "o o") fails :lopsided(:quarter_turn)
}

fn is_kept(panel: Str, design: Str) -> Bool {
  panel_text.parse(panel).is_kept_by(panel_text.parse(design).as_drawn())
}

test "a design has to keep the outline, the marks and the symmetry" {
  expect is_kept("o|o o", "o|o-o") and is_kept("o:o:o", "o|o o")
  expect not is_kept("o|o o", "o o o") and not is_kept("o|o o", "o-o o")
  expect not is_kept("oxo", "o-o") and not is_kept("o:o", "o-o") and not is_kept("o o", "o o o")
  expect not is_kept("symmetry: left-right\no o o", "o-o o")
}

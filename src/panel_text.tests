const sample = """
  symmetry: half-turn
  o|o:o
    - x
    o~o

  """

test "a panel is read, and printed the same" {
  panel = parse(sample)
  expect panel.symmetry == :half_turn
  expect panel.outline
    == Outline { width: 3, height: 2, cells: [true, true, true, false, true, true] }
  expect panel.outline.inner_spots().map(spot => panel.mark_at(spot))
    == [:upright, :dotted_upright, :flat, :crossing, :dotted_flat]
  expect print(panel) == sample
}

test "comments, margins and Windows line ends don't change a panel" {
  expect print(parse("\u{feff}# A pair\r\n\r\n   o\r\n# of cells\r\n   -\r\n   o  \r\n\r\n"))
    == "symmetry: none\no\n-\no\n"
}

test "a mistake is reported where it is" {
  expect parse("# nothing\n") fails :no_cells
  expect parse("o o\n\no é") fails :at(3, 3, :unknown_symbol)
  expect parse("oo") fails :at(1, 2, :misplaced_cell)
  expect parse("o\no") fails :at(2, 1, :misplaced_cell)
  expect parse(" o\n\no") fails :at(3, 1, :misplaced_cell)
  expect parse("o o|") fails :at(1, 4, :misplaced_mark)
  expect parse("-\n\n\no") fails :at(1, 1, :misplaced_mark)
  expect parse("o o\n |\no o") fails :at(2, 2, :misplaced_mark)
  expect parse("o x o") fails :at(1, 3, :misplaced_mark)
  expect parse("symmetry: spiral\no") fails :at(1, 1, :unknown_symmetry)
  expect parse("symmetry: none\nsymmetry: none\no") fails :at(2, 1, :second_symmetry)
}

test "a damaged panel is refused, or else survives a round trip" {
  var bytes = copy sample.bytes
  bytes[each(19..sample.size)] = each('o', 'x', '|', '~', ' ', '\n', '#', '\t')
  panel = parse(bytes.utf8_lossy()) catch _ { return }
  expect parse(print(panel)) == panel
}

import random
import ./plain/panel_text as plain
import ./samples

fn printed(panel: Panel) -> Text {
  var text = ""
  print(panel, piece => text.add(piece.utf8_lossy()))
  text
}

const sample = """
  symmetry: half-turn
  o|o:o
    - x
    o~o

  """

test "a panel is read, and printed the same" {
  panel = parse(sample)
  expect panel.symmetry == :half_turn
  expect panel.outline
    == Outline { width: 3, height: 2, cells: [true, true, true, false, true, true] }
  expect panel.outline.inner_spots().map(spot => panel.mark_at(spot))
    == [:upright, :dotted_upright, :flat, :crossing, :dotted_flat]
  expect printed(panel) == sample
}

test "comments, margins and Windows line ends don't change a panel" {
  expect printed(parse("\u{feff}# A pair\r\n\r\n   o\r\n# of cells\r\n   -\r\n   o  \r\n\r\n"))
    == "symmetry: none\no\n-\no\n"
}

test "a mistake is reported where it is" {
  expect parse("# nothing\n") fails :no_cells
  expect parse("o o\n\no é") fails :at(3, 3, :unknown_symbol)
  expect parse("oo") fails :at(1, 2, :misplaced_cell)
  expect parse("o\no") fails :at(2, 1, :misplaced_cell)
  expect parse(" o\n\no") fails :at(3, 1, :misplaced_cell)
  expect parse("o o|") fails :at(1, 4, :misplaced_mark)
  expect parse("-\n\n\no") fails :at(1, 1, :misplaced_mark)
  expect parse("o o\n |\no o") fails :at(2, 2, :misplaced_mark)
  expect parse("o x o") fails :at(1, 3, :misplaced_mark)
  expect parse("symmetry: spiral\no") fails :at(1, 1, :unknown_symmetry)
  expect parse("symmetry: none\nsymmetry: none\no") fails :at(2, 1, :second_symmetry)
}

test "a repeat may be given on any line, and is printed after the symmetry" {
  expect printed(parse("repeat: 4\nsymmetry: half-turn\no"))
    == "symmetry: half-turn\nrepeat: 4\no\n"
  expect printed(parse("o\n  repeat:1000000 \n-\no"))
    == "symmetry: none\nrepeat: 1000000\no\n-\no\n"
  expect parse("o\nrepeat: none") == parse("o")
}

test "a repeat is given once, as none or a whole number from 1 to a million" {
  value =
    each("", "0", "-1", "+4", "1000001", "99999999999999999999", "1,000", "2.5", "4 4", "None")
  expect parse("o\nrepeat: {value}") fails :at(2, 1, :unknown_repeat)
  expect parse("repeat: {each("none", "3")}\nrepeat: 3\no") fails :at(2, 1, :second_repeat)
}

test "a damaged panel is refused, or else survives a round trip" {
  var bytes = copy sample.bytes
  bytes[each(19..sample.size)] = each('o', 'x', '|', '~', ' ', '\n', '#', '\t')
  panel = parse(bytes) catch _ { return }
  expect parse(printed(panel)) == panel
}

fn expect_same_as_plain(bytes: [u8]) {
  expected = plain.parse(bytes.utf8_lossy()) catch mistake {
    _ = parse(bytes) catch found {
      expect found == mistake
      return
    }

    panic("a bad panel was accepted")
  }

  expect parse(bytes) == expected
  expect printed(expected) == plain.print(expected)
}

test "it reads and prints what the plain version does, with or without damage" (seed: u32) {
  var rng = random.new(seed)
  var bytes = copy plain.print(samples.random_panel(edit rng, [5, 12, 40][rng.below(3)], 30)).bytes
  symbols = ["o", "x", "|", "-", "~", ":", " ", "\n", "\r", "#", "\t", "\u{feff}", "symmetry:"]
  for _ in 0..4 {
    expect_same_as_plain(bytes)
    at = rng.below(bytes.size + 1)
    symbol: List<u8> = if rng.chance(0.1) { [0xff] } else { copy symbols[rng.below(13)].bytes }
    bytes.replace_range(at, min(at + rng.below(2), bytes.size), symbol)
  }
}

test "it treats a repeat as the plain version does" {
  line = "repeat:{each("", " 0", " 7", "7\r", " none", " 7\nrepeat: 7")}\n"
  expect_same_as_plain(each("{line}o|o", "o\n {line}-\no", "o\n{line}"))
}

test "it treats the start and the end of a text as the plain version does" {
  start = "\u{feff}".repeat(each(0..4)) + each("", "\n", " \t#\n", "   o\n\n")
  expect_same_as_plain(start + each("", "o", " o") + each("", "\r", "\r\n", "\n\r", "   "))
}

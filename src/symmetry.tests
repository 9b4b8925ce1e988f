test "a motion takes a segment to a segment, and a wall's bounce to a bounce" {
  (outline, motion) = (Outline.rectangle(2, 2), each(Motion.all))
  for index in 0..outline.port_count() {
    port = outline.port_at(index)
    moved = motion.move_port(outline, port)
    expect motion.move_port(outline, port.far_end()) == moved.far_end()
    for choice in Choice.all {
      expect motion.move_port(outline, port.through(choice))
        == moved.through(motion.move_choice(choice))
    }
  }
}

test "a spot on an axis has fewer copies" {
  outline = Outline.rectangle(3, 2)
  expect Symmetry.both_mirrors.images_of(outline, Point { x: 2, y: 1 }).size == 4
  expect Symmetry.both_mirrors.images_of(outline, Point { x: 1, y: 2 }).size == 2
  expect Symmetry.both_mirrors.images_of(outline, Point { x: 3, y: 2 }).size == 1
}

fn symmetries_of(outline: Outline) -> Text {
  Symmetry.all.filter(symmetry => symmetry.fits(outline)).map(symmetry => symmetry.text()).join(" ")
}

test "an outline fits just the symmetries that it has" {
  expect symmetries_of(Outline.rectangle(3, 3))
    == "none left-right top-bottom both-mirrors half-turn quarter-turn"
  expect symmetries_of(Outline.rectangle(3, 2))
    == "none left-right top-bottom both-mirrors half-turn"
  tee = Outline { width: 3, height: 2, cells: [true, true, true, false, true, false] }
  expect symmetries_of(tee) == "none left-right"
  zigzag = Outline { width: 3, height: 2, cells: [true, true, false, false, true, true] }
  expect symmetries_of(zigzag) == "none half-turn"
}

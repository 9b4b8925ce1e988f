// The symmetry's share of copying marks. All of this ignores the repeat, so none of it is public,
// and other modules go through src/panel_copies.stet.
part of panel

// Whether the marks on a spot and on each of its images let the spot have the choice with this
// code. This is the rule, so it doesn't use the motions.
spec fn Panel.leaves_open(self, spot: Point, code: Int) -> Bool {
  if not @outline.has_spot(spot) { return true }
  (x, y) = (spot.x, spot.y)
  (far_x, far_y) = (2 * @outline.width - x, 2 * @outline.height - y)
  beside = @mark_on(Point { x: far_x, y }).permits(code)
  below = @mark_on(Point { x, y: far_y }).permits(code)
  opposite = @mark_on(Point { x: far_x, y: far_y }).permits(code)
  @mark_on(spot).permits(code) and match @symmetry {
    :asymmetric => true
    :left_right => beside
    :top_bottom => below
    :both_mirrors => beside and below and opposite
    :half_turn => opposite
    :quarter_turn => @mark_on(Point { x: far_y, y: x }).permits(turned(code))
      and opposite
      and @mark_on(Point { x: y, y: far_x }).permits(turned(code))
  }
}

// Whether a choice at a spot keeps its mark, and those of its images.
inline fn Panel.can_hold(self, spot: Point, choice: Choice) -> Bool {
  proved require @outline.has_spot(spot) and @symmetry.holds_for(@outline)
  claim result == @leaves_open(spot, choice.code)

  @symmetry.motions()
    .all(motion => allows(@mark_at(motion.move_point(@outline, spot)), motion.move_choice(choice)))
}

// Marks a spot, and each of its images to match.
fn Panel.mark_images(edit self, spot: Point, mark: Mark) {
  claim @outline == old @outline and @symmetry == old @symmetry and @repeat == old @repeat
  claim if mark is :crossing {
    every motion in @symmetry.motions() { @mark_on(motion.move_point(@outline, spot)) is :crossing }
  }

  claim every other: Point {
    @mark_on(other) == (old self).mark_on(other) or any motion in @symmetry.motions() {
      other == motion.move_point(@outline, spot) and @mark_on(other) == mark.moved(motion)
    }
  }

  for motion in @symmetry.motions() { @mark(motion.move_point(@outline, spot), mark.moved(motion)) }
}

// Returns the panel with each mark copied to its images.
simd fn Panel.with_images(self) -> Panel {
  claim if succeeds {
    result.is_as_strict_as(self) and result.symmetry == @symmetry and result.repeat == @repeat
  }

  // No design is lost, so a panel that's refused has none.
  claim every design: Design {
    if @accepts(design) { succeeds and result.is_obeyed_by(design) }
  }

  if @symmetry is :asymmetric { return self }
  if not @symmetry.fits(@outline) { fail SymmetryError.lopsided(@symmetry) }
  var panel = Panel.blank(@outline, @symmetry, @repeat), marked = @marked_spots()
  motions = @symmetry.motions()
  while marked.next() is some((spot, mark)) {
    invariant every other: Point {
      marked.is_left(other) or panel.mark_on(other).is_as_strict_as(@mark_on(other))
    }

    spec before = panel
    for done, motion in motions {
      invariant panel.is_as_strict_as(before) and panel.symmetry == @symmetry
      invariant done == 0 or panel.mark_on(spot).is_as_strict_as(mark)
      invariant every design: Design {
        if @accepts(design) { panel.is_obeyed_by(design) }
      }

      image = motion.move_point(@outline, spot)
      prove @outline.has_spot(image)
      prove every design: Design {
        if @accepts(design) {
          design.code(image) != 0
            and mark.permits(
              if motion.swaps { turned(design.code(image)) } else { design.code(image) }
            )
        }
      }

      combined =
        panel.mark_at(image).combine(mark, motion) else fail SymmetryError.conflict(@symmetry, spot)
      panel.mark(image, combined)
    }
  }

  panel
}

// With no repeat, a fixed crossing has a mark on it or on an image, so only the marks are visited.
simd fn Panel.keep_crossings_by_images(edit self, given: Panel) {
  proved require @outline == given.outline and @symmetry == given.symmetry
  proved require @symmetry.holds_for(@outline)
  proved require given.repeat.period is none
  claim @outline == old @outline and @symmetry == old @symmetry and @repeat == old @repeat
  claim every spot: Point {
    @mark_on(spot) == if given.fixes_crossing(spot) { :crossing } else { (old self).mark_on(spot) }
  }

  var marked = given.marked_spots()
  while marked.next() is some((spot, _)) {
    invariant every other: Point {
      @mark_on(other) == (old self).mark_on(other)
        or (@mark_on(other) is :crossing and given.fixes_crossing(other))
    }

    invariant every other: Point {
      if given.fixes_crossing(other) and given.mark_on(other) is not :blank {
        marked.is_left(other) or every motion in @symmetry.motions() {
          @mark_on(motion.move_point(@outline, other)) is :crossing
        }
      }
    }

    if given.can_hold(spot, :crossing)
        and not given.can_hold(spot, :flat)
        and not given.can_hold(spot, :upright) {
      @mark_images(spot, :crossing)
    }
  }
}

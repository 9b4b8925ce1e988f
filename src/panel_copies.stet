// Copies a panel's marks by its symmetry and along its repeat.
//
// A gap's images are the places that the symmetry alone takes it to. Gaps are alike if they're a
// whole number of repeats apart. A gap's copies always mean both, and together they make a family.
//
// A mirror or a half turn takes gaps that are alike to gaps that are alike. So a gap's copies, and
// all their copies, are just the gaps that are alike to its images.
part of panel

// Whether the repeat is shorter than the panel. Any other ties nothing.
pub fn Panel.has_short_repeat(self) -> Bool {
  @repeat.period is some(period) and period < @outline.width
}

// A quarter turn would make the repeat run up and down too, so copying the marks refuses it.
pub fn Panel.has_turned_repeat(self) -> Bool {
  @symmetry is :quarter_turn and @repeat.period is not none
}

// The last one may be cut short.
pub fn Panel.motif_count(self) -> Size {
  if @repeat.period is some(period) { @outline.width.ceil_div(period) } else { 1 }
}

// Returns a gap and all its copies, each once.
pub fn Panel.copies_of(self, spot: Point) -> List<Point> {
  images = @symmetry.images_of(@outline, spot)
  period = @repeat.period else return images
  var starts = List<Point>(), copies = List<Point>()
  for image in images { starts.push_unique(@repeat.in_first_motif(image)) }
  for start in starts {
    for x in start.x..2 * @outline.width by 2 * period {
      if @outline.is_inner(Point { ..start, x }) { copies.push(Point { ..start, x }) }
    }
  }

  copies
}

// Calls `visit` with each gap that has a choice and comes before its copies, in reading order. That
// gap stands for its family. The panel's marks have to be copied.
pub inline fn Panel.each_open_family(self, visit: fn(Point)) {
  others = @symmetry.motions()[1..]
  @outline.each_inner_spot(gap => {
    if not @mark_at(gap).has_choice() or @is_alike_to_earlier(gap, gap) { return }
    if others.any(motion => @is_alike_to_earlier(motion.move_point(@outline, gap), gap)) { return }
    visit(gap)
  })
}

// Whether an image of a gap, or any gap that's alike to that image, comes before the gap.
inline fn Panel.is_alike_to_earlier(self, image: Point, gap: Point) -> Bool {
  if image.y != gap.y { return image.y < gap.y }
  period = @repeat.period else return image.x < gap.x

  // Going left from the gap, the first try usually settles it.
  nearest = (gap.x - image.x - 1).floor_mod(2 * period) + 1
  for distance in nearest..gap.x by 2 * period {
    if @outline.is_inner(Point { ..gap, x: gap.x - distance }) { return true }
  }

  false
}

// Marks a gap, and each of its copies to match.
pub fn Panel.mark_copies(edit self, spot: Point, mark: Mark) {
  claim @outline == old @outline and @symmetry == old @symmetry and @repeat == old @repeat
  claim every other: Point {
    @mark_on(other) is not :crossing or mark is :crossing or (old self).mark_on(other) is :crossing
  }

  if @repeat.period is none {
    @mark_images(spot, mark)
  } else {
    for other in @copies_of(spot) { @mark(other, mark) }
  }
}

// The choices that some mark rules out, by their places in the first motif.
type Bans { repeat: Repeat, banned: Set<(Point, Choice)> = Set() }

fn Bans.allows(self, spot: Point, choice: Choice) -> Bool {
  not @banned.has((@repeat.in_first_motif(spot), choice))
}

// Returns the mark that allows just what's left at a spot, or none if nothing is.
fn Bans.mark_at(self, spot: Point) -> Mark? {
  match (@allows(spot, :crossing), @allows(spot, :flat), @allows(spot, :upright)) {
    (true, true, true) => :blank
    (true, true, false) => :dotted_flat
    (true, false, true) => :dotted_upright
    (true, false, false) => :crossing
    (false, true, _) => :flat
    (false, false, true) => :upright
    (false, false, false) => none
  }
}

fn Panel.bans(self) -> Bans {
  proved require @symmetry.holds_for(@outline)
  claim every spot: Point {
    every choice: Choice {
      result.allows(spot, choice) == @leaves_alike_open(spot, choice.code)
    }
  }

  var bans = Bans { repeat: @repeat }
  spots = @outline.inner_spots()
  for done, spot in spots {
    invariant bans.repeat == @repeat
    invariant every other in spots[..done] {
      every choice: Choice {
        @leaves_open(other, choice.code) or not bans.allows(other, choice)
      }
    }

    invariant every other: Point {
      every choice: Choice {
        bans.allows(other, choice) or not @leaves_alike_open(other, choice.code)
      }
    }

    for choice in [Choice.flat, :upright, :crossing] {
      if not @can_hold(spot, choice) { bans.banned.add((@repeat.in_first_motif(spot), choice)) }
    }
  }

  bans
}

// Whether the marks leave a choice open at every gap that's alike to a spot.
spec fn Panel.leaves_alike_open(self, spot: Point, code: Int) -> Bool {
  every other: Point {
    if @outline.is_between_cells(other) and @repeat.ties(spot, other) { @leaves_open(other, code) }
  }
}

// Returns the panel with each mark copied by the symmetry and along the repeat.
pub fn Panel.with_copies(self) -> Panel {
  claim if succeeds {
    result.is_as_strict_as(self) and result.symmetry == @symmetry and result.repeat == @repeat
  }

  claim if succeeds { @symmetry.holds_for(@outline) }
  claim if succeeds and @repeat.period is not none { result.has_motif_of(self) }

  // No design is lost, so a panel that's refused for any other reason has none.
  claim (fails SymmetryError.turned_repeat)
    == (@symmetry is :quarter_turn and @repeat.period is not none)
  claim every design: Design {
    if @accepts(design) and not @has_turned_repeat() { succeeds and result.is_obeyed_by(design) }
  }

  if @has_turned_repeat() { fail SymmetryError.turned_repeat }
  var panel = @with_images()
  if @repeat.period is none { return panel }
  bans = @bans()
  spots = @outline.inner_spots()
  for done, spot in spots {
    invariant panel.is_as_strict_as(self)
    invariant every other in spots[..done] { panel.mark_on(other) == bans.mark_at(other) }
    invariant every design: Design {
      if @accepts(design) { panel.is_obeyed_by(design) }
    }

    prove every design: Design {
      if @accepts(design) { @leaves_alike_open(spot, design.code(spot)) }
    }

    panel.mark(spot, bans.mark_at(spot) else fail @contradiction(bans))
  }

  panel
}

// Rule 10. Returns the panel that `draw` shows. A puzzle is taken on the same terms as `solve`
// takes it, and has the copies in its blank gaps. A dotted wall that's written stays dotted even if
// a copy makes it solid, since `solve` names it as one to place. Any other panel is as it's
// written.
pub fn Panel.as_pictured(take self) -> Panel {
  spec written = old self
  claim if succeeds {
    every spot: Point {
      written.mark_on(spot) is :blank or result.mark_on(spot) == written.mark_on(spot)
    }
  }

  // The picture rules out no answer, and a puzzle that's refused has none, or a turned repeat.
  claim every design: Design {
    if written.accepts(design) {
      (succeeds and result.is_obeyed_by(design))
        or (fails SymmetryError.turned_repeat and written.has_turned_repeat())
    }
  }

  if not @has_dotted_walls() { return self }
  var panel = @with_copies(), marked = @marked_spots()
  while marked.next() is some((spot, mark)) {
    invariant every other: Point {
      @mark_on(other) is :blank or marked.is_left(other) or panel.mark_on(other) == @mark_on(other)
    }

    panel.mark(spot, mark)
  }

  panel
}

// Blames a mark that the decorator wrote, and not one of its copies.
fn Panel.contradiction(self, bans: Bans) -> SymmetryError {
  for (spot, mark) in @marked_spots() {
    if not mark.has_choice() and not bans.allows(spot, mark.shows) {
      return :repeat_conflict(@symmetry, @repeat, spot)
    }
  }

  panic("dotted walls never contradict each other")
}

// Whether the marks, with their copies, allow only a crossing at a spot.
pub spec fn Panel.fixes_crossing(self, spot: Point) -> Bool {
  if @repeat.period is none {
    return @leaves_open(spot, 3) and not @leaves_open(spot, 1) and not @leaves_open(spot, 2)
  }

  @outline.is_between_cells(spot)
    and @leaves_alike_open(spot, 3)
    and not @leaves_alike_open(spot, 1)
    and not @leaves_alike_open(spot, 2)
}

// Rule 7. Whether this panel has an x just where the given one fixes a crossing.
pub spec fn Panel.has_crossings_of(self, given: Panel) -> Bool {
  every spot: Point { (@mark_on(spot) is :crossing) == given.fixes_crossing(spot) }
}

// Puts an x wherever the given marks, with their copies, allow only a crossing. It doesn't use
// `with_copies`, since copying a large panel takes a while.
pub fn Panel.keep_crossings_of(edit self, given: Panel) {
  proved require @outline == given.outline and @symmetry == given.symmetry
  proved require @symmetry.holds_for(@outline)
  claim @outline == old @outline and @symmetry == old @symmetry and @repeat == old @repeat
  claim every spot: Point {
    @mark_on(spot) == if given.fixes_crossing(spot) { :crossing } else { (old self).mark_on(spot) }
  }

  if given.repeat.period is none {
    @keep_crossings_by_images(given)
  } else {
    @keep_crossings_by_bans(given)
  }
}

fn Panel.keep_crossings_by_bans(edit self, given: Panel) {
  proved require @outline == given.outline and given.symmetry.holds_for(@outline)
  proved require given.repeat.period is not none
  claim @outline == old @outline and @symmetry == old @symmetry and @repeat == old @repeat
  claim every spot: Point {
    @mark_on(spot) == if given.fixes_crossing(spot) { :crossing } else { (old self).mark_on(spot) }
  }

  bans = given.bans()
  spots = given.outline.inner_spots()
  for done, spot in spots {
    invariant every other: Point {
      @mark_on(other)
        == if spots[..done].has(other) and given.fixes_crossing(other) {
          :crossing
        } else {
          (old self).mark_on(other)
        }
    }

    if bans.mark_at(spot) == Mark.crossing { @mark(spot, :crossing) }
  }
}

// Makes a border longer or shorter, with the same motif.
part of panel

// Rows are counted from 1.
pub type ResizeError = no_repeat | dotted(Point) | hole(row: Int) | too_narrow(least_width: Int)

pub ResizeError is Shown {
  fn text(self) -> Text {
    match self {
      :no_repeat => "the panel has no repeat: give its motif's width in a line such as repeat: 4"
      :dotted(spot) => "the wall {spot.describe()} is dotted: make it solid, or leave it out"
      :hole(row) => "row {row} is empty or has a hole in it"
      :too_narrow(least_width) =>
        "that's too narrow: it takes a width of {least_width} to leave a cell in every row"
    }
  }
}

// Rule 8. Whether each gap allows just what the given marks, with their copies, allow at all the
// given panel's gaps that are alike to it. If there are none, it's blank.
pub spec fn Panel.has_motif_of(self, given: Panel) -> Bool {
  @symmetry == given.symmetry and @repeat == given.repeat and every spot: Point {
    if @outline.is_between_cells(spot) {
      every code in 1..4 {
        @mark_on(spot).permits(code) == given.leaves_alike_open(spot, code)
      }
    }
  }
}

// Returns the border at another width, with every mark copied. It may have several strands there,
// and its marks may no longer have the symmetry.
pub fn Panel.resized(self, width: Size) -> Panel {
  claim if succeeds { result.has_motif_of(self) and result.outline.width == width }

  // No wall or x that the decorator wrote is changed or left out, in any motif.
  claim if succeeds {
    every spot: Point {
      every written: Point {
        if result.outline.is_between_cells(spot)
            and @repeat.ties(spot, written)
            and @mark_on(written) is :flat | :upright | :crossing {
          result.mark_on(spot) == @mark_on(written)
        }
      }
    }
  }

  // Rule 4, so that the command needn't check the repeat.
  claim if succeeds {
    every spot: Point {
      every other: Point {
        if result.outline.is_between_cells(spot)
            and result.outline.is_between_cells(other)
            and @repeat.ties(spot, other) {
          result.mark_on(spot) == result.mark_on(other)
        }
      }
    }
  }

  if @repeat.period is none { fail ResizeError.no_repeat }

  // Copying the marks would refuse this too, but only after the faults below.
  if @has_turned_repeat() { fail SymmetryError.turned_repeat }
  for (spot, mark) in @marked_spots() {
    if mark.is_dotted() { fail ResizeError.dotted(spot) }
  }

  outline = resize_rows(@outline, width)

  // Marks that contradict each other are refused, even if they're about to be cut off.
  @with_copies().motif_on(outline)
}

// Returns a panel whose gaps each have the mark of those here that are alike to it, or else are
// blank.
fn Panel.motif_on(self, take outline: Outline) -> Panel {
  claim result.outline == old outline and result.symmetry == @symmetry and result.repeat == @repeat
  claim every spot: Point {
    if result.outline.is_between_cells(spot) {
      if result.mark_on(spot) is :blank {
        every gap: Point { not @repeat.ties(spot, gap) or @mark_on(gap) is :blank }
      } else {
        any gap: Point {
          @repeat.ties(spot, gap) and @mark_on(gap) == result.mark_on(spot)
        }
      }
    }
  }

  var motif = Map<Point, Mark>(), marked = @marked_spots()
  while marked.next() is some((gap, mark)) {
    invariant every other: Point {
      @mark_on(other) is :blank or marked.is_left(other) or motif.has(@repeat.place_of(other))
    }

    invariant every spot: Point {
      if motif.get(@repeat.place_of(spot)) is some(kept) {
        kept is not :blank
          and any other: Point { @repeat.ties(spot, other) and @mark_on(other) == kept }
      }
    }

    motif[@repeat.in_first_motif(gap)] = mark
  }

  var border = Panel.blank(outline, @symmetry, @repeat)
  spots = border.outline.inner_spots()
  for done, spot in spots {
    invariant every other in spots[..done] {
      border.mark_on(other) == (motif.get(@repeat.place_of(other)) else :blank)
    }

    border.mark(spot, motif.get(@repeat.in_first_motif(spot)) else :blank)
  }

  border
}

// Whether each image of a spot is alike to some gap of another outline.
spec fn Panel.keeps_images_in(self, outline: Outline, spot: Point) -> Bool {
  every motion in @symmetry.motions() {
    any gap: Point {
      outline.is_between_cells(gap) and @repeat.ties(motion.move_point(@outline, spot), gap)
    }
  }
}

// Rule 8. Whether some mark, or an image of one, is alike to no gap of another outline.
pub fn Panel.loses_marks_in(self, outline: Outline) -> Bool {
  claim result == any spot: Point {
    @mark_on(spot) is not :blank and not @keeps_images_in(outline, spot)
  }

  var places = Set<Point>(), marked = @marked_spots()
  gaps = outline.inner_spots()
  for done, gap in gaps {
    invariant every spot: Point {
      places.has(@repeat.place_of(spot)) == any other in gaps[..done] { @repeat.ties(spot, other) }
    }

    places.add(@repeat.in_first_motif(gap))
  }

  while marked.next() is some((spot, _)) {
    invariant every other: Point {
      @mark_on(other) is :blank or marked.is_left(other) or @keeps_images_in(outline, other)
    }

    for motion in @symmetry.motions() {
      if not places.has(@repeat.in_first_motif(motion.move_point(@outline, spot))) { return true }
    }
  }

  false
}

// What keeps a resized border from being printed as a design.
pub type Flaw = several_strands | lopsided_walls | lopsided_crossings

pub fn Panel.flaw(self) -> Flaw? {
  design = @as_drawn()
  if not design.is_single_strand() { return :several_strands }
  if not design.has_symmetry(@symmetry) { return :lopsided_walls }

  // The middle has moved, so the mirror image of an x may be a gap that was left open.
  if not @shows_fixed_crossings() { return :lopsided_crossings }
  none
}

// A refusal offers widths that are up to this many cells away, if the borders have no more cells in
// their boxes than this.
pub const offer_reach = 24
const max_cells_for_offers = 20_000

// Rule 9. Returns the nearest narrower and wider widths at which the border has no flaw, of those
// that are in reach. Returns none if the border is too large to look for them.
pub fn Panel.widths_to_offer(self, refused: Size) -> List<Size>? {
  if max(@outline.width, refused) * @outline.height > max_cells_for_offers { return none }
  [-1, 1].filter_map(step => @nearest_working_width(refused, step))
}

fn Panel.nearest_working_width(self, width: Size, step: Int) -> Size? {
  for steps in 1..=offer_reach {
    other = try Size.of(width + steps * step)
    border = @resized(other) catch ResizeError.too_narrow(_) { continue }
    if border.flaw() is none { return other }
  }

  none
}

// Whether there's already an x at every crossing that the marks and their copies fix.
fn Panel.shows_fixed_crossings(self) -> Bool {
  proved require @symmetry.holds_for(@outline)
  claim if result {
    every spot: Point { not @fixes_crossing(spot) or @mark_on(spot) is :crossing }
  }

  var shown = self
  shown.keep_crossings_of(self)
  shown == self
}

// Moves the right end of every row by the same number of cells.
fn resize_rows(outline: Outline, width: Size) -> Outline {
  claim if succeeds { result.width == width }

  var rows = List<Span>(), least_width = 1
  for row in 0..outline.height {
    span = only_span(outline, row)
    least_width = max(least_width, outline.width - (span.end - span.start) + 1)
    rows.push(span)
  }

  if width < least_width { fail ResizeError.too_narrow(least_width) }
  var cells = List.filled(width * outline.height, false)
  for Span { row, start, end } in rows {
    for column in start..end + width - outline.width { cells[row * width + column] = true }
  }

  Outline { width, height: outline.height, cells }
}

fn only_span(outline: Outline, row: Size) -> Span {
  cells = outline.cell_row(row)
  start = find_flag(cells, true) else fail ResizeError.hole(row + 1)
  end = start + (find_flag(cells[start..], false) else cells.size - start)
  if cells[end..].has(true) { fail ResizeError.hole(row + 1) }
  Span { row, start, end }
}

// A panel as the decorator gives it: an outline, a symmetry, and a mark on each spot.
import ./design { Design }
import ./grid { Choice, Outline, Point }
import ./symmetry { Motion, Symmetry }

// `shows` is the choice that a spot has if nothing is placed there. A dotted wall may be placed or
// left out.
pub table Mark   | symbol: u8 | shows: Choice {
  blank          | ' '        | :crossing
  crossing       | 'x'        | :crossing
  flat           | '-'        | :flat
  upright        | '|'        | :upright
  dotted_flat    | '~'        | :crossing
  dotted_upright | ':'        | :crossing
}

pub table allows(mark: Mark, choice: Choice) -> Bool {
  :blank                      | _                          => true
  :crossing or :dotted_flat or :dotted_upright | :crossing => true
  :flat or :dotted_flat       | :flat                      => true
  :upright or :dotted_upright | :upright                   => true
  _                           | _                          => false
}

pub fn Mark.is_dotted(self) -> Bool { self is :dotted_flat | :dotted_upright }

pub type Panel { pub readonly outline: Outline, pub symmetry: Symmetry, marks: List<Mark> }

pub fn Panel.blank(outline: Outline, symmetry: Symmetry) -> Panel {
  Panel { outline, symmetry, marks: List.filled(outline.spot_count(), Mark.blank) }
}

// Returns a panel with the design's walls, and blanks at its crossings.
pub fn Panel.of_design(design: Design, symmetry: Symmetry) -> Panel {
  var panel = Panel.blank(design.outline, symmetry)
  for spot in design.outline.inner_spots() {
    match design.choice_at(spot) {
      :flat => panel.mark(spot, :flat)
      :upright => panel.mark(spot, :upright)
      :crossing => {}
    }
  }

  panel
}

pub fn Panel.mark_at(self, spot: Point) -> Mark { @marks[@outline.spot_index(spot)] }

pub fn Panel.mark(edit self, spot: Point, mark: Mark) {
  require @outline.is_inner(spot)

  @marks[@outline.spot_index(spot)] = mark
}

// Returns the panel with just the solid walls that are drawn on it.
pub fn Panel.as_drawn(self) -> Design {
  var design = Design.plain(@outline)
  for spot in @outline.inner_spots() { design.choose(spot, @mark_at(spot).shows) }
  design
}

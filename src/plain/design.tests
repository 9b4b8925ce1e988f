// The plain way to trace strands and look at walls, which the program's way is compared with.
import /src/design { Design }
import /src/grid { Choice, Outline, Point, Port }
import /src/panel { Panel, SymmetryError, allows }
import /src/symmetry { Symmetry }
import ./strand { strand_from }

// Returns how many of the two cells beside a spot are in the panel.
pub fn cells_beside(outline: Outline, spot: Point) -> Int {
  Int(outline.has_port(Port { spot, heading: 0 }))
    + Int(outline.has_port(Port { spot, heading: 3 }))
}

// Returns each closed loop once.
pub fn strands(design: Design) -> List<List<Port>> {
  outline = design.outline
  var found = List<List<Port>>(), is_traced = List.filled(outline.port_count(), false)
  for index in 0..outline.port_count() {
    start = outline.port_at(index)
    if is_traced[index] or not outline.has_port(start) { continue }
    strand = strand_from(design, start)
    for port in strand {
      is_traced[outline.port_index(port)] = true
      is_traced[outline.port_index(port.far_end())] = true
    }

    found.push(strand)
  }

  found
}

pub fn wall_count(design: Design) -> Int {
  design.outline.inner_spots().count(spot => design.choice_at(spot).is_wall())
}

pub fn fits(symmetry: Symmetry, outline: Outline) -> Bool {
  for motion in symmetry.motions() {
    for y in 1..2 * outline.height by 2 {
      for x in 1..2 * outline.width by 2 {
        center = Point { x, y }
        if outline.has_cell(center) and not outline.has_cell(motion.move_point(outline, center)) {
          return false
        }
      }
    }
  }

  true
}

pub fn has_symmetry(design: Design, symmetry: Symmetry) -> Bool {
  fits(symmetry, design.outline)
    and symmetry.motions().all(
      motion => design.outline.inner_spots().all(
        spot => design.choice_at(motion.move_point(design.outline, spot))
          == motion.move_choice(design.choice_at(spot))
      )
    )
}

pub fn is_kept(panel: Panel, design: Design) -> Bool {
  design.outline == panel.outline
    and panel.outline.inner_spots().all(spot => allows(panel.mark_at(spot), design.choice_at(spot)))
    and has_symmetry(design, panel.symmetry)
}

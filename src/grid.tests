import ./plain/design as plain

test "spots are numbered in reading order" {
  outline = Outline.rectangle(2, 1)
  spots = List.filled_by(outline.spot_count(), index => outline.spot_at(index))
  expect spots.map(spot => (spot.x, spot.y))
    == [(1, 0), (3, 0), (0, 1), (2, 1), (4, 1), (1, 2), (3, 2)]
  for index, spot in spots { expect outline.spot_index(spot) == index }
}

test "only a spot between two cells is inner" {
  corner = Outline { width: 2, height: 2, cells: [true, true, true, false] }
  expect corner.inner_spots() == [Point { x: 2, y: 1 }, Point { x: 1, y: 2 }]
  expect plain.cells_beside(corner, Point { x: 3, y: 2 }) == 1
  expect plain.cells_beside(corner, Point { x: 3, y: 4 }) == 0
}

test "both ends of a segment are in the same cell" {
  port = Outline.rectangle(2, 2).port_at(each(0..48))
  expect port.far_end().cell() == port.cell()
  expect port.far_end().far_end() == port
}

test "the inner spots are those between two cells" (cells: [Bool; 12]) {
  outline = Outline { width: 4, height: 3, cells: cells.list() }
  spots = List.filled_by(outline.spot_count(), index => outline.spot_at(index))
  expect outline.inner_spots() == spots.filter(spot => plain.cells_beside(outline, spot) == 2)
  expect outline.inner_spots() == spots.filter(spot => outline.is_inner(spot))
}

test "a flag is found wherever it is" {
  (size, wanted) = (each(0, 5, 31, 32, 33, 64, 70), each(false, true))
  for place in 0..=size {
    expect find_flag(List.filled_by(size, at => (at >= place) == wanted), wanted)
      == if place < size { place } else { none }
  }
}

// Why counting a lap's segments is enough to tell whether a design is one strand.
part of design

// A lap has no segment twice, so it has them all just if it's long enough. If it misses one, so
// does every other lap.
pub proof fn Design.length_decides(self, start: Port, lap: Size) {
  require @outline.has_end(start), @is_lap(start, lap)
  claim @is_one_strand() == (lap == 4 * @cell_count)

  @lap_repeats_nothing(start, lap)
  @count_segments(start, lap)
  prove every other: Port {
    every other_lap: Size {
      if @outline.has_end(other) and @misses_nothing(other, other_lap) {
        @misses_nothing(start, lap)
      }
    }
  } by {
    @whole_lap_is_the_only_one(start, lap, other, other_lap)
  }
}

// Whether two ports are the two ends of one segment.
spec fn are_opposite(a: Port, b: Port) -> Bool {
  a.leads_to(b.spot, 1) and b.heading == 3 - a.heading
}

proof fn Design.segment_has_two_ends(self, a: Port, b: Port) {
  require @outline.has_end(a), @outline.has_end(b)
  claim share_a_segment(a, b) == (a == b or are_opposite(a, b))
}

// Two strands never run into one, and a strand can be followed either way.
proof fn Design.steps_are_reversible(self, a: Port, b: Port) {
  require @outline.has_end(a), @outline.has_end(b)
  claim if @step(a) == @step(b) { a == b }
  claim are_opposite(a, @step(b)) == are_opposite(@step(a), b)
  claim not are_opposite(a, @step(a))

  @take_step(a)
  @take_step(b)
  cases a.heading, b.heading
}

proof fn Design.never_turns_back(self, start: Port, earlier: Int, later: Int) {
  require @outline.has_end(start), 0 <= earlier <= later
  decreases later - earlier
  claim not are_opposite(@port_after(start, earlier), @port_after(start, later))

  if earlier < later {
    @stays_inside(start, earlier)
    @steps_are_reversible(@port_after(start, earlier), @port_after(start, later - 1))
    if earlier + 1 < later { @never_turns_back(start, earlier + 1, later - 1) }
  }
}

proof fn Design.start_repeats_first(self, start: Port, earlier: Int, later: Int) {
  require @outline.has_end(start), 0 <= earlier < later
  claim if @port_after(start, earlier) == @port_after(start, later) {
    @port_after(start, later - earlier) == start
  }

  if earlier > 0 {
    @stays_inside(start, earlier - 1)
    @steps_are_reversible(@port_after(start, earlier - 1), @port_after(start, later - 1))
    @start_repeats_first(start, earlier - 1, later - 1)
  }
}

proof fn Design.lap_repeats_nothing(self, start: Port, lap: Int) {
  require @outline.has_end(start), @is_lap(start, lap)
  claim @repeats_nothing(start, lap)

  prove every later in 0..lap {
    every earlier in 0..later {
      not share_a_segment(@port_after(start, earlier), @port_after(start, later))
    }
  } by {
    @stays_inside(start, earlier)
    @stays_inside(start, later)

    // A segment could only come again the same way around, or backward.
    @segment_has_two_ends(@port_after(start, earlier), @port_after(start, later))
    @never_turns_back(start, earlier, later)
    @start_repeats_first(start, earlier, later)
  }
}

// Numbers the panel's segments from 0, with no gaps.
spec fn rank(outline: Outline, left: Int, top: Int) -> Int {
  4 * outline.cells_before(top / 2, left / 2) + 2 * (top % 2) + left % 2
}

spec fn Design.rank_after(self, start: Port, passed: Int) -> Int {
  rank(@outline, @port_after(start, passed).left(), @port_after(start, passed).top())
}

spec fn has_segment(outline: Outline, left: Int, top: Int) -> Bool {
  left >= 0 and top >= 0 and outline.is_cell(top / 2, left / 2)
}

proof fn counts_grow(outline: Outline, row: Int, column: Int, to_row: Int, to_column: Int) {
  require outline.is_cell(row, column), 0 <= to_column <= outline.width
  require row < to_row or (row == to_row and column < to_column)
  decreases (to_row, to_column)
  claim outline.cells_before(row, column) < outline.cells_before(to_row, to_column)

  if to_column == 0 {
    counts_grow(outline, row, column, to_row - 1, outline.width)
  } else if row < to_row or column < to_column - 1 {
    counts_grow(outline, row, column, to_row, to_column - 1)
  }
}

proof fn ranks_differ(outline: Outline, left: Int, top: Int, other_left: Int, other_top: Int) {
  require has_segment(outline, left, top), has_segment(outline, other_left, other_top)
  claim 0 <= rank(outline, left, top) < 4 * outline.cells_before(outline.height, 0)
  claim if rank(outline, left, top) == rank(outline, other_left, other_top) {
    left == other_left and top == other_top
  }

  (row, column, other_row, other_column) = (top / 2, left / 2, other_top / 2, other_left / 2)
  counts_grow(outline, row, column, outline.height, 0)

  // Of two different cells, the later one has more cells before it.
  if row < other_row or (row == other_row and column < other_column) {
    counts_grow(outline, row, column, other_row, other_column)
  } else if row != other_row or column != other_column {
    counts_grow(outline, other_row, other_column, row, column)
  }
}

// Returns the row and the column of the cell that has `count` others before it, looking back from a
// place.
spec fn nth_cell(outline: Outline, count: Int, row: Int, column: Int) -> (Int, Int) {
  decreases (max(row, 0), max(column, 0))
  claim if 0 <= count < outline.cells_before(row, column) {
    outline.is_cell(result.0, result.1) and outline.cells_before(result.0, result.1) == count
  }

  if column <= 0 {
    return if row > 0 { nth_cell(outline, count, row - 1, outline.width) } else { (0, 0) }
  }

  if count < outline.cells_before(row, column - 1) {
    nth_cell(outline, count, row, column - 1)
  } else {
    (row, column - 1)
  }
}

proof fn Design.ranks_on_lap(self, start: Port, lap: Int) {
  require @outline.has_end(start), @repeats_nothing(start, lap)
  claim every passed in 0..lap { 0 <= @rank_after(start, passed) < 4 * @cell_count }
  claim every later in 0..lap {
    every earlier in 0..later { @rank_after(start, earlier) != @rank_after(start, later) }
  }

  prove every passed in 0..lap { 0 <= @rank_after(start, passed) < 4 * @cell_count } by {
    port = @port_after(start, passed)
    ranks_differ(@outline, port.left(), port.top(), port.left(), port.top())
  }

  prove every later in 0..lap {
    every earlier in 0..later { @rank_after(start, earlier) != @rank_after(start, later) }
  } by {
    @stays_inside(start, earlier)
    @stays_inside(start, later)
  }
}

proof fn Design.count_segments(self, start: Port, lap: Int) {
  require @outline.has_end(start), lap >= 0, @repeats_nothing(start, lap)
  claim @misses_nothing(start, lap) == (lap == 4 * @cell_count)

  @ranks_on_lap(start, lap)
  ranks = range_list(0, lap).map(passed => @rank_after(start, passed))
  pigeonhole_in_range(ranks, number => number, 0, 4 * @cell_count)
  if lap == 4 * @cell_count {
    prove every top in 0..2 * @outline.height {
      every left in 0..2 * @outline.width {
        if @outline.is_cell(top / 2, left / 2) { @passes(start, lap, left, top) }
      }
    } by {
      prove ranks.has(rank(@outline, left, top))
      if ranks.find(rank(@outline, left, top)) is some(passed) {
        @stays_inside(start, passed)
        port = @port_after(start, passed)
        ranks_differ(@outline, left, top, port.left(), port.top())
      }
    }
  }

  if @misses_nothing(start, lap) {
    prove every number in 0..4 * @cell_count { ranks.has(number) } by {
      (row, column) = nth_cell(@outline, number / 4, @outline.height, 0)
      (left, top) = (2 * column + number % 2, 2 * row + number % 4 / 2)
      prove rank(@outline, left, top) == number and @passes(start, lap, left, top)
    }

    pigeonhole(range_list(0, 4 * @cell_count), number => number, ranks)
  }
}

spec fn Design.is_on_lap(self, start: Port, lap: Int, port: Port) -> Bool {
  opaque

  any passed in 0..lap { share_a_segment(@port_after(start, passed), port) }
}

// A lap has both of the segments that a spot connects, or neither.
proof fn Design.lap_is_closed(self, start: Port, lap: Int, port: Port) {
  require @outline.has_end(start), @is_lap(start, lap), @outline.has_end(port)
  claim @is_on_lap(start, lap, port) == @is_on_lap(start, lap, @step(port))

  prove every passed in 0..lap {
    (if share_a_segment(@port_after(start, passed), port) { @is_on_lap(start, lap, @step(port)) })
      and (if share_a_segment(@port_after(start, passed), @step(port)) {
        @is_on_lap(start, lap, port)
      })
  } by {
    (earlier, later) = (
      if passed == 0 { lap - 1 } else { passed - 1 },
      if passed == lap - 1 { 0 } else { passed + 1 },
    )
    @stays_inside(start, earlier)
    prove @step(@port_after(start, earlier)) == @port_after(start, passed)
    prove @step(@port_after(start, passed)) == @port_after(start, later)
    @neighbors_are_shared(@port_after(start, earlier), port)
  }
}

proof fn Design.neighbors_are_shared(self, earlier: Port, port: Port) {
  require @outline.has_end(earlier), @outline.has_end(port)

  spec middle = @step(earlier)
  spec later = @step(middle)
  claim if share_a_segment(middle, port) {
    share_a_segment(earlier, @step(port)) or share_a_segment(later, @step(port))
  }

  claim if share_a_segment(middle, @step(port)) {
    share_a_segment(earlier, port) or share_a_segment(later, port)
  }

  prove @outline.has_end(middle) by { @take_step(earlier) }
  prove @outline.has_end(@step(port)) by { @take_step(port) }
  @segment_has_two_ends(middle, port)
  @steps_are_reversible(earlier, port)
  @steps_are_reversible(middle, port)
}

proof fn Design.stays_on_lap(self, start: Port, lap: Int, other: Port, passed: Int) {
  require @outline.has_end(start), @is_lap(start, lap), @outline.has_end(other)
  claim @is_on_lap(start, lap, @port_after(other, passed)) == @is_on_lap(start, lap, other)

  if passed > 0 {
    @stays_on_lap(start, lap, other, passed - 1)
    @stays_inside(other, passed - 1)
    @lap_is_closed(start, lap, @port_after(other, passed - 1))
  }
}

proof fn Design.whole_lap_is_the_only_one(
  self,
  start: Port,
  lap: Int,
  other: Port,
  other_lap: Int,
) {
  require @outline.has_end(start), @is_lap(start, lap)
  require @outline.has_end(other), @misses_nothing(other, other_lap)
  claim @misses_nothing(start, lap)

  prove @passes(other, other_lap, start.left(), start.top())
  prove every passed in 0..other_lap {
    if share_a_segment(@port_after(other, passed), start) { @is_on_lap(start, lap, other) }
  } by {
    @stays_on_lap(start, lap, other, passed)
    prove @port_after(start, 0) == start
  }

  prove every passed in 0..other_lap {
    @passes(start, lap, @port_after(other, passed).left(), @port_after(other, passed).top())
  } by {
    @stays_on_lap(start, lap, other, passed)
  }
}

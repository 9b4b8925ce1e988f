// The lemmas about a design's bits and its symmetry.
part of design

proof fn code_is_packed(choices: [u64], index: Size) {
  require index < 32 * choices.size
  claim packed.get(choices, two_bits, index) == code_in(choices, index)

  word = choices[index / 32]
  prove every place in 0..32 { Int((word >> (2 * place)) & 3) == code_of(word, place) } by bits
}

proof fn Design.walls_decide_symmetry(self, symmetry: Symmetry) {
  require symmetry.holds_for(@outline)
  claim @is_symmetric(symmetry)
    == every motion in symmetry.generators() { @takes_walls_to_walls(motion) }

  if @is_symmetric(symmetry) {
    prove every motion in symmetry.generators() {
      every spot: Point { @takes_wall_to_wall(motion, spot) }
    }
  }

  if every motion in symmetry.generators() { @takes_walls_to_walls(motion) } {
    if symmetry is :left_right | :both_mirrors { @motion_keeps_choices(:flip_x) }
    if symmetry is :top_bottom | :both_mirrors { @motion_keeps_choices(:flip_y) }
    if symmetry is :half_turn { @motion_keeps_choices(:half_turn) }
    if symmetry is :quarter_turn { @motion_keeps_choices(:turn_right) }
    prove every spot: Point { @matches_images(symmetry, spot) } by {
      if @outline.has_spot(spot) {
        once = Motion.turn_right.move_point(@outline, spot)
        if symmetry is :quarter_turn {
          twice = Motion.turn_right.move_point(@outline, once)
          prove @keeps_choice(:turn_right, spot)
            and @keeps_choice(:turn_right, once)
            and @keeps_choice(:turn_right, twice)
        }
      }
    }
  }
}

spec fn Design.keeps_choice(self, motion: Motion, spot: Point) -> Bool {
  not @outline.has_spot(spot)
    or @code(motion.move_point(@outline, spot))
      == if motion.swaps { turned(@code(spot)) } else { @code(spot) }
}

proof fn Design.motion_keeps_choices(self, motion: Motion) {
  require motion.keeps_cells(@outline), @takes_walls_to_walls(motion)
  claim every spot: Point { @keeps_choice(motion, spot) }

  prove every spot: Point { @keeps_choice(motion, spot) } by {
    if @outline.has_spot(spot) { @motion_keeps_choice(motion, spot) }
  }
}

// Four of any motion bring a spot back, so it has whatever one of its images has.
proof fn Design.motion_keeps_choice(self, motion: Motion, spot: Point) {
  require motion.keeps_cells(@outline), @takes_walls_to_walls(motion), @outline.has_spot(spot)
  claim @keeps_choice(motion, spot)

  first = motion.move_point(@outline, spot)
  @motion_keeps_kind(motion, spot)
  second = motion.move_point(@outline, first)
  @motion_keeps_kind(motion, first)
  third = motion.move_point(@outline, second)
  @motion_keeps_kind(motion, second)
  @motion_keeps_kind(motion, third)

  // So if the image were a wall, the spot would be one too.
  prove motion.move_point(@outline, third) == spot
}

proof fn Design.motion_keeps_kind(self, motion: Motion, spot: Point) {
  require motion.keeps_cells(@outline), @takes_walls_to_walls(motion), @outline.has_spot(spot)

  spec image = motion.move_point(@outline, spot)
  claim @outline.has_spot(image)
  claim if @code(spot) != 0 { @code(image) != 0 }
  claim if @has_wall(spot) { @keeps_choice(motion, spot) }

  unfold @takes_wall_to_wall(motion, spot)
  prove if @outline.has_cell_after(spot) {
    motion.lands_on_cell(@outline, spot.y >> 1, spot.x >> 1)
  }
}

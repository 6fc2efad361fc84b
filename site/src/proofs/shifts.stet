// What several shifts do together, and the lemmas behind shifts.stet's claims.
part of shifts

pub proof fn carrying_back_undoes_a_shift(made: Made, shift: Shift) {
  claim if not made.design.is_empty() and shifted(made, shift) succeeds {
    carried(shifted(made, shift), shift, :back, made.design) == made
  }

  prove every square: Square { shift.source(shift.carry(square)) == square }
}

pub proof fn carrying_back_loses_nothing(made: Made, shift: Shift, design: Design) {
  claim carried(carried(made, shift, :back, design), shift, :forward, made.design) == made

  prove every square: Square { shift.carry(shift.source(square)) == square }
}

pub proof fn four_rotations_change_nothing(made: Made) {
  claim shifted(shifted(shifted(shifted(made, :rotate), :rotate), :rotate), :rotate) == made

  if made.design.is_empty() { return }
  spec once = shifted(made, :rotate)
  spec twice = shifted(once, :rotate)
  spec thrice = shifted(twice, :rotate)
  spec back = shifted(thrice, :rotate)
  prove not once.design.is_empty()
  prove not twice.design.is_empty()
  prove not thrice.design.is_empty()
  prove every square: Square {
    Shift.rotate.carry(Shift.rotate.carry(Shift.rotate.carry(Shift.rotate.carry(square)))) == square
  }

  prove every square: Square { back.design.plots[square] == made.design.plots[square] }
  prove back.win == made.win
  prove back.bookmark.moves == made.bookmark.moves
}

pub proof fn a_slide_and_its_opposite_change_nothing(made: Made, way: Direction) {
  require shifted(made, :slide(way)) succeeds
  claim shifted(shifted(made, :slide(way)), :slide(way.turned(2))) == made

  if made.design.is_empty() { return }
  spec there = shifted(made, :slide(way))
  spec opposite = Shift.slide(way.turned(2))
  prove every square: Square { opposite.carry(Shift.slide(way).carry(square)) == square } by {
    carry_has_an_inverse(:slide(way), square)
  }

  prove every square: Square {
    there.design.plots[square] == made.design.plots[opposite.carry(square)]
  }

  prove every square: Square {
    if is_on_edge(square, way.turned(2)) { not is_on_map(opposite.carry(square)) }
  }

  prove every square: Square { is_on_map(square) or made.design.plots[square].rock == 0 }

  spec back = shifted(there, opposite)
  prove every square: Square { back.design.plots[square] == made.design.plots[square] }
  prove back.win == made.win
}

proof fn carry_has_an_inverse(shift: Shift, square: Square) {
  claim shift.source(shift.carry(square)) == square and shift.carry(shift.source(square)) == square
}

// Any rock would have more beyond it, all the way into the margin.
proof fn only_nothing_slides_onto_itself(design: Design, way: Direction, square: Square) {
  require every other: Square {
    design.plots[Shift.slide(way).carry(other)] == design.plots[other]
  }

  claim design.plots[square].rock == 0
  decreases if way is :north | :west { square } else { area - square }

  if is_on_map(square) {
    only_nothing_slides_onto_itself(design, way, Shift.slide(way).carry(square))
  }
}

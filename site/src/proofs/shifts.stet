// The lemmas behind shifts.stet's claims.
part of shifts

proof fn carry_has_an_inverse(shift: Shift, square: Square) {
  claim shift.source(shift.carry(square)) == square and shift.carry(shift.source(square)) == square
}

// Any rock would have more beyond it, all the way into the margin.
proof fn only_nothing_slides_onto_itself(design: Design, way: Direction, square: Square) {
  require every other: Square {
    design.plots[Shift.slide(way).carry(other)] == design.plots[other]
  }

  claim design.plots[square].rock == 0
  decreases if way is :north | :west { square } else { area - square }

  if is_on_map(square) {
    only_nothing_slides_onto_itself(design, way, Shift.slide(way).carry(square))
  }
}

// Sliding and rotating a whole crater, along with all that's known of it.
import ./bookmark { Bookmark }
import ./design { Design, Plot }
import ./edits { Refusal }
import ./fleet { Boat }
import ./grid { Direction, Square, area, column, is_on_map, row, side, squares }
import ./land { Move }
import ./made { Made }

part proofs/shifts

pub type Shift = slide(Direction) | rotate

// Whether a change is being done or undone.
pub type Course = forward | back

// Where a square goes. In a slide, the empty margin that's pushed out comes in on the other side,
// so every square has a place of its own.
pub fn Shift.carry(self, square: Square) -> Square {
  claim if is_on_map(square) {
    result == match self {
      :slide(:north) => square - side
      :slide(:east) => square + 1
      :slide(:south) => square + side
      :slide(:west) => square - 1
      :rotate => column(square) * side + 11 - row(square)
    }
  }

  (x, y) = match self {
    :slide(way) =>
      ((column(square) + way.columns).floor_mod(side), (row(square) + way.rows).floor_mod(side))
    :rotate => (side - 1 - row(square), column(square))
  }

  Square(y * side + x)
}

// The square that's carried to this one.
fn Shift.source(self, square: Square) -> Square {
  match self {
    :slide(way) => Shift.slide(way.turned(2)).carry(square)
    :rotate => Square((side - 1 - column(square)) * side + row(square))
  }
}

fn Shift.carry_moves(self, moves: [Move], course: Course) -> List<Move> {
  moves.map(move => match course {
    :forward => Move { from: @carry(move.from), to: @carry(move.to) }
    :back => Move { from: @source(move.from), to: @source(move.to) }
  })
}

fn Shift.carry_plots(self, plots: [Plot; area]) -> [Plot; area] {
  claim never panics
  claim every square: Square { result[@carry(square)] == plots[square] }
  claim every boat: Boat {
    result.count(plot => plot.has_boat(boat)) == plots.count(plot => plot.has_boat(boat))
      and result.count(plot => plot.has_jetty(boat)) == plots.count(plot => plot.has_jetty(boat))
  }

  var moved = [Plot {}; area]
  for square in 0..area {
    invariant every other: Square {
      moved[@carry(other)] == if other < square { plots[other] } else { Plot {} }
    }

    invariant every boat: Boat {
      moved.count(plot => plot.has_boat(boat)) == plots[..square].count(plot => plot.has_boat(boat))
        and moved.count(plot => plot.has_jetty(boat))
          == plots[..square].count(plot => plot.has_jetty(boat))
    }

    prove every other: Square { other == square or @carry(other) != @carry(square) } by {
      carry_has_an_inverse(self, other)
    }

    moved[@carry(square)] = plots[square]
  }

  moved
}

// The crater plays just as it did, so its par, score and game still hold.
pub fn shifted(made: Made, shift: Shift) -> Made {
  claim never panics
  claim fails
    == (shift is :slide(way) and any square: Square {
      made.design.plots[square].rock > 0 and is_on_edge(square, way)
    })

  claim if succeeds { (result == made) == made.design.is_empty() }
  claim if succeeds { (result.design == made.design) == made.design.is_empty() }

  // Nothing is lost: each square and each move is carried along, and the rest stays.
  claim if succeeds and not made.design.is_empty() {
    result.name == made.name
      and result.best == made.best
      and result.design.forecast == made.design.forecast
      and result.bookmark.played == made.bookmark.played
      and (every square: Square {
        result.design.plots[shift.carry(square)] == made.design.plots[square]
      })
      and are_carried(shift, made.win, result.win)
      and are_carried(shift, made.bookmark.moves, result.bookmark.moves)
  }

  claim if succeeds and not made.design.is_empty() {
    result.design.facing == facing_after(shift, made.design.facing)
  }

  if made.design.is_empty() { return made }
  carried(made, shift, :forward, shifted_design(made.design, shift))
}

// Carries the par, the score and the game to the design that the shift leads to, or back to the one
// that it started from.
pub fn carried(made: Made, shift: Shift, course: Course, take design: Design) -> Made {
  Made {
    ..made,
    design,
    win: shift.carry_moves(made.win, course),
    bookmark: Bookmark { ..made.bookmark, moves: shift.carry_moves(made.bookmark.moves, course) },
  }
}

fn shifted_design(design: Design, shift: Shift) -> Design {
  claim never panics
  claim fails
    == (shift is :slide(way)
      and any square: Square { design.plots[square].rock > 0 and is_on_edge(square, way) })
  claim if succeeds {
    result.forecast == design.forecast
      and result.facing == facing_after(shift, design.facing)
      and every square: Square { result.plots[shift.carry(square)] == design.plots[square] }
  }

  claim if succeeds and not design.is_empty() { result != design }

  overboard = squares.first_where(
    square => design.plots[square].rock > 0 and not is_on_map(shift.carry(square))
  )
  if overboard is some(square) { fail Refusal.no_room(square) }
  prove every square: Square {
    design.plots[square].rock == 0 or is_on_map(shift.carry(square))
  }

  plots = shift.carry_plots(design.plots)
  prove every square: Square {
    plots[square] == design.plots[shift.source(square)]
      and shift.carry(shift.source(square)) == square
  } by {
    carry_has_an_inverse(shift, square)
  }

  // A rotation always changes the facing, but a slide has to be shown to change the plots.
  prove every square: Square {
    if shift != :rotate and plots == design.plots { design.plots[square].rock == 0 }
  } by {
    if shift is :slide(way) and plots == design.plots {
      only_nothing_slides_onto_itself(design, way, square)
    }
  }

  Design {
    ..design,
    plots,
    facing: if shift == :rotate { design.facing.turned(1) } else { design.facing },
  }
}

spec fn is_on_edge(square: Square, way: Direction) -> Bool {
  match way {
    :north => row(square) == 1
    :east => column(square) == 10
    :south => row(square) == 10
    :west => column(square) == 1
  }
}

spec fn facing_after(shift: Shift, facing: Direction) -> Direction {
  if shift == :rotate { facing.turned(1) } else { facing }
}

spec fn are_carried(shift: Shift, before: [Move], after: [Move]) -> Bool {
  after.size == before.size and every at, move in before {
    after[at].from == shift.carry(move.from) and after[at].to == shift.carry(move.to)
  }
}

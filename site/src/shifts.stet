// Sliding and rotating a whole crater, along with all that's known of it.
import ./bookmark { Bookmark }
import ./design { Design, Plot }
import ./edits { Refusal }
import ./grid { Direction, Square, area, column, is_on_map, row, side, squares }
import ./land { Move }
import ./made { Made }

pub type Shift = slide(Direction) | rotate

// Where a square goes. In a slide, the empty margin that's pushed out comes in on the other side,
// so every square has a place of its own.
pub fn Shift.carry(self, square: Square) -> Square {
  (x, y) = match self {
    :slide(way) =>
      ((column(square) + way.columns).floor_mod(side), (row(square) + way.rows).floor_mod(side))
    :rotate => (side - 1 - row(square), column(square))
  }

  Square(y * side + x)
}

fn Shift.carry_moves(self, moves: [Move]) -> List<Move> {
  moves.map(move => Move { from: @carry(move.from), to: @carry(move.to) })
}

// The crater plays just as it did, so its par, score and game still hold.
pub fn shifted(made: Made, shift: Shift) -> Made {
  if made.design.plots.all(plot => plot.rock == 0) { return made }
  Made {
    ..made,
    design: shifted_design(made.design, shift),
    win: shift.carry_moves(made.win),
    bookmark: Bookmark { ..made.bookmark, moves: shift.carry_moves(made.bookmark.moves) },
  }
}

fn shifted_design(design: Design, shift: Shift) -> Design {
  overboard = squares.first_where(
    square => design.plots[square].rock > 0 and not is_on_map(shift.carry(square))
  )
  if overboard is some(square) { fail Refusal.no_room(square) }
  var plots = [Plot {}; area]
  for square in 0..area { plots[shift.carry(square)] = design.plots[square] }
  Design {
    ..design,
    plots,
    facing: if shift == :rotate { design.facing.turned(1) } else { design.facing },
  }
}

// The game that's being played, and what the player can do to it.
import ./craters { craters }
import ./grid { Square }
import ./session { Session }

pub var session = Session(craters[0])
pub live game = @session.game

// The square that the player is pointing at.
pub var cursor: Square? = none

pub fn point_at(square: Square?) {
  @cursor = square
  @session.aim(square)
}

pub fn lift() {
  if @cursor is some(square) { @session.lift(square) } else { put_back() }
}

pub fn put_back() { @session.put_back() }

pub fn drop() { @session.drop() }

pub fn undo() { @session.undo() }

pub fn redo() { @session.redo() }

// Starting over undoes every move, so that Redo can still bring them back.
pub fn start_over() {
  put_back()
  while @session.can_undo() { undo() }
}

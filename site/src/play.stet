// The game that's being played.
import ./craters { craters }
import ./session { Session }

pub var session = Session(craters[0])
pub live game = @session.game

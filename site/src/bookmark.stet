// What's saved of a session. It's only the moves, so whatever is read back is a fair game.
import json { Json }
import ./crater { Crater }
import ./land { Move }
import ./session { Session }

// The first `played` moves are on the map, and Redo brings back the rest. Saves call that count
// "made", which has nothing to do with a made crater.
pub data Bookmark { moves: List<Move> = [], played: Size = 0 }
Bookmark is Json { played as "made" }

// A game that's over is marked at its start, ready to be played again.
pub fn bookmark_of(take session: Session) -> Bookmark {
  played = if session.game.outcome() == :playing { session.game.moves.size } else { 0 }
  while session.can_redo() { session.redo() }
  Bookmark { moves: session.game.moves, played }
}

// The crater may have been redrawn since, so this stops at the first move that isn't allowed.
pub fn Bookmark.open(self, crater: Crater) -> Session {
  var session = Session(crater)
  for move in @moves {
    if not session.game.allows(move) { break }
    session.lift(move.from)
    session.aim(move.to)
    session.drop()
  }

  for _ in @played..session.game.moves.size { session.undo() }
  session
}

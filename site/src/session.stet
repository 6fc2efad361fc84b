// A game in the player's hands: the block that's lifted, the preview of its move, and Undo.
import extra/undo
import ./crater { Crater }
import ./game { Game, is_legal }
import ./grid { Square }
import ./land { Move }

pub data Preview { move: Move, game: Game }

pub type Session {
  pub readonly game: Game,
  pub readonly held: Square?,
  pub readonly preview: Preview?,
  history: undo.History<Game>,
}
  // A preview is never out of date, whatever has happened since it was made.
  claim if @preview is some(preview) {
    @held == preview.move.from and @game.after(preview.move) == preview.game
  }
  // The map is drawn without the held block, so there has to be one.
  claim if @held is some(square) { @game.can_lift(square) }
  claim @history.max_steps == 1000

pub fn Session.new(crater: Crater) -> Session {
  claim result.game.crater == Frozen.of(crater) and result.game.moves.is_empty()
  claim not result.can_undo() and not result.can_redo() and result.held is none

  Session { game: Game(crater), held: none, preview: none, history: undo.History<Game>.new() }
}

// Lifts the square's top block. If that has nowhere to go, the hand is left empty.
pub fn Session.lift(edit self, square: Square) {
  claim @game == old @game and @history == old @history
  claim @held == if @game.can_lift(square) { some(square) } else { none }

  @preview = none
  @held = if @game.can_lift(square) { square } else { none }
}

pub fn Session.put_back(edit self) {
  claim @game == old @game and @history == old @history and @held is none

  @preview = none
  @held = none
}

// The squares that the held block may be dropped on.
pub fn Session.drops(self) -> List<Square> {
  claim every to: Square {
    result.has(to) == (@held is some(from) and is_legal(@game, Move { from, to }))
  }

  if @held is some(from) { @game.drops_from(from) } else { [] }
}

pub fn Session.aimed_at(self) -> Square? { @preview.map(preview => preview.move.to) }

// Previews dropping the held block there. Aiming anywhere else clears the preview.
pub fn Session.aim(edit self, target: Square?) {
  claim @game == old @game and @history == old @history and @held == old @held
  claim if (@held, target) is (some(from), some(to)) and @game.allows(Move { from, to }) {
    @aimed_at() == target
  } else {
    @preview is none
  }

  if target == @aimed_at() { return }
  @preview = none
  (some(from), some(to)) = (@held, target) else return
  move = Move { from, to }
  if @game.after(move) is some(game) { @preview = Preview { move, game } }
}

// Makes the move that's being previewed, if there is one.
pub fn Session.drop(edit self) {
  claim if old @preview is some(preview) {
    @game == preview.game and (old @game).after(preview.move) == @game and @held is none
  } else {
    @game == old @game and @history == old @history
  }

  // Undo brings back the very game that was left, and then the one that it would have before.
  claim if old @preview is not none {
    @can_undo()
      and not @can_redo()
      and undone(self).game == old @game
      and undone(undone(self)).game == undone(old self).game
  }

  preview = @preview.take() else return
  @held = none
  @history.record(replace(edit @game, preview.game))
}

pub fn Session.can_undo(self) -> Bool { @history.can_undo() }

pub fn Session.can_redo(self) -> Bool { @history.can_redo() }

pub fn Session.undo(edit self) {
  claim self == undone(old self) and @held is none

  // Redo takes it back exactly, so any run of Undos is taken back by as many Redos.
  claim if old @can_undo() {
    @can_redo() and redone(self).game == old @game and redone(self).history == old @history
  } else {
    @game == old @game and @history == old @history
  }

  @put_back()
  @history.undo(edit @game)
}

pub fn Session.redo(edit self) {
  claim self == redone(old self) and @held is none
  claim if old @can_redo() {
    @can_undo() and undone(self).game == old @game and undone(self).history == old @history
  } else {
    @game == old @game and @history == old @history
  }

  @put_back()
  @history.redo(edit @game)
}

// What Undo and Redo would leave, for the claims above.
fn undone(take session: Session) -> Session {
  session.put_back()
  session.history.undo(edit session.game)
  session
}

fn redone(take session: Session) -> Session {
  session.put_back()
  session.history.redo(edit session.game)
  session
}

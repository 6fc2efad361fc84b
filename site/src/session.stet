// A game in the player's hands: the block that's lifted, the preview of its move, and Undo.
import extra/undo
import ./crater { Crater }
import ./game { Game }
import ./grid { Square }
import ./land { Move }

pub data Preview { move: Move, game: Game }

pub type Session {
  pub readonly game: Game,
  pub readonly held: Square?,
  pub readonly preview: Preview?,
  history: undo.History<Game>,
}
  // A preview is never out of date, whatever has happened since it was made.
  claim if @preview is some(preview) {
    @held == preview.move.from and @game.after(preview.move) == preview.game
  }

pub fn Session.new(crater: Crater) -> Session {
  Session { game: Game(crater), held: none, preview: none, history: undo.History<Game>.new() }
}

// Lifts the square's top block. If that has nowhere to go, the hand is left empty.
pub fn Session.lift(edit self, square: Square) {
  claim @game == old @game

  @preview = none
  @held = if @game.can_lift(square) { square } else { none }
}

pub fn Session.put_back(edit self) {
  claim @game == old @game

  @preview = none
  @held = none
}

// The squares that the held block may be dropped on.
pub fn Session.drops(self) -> List<Square> {
  if @held is some(from) { @game.drops_from(from) } else { [] }
}

pub fn Session.aimed_at(self) -> Square? { @preview.map(preview => preview.move.to) }

// Previews dropping the held block there. Aiming anywhere else clears the preview.
pub fn Session.aim(edit self, target: Square?) {
  claim @game == old @game and @held == old @held
  claim if (@held, target) is (some(from), some(to)) and @game.allows(Move { from, to }) {
    @aimed_at() == target
  } else {
    @preview is none
  }

  if target == @aimed_at() { return }
  @preview = none
  (some(from), some(to)) = (@held, target) else return
  move = Move { from, to }
  if @game.after(move) is some(game) { @preview = Preview { move, game } }
}

// Makes the move that's being previewed, if there is one.
pub fn Session.drop(edit self) {
  claim if old @preview is some(preview) {
    @game == preview.game and (old @game).after(preview.move) == @game
  } else {
    @game == old @game
  }

  preview = @preview.take() else return
  @held = none
  @history.record(replace(edit @game, preview.game))
}

pub fn Session.can_undo(self) -> Bool { @history.can_undo() }

pub fn Session.can_redo(self) -> Bool { @history.can_redo() }

pub fn Session.undo(edit self) {
  @put_back()
  @history.undo(edit @game)
}

pub fn Session.redo(edit self) {
  @put_back()
  @history.redo(edit @game)
}

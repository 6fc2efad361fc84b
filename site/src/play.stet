// The game that's being played, and what the player can do to it.
import ./bookmark { Bookmark, bookmark_of }
import ./current
import ./grid { Square }
import ./hints { hint }
import ./land { Move }
import ./motion
import ./sound

pub var session = (current.saved else panic("the page starts in one of the ten")).open()
pub live game = @session.game

// The square that the player is pointing at.
pub var cursor: Square? = none

// What a hint said, if it had no move to offer. It shows until the player does anything else.
pub var remark: Text? = none

// Drops the game in hand for the one that was saved.
pub fn load_saved_game() {
  @session = (current.saved else return).open()
  @cursor = none
  move_on()
}

// Keeps the game in hand where it is, when its crater gets a new par or a new name.
pub fn replay_in_latest_crater() {
  latest = current.saved?.crater else return
  if Frozen.of(latest) == @game.crater { return }
  @session = Bookmark { ..bookmark_of(@session), played: @game.moves.size }.open(latest)
}

fn save(win: List<Move>? = none) { current.place.save(bookmark_of(@session), win: win) }

pub fn point_at(square: Square?) {
  if square != @cursor { @remark = none }
  @cursor = square
  @session.aim(square)
}

pub fn lift() {
  if @cursor is some(square) { @session.lift(square) } else { put_back() }
  move_on()
}

pub fn put_back() { @session.put_back() }

pub fn drop() {
  if @session.preview is none { return }
  before = @session.game
  @session.drop()
  if @game.outcome() == :won {
    save(win: @game.moves)
    replay_in_latest_crater()
  } else {
    save()
  }

  sound.play_move(@game.outcome())
  motion.show_move(before, @session.game)
}

pub fn show_hint() {
  if @game.outcome() != :playing { return }
  move_on()
  match hint(@game) {
    :make(move) => {
      @session.lift(move.from)
      point_at(move.to)
    }
    :undo(moves) =>
      say("The hints follow another way. Undo {moves.with_noun("move", "moves")} to pick it up.")
    :unknown => say("There’s no hint. No win is known yet, and no move wins at once.")
  }
}

fn say(words: Text) {
  put_back()
  @remark = words
}

// Lifting a block, a hint or Undo doesn't wait for the last move to play out.
fn move_on() {
  motion.cut_short()
  @remark = none
}

pub fn undo() {
  @session.undo()
  save()
  move_on()
}

pub fn redo() {
  @session.redo()
  save()
  move_on()
}

// Starting over undoes every move, so that Redo can still bring them back.
pub fn start_over() {
  put_back()
  while @session.can_undo() { undo() }
}

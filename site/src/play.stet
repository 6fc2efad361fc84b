// The game that's being played, and what the player can do to it.
import ./bookmark { bookmark_of }
import ./craters { craters }
import ./grid { Square }
import ./hints { hint }
import ./playback { Playback }
import ./progress
import ./sound

pub var number = progress.last_visited()
live saved = progress.bookmark(craters[@number])
pub var session = @saved.open(craters[@number])
pub live game = @session.game

// The square that the player is pointing at.
pub var cursor: Square? = none

// How many moves a hint has asked the player to undo. It shows until they do anything else.
pub var moves_astray: Int? = none

// A move is made at once. This only shows it, and lifting a block, a hint or Undo cuts it short.
pub var playback: Playback? = none

task play_back {
  run while @playback is not none

  var last_frame = await Window.next_frame()
  loop {
    now = await Window.next_frame()
    if edit @playback is some(playback) { playback.seconds += (now - last_frame) / 1000.0 }
    if @playback is some(playback) and playback.is_over() { @playback = none }
    last_frame = now
  }
}

// Tabs on one crater share its game, or a move in one would overwrite those made in another.
task follow_other_tabs {
  restart on @saved

  if @saved != bookmark_of(@session) { reopen() }
}

pub fn prefers_stillness() -> Bool { Window.matches_media("(prefers-reduced-motion: reduce)") }

pub fn visit(crater: Int) {
  @number = crater
  reopen()
  progress.record_visit(craters[crater])
}

fn reopen() {
  @session = @saved.open(craters[@number])
  @cursor = none
  move_on()
}

fn save() {
  progress.record_bookmark(@game.crater.name, bookmark_of(@session))
}

pub fn point_at(square: Square?) {
  if square != @cursor { @moves_astray = none }
  @cursor = square
  @session.aim(square)
}

pub fn lift() {
  if @cursor is some(square) { @session.lift(square) } else { put_back() }
  move_on()
}

pub fn put_back() { @session.put_back() }

pub fn drop() {
  if @session.preview is none { return }
  before = @session.game
  @session.drop()
  save()
  if @game.outcome() == :won { progress.record_win(@game.crater.name, @game.moves.size) }
  sound.play_move(@game.outcome())
  if not prefers_stillness() { @playback = Playback { before, after: @session.game } }
}

pub fn show_hint() {
  if @game.outcome() != :playing { return }
  move_on()
  match hint(@game) {
    :make(move) => {
      @session.lift(move.from)
      point_at(move.to)
    }
    :undo(moves) => {
      put_back()
      @moves_astray = moves
    }
  }
}

fn move_on() {
  @playback = none
  @moves_astray = none
}

pub fn undo() {
  @session.undo()
  save()
  move_on()
}

pub fn redo() {
  @session.redo()
  save()
  move_on()
}

// Starting over undoes every move, so that Redo can still bring them back.
pub fn start_over() {
  put_back()
  while @session.can_undo() { undo() }
}

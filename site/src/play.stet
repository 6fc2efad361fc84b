// The game that's being played, and what the player can do to it.
import ./bookmark { Bookmark, bookmark_of }
import ./faults { Fault, faults_of }
import ./grid { Square }
import ./hints { hint }
import ./land { Move }
import ./motion
import ./place { Place }
import ./progress
import ./shelf
import ./sound

pub var place = Place.built_in(progress.last_visited())
pub live made = if @place is :made(id) { shelf.all.get(id) } else { none }

// Whether the made crater is in the workshop, where it has to stay while it has any faults.
pub var is_building = false
live design = @made?.design
pub live faults = if @design is some(design) { faults_of(design) } else { List<Fault>() }

// This is none for a moment when the crater is deleted.
live saved = @place.saved()

pub var session = (@saved else panic("the page starts in one of the ten")).open()
pub live game = @session.game

// The square that the player is pointing at.
pub var cursor: Square? = none

// What a hint said, if it had no move to offer. It shows until the player does anything else.
pub var remark: Text? = none

// Tabs on one crater share its game, or a move in one would overwrite those made in another.
task follow_other_tabs {
  restart on @saved

  latest = @saved else return visit(:built_in(progress.last_visited()))
  if not @faults.is_empty() { @is_building = true }
  if @is_building { return }
  if latest.bookmark != bookmark_of(@session) { load_saved_game() } else { replay_in_latest_crater() }
}

// Made craters take a moment to load, so a page that was left on one has to wait for it.
pub var is_resuming = progress.last_visited_made() is not none

task resume {
  run while @is_resuming and not shelf.is_loading

  if progress.last_visited_made() is some(id) and shelf.all.has(id) {
    visit(:made(id), to_build: progress.was_building())
  }

  @is_resuming = false
}

pub fn visit(destination: Place, to_build: Bool = false) {
  @place = destination
  @is_building = to_build or not @faults.is_empty()
  load_saved_game()
  destination.record_visit(@is_building)
}

pub fn toggle_building() { visit(@place, to_build: not @is_building) }

fn load_saved_game() {
  @session = (@saved else return).open()
  @cursor = none
  move_on()
}

// The game stays where it is when its crater gets a new par or a new name.
fn replay_in_latest_crater() {
  latest = @saved?.crater else return
  if Frozen.of(latest) == @game.crater { return }
  @session = Bookmark { ..bookmark_of(@session), made: @game.moves.size }.open(latest)
}

fn save(win: List<Move>? = none) { @place.save(bookmark_of(@session), win: win) }

pub fn point_at(square: Square?) {
  if square != @cursor { @remark = none }
  @cursor = square
  @session.aim(square)
}

pub fn lift() {
  if @cursor is some(square) { @session.lift(square) } else { put_back() }
  move_on()
}

pub fn put_back() { @session.put_back() }

pub fn drop() {
  if @session.preview is none { return }
  before = @session.game
  @session.drop()
  if @game.outcome() == :won {
    save(win: @game.moves)
    replay_in_latest_crater()
  } else {
    save()
  }

  sound.play_move(@game.outcome())
  motion.show_move(before, @session.game)
}

pub fn show_hint() {
  if @game.outcome() != :playing { return }
  move_on()
  match hint(@game) {
    :make(move) => {
      @session.lift(move.from)
      point_at(move.to)
    }
    :undo(moves) =>
      say("The hints follow another way. Undo {moves.with_noun("move", "moves")} to pick it up.")
    :unknown => say("There’s no hint. No win is known yet, and no move wins at once.")
  }
}

fn say(words: Text) {
  put_back()
  @remark = words
}

// Lifting a block, a hint or Undo doesn't wait for the last move to play out.
fn move_on() {
  motion.cut_short()
  @remark = none
}

pub fn undo() {
  @session.undo()
  save()
  move_on()
}

pub fn redo() {
  @session.redo()
  save()
  move_on()
}

// Starting over undoes every move, so that Redo can still bring them back.
pub fn start_over() {
  put_back()
  while @session.can_undo() { undo() }
}

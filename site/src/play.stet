// The game that's being played, and what the player can do to it.
import ./bookmark { Bookmark, bookmark_of }
import ./craters { craters }
import ./faults { Fault, faults_of }
import ./grid { Square }
import ./hints { hint }
import ./motion
import ./progress
import ./shelf
import ./sound

// One of the ten craters, by its number, or a made one, by its id.
pub type Place = built_in(Int) | made(Text)

pub var place = Place.built_in(progress.last_visited())
pub live made = if @place is :made(id) { shelf.all.get(id) } else { none }

// Whether the made crater is in the workshop, where it has to stay while it has any faults.
pub var is_building = false
live design = @made?.design
pub live faults = if @design is some(design) { faults_of(design) } else { List<Fault>() }

// This is none for a moment when the crater is deleted.
live crater = if @place is :built_in(number) { some(craters[number]) } else { @made?.crater() }

live saved = if @place is :built_in(number) {
  progress.bookmark(craters[number])
} else {
  @made?.bookmark else Bookmark {}
}

pub var session = @saved.open(craters[progress.last_visited()])
pub live game = @session.game

// The square that the player is pointing at.
pub var cursor: Square? = none

// What a hint said, if it had no move to offer. It shows until the player does anything else.
pub var remark: Text? = none

// Tabs on one crater share its game, or a move in one would overwrite those made in another.
task follow_other_tabs {
  restart on @saved, @crater

  if @crater is none { return visit(:built_in(progress.last_visited())) }
  if not @faults.is_empty() { @is_building = true }
  if @is_building { return }
  if @saved != bookmark_of(@session) { reopen() } else { refresh() }
}

// Made craters take a moment to load, so a page that was left on one has to wait for it.
pub var is_resuming = progress.last_visited_made() is not none

task resume {
  run while @is_resuming and not shelf.is_loading

  if progress.last_visited_made() is some(id) and shelf.all.has(id) {
    visit(:made(id), to_build: progress.was_building())
  }

  @is_resuming = false
}

pub fn visit(destination: Place, to_build: Bool = false) {
  @place = destination
  @is_building = to_build or not @faults.is_empty()
  reopen()
  match destination {
    :built_in(number) => progress.record_visit(craters[number])
    :made(id) => progress.record_visit_to_made(id, @is_building)
  }
}

pub fn toggle_building() { visit(@place, to_build: not @is_building) }

fn reopen() {
  @session = @saved.open(@crater else return)
  @cursor = none
  move_on()
}

// The game stays where it is when its crater gets a new par or a new name.
fn refresh() {
  latest = @crater else return
  if Frozen.of(latest) == @game.crater { return }
  @session = Bookmark { ..bookmark_of(@session), made: @game.moves.size }.open(latest)
}

fn save() {
  bookmark = bookmark_of(@session)
  match @place {
    :built_in(number) => progress.record_bookmark(craters[number].name, bookmark)
    :made(id) => shelf.change(id, it => it.bookmark = bookmark)
  }
}

fn record_win() {
  moves = @game.moves
  match @place {
    :built_in(number) => progress.record_win(craters[number].name, moves.size)
    :made(id) => shelf.change(id, it => it.record_win(moves))
  }

  refresh()
}

pub fn point_at(square: Square?) {
  if square != @cursor { @remark = none }
  @cursor = square
  @session.aim(square)
}

pub fn lift() {
  if @cursor is some(square) { @session.lift(square) } else { put_back() }
  move_on()
}

pub fn put_back() { @session.put_back() }

pub fn drop() {
  if @session.preview is none { return }
  before = @session.game
  @session.drop()
  save()
  if @game.outcome() == :won { record_win() }
  sound.play_move(@game.outcome())
  motion.show_move(before, @session.game)
}

pub fn show_hint() {
  if @game.outcome() != :playing { return }
  move_on()
  match hint(@game) {
    :make(move) => {
      @session.lift(move.from)
      point_at(move.to)
    }
    :undo(moves) =>
      say("The hints follow another way. Undo {moves.with_noun("move", "moves")} to pick it up.")
    :unknown => say("There’s no hint. No win is known yet, and no move wins at once.")
  }
}

fn say(words: Text) {
  put_back()
  @remark = words
}

// Lifting a block, a hint or Undo doesn't wait for the last move to play out.
fn move_on() {
  motion.cut_short()
  @remark = none
}

pub fn undo() {
  @session.undo()
  save()
  move_on()
}

pub fn redo() {
  @session.redo()
  save()
  move_on()
}

// Starting over undoes every move, so that Redo can still bring them back.
pub fn start_over() {
  put_back()
  while @session.can_undo() { undo() }
}

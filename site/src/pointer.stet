// Turns presses into moves. A block can be dragged, or lifted by one click and dropped by another.
// A finger can't hover, so its first tap on a square previews the move, and its second makes it.
import ./camera { Camera, Point }
import ./grid { Square }
import ./play
import ./scene { Scene, square_seen }

pub data Pointing { camera: Camera, point: Point }

type Intent = lift | put_back | preview | drop(Square)
data Press { pointer: Int, intent: Intent }

var press: Press? = none

// Where the latest block was lifted, until the pointer leaves that spot.
var grip: Point? = none

// The pixels that a hand may wander while it means to keep still.
const wobble = 10.0

// Lifting a block can uncover the square behind it, which mustn't turn a click into a drag.
fn square_under(pointing: Pointing) -> Square? {
  if @grip is some(grip) and grip.distance(pointing.point) <= wobble {
    return Scene(play.game).square_at(pointing.camera, pointing.point)
  }

  @grip = none
  square_seen(play.session, pointing.camera, pointing.point)
}

pub fn down(pointer: Int, pointing: Pointing) {
  if is_another(pointer) { return }
  square = square_under(pointing)
  intent = intent_at(square)
  @press = Press { pointer, intent }
  play.point_at(square)
  if intent == :lift {
    play.lift()
    @grip = pointing.point
  }
}

fn intent_at(pressed: Square?) -> Intent {
  square = pressed else return :lift
  if play.session.aimed_at() == square { return :drop(square) }
  if play.session.held == square { return :put_back }
  if play.session.drops().has(square) { :preview } else { :lift }
}

pub fn move(pointer: Int, pointing: Pointing) {
  if not is_another(pointer) { play.point_at(square_under(pointing)) }
}

pub fn leave(pointer: Int) {
  if not is_another(pointer) { play.point_at(none) }
}

pub fn up(pointer: Int, pointing: Pointing) {
  if is_another(pointer) { return }
  ended = @press.take() else return
  square = square_under(pointing)
  play.point_at(square)
  match ended.intent {
    :put_back if square == play.session.held => play.put_back()
    :lift | :put_back => play.drop()
    :drop(target) if square == target => play.drop()
    :drop(_) | :preview => return
  }
}

pub fn cancel(pointer: Int) {
  if is_another(pointer) { return }
  if @press.take() is not none { play.put_back() }
}

// A press can't outlast its map, since nothing would hear it end.
pub fn forget() { @press = none }

// While one finger is down, the others are ignored.
fn is_another(pointer: Int) -> Bool { @press is some(press) and press.pointer != pointer }

// Turns presses into moves. A block can be dragged, or lifted by one click and dropped by another.
// A finger can't hover, so its first tap on a square previews the move, and its second makes it.
import ./camera { Point }
import ./grid { Square }
import ./play
import ./scene { Scene, square_seen }
import ./surface { Pointing }

type Intent = lift | put_back | preview | drop(Square)

// What the latest press set out to do.
var intent = Intent.lift

// Where the latest block was lifted, until the pointer leaves that spot.
var grip: Point? = none

// The pixels that a hand may wander while it means to keep still.
const wobble = 10.0

// Lifting a block can uncover the square behind it, which mustn't turn a click into a drag.
fn square_under(pointing: Pointing) -> Square? {
  if @grip is some(grip) and grip.distance(pointing.point) <= wobble {
    return Scene(play.game).square_at(pointing.camera, pointing.point)
  }

  @grip = none
  square_seen(play.session, pointing.camera, pointing.point)
}

pub fn point(pointing: Pointing) { play.point_at(square_under(pointing)) }

pub fn press(pointing: Pointing) {
  square = square_under(pointing)
  @intent = intent_at(square)
  play.point_at(square)
  if @intent == :lift {
    play.lift()
    @grip = pointing.point
  }
}

fn intent_at(pressed: Square?) -> Intent {
  square = pressed else return :lift
  if play.session.aimed_at() == square { return :drop(square) }
  if play.session.held == square { return :put_back }
  if play.session.drops().has(square) { :preview } else { :lift }
}

pub fn release(pointing: Pointing) {
  square = square_under(pointing)
  play.point_at(square)
  match @intent {
    :put_back if square == play.session.held => play.put_back()
    :lift | :put_back => play.drop()
    :drop(target) if square == target => play.drop()
    :drop(_) | :preview => return
  }
}

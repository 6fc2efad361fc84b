// Turns presses into moves. A block can be dragged, or lifted by one click and dropped by another.
// A finger can't hover, so its first tap on a square previews the move, and its second makes it.
import ./grid { Square }
import ./play

type Intent = lift | put_back | preview | drop(Square)
data Press { pointer: Int, intent: Intent }

var press: Press? = none

pub fn down(pointer: Int, square: Square?) {
  if is_another(pointer) { return }
  intent = intent_at(square)
  @press = Press { pointer, intent }
  play.point_at(square)
  if intent == :lift { play.lift() }
}

fn intent_at(pressed: Square?) -> Intent {
  square = pressed else return :lift
  if play.session.aimed_at() == square { return :drop(square) }
  if play.session.held == square { return :put_back }
  if play.session.drops().has(square) { :preview } else { :lift }
}

pub fn move(pointer: Int, square: Square?) {
  if not is_another(pointer) { play.point_at(square) }
}

pub fn up(pointer: Int, square: Square?) {
  if is_another(pointer) { return }
  ended = @press.take() else return
  play.point_at(square)
  match ended.intent {
    :put_back if square == play.session.held => play.put_back()
    :lift | :put_back => play.drop()
    :drop(target) if square == target => play.drop()
    :drop(_) | :preview => return
  }
}

pub fn cancel(pointer: Int) {
  if is_another(pointer) { return }
  if @press.take() is not none { play.put_back() }
}

// While one finger is down, the others are ignored.
fn is_another(pointer: Int) -> Bool { @press is some(press) and press.pointer != pointer }

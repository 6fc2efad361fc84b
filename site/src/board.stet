// What the pointer, Enter and Space do on the map, in play and in the workshop.
import ./building_keys
import ./keys
import ./play
import ./pointer
import ./strokes
import ./surface { Surface }
import ./workshop

pub view Board() {
  <Surface
    aria-label="The crater. The arrow keys choose a square, and Enter lifts or drops a block."
    class.grab={play.cursor is some(square) and play.game.can_lift(square)}
    class.grabbing={play.session.held is not none}
    on.hover={pointer.point(value)}
    on.press={pointer.press(value)}
    on.drag={pointer.point(value)}
    on.release={pointer.release(value)}
    on.abandon={play.put_back()}
    on.leave={if value { play.point_at(none) }}
    on.confirm={if not value.repeat { keys.confirm() }}
  />
}

pub view DrawingBoard() {
  <Surface
    aria-label="Your crater. The arrow keys choose a square, and Enter uses the tool on it."
    on.hover={strokes.point(value)}
    on.press={strokes.press(value)}
    on.drag={strokes.drag(value)}
    on.release={workshop.finish_stroke()}
    on.abandon={workshop.cancel_stroke()}
    on.leave={workshop.point_at(none)}
    on.confirm={building_keys.confirm()}
  />
}

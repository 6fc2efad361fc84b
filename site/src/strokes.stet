// Turns presses in the workshop into strokes of the chosen tool.
import ./camera { Point }
import ./pointer { Pointing }
import ./workshop

data Drag { pointer: Int, last: Point }

var drag: Drag? = none

pub fn down(pointer: Int, pointing: Pointing) {
  if is_another(pointer) { return }
  workshop.cancel_stroke()
  @drag = Drag { pointer, last: pointing.point }
  move(pointer, pointing)
}

// Squares are picked on the ground as it was before the stroke, or one that rose under the pointer
// would pass the paint on to its neighbor.
pub fn move(pointer: Int, pointing: Pointing) {
  if is_another(pointer) { return }
  scene = workshop.saved_scene
  workshop.point_at(scene.square_at(pointing.camera, pointing.point))
  from = @drag?.last else return
  @drag = Drag { pointer, last: pointing.point }
  for square in scene.squares_along(pointing.camera, from, pointing.point) {
    workshop.extend_stroke(square)
  }
}

pub fn up(pointer: Int) {
  if not is_another(pointer) and @drag.take() is not none { workshop.finish_stroke() }
}

pub fn cancel(pointer: Int) {
  if not is_another(pointer) and @drag.take() is not none { workshop.cancel_stroke() }
}

// A drag can't outlast its map, since nothing would hear it end.
pub fn forget() { @drag = none }

// While one finger is down, the others are ignored.
fn is_another(pointer: Int) -> Bool { @drag is some(drag) and drag.pointer != pointer }

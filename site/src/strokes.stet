// Turns presses in the workshop into strokes of the chosen tool.
import ./camera { Point }
import ./surface { Pointing }
import ./workshop

// Where the latest drag has got to.
var last = Point { x: 0.0, y: 0.0 }

// Squares are picked on the ground as it was before the stroke, or one that rose under the pointer
// would pass the paint on to its neighbor.
pub fn point(pointing: Pointing) {
  workshop.point_at(workshop.saved_scene.square_at(pointing.camera, pointing.point))
}

pub fn press(pointing: Pointing) {
  workshop.cancel_stroke()
  @last = pointing.point
  drag(pointing)
}

pub fn drag(pointing: Pointing) {
  point(pointing)
  from = replace(edit @last, pointing.point)
  for square in workshop.saved_scene.squares_along(pointing.camera, from, pointing.point) {
    workshop.extend_stroke(square)
  }
}

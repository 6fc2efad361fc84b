// The whole picture, painted from the back to the front.
import browser
import ../land { Land }
import ./brush { Brush }
import ./terraces { paint_column, paint_height }

pub fn paint(brush: Brush, land: Land) {
  brush.pen.line_join = :round
  brush.pen.line_cap = :round
  brush.set_font(max(brush.camera.scale * 0.18, 9.0))
  for square in brush.camera.back_to_front() {
    if not land.is_inside(square) { continue }
    paint_column(brush, land, square)
    paint_height(brush, land, square)
  }
}

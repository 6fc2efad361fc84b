// The signs that give each lake's level and each jetty's mark.
import browser
import ../camera { Point, in_blocks }
import ../fleet { Boat }
import ../grid { Square, column, neighbors, row, squares }
import ../scene { Scene }
import ../words { meters }
import ./brush { Brush, Color, night, rgb, white }
import ./props { signpost_top }

pub fn paint_labels(brush: Brush, scene: Scene) {
  if scene.is_settled { paint_levels(brush, scene) }
  paint_marks(brush, scene)
}

fn paint_levels(brush: Brush, scene: Scene) {
  for lake in (scene.coming else scene.game).water.lakes() {
    square = clearest(scene, lake)
    text = level_text(scene, square)
    paint_sign(brush, text, brush.camera.project(scene.top(square)), night.faded(0.7), white)
  }
}

fn paint_marks(brush: Brush, scene: Scene) {
  for boat, voyage in scene.game.crater.voyages {
    point = brush.camera.project(signpost_top(scene.top(voyage.jetty), in_blocks(voyage.mark)))
    paint_sign(brush, "mark {meters(voyage.mark)}", point, rgb(Boat.all[boat].color), night)
  }
}

// In a preview, a sign also gives the level that's there now.
fn level_text(scene: Scene, square: Square) -> Text {
  now = scene.game.water
  level = (scene.coming else scene.game).water.surface[square]
  if not now.is_wet(square) or now.surface[square] == level { return "{meters(level)} m" }
  "{meters(now.surface[square])} → {meters(level)} m"
}

// The square of a lake that's farthest from any boat, jetty or ash, which a sign mustn't cover.
fn clearest(scene: Scene, lake: [Square]) -> Square {
  busy = squares.filter(square => scene.game.is_occupied(square) or scene.land.ash[square] > 0)
  room = lake.max_by(square => {
    distances =
      busy.map(other => (column(square) - column(other)).abs() + (row(square) - row(other)).abs())
    (min(distances.min() else 2, 2), neighbors(square).count(next => lake.has(next)))
  })

  room else panic("a lake has no squares")
}

fn paint_sign(brush: Brush, text: Str, point: Point, paper: Color, ink: Color) {
  size = (brush.camera.scale * 0.2).clamp(10.0, 14.0)
  brush.set_font(size)
  pen = brush.pen
  width = pen.measure_text(text).width + size
  pen.begin_path()
  pen.round_rect(point.x - width / 2.0, point.y - size * 0.8, width, size * 1.5, size * 0.45)
  pen.fill_style = paper.css()
  pen.fill()
  pen.fill_style = ink.css()
  pen.fill_text(text, point.x, point.y)
}

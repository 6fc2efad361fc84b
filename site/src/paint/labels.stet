// Paints the rulers and the signs, on top of everything else.
import browser
import ../rulers { ticks }
import ../scene { Scene }
import ../signs { signs }
import ./brush { Brush, night, rgb, white }

pub fn paint_labels(brush: Brush, scene: Scene) {
  brush.set_font((brush.camera.scale * 0.26).clamp(10.0, 15.0))
  for tick in ticks(scene.frame(), scene.game.crater.land, brush.camera.turns) {
    brush.write_edged(tick.text, brush.camera.project(tick.spot))
  }

  pen = brush.pen
  for sign in signs(scene, brush.camera) {
    (paper, ink) = if sign.boat is some(boat) {
      (rgb(boat.color), night)
    } else {
      (night.faded(0.7), white)
    }

    (width, height) = (sign.width(), sign.height())
    pen.begin_path()
    pen.round_rect(sign.center.x - width / 2.0, sign.center.y - height / 2.0, width, height, 4)
    pen.fill_style = paper.css()
    pen.fill()
    brush.set_font(sign.font_size)
    pen.fill_style = ink.css()
    pen.fill_text(sign.text, sign.center.x, sign.center.y + 1.0)
  }
}

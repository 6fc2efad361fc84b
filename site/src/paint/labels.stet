// Paints the rulers and the signs.
import browser
import math { tau }
import ../rulers { ticks }
import ../scene { Scene }
import ../signs { Sign, signs }
import ./brush { Brush, night, rgb, white }

// This puts the pen's font back, since the heights may be still to come.
pub fn paint_labels(brush: Brush, scene: Scene) {
  brush.pen.save()
  paint_rulers(brush, scene)
  paint_signs(brush, scene)
  brush.pen.restore()
}

// They stand on the land as it was at the start, so that no move shifts them.
fn paint_rulers(brush: Brush, scene: Scene) {
  brush.set_font(brush.camera.ruler_font_size())
  for tick in ticks(scene.frame(), scene.game.crater.land, brush.camera.turns) {
    brush.write_edged(tick.text, brush.camera.project(tick.spot))
  }
}

fn paint_signs(brush: Brush, scene: Scene) {
  pen = brush.pen
  shown = signs(scene, brush.camera)
  for sign in shown { paint_tether(brush, sign) }
  for sign in shown {
    (paper, ink) = if sign.boat is some(boat) {
      (rgb(boat.color), night)
    } else {
      (night.faded(0.7), white)
    }

    (width, height) = (sign.width(), sign.height())
    pen.begin_path()
    pen.round_rect(sign.center.x - width / 2.0, sign.center.y - height / 2.0, width, height, 4)
    pen.fill_style = paper.css()
    pen.fill()
    brush.set_font(sign.font_size)
    pen.fill_style = ink.css()
    pen.fill_text(sign.text, sign.center.x, sign.center.y + 1.0)
  }
}

fn paint_tether(brush: Brush, sign: Sign) {
  anchor = sign.anchor else return
  pen = brush.pen
  pen.begin_path()
  pen.arc(anchor.x, anchor.y, 1.0, 0, tau)
  pen.line_to(sign.center.x, sign.center.y)
  pen.stroke_style =
    (if sign.boat is some(boat) { rgb(boat.color) } else { white.faded(0.7) }).css()
  pen.line_width = 1.5
  pen.stroke()
}

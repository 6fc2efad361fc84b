// The sea round the volcano, and the rain.
import browser
import ../camera { middle }
import ../grid { neighbors, squares }
import ../land { Land }
import ../scene { Scene }
import ./brush { Brush, Color, rgb, scatter, white }

const surf = rgb(0x6fc9dd)
const black_sand = rgb(0x3b3a44)

pub fn paint_sea(brush: Brush, land: Land) {
  coast = squares
    .filter(
      square => land.is_inside(square) and neighbors(square).any(next => not land.is_inside(next))
    )
    .map(square => middle(square, 0.0))
  for ring, radius in [1.38, 1.22, 1.08] {
    brush.dots(
      coast,
      radius + 0.04 * (brush.time * 0.8 + F64(ring)).sin(),
      surf.faded(0.06 + 0.07 * F64(ring)),
    )
  }

  brush.dots(coast, 0.96 + 0.015 * brush.time.sin(), white.faded(0.45))
  brush.dots(coast, 0.92, black_sand)
}

pub fn paint_rain(brush: Brush, scene: Scene) {
  if scene.downpour < 0.01 { return }
  color = white.faded(0.55 * scene.downpour)
  for square in squares.filter(square => scene.land.is_inside(square)) {
    for drop in 0..3 {
      target = scene.top(square)
        .plus(scatter(square, drop + 5) - 0.5, scatter(square, drop + 9) - 0.5, 0.0)
      cycles = brush.time * 1.7 + scatter(square, drop)
      height = 9.0 - 12.0 * (cycles - cycles.floor())
      if height > 0.0 {
        tip = target.plus(0.03 * height, -0.03 * height, height)
        brush.line([tip, tip.plus(0.035, -0.035, 1.2)], color, 0.018)
      } else {
        brush.dots([target], -0.04 * height, color.faded(color.opacity * (1.0 + height / 3.0)))
      }
    }
  }
}

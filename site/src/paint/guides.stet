// The marks that help the player to make a move: where a block can go, and what would follow.
import browser
import ../camera { Spot, in_blocks, middle }
import ../design { Plot }
import ../grid { Direction, Square, is_on_map, step }
import ../scene { Scene }
import ../water { Water }
import ./brush { Brush, Color, night, rgb, white }

pub const gold = rgb(0xffcf6b)
const flood = rgb(0x8fe6ff)
const alarm = rgb(0xff4d3d)

pub fn paint_guides(brush: Brush, scene: Scene, square: Square) {
  if scene.coming is some(coming) { paint_coming_water(brush, scene, coming.water, square) }
  top = scene.top(square)
  if scene.drops.has(square) {
    brush.fill(top.tile(size: 0.82), gold.faded(0.22))
    brush.outline(top.tile(size: 0.82), gold, 0.035)
  }

  if scene.plan is some(plan) {
    if is_on_map(square) { paint_plot(brush, plan.plots[square], top) }
  } else if scene.is_settled and scene.lifted is none and scene.game.can_lift(square) {
    brush.outline(top.tile(size: 0.93), gold.faded(0.7 + 0.3 * (brush.time * 2.5).sin()), 0.05)
  }

  if scene.cursor == square { brush.outline(top.tile(size: 0.95), white.faded(0.85), 0.03) }
}

// The workshop outlines the squares that are outside, and puts a dot where water is poured.
fn paint_plot(brush: Brush, plot: Plot, top: Spot) {
  if plot.rock == 0 { brush.outline(top.tile(size: 0.9), white.faded(0.2), 0.02) }
  if plot.barrels == 0 { return }
  spring = brush.camera.beside(top, -0.3, 0.3)
  brush.dots([spring], 0.13, night)
  brush.dots([spring], 0.09, flood)
}

// Rising water is a pale sheet at its new level. Ground that's about to be flooded or to dry out is
// striped.
fn paint_coming_water(brush: Brush, scene: Scene, coming: Water, square: Square) {
  now = scene.game.water
  if now.is_wet(square) and not coming.is_wet(square) {
    paint_stripes(brush, scene.top(square), gold.faded(0.7))
  }

  if not coming.is_wet(square) { return }
  sheet = middle(square, in_blocks(coming.surface[square]))
  if sheet.z <= scene.top(square).z { return }
  brush.fill(
    sheet.tile(),
    if scene.game.crater.village.has(square) { alarm.faded(0.8) } else { flood.faded(0.5) },
  )
  if not now.is_wet(square) { paint_stripes(brush, sheet, white.faded(0.5)) }
  for side in Direction.all {
    if step(square, side) is some(next) and coming.is_wet(next) { continue }
    (left, right) = sheet.edge(side, size: 0.97)
    brush.dashes([left, right], white, 0.03, 0.1)
  }
}

fn paint_stripes(brush: Brush, top: Spot, color: Color) {
  for stripe in -2..=2 {
    shift = F64(stripe) / 3.0
    (low, high) = (max(shift, 0.0) - 0.5, min(shift, 0.0) + 0.5)
    brush.line([top.plus(low, high, 0.0), top.plus(high, low, 0.0)], color, 0.025)
  }
}

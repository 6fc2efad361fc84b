// The columns of rock and ash.
import ../camera { Spot, middle }
import ../grid { Direction, Square, step }
import ../land { Land, max_height }
import ../scene { Scene }
import ./brush { Brush, Color, night, rgb, scatter, shaded, white }

// As on a relief map, each height has its own tint.
const tints = [
  0x2f4a43, 0x3a5f4b, 0x48784f, 0x629153, 0x86a558, 0xa9ad5e, 0xbb9f5c, 0xb48252, 0x9f6549,
  0x8a5242,
]

const basalt = rgb(0x77625c)
const ash = rgb(0xf1ebe4)

pub fn ground_color(land: Land, square: Square) -> Color {
  if land.ash[square] > 0 { return ash }
  rgb(tints[land.rock[square]]).toward(night, 0.06 * scatter(square, 0))
}

pub fn paint_column(brush: Brush, land: Land, square: Square) {
  top = middle(square, F64(land.height(square)))
  for side in brush.camera.visible_sides() { paint_wall(brush, land, square, side) }
  brush.fill(top.tile(), ground_color(land, square))
  for side in Direction.all {
    paint_edge(brush, top, side, height_beside(land, square, side))
  }

  if land.ash[square] > 0 { paint_grit(brush, top, 1.0) } else { paint_grass(brush, top, square) }
}

pub fn paint_lifted_block(brush: Brush, underside: Spot, ground: Spot) {
  size = 0.66
  brush.fill(underside.at_height(ground.z).tile(size: size), night.faded(0.3))
  top = underside.plus(0.0, 0.0, 1.0 + 0.08 * (brush.time * 3.0).sin())
  brush.box(top, top.z - 1.0, size, ash)
  paint_grit(brush, top, size)
}

fn height_beside(land: Land, square: Square, side: Direction) -> Int {
  if step(square, side) is some(next) { land.height(next) } else { 0 }
}

// Each block is a stripe of its own, so that a cliff's height can be counted.
fn paint_wall(brush: Brush, land: Land, square: Square, side: Direction) {
  exposure = brush.camera.exposure(side)
  for layer in height_beside(land, square, side)..land.height(square) {
    top = middle(square, F64(layer + 1))
    stone = basalt.toward(night, 0.3 - 0.045 * F64(layer) + 0.1 * F64(layer % 2))
    face = top.wall(side, F64(layer))
    brush.fill(face, shaded(if layer < land.rock[square] { stone } else { ash }, exposure))
    brush.line(face[2..], night.faded(0.25), 0.012)
    if layer + 1 == land.height(square) {
      brush.fill(top.wall(side, top.z - 0.16), shaded(ground_color(land, square), exposure))
    }
  }
}

// An edge is lit above a drop, and in shadow below a cliff.
fn paint_edge(brush: Brush, top: Spot, side: Direction, beside: Int) {
  (left, right) = top.edge(side)
  if F64(beside) < top.z {
    brush.line([left, right], white.faded(0.3), 0.018)
  } else if F64(beside) > top.z {
    for reach in [0.07, 0.16] {
      (x, y) = (-reach * F64(side.columns), -reach * F64(side.rows))
      brush.fill([left, right, right.plus(x, y, 0.0), left.plus(x, y, 0.0)], night.faded(0.13))
    }
  } else {
    brush.line([left, right], night.faded(0.12), 0.012)
  }
}

fn paint_grass(brush: Brush, top: Spot, square: Square) {
  for tuft in 0..2 {
    root =
      top.plus(scatter(square, tuft + 1) * 0.5 - 0.1, scatter(square, tuft + 3) * 0.7 - 0.3, 0.0)
    blades = [
      root.plus(-0.04, 0.0, 0.16),
      root,
      root.plus(0.0, 0.0, 0.24),
      root,
      root.plus(0.04, 0.0, 0.2),
    ]
    brush.line(blades, night.faded(0.17), 0.014)
  }
}

fn paint_grit(brush: Brush, top: Spot, size: F64) {
  brush.outline(top.tile(size: size * 0.97), basalt.faded(0.35), 0.015)
  for grain in 0..12 {
    spot =
      top.plus((scatter(grain, 1) - 0.5) * 0.8 * size, (scatter(grain, 2) - 0.5) * 0.8 * size, 0.0)
    brush.dots([spot], 0.012 + 0.022 * scatter(grain, 3), basalt.faded(0.35))
  }
}

// The height of a lake's bed is written on its surface, which may be any shade of blue, and so may
// a preview's flood.
pub fn paint_height(brush: Brush, scene: Scene, square: Square) {
  land = scene.land
  if not land.is_inside(square) { return }
  height = land.height(square)
  corner = brush.camera.corner_of(scene.top(square))
  is_wet = scene.depth(square) > 0.0 or scene.coming?.water.is_wet(square) == true
  if is_wet { return brush.write_edged("{height}", corner) }
  is_dark = land.ash[square] == 0 and (height <= 2 or height == max_height)
  brush.write("{height}", corner, if is_dark { white.faded(0.7) } else { night.faded(0.65) })
}

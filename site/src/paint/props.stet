// Houses, jetties and boats.
import browser
import ../camera { Spot, mix }
import ../grid { Direction }
import ../signs { signpost_top }
import ./brush { Brush, Color, night, rgb, white }

const plaster = rgb(0xfff3d6)
const tiles = rgb(0xd9553f)
const lamplight = rgb(0xffb627)
const timber = rgb(0xc8935a)
const tar = rgb(0x4a2f22)

pub fn paint_houses(brush: Brush, ground: Spot) {
  large = brush.camera.beside(ground, 0.2, -0.14)
  small = brush.camera.beside(ground, -0.2, 0.2)
  var houses = [(large, 0.38), (small, 0.28)]
  if brush.camera.is_nearer(large, small) { houses.reverse() }
  for (spot, size) in houses { paint_house(brush, spot, size) }
}

fn paint_house(brush: Brush, ground: Spot, size: F64) {
  eaves = ground.plus(0.0, 0.0, size * 2.5)
  peak = eaves.plus(0.0, 0.0, size * 2.0)
  brush.fill(ground.plus(0.04, 0.03, 0.0).tile(size: size * 1.15), night.faded(0.25))
  brush.box(eaves, ground.z, size, plaster)
  for side in brush.camera.visible_sides() {
    (left, right) = ground.plus(0.0, 0.0, size * 0.6).edge(side, size: size)
    (a, b) = (left.toward(right, 0.35), left.toward(right, 0.65))
    brush.fill([a, b, b.plus(0.0, 0.0, size), a.plus(0.0, 0.0, size)], lamplight)
  }

  for side in Direction.all.sorted_by(side => brush.camera.facing(side)) {
    (left, right) = eaves.edge(side, size: size * 1.2)
    brush.fill([left, right, peak], tiles.toward(night, [0.3, 0.38, 0.0, 0.14][Int(side)]))
  }
}

// The deck is built at the marked level, so the water meets it when the lake is right.
pub fn paint_jetty(brush: Brush, surface: Spot, mark: F64, color: Color) {
  deck = surface.at_height(mark + 0.08)
  corners = [(0.18, -0.46), (0.48, -0.46), (0.48, 0.3), (0.18, 0.3)].map(
    ((x, y)) => brush.camera.beside(deck, x, y)
  )
  if deck.z < surface.z {
    brush.fill(corners.map(corner => corner.at_height(surface.z)), timber.faded(0.5))
  } else {
    for corner in corners {
      brush.line([corner, corner.at_height(surface.z)], tar, 0.045)
    }

    brush.fill(corners, timber)
    for plank in 0..=6 {
      along = F64(plank) / 6.0
      brush.line(
        [corners[0].toward(corners[3], along), corners[1].toward(corners[2], along)],
        tar.faded(0.5),
        0.012,
      )
    }
  }

  top = signpost_top(brush.camera, surface, mark)
  brush.line([top.at_height(max(deck.z, surface.z)), top], color, 0.035)
}

// A boat always shows its side. It bobs if it's afloat, and lies over if it's aground.
pub fn paint_boat(brush: Brush, spot: Spot, is_afloat: Bool, color: Color) {
  // From above, it keeps to the right of its square's height, with its sail inside the square.
  tilt = brush.camera.tilt
  keel = brush.camera.beside(spot, mix(0.15, -0.12, tilt), mix(0.33, -0.1, tilt))
  point = brush.camera.project(keel)
  brush.dots(
    [keel],
    mix(0.17, 0.27, tilt),
    if is_afloat { white.faded(0.22) } else { night.faded(0.22) },
  )
  pen = brush.pen
  pen.save()
  pen.translate(point.x, point.y)
  pen.scale(brush.camera.scale / 100.0, brush.camera.scale / 100.0)
  pen.rotate(if is_afloat { 0.06 * (brush.time * 1.8 + spot.x).sin() } else { -0.35 })
  fill_figure(pen, [(-1, -64), (2, -64), (2, -8), (-1, -8)], tar)
  fill_figure(pen, [(4, -62), (18, -40), (27, -15), (4, -15)], color)
  fill_figure(pen, [(-3, -54), (-3, -15), (-23, -15)], plaster)
  fill_figure(pen, [(-31, -11), (31, -11), (25, 0), (17, 7), (-16, 7), (-25, 0)], tar)
  fill_figure(pen, [(-31, -11), (31, -11), (28, -5), (-28, -5)], color)
  pen.restore()
}

fn fill_figure(pen: CanvasRenderingContext2D, corners: [(Int, Int)], color: Color) {
  pen.begin_path()
  for (x, y) in corners { pen.line_to(x, y) }
  pen.fill_style = color.css()
  pen.fill()
}

// Houses, jetties and boats.
import browser
import ../camera { Spot }
import ../grid { Direction }
import ../shapes { large_house, mooring_from_above, mooring_when_tilted, small_house }
import ../signs { signpost_top }
import ./brush { Brush, Color, night, rgb, white }

const plaster = rgb(0xfff3d6)
const tiles = rgb(0xd9553f)
const lamplight = rgb(0xffb627)
const timber = rgb(0xc8935a)
const tar = rgb(0x4a2f22)

pub fn paint_houses(brush: Brush, ground: Spot) {
  large = brush.camera.beside(ground, large_house.right, large_house.down)
  small = brush.camera.beside(ground, small_house.right, small_house.down)
  var houses = [(large, large_house.size), (small, small_house.size)]
  if brush.camera.is_nearer(large, small) { houses.reverse() }
  for (spot, size) in houses { paint_house(brush, spot, size) }
}

fn paint_house(brush: Brush, ground: Spot, size: F64) {
  eaves = ground.plus(0.0, 0.0, size * 2.5)
  peak = eaves.plus(0.0, 0.0, size * 2.0)
  brush.fill(ground.plus(0.04, 0.03, 0.0).tile(size: size * 1.15), night.faded(0.25))
  brush.box(eaves, ground.z, size, plaster)
  for side in brush.camera.visible_sides() {
    (left, right) = ground.plus(0.0, 0.0, size * 0.6).edge(side, size: size)
    (a, b) = (left.toward(right, 0.35), left.toward(right, 0.65))
    brush.fill([a, b, b.plus(0.0, 0.0, size), a.plus(0.0, 0.0, size)], lamplight)
  }

  for side in Direction.all.sorted_by(side => brush.camera.exposure(side)) {
    (left, right) = eaves.edge(side, size: size * shapes.roof_spread)
    brush.fill([left, right, peak], tiles.toward(night, [0.3, 0.38, 0.0, 0.14][Int(side)]))
  }
}

// The deck is built at the marked level, so the water meets it when the lake is right.
pub fn paint_jetty(brush: Brush, surface: Spot, mark: F64, color: Color) {
  deck = surface.at_height(mark + 0.08)
  corners = [(0.18, -0.46), (0.48, -0.46), (0.48, 0.3), (0.18, 0.3)].map(
    ((x, y)) => brush.camera.beside(deck, x, y)
  )
  if deck.z < surface.z {
    brush.fill(corners.map(corner => corner.at_height(surface.z)), timber.faded(0.5))
  } else {
    for corner in corners {
      brush.line([corner, corner.at_height(surface.z)], tar, 0.045)
    }

    brush.fill(corners, timber)
    for plank in 0..=6 {
      along = F64(plank) / 6.0
      brush.line(
        [corners[0].toward(corners[3], along), corners[1].toward(corners[2], along)],
        tar.faded(0.5),
        0.012,
      )
    }
  }

  top = signpost_top(brush.camera, surface, mark)
  brush.line([top.at_height(max(deck.z, surface.z)), top], color, 0.035)
}

// A boat always shows its side. It bobs if it's afloat, and lies over if it's aground.
pub fn paint_boat(brush: Brush, spot: Spot, is_afloat: Bool, color: Color) {
  mooring = mooring_from_above.toward(mooring_when_tilted, brush.camera.tilt)
  keel = brush.camera.beside(spot, mooring.right, mooring.down)
  point = brush.camera.project(keel)
  shadow = if is_afloat { white } else { night }
  brush.dots([keel], mooring.size / 2.0, shadow.faded(0.22))
  pen = brush.pen
  pen.save()
  pen.translate(point.x, point.y)
  pen.scale(brush.camera.scale / 100.0, brush.camera.scale / 100.0)
  sway = (brush.time * 1.8 + spot.x).sin()
  pen.rotate(if is_afloat { shapes.rocking * sway } else { shapes.heel })
  fill_figure(pen, shapes.mast, tar)
  fill_figure(pen, shapes.mainsail, color)
  fill_figure(pen, shapes.jib, plaster)
  fill_figure(pen, shapes.hull, tar)
  fill_figure(pen, shapes.stripe, color)
  pen.restore()
}

fn fill_figure(pen: CanvasRenderingContext2D, corners: [(Int, Int)], color: Color) {
  pen.begin_path()
  for (x, y) in corners { pen.line_to(x, y) }
  pen.fill_style = color.css()
  pen.fill()
}

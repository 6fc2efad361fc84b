// Lakes, streams and waterfalls.
import browser
import ../camera { Spot }
import ../grid { Direction, Square, step }
import ../scene { Scene }
import ../streams { Stream }
import ./brush { Brush, night, rgb, scatter, shaded, white }
import ./terraces { ground_color }

const shallows = rgb(0x55cde6)
const deeps = rgb(0x1769b8)

pub fn paint_water(brush: Brush, scene: Scene, square: Square) {
  depth = scene.depth(square)
  top = scene.top(square)

  // The ground shows through a puddle, and ash shows at any depth, since it can still be lifted.
  cover = min(0.5 + depth * 1.6, if scene.land.ash[square] > 0 { 0.6 } else { 0.95 })
  color =
    ground_color(scene.land, square).toward(shallows.toward(deeps, min(depth / 2.0, 1.0)), cover)
  for side in brush.camera.visible_sides() {
    brush.fill(top.wall(side, top.z - depth), shaded(color, brush.camera.exposure(side)))
  }

  brush.fill(top.tile(), color)
  paint_glints(brush, top, square)
  for side in Direction.all {
    if step(square, side) is some(next) and scene.depth(next) == 0.0 {
      paint_foam(brush, top, side)
    }
  }
}

fn paint_glints(brush: Brush, top: Spot, square: Square) {
  for glint in 0..2 {
    swell = (brush.time * 1.1 + scatter(square, glint) * 7.0).sin()
    x = (scatter(square, glint + 2) - 0.5) * 0.55 + swell * 0.04
    spot = top.plus(x, (scatter(square, glint + 4) - 0.5) * 0.7, 0.0)
    brush.line(
      [spot.plus(-0.08, 0.03, 0.0), spot.plus(0.08, -0.03, 0.0)],
      white.faded(0.2 + 0.18 * swell),
      0.02,
    )
  }
}

fn paint_foam(brush: Brush, top: Spot, side: Direction) {
  (left, right) = top.edge(side)
  reach = 0.05 + 0.015 * (brush.time * 1.6).sin()
  (x, y) = (-reach * F64(side.columns), -reach * F64(side.rows))
  brush.fill([left, right, right.plus(x, y, 0.0), left.plus(x, y, 0.0)], white.faded(0.4))
}

// Each square paints its own half of a stream, so that nearer ground can hide the rest.
pub fn paint_streams(brush: Brush, scene: Scene, square: Square) {
  var courses = List<(List<Spot>, F64)>()
  for stream in scene.streams {
    if stream.from != square and stream.to != square { continue }
    (from, brink, foot, to) = bends(scene, stream)
    width = min(0.03 + F64(stream.barrels).sqrt() * 0.016, 0.34)
    if scene.depth(square) == 0.0 {
      courses.push((if stream.from == square { [from, brink] } else { [foot, to] }, width))
    }

    if stream.to == square and from.z > to.z and brush.camera.is_nearer(to, from) {
      courses.push(([brink, foot], width))
    }
  }

  for (course, width) in courses { brush.line(course, shallows, width) }
  for (course, width) in courses { brush.dashes(course, white.faded(0.75), width * 0.28, 0.6) }
}

// A preview's spills go over all else on the island, since the block in hand, a cliff or the water
// that's there now could hide one.
pub fn paint_coming_spills(brush: Brush, scene: Scene) {
  water = scene.coming?.water else return
  var courses = List<List<Spot>>()
  for stream in scene.streams.filter(stream => stream.is_spill) {
    // It reaches only a little way into a lake, and a fall that faces away stays out of sight.
    (from, brink, foot, to) = bends(scene, stream)
    start = if water.is_wet(stream.from) { from.toward(brink, 0.5) } else { from }
    end = if water.is_wet(stream.to) { to.toward(foot, 0.5) } else { to }
    is_behind =
      brush.camera.shows_cliffs() and from.z > to.z and not brush.camera.is_nearer(to, from)
    courses.push(if is_behind { [start, brink] } else { [start, brink, foot, end] })
  }

  width = max(0.06, 2.5 / brush.camera.scale)
  for course in courses { brush.line(course, night.faded(0.75), width * 1.8) }
  for course in courses { brush.line(course, shallows, width) }
  for course in courses { brush.dashes(course, white, width * 0.45, 0.6) }
}

// A stream runs from the middle of one square to its brink, falls, and goes on to the next.
fn bends(scene: Scene, stream: Stream) -> (Spot, Spot, Spot, Spot) {
  (from, to) = (scene.top(stream.from), scene.top(stream.to))
  brink = from.toward(to, 0.5).at_height(from.z)
  (from, brink, brink.at_height(to.z), to)
}

// Projects the crater onto the canvas, and finds the square that's under the pointer.
import math { tau }
import ./grid { Direction, Square, column, row, squares }
import ./land { Land }
import ./rulers { ticks }
import ./water { block }

// A place in the world. x runs east and y south, in squares, and z runs up, in blocks.
pub data Spot { x: F64, y: F64, z: F64 }

// A place on the canvas, in CSS pixels.
pub data Point { x: F64, y: F64 }

pub fn Point.distance(self, other: Point) -> F64 { (@x - other.x).hypot(@y - other.y) }

pub fn middle(square: Square, z: F64) -> Spot {
  Spot { x: F64(column(square)) + 0.5, y: F64(row(square)) + 0.5, z }
}

pub fn in_blocks(level: Int) -> F64 { F64(level) / F64(block) }

// The far end is exact, or rounding could leave a film of water on dry ground.
pub fn mix(from: F64, to: F64, part: F64) -> F64 {
  if part == 1.0 { to } else { from + (to - from) * part }
}

pub fn Spot.plus(self, x: F64, y: F64, z: F64) -> Spot { Spot { x: @x + x, y: @y + y, z: @z + z } }

pub fn Spot.at_height(self, z: F64) -> Spot { Spot { ..self, z } }

pub fn Spot.toward(self, other: Spot, part: F64) -> Spot {
  Spot { x: mix(@x, other.x, part), y: mix(@y, other.y, part), z: mix(@z, other.z, part) }
}

pub fn Spot.square(self) -> Square {
  Square(
    @y.floor().to_int_clamped(0, grid.side - 1) * grid.side
      + @x.floor().to_int_clamped(0, grid.side - 1)
  )
}

// The corners of a level square around this spot.
pub fn Spot.tile(self, size: F64 = 1.0) -> List<Spot> {
  half = size / 2.0
  [(-half, -half), (half, -half), (half, half), (-half, half)].map(((x, y)) => @plus(x, y, 0.0))
}

// The two ends of one edge of that square.
pub fn Spot.edge(self, direction: Direction, size: F64 = 1.0) -> (Spot, Spot) {
  corners = @tile(size: size)
  (corners[Int(direction)], corners[(Int(direction) + 1) % 4])
}

// The upright face below that edge.
pub fn Spot.wall(self, direction: Direction, bottom: F64, size: F64 = 1.0) -> List<Spot> {
  (left, right) = @edge(direction, size: size)
  [left, right, right.at_height(bottom), left.at_height(bottom)]
}

// `turns` counts quarter turns. `tilt` goes from 0, for a flat map, to 1.
pub data Angle { turns: F64 = 0.0, tilt: F64 = 1.0 }

// The view is a little off square, so that two faces of each block show.
const skew = 0.36
const margin = 4.0

// At sea level, each square has this many squares of beach and surf around it, from side to side.
// On a phone, that may run off the edges.
fn beach(width: F64) -> F64 {
  if width < 500.0 { 1.3 } else { 2.6 }
}

// A flag or a lifted block needs this many blocks of room above the ground.
const headroom = 1.5

pub type Camera {
  sine: F64,
  cosine: F64,
  // The angle that takes back the map's turns from above, and is 0 when it's tilted.
  unturn: F64,
  pub readonly tilt: F64,
  // The nearest whole number of quarter turns.
  pub readonly turns: Int,
  // The pixels across one square.
  pub readonly scale: F64 = 1.0,
  origin: Point = Point { x: 0.0, y: 0.0 },
  // The canvas's bottom right corner.
  pub readonly limit: Point = Point { x: 0.0, y: 0.0 },
}

// Makes the land and its rulers as large as will fit on the canvas.
pub fn Camera.new(land: Land, angle: Angle, width: F64, height: F64) -> Camera {
  bearing = skew * angle.tilt + angle.turns * tau / 4.0
  turns = angle.turns.round().to_int() else panic("an angle isn't a number")
  unturn = (4.0 * (angle.turns / 4.0).round() - angle.turns) * tau / 4.0 * (1.0 - angle.tilt)
  unscaled = Camera { sine: bearing.sin(), cosine: bearing.cos(), unturn, tilt: angle.tilt, turns }
  ground = squares
    .filter(square => land.is_inside(square))
    .flat_map(
      square => middle(square, 0.0).tile(size: beach(width))
        + middle(square, F64(land.height(square)) + headroom).tile()
    )

  // The rulers change sides halfway through a turn. They get no room then, or the map would jump.
  away = 2.0 * (angle.turns - F64(turns)).abs()
  rulers = ticks(land, land, turns)
    .flat_map(tick => tick.spot.toward(ground[0], away).tile(size: 0.5 * (1.0 - away)))
  points = (ground + rulers).map(spot => unscaled.project(spot))
  (left, right) = extent(points.map(point => point.x))
  (top, bottom) = extent(points.map(point => point.y))
  fitted = min((width - 2.0 * margin) / (right - left), (height - 2.0 * margin) / (bottom - top))
  scale = max(fitted, 1.0)
  origin = Point {
    x: (width - (left + right) * scale) / 2.0,
    y: (height - (top + bottom) * scale) / 2.0,
  }

  Camera { ..unscaled, scale, origin, limit: Point { x: width, y: height } }
}

fn extent(values: [F64]) -> (F64, F64) { (values.min() else 0.0, values.max() else 1.0) }

fn Camera.nearness(self, x: F64, y: F64) -> F64 { x * @sine + y * @cosine }

pub fn Camera.is_nearer(self, a: Spot, b: Spot) -> Bool { @nearness(a.x - b.x, a.y - b.y) > 0.0 }

pub fn Camera.project(self, spot: Spot) -> Point {
  across = spot.x * @cosine - spot.y * @sine
  down = @nearness(spot.x, spot.y) * mix(1.0, 0.78, @tilt) - spot.z * 0.24 * @tilt
  Point { x: @origin.x + across * @scale, y: @origin.y + down * @scale }
}

// The far left corner of a square, which is the last part of it to be hidden.
pub fn Camera.corner_of(self, top: Spot) -> Point {
  point = @project(top)
  Point { x: point.x - mix(0.32, 0.2, @tilt) * @scale, y: point.y - 0.28 * @scale }
}

pub fn Camera.height_font_size(self) -> F64 { max(@scale * 0.18, 9.0) }

pub fn Camera.ruler_font_size(self) -> F64 { (@scale * 0.26).clamp(10.0, 15.0) }

// Which layout the signs and the heights have. It changes halfway between the two views.
pub fn Camera.is_above(self) -> Bool { @tilt < 0.5 }

// With any tilt at all, a cliff has some height on the screen, even while `is_above` holds.
pub fn Camera.shows_cliffs(self) -> Bool { @tilt > 0.0 }

// A spot that's east and south of another when the map is tilted. From above it's to the right and
// below, however the map is turned, so that what stands there never comes round to a height.
pub fn Camera.beside(self, spot: Spot, x: F64, y: F64) -> Spot {
  (sine, cosine) = (@unturn.sin(), @unturn.cos())
  spot.plus(x * cosine - y * sine, x * sine + y * cosine, 0.0)
}

// How squarely a wall is turned to the viewer, from 1 down to 0 or less if it can't be seen.
pub fn Camera.exposure(self, direction: Direction) -> F64 {
  @nearness(F64(direction.columns), F64(direction.rows))
}

pub fn Camera.visible_sides(self) -> List<Direction> {
  Direction.all.filter(direction => @exposure(direction) > 0.0)
}

pub fn Camera.back_to_front(self) -> List<Square> {
  squares.sorted_by(square => @nearness(F64(column(square)), F64(row(square))))
}

// The nearest square whose top or side covers the point. `tops` has each square's height in blocks,
// which is 0 outside the crater.
pub fn Camera.pick(self, tops: [F64], point: Point) -> Square? {
  @back_to_front().last_where(square => {
    top = middle(square, tops[square])
    top.z > 0.0
      and (@covers(top.tile(), point)
        or @visible_sides().any(side => @covers(top.wall(side, 0.0), point)))
  })
}

// A point is in a convex shape if it's on the same side of every edge.
fn Camera.covers(self, shape: [Spot], point: Point) -> Bool {
  sides = List.filled_by(shape.size, index => {
    from = @project(shape[index])
    to = @project(shape[(index + 1) % shape.size])
    (to.x - from.x) * (point.y - from.y) - (to.y - from.y) * (point.x - from.x)
  })

  sides.any(side => side > 0.0) != sides.any(side => side < 0.0)
}

// Finds room for a sign on the map as it's seen from above, where nothing may cover a height.
import ./camera { Camera, Point, Spot }
import ./grid { squares }
import ./rulers { ticks }
import ./scene { Scene }
import ./shapes { Patch, room_for_a_boat, room_for_houses }

// A part of the canvas, in pixels.
pub data Rect { center: Point, width: F64, height: F64 }

pub fn Rect.overlaps(self, other: Rect) -> Bool {
  (@center.x - other.center.x).abs() < (@width + other.width) / 2.0 and @is_level_with(other)
}

fn Rect.is_level_with(self, other: Rect) -> Bool {
  (@center.y - other.center.y).abs() < (@height + other.height) / 2.0
}

// All that a sign has to keep off: the heights, the rulers, the houses, the boats, and a preview's
// spills.
pub fn taken(scene: Scene, camera: Camera) -> List<Rect> {
  heights = squares
    .filter(square => scene.land.is_inside(square))
    .map(square => lettering(camera.corner_of(scene.top(square)), 1, camera.height_font_size()))

  // `paint_rulers` stands the rulers on the land as it was before any move. The land gives a tick
  // only its height, so the two agree on the flat map, and can differ only while it's tilting.
  rulers = ticks(scene.frame(), scene.land, camera.turns)
    .map(tick => lettering(camera.project(tick.spot), tick.text.size, camera.ruler_font_size()))

  houses = scene.game.crater.village.map(house => around(camera, scene.top(house), room_for_houses))
  boats = scene.boats.map(boat => around(camera, boat, room_for_a_boat))
  spills = scene.streams
    .filter(stream => stream.is_spill and scene.coming is not none)
    .map(
      stream => between(
        camera.project(scene.top(stream.from)),
        camera.project(scene.top(stream.to)),
      )
    )
  heights + rulers + houses + boats + spills
}

fn lettering(center: Point, letters: Int, font_size: F64) -> Rect {
  Rect { center, width: 0.7 * font_size * F64(letters) + 2.5, height: 0.8 * font_size + 2.5 }
}

pub fn around(camera: Camera, spot: Spot, patch: Patch) -> Rect {
  center = camera.project(camera.beside(spot, patch.right, patch.down))
  Rect { center, width: patch.size * camera.scale, height: patch.size * camera.scale }
}

fn between(from: Point, to: Point) -> Rect {
  center = Point { x: (from.x + to.x) / 2.0, y: (from.y + to.y) / 2.0 }
  Rect { center, width: (to.x - from.x).abs() + 4.0, height: (to.y - from.y).abs() + 4.0 }
}

// The nearest free place on the canvas, in the wanted row or a whole number of squares above or
// below it. The heights are in rows too, so a sign that fits between two of those fits between all.
pub fn nearest_room(wanted: Rect, taken: [Rect], camera: Camera) -> Point? {
  var best: Point? = none
  for rows in 0..=(camera.limit.y / camera.scale).to_int_clamped(0, 100) {
    away = F64(rows) * camera.scale
    for y in [wanted.center.y + away, wanted.center.y - away] {
      if best is some(found) and found.distance(wanted.center) <= away { return best }
      place = room_in_row(
        Rect { ..wanted, center: Point { ..wanted.center, y } },
        taken,
        camera.limit,
      ) else continue
      if best is some(found) and found.distance(wanted.center) <= place.distance(wanted.center) {
        continue
      }

      best = place
    }
  }

  best
}

// The nearest place is the wanted one, or else it's against something or the canvas's edge.
fn room_in_row(wanted: Rect, taken: [Rect], limit: Point) -> Point? {
  (half_width, half_height) = (wanted.width / 2.0, wanted.height / 2.0)
  if not (half_height <= wanted.center.y <= limit.y - half_height) { return none }
  in_row = taken.filter(other => other.is_level_with(wanted))
  var places: List<F64> = [wanted.center.x, half_width, limit.x - half_width]
  for other in in_row {
    reach = other.width / 2.0 + half_width + 0.5
    places.extend([other.center.x + reach, other.center.x - reach])
  }

  places.sort_by(x => (x - wanted.center.x).abs())
  places.map(x => Point { ..wanted.center, x }).first_where(center => {
    half_width <= center.x <= limit.x - half_width
      and not in_row.any(other => other.overlaps(Rect { ..wanted, center }))
  })
}

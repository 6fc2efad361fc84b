// The signs on the map, which give each jetty's mark and each lake's level, and where they go.
import ./camera { Camera, Point, Spot, in_blocks }
import ./fleet { Boat }
import ./grid { Square, column, neighbors, row, squares }
import ./room { Rect, around, nearest_room, taken }
import ./scene { Scene }
import ./words { meters }

// `boat` is the one whose mark this is. A sign that had to leave its square is tied to it at
// `anchor`. Sizes are in pixels.
pub data Sign {
  text: Text,
  center: Point,
  font_size: F64,
  boat: Boat? = none,
  anchor: Point? = none,
}

pub fn Sign.width(self) -> F64 { @font_size * (0.62 * F64(@text.char_count()) + 0.8) }

pub fn Sign.height(self) -> F64 { @font_size * 1.5 }

fn Sign.rect(self) -> Rect { Rect { center: @center, width: @width(), height: @height() } }

fn Sign.overlaps(self, other: Sign) -> Bool { @rect().overlaps(other.rect()) }

pub fn signs(scene: Scene, camera: Camera) -> List<Sign> {
  font_size = (camera.scale * 0.21).clamp(9.0, 14.0).round()
  var wanted = List<(Sign, Spot)>()
  for jetty in scene.jetties {
    top = scene.top(jetty.square)
    center = camera.project(signpost_top(camera, top, in_blocks(jetty.mark)))
    var flag = Sign { text: meters(jetty.mark), center, font_size, boat: jetty.boat }
    flag.center.x += flag.width() / 2.0 - 2.0

    // A made crater may have a jetty at its very edge, or a mark far above its ground.
    flag.center.x = min(flag.center.x, camera.limit.x - flag.width() / 2.0)
    flag.center.y = max(flag.center.y, flag.height() / 2.0)
    wanted.push((flag, top))
  }

  if scene.is_settled {
    for lake in (scene.coming else scene.game).water.lakes() {
      square = clearest(scene, lake)
      text = level_text(scene, square, has_room: camera.scale > 45.0 and lake.size > 2)
      top = scene.top(square)
      wanted.push((Sign { text, center: camera.project(top), font_size }, top))
    }
  }

  if camera.is_above() { return placed_from_above(wanted, scene, camera) }
  var placed = List<Sign>()
  for (sign, _) in wanted { place(edit placed, sign) }
  placed
}

pub fn signpost_top(camera: Camera, surface: Spot, mark: F64) -> Spot {
  camera.beside(surface, 0.33, -0.4).at_height(max(mark, surface.z) + 1.3)
}

fn place(edit placed: List<Sign>, take sign: Sign) {
  while placed.any(other => other.overlaps(sign)) { sign.center.y += 2.0 }
  placed.push(sign)
}

// Each sign goes on its square, halfway between two rows of heights, or else as near as there's
// room.
fn placed_from_above(wanted: [(Sign, Spot)], scene: Scene, camera: Camera) -> List<Sign> {
  var obstacles = taken(scene, camera), placed = List<Sign>()
  for (sign, top) in wanted {
    home = camera.project(camera.beside(top, if sign.boat is none { 0.0 } else { 0.15 }, 0.22))
    var moved = Sign { ..sign, center: home }
    moved.center = nearest_room(moved.rect(), obstacles, camera) else home
    if not moved.rect().overlaps(around(camera, top, 0.0, 0.0, 1.1)) { moved.anchor = home }
    obstacles.push(moved.rect())
    placed.push(moved)
  }

  placed
}

// In a preview, a sign also gives the level that's there now.
fn level_text(scene: Scene, square: Square, has_room: Bool = true) -> Text {
  now = scene.game.water
  level = (scene.coming else scene.game).water.surface[square]
  is_changing = now.is_wet(square) and now.surface[square] != level
  if has_room and is_changing {
    "{meters(now.surface[square])} → {meters(level)}"
  } else {
    meters(level)
  }
}

// A square of the lake that's clear of any boat, jetty or ash, and as near its middle as can be.
fn clearest(scene: Scene, lake: [Square]) -> Square {
  busy = squares.filter(square => scene.game.is_occupied(square) or scene.land.ash[square] > 0)
    + scene.drops
  best = lake.max_by(square => {
    room = busy.map(other => distance(square, other)).min() else 2
    (min(room, 2), neighbors(square).count(next => lake.has(next)))
  })

  best else panic("a lake has no squares")
}

fn distance(a: Square, b: Square) -> Int { (column(a) - column(b)).abs() + (row(a) - row(b)).abs() }

// The signs on the map, which give each jetty's mark and each lake's level, and where they go.
import ./camera { Camera, Point, Spot, in_blocks }
import ./fleet { Boat }
import ./grid { Square, column, neighbors, row, squares }
import ./room { Rect, around, nearest_room, taken }
import ./scene { Jetty, Scene }
import ./shapes { Patch }
import ./words { meters }

// `boat` is the one whose mark this is. A sign that had to leave its square is tied to it at
// `anchor`. Sizes are in pixels.
pub data Sign {
  text: Text,
  center: Point,
  font_size: F64,
  boat: Boat? = none,
  anchor: Point? = none,
}

pub fn Sign.width(self) -> F64 { @font_size * (0.62 * F64(@text.char_count()) + 0.8) }

pub fn Sign.height(self) -> F64 { @font_size * 1.5 }

fn Sign.rect(self) -> Rect { Rect { center: @center, width: @width(), height: @height() } }

fn Sign.overlaps(self, other: Sign) -> Bool { @rect().overlaps(other.rect()) }

// What a sign has to say, before it has a place. It's about the surface at `top`, and it's a flag
// if it has a jetty.
data Notice { text: Text, top: Spot, jetty: Jetty? = none }

fn Notice.sign_at(self, center: Point, camera: Camera) -> Sign {
  font_size = (camera.scale * 0.21).clamp(9.0, 14.0).round()
  Sign { text: @text, center, font_size, boat: @jetty?.boat }
}

pub fn signs(scene: Scene, camera: Camera) -> List<Sign> {
  wanted = notices(scene, camera)
  if camera.is_above() {
    placed_from_above(wanted, scene, camera)
  } else {
    placed_when_tilted(wanted, camera)
  }
}

// The flags come first, so they get the best places.
fn notices(scene: Scene, camera: Camera) -> List<Notice> {
  flags = scene.jetties.map(jetty => Notice {
    text: meters(jetty.mark),
    top: scene.top(jetty.square),
    jetty,
  })

  if not scene.is_settled { return flags }
  levels = (scene.coming else scene.game).water.lakes().map(lake => {
    square = clearest(scene, lake)
    text = level_text(scene, square, has_room: camera.scale > 45.0 and lake.size > 2)
    Notice { text, top: scene.top(square) }
  })

  flags + levels
}

// A flag flies from its post, and a level lies on its lake. Each slides down until it's clear of
// the others.
fn placed_when_tilted(wanted: [Notice], camera: Camera) -> List<Sign> {
  var placed = List<Sign>()
  for notice in wanted {
    var sign = if notice.jetty is some(jetty) {
      flag_on_its_post(notice, jetty, camera)
    } else {
      notice.sign_at(camera.project(notice.top), camera)
    }

    while placed.any(other => other.overlaps(sign)) { sign.center.y += 2.0 }
    placed.push(sign)
  }

  placed
}

fn flag_on_its_post(notice: Notice, jetty: Jetty, camera: Camera) -> Sign {
  post = signpost_top(camera, notice.top, in_blocks(jetty.mark))
  var flag = notice.sign_at(camera.project(post), camera)
  flag.center.x += flag.width() / 2.0 - 2.0

  // A made crater may have a jetty at its very edge, or a mark far above its ground.
  flag.center.x = min(flag.center.x, camera.limit.x - flag.width() / 2.0)
  flag.center.y = max(flag.center.y, flag.height() / 2.0)
  flag
}

pub fn signpost_top(camera: Camera, surface: Spot, mark: F64) -> Spot {
  camera.beside(surface, 0.33, -0.4).at_height(max(mark, surface.z) + 1.3)
}

// A sign that touches this needs no line back to its square.
const own_square = Patch { right: 0.0, down: 0.0, size: 1.1 }

// Each sign goes on its square, halfway between two rows of heights, or else as near as there's
// room.
fn placed_from_above(wanted: [Notice], scene: Scene, camera: Camera) -> List<Sign> {
  var obstacles = taken(scene, camera), placed = List<Sign>()
  for notice in wanted {
    right = if notice.jetty is none { 0.0 } else { 0.15 }
    home = camera.project(camera.beside(notice.top, right, 0.22))
    var sign = notice.sign_at(home, camera)
    sign.center = nearest_room(sign.rect(), obstacles, camera) else home
    if not sign.rect().overlaps(around(camera, notice.top, own_square)) { sign.anchor = home }
    obstacles.push(sign.rect())
    placed.push(sign)
  }

  placed
}

// In a preview, a sign also gives the level that's there now.
fn level_text(scene: Scene, square: Square, has_room: Bool = true) -> Text {
  now = scene.game.water
  level = (scene.coming else scene.game).water.surface[square]
  is_changing = now.is_wet(square) and now.surface[square] != level
  if has_room and is_changing {
    "{meters(now.surface[square])} → {meters(level)}"
  } else {
    meters(level)
  }
}

// A square of the lake that's clear of any boat, jetty or ash, and as near its middle as can be.
fn clearest(scene: Scene, lake: [Square]) -> Square {
  busy = squares.filter(square => scene.game.is_occupied(square) or scene.land.ash[square] > 0)
    + scene.drops
  best = lake.max_by(square => {
    room = busy.map(other => distance(square, other)).min() else 2
    (min(room, 2), neighbors(square).count(next => lake.has(next)))
  })

  best else panic("a lake has no squares")
}

fn distance(a: Square, b: Square) -> Int { (column(a) - column(b)).abs() + (row(a) - row(b)).abs() }

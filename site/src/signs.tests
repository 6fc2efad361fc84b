import random
import ./camera { Angle, middle }
import ./crater { Crater }
import ./craters { craters }
import ./design { Plot, blank }
import ./game { Game }
import ./grid { is_on_map }
import ./rulers { ticks }
import ./scene { building, choosing }
import ./session { Session }
import ./helpers/games { preview_move, previewing }
import ./helpers/samples { random_design }

fn signs_for(session: Session, width: F64) -> List<Sign> {
  signs(choosing(session, none), Camera(session.game.land, Angle {}, width, width))
}

test "the signs give the marks, and the levels that a dam would leave on each side" {
  expect signs_for(Session(craters[2]), 800.0).map(sign => sign.text) == ["2.40", "2.00", "1.79"]
  dam = previewing(2, "E4-E5 E6-E5")
  expect signs_for(dam, 800.0).map(sign => sign.text) == ["2.40", "2.00", "2.00 → 2.37", "2.00"]
}

test "on a phone, no sign covers another" {
  var session = Session(craters[each(0..craters.size)])
  for move in copy session.game.crater.solution {
    preview_move(edit session, move)
    shown = signs_for(session, 360.0)
    expect shown.all(sign => shown.count(other => other.overlaps(sign)) == 1)
    session.drop()
  }
}

test "a flag stays on the canvas, wherever its jetty is and however high its mark" {
  crater = Crater("Low", chart: "1 1 1 1 1 1 1 1 1a 1A", marks: [900], forecast: [1])
  camera = Camera(crater.land, Angle { turns: F64(each(0..4)), tilt: each(0.0, 1.0) }, 320.0, 320.0)
  flag = signs(Scene(Game(crater)), camera)[0]
  expect flag.width() / 2.0 <= flag.center.x <= 320.0 - flag.width() / 2.0
  expect flag.height() / 2.0 <= flag.center.y <= 320.0 - flag.height() / 2.0
}

// The canvas on two phones, on two that are on their sides, and on two larger screens.
const canvases: List<(F64, F64)> = [
  (320.0, 320.0), (390.0, 390.0), (568.0, 240.0), (380.0, 180.0), (818.0, 530.0), (1450.0, 950.0),
]

fn is_over(sign: Sign, point: Point, across: F64, down: F64) -> Bool {
  (sign.center.x - point.x).abs() < (sign.width() + across) / 2.0
    and (sign.center.y - point.y).abs() < (sign.height() + down) / 2.0
}

fn expect_all_to_be_readable(scene: Scene, canvas: (F64, F64), turns: Int) {
  camera = Camera(scene.frame(), Angle { turns: F64(turns), tilt: 0.0 }, canvas.0, canvas.1)
  font = max(0.18 * camera.scale, 9.0)
  heights =
    squares.filter(it => scene.land.is_inside(it)).map(it => camera.corner_of(middle(it, 0.0)))
  props = (scene.boats + scene.game.crater.village.map(it => middle(it, 0.0))).map(
    it => camera.project(it)
  )
  rulers = ticks(scene.frame(), scene.land, turns).map(tick => camera.project(tick.spot))
  shown = signs(scene, camera)
  expect shown.size == scene.jetties.size + (scene.coming else scene.game).water.lakes().size
  for sign in shown {
    expect not heights.any(point => is_over(sign, point, 0.7 * font + 2.0, 0.8 * font + 2.0))
    expect not props.any(
      point => is_over(
        sign,
        Point { ..point, x: point.x + 0.14 * camera.scale },
        0.55 * camera.scale,
        0.6 * camera.scale,
      )
    )
    expect not rulers.any(point => is_over(sign, point, 10.0, 10.0))
    expect shown.count(other => other.overlaps(sign)) == 1
    expect sign.width() / 2.0 <= sign.center.x <= canvas.0 - sign.width() / 2.0
    expect sign.height() / 2.0 <= sign.center.y <= canvas.1 - sign.height() / 2.0
  }
}

test "from above, no sign covers anything in the ten, in play or in a preview" {
  set_time_limit(120s)
  var session = Session(craters[each(0..craters.size)])
  var scenes: List<Scene> = [Scene(session.game)]
  for move in copy session.game.crater.solution {
    preview_move(edit session, move)
    scenes.push(choosing(session, none))
    session.drop()
    scenes.push(Scene(session.game))
  }

  for scene in scenes {
    for canvas in canvases {
      for turns in 0..4 { expect_all_to_be_readable(scene, canvas, turns) }
    }
  }
}

test "from above, no sign covers anything in a made crater, or in the workshop" (seed: u64) {
  set_time_limit(120s)
  var rng = random.new(seed)
  design = random_design(seed)
  for scene in [building(design), Scene(Game(design.crater()))] {
    expect_all_to_be_readable(scene, canvases[rng.below(canvases.size)], rng.below(4))
  }
}

test "from above, there's room for as many lakes as there can be, with a house between each two" {
  set_time_limit(120s)
  var design = blank
  for square in squares.filter(is_on_map) {
    is_low = (column(square) + row(square)) % 2 == 0
    design.plots[square] = if is_low { Plot { rock: 1 } } else { Plot { rock: 9, fixture: :house } }
  }

  scene = building(design)
  expect scene.game.water.lakes().size == 32
  expect_all_to_be_readable(scene, canvases[each(0..canvases.size)], each(0..4))
}

test "from above, a flag is on its jetty's square if there's room, and else tied to it" {
  scene = Scene(Game(craters[9]))
  (canvas, is_cramped) = each((canvases[0], false), (canvases[4], false), (canvases[3], true))
  camera = Camera(scene.land, Angle { turns: F64(each(0..4)), tilt: 0.0 }, canvas.0, canvas.1)
  shown = signs(scene, camera)
  expect shown.any(sign => sign.anchor is not none) == is_cramped
  for at, jetty in scene.jetties {
    expect shown[at].text == ["2.50", "2.00", "5.00"][at]
    if shown[at].anchor is some(anchor) {
      expect scene.square_at(camera, anchor) == jetty.square
    } else {
      expect is_over(
        shown[at],
        camera.project(middle(jetty.square, 0.0)),
        camera.scale,
        camera.scale,
      )
    }
  }
}

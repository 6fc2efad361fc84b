import ./grid { name, named }
import ./helpers/games { played }

// The leak is plugged, and the lake rises from 2.00 m to 2.32 m.
fn plugging(seconds: F64) -> Playback {
  Playback { before: played(1, moves: "E6-E7"), after: played(1, moves: "E6-E7 E7-D7"), seconds }
}

test "a playback ends on the game's own water and boats" {
  playback = plugging(sailed)
  still = Scene(playback.after)
  last = playback.scene()
  expect playback.is_over() and last.boats == still.boats
  expect squares.all(square => last.depth(square) == still.depth(square))
}

test "a terrace stays dry until the lake reaches it" {
  before = played(7)
  after = played(7, moves: "C4-C3")
  early = Playback { before, after, seconds: 0.7 }.scene()
  expect after.water.is_wet(named("B6")) and early.depth(named("B6")) == 0.0
  expect early.depth(named("C6")) > 0.2
}

test "no water appears where a block was lifted from dry ground" {
  scene = plugging(0.25 * F64(each(0..8))).scene()
  expect scene.depth(named("E7")) == 0.0 and scene.depth(named("D7")) == 0.0
}

test "a boat waits for the rain, and then keeps to the water" {
  expect name(plugging(rained).scene().boats[0].square()) == "C3"
  scene = plugging(rained + 0.1 * F64(each(0..12))).scene()
  expect scene.depth(scene.boats[0].square()) > 0.2
}

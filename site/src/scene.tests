import random
import ./camera { Angle }
import ./craters { craters }
import ./grid { name, named, neighbors }
import ./helpers/games { ledger, make_move, played, previewing }
import ./helpers/samples { ponds, with_paint }

test "the streams run through the notch, and out over the rim" {
  shown = Scene(played(0, moves: "C4-D4")).streams.filter(stream => stream.barrels > 20)
  ways = shown.map(stream => "{name(stream.from)}-{name(stream.to)}")
  expect ways.sorted() == ["C3-C4", "C4-C5", "D6-D7", "D7-D8"]
}

test "nothing runs before the first rain" { expect Scene(played(0)).streams.is_empty() }

fn preview_of(crater: Int, moves: Str) -> Scene { choosing(previewing(crater, moves), none) }

test "a preview shows the streams that the move then makes" {
  expect preview_of(0, "C4-D4").streams == Scene(played(0, moves: "C4-D4")).streams
}

// The streams that run to or from these squares.
fn streams_by(scene: Scene, names: Str) -> List<Text> {
  near = names.words().list().map(named)
  found = scene.streams.filter(stream => near.has(stream.from) or near.has(stream.to))
  found.map(stream => "{name(stream.from)}-{name(stream.to)}: {stream.barrels}").sorted()
}

test "a small spill is drawn, by the outlet that it takes" {
  moat = preview_of(8, "G4-G5 G5-G4")
  expect streams_by(moat, "G4 C5 C6") == ["G3-G4: 12", "G4-G5: 12"]
  coming = moat.coming else panic("there's no preview")
  expect ["G3", "G5"].map(it => coming.water.surface[named(it)]) == [300, 224]
  expect ledger(coming) == "2375 = 1895 + 480"
  expect streams_by(preview_of(8, "C6-B6 B6-C6"), "G4 C5 C6") == ["G3-G4: 2", "G4-G5: 2"]
  expect streams_by(preview_of(5, "D5-C5 E6-E5 G9-H9"), "D6") == ["D5-D6: 15", "D6-C6: 15"]
}

test "a preview shows each boat where the move then leaves it" {
  crater = craters[each(0..craters.size)]
  var session = Session(crater)
  for move in crater.solution {
    session.lift(move.from)
    expect choosing(session, none).boats == Scene(session.game).boats
    session.aim(move.to)
    previewed = choosing(session, none).boats
    session.drop()
    expect previewed == Scene(session.game).boats
  }
}

// Walks up the line of sight, with a little room to spare, and looks for anything in the way.
fn is_in_view(scene: Scene, camera: Camera, spot: Spot) -> Bool {
  (east, south) = (camera.exposure(:east), camera.exposure(:south))
  here = camera.project(spot).y
  climb = (camera.project(spot.plus(east, south, 0.0)).y - here)
    / (here - camera.project(spot.plus(0.0, 0.0, 1.0)).y)
  for step in 0..100 {
    far = 0.03 * F64(step)
    for corner in spot.plus(far * east, far * south, far * climb).tile(size: 0.06) {
      if scene.top(corner.square()).z > corner.z { return false }
    }
  }

  true
}

test "the pointer finds whichever square is drawn under it, with or without a block in hand" (
  seed: u64,
) {
  var rng = random.new(seed)
  crater = craters[rng.below(craters.size)]
  var session = Session(crater)
  for move in crater.solution[..rng.below(crater.par())] { make_move(edit session, move) }

  moves = session.game.allowed_moves()
  move = moves[rng.below(moves.size)]
  if rng.below(4) > 0 { session.lift(move.from) }
  if rng.below(2) > 0 { session.aim(move.to) }
  scene = choosing(session, none)
  camera = Camera(crater.land, Angle { turns: F64(rng.below(4)) }, 700.0, 600.0)
  for square in neighbors(move.from) + [move.from] {
    spot = scene.top(square).plus(0.9 * rng.float() - 0.45, 0.9 * rng.float() - 0.45, 0.0)
    if crater.land.is_inside(square) and is_in_view(scene, camera, spot) {
      expect square_seen(session, camera, camera.project(spot)) == square
    }
  }
}

test "the workshop shows a boat and a jetty that have no partners" {
  scene = building(with_paint(with_paint(ponds, "D2", :no_fixture), "A1", :boat(:heather)))
  expect scene.fleet == [:heather] and scene.boats == [middle(named("A1"), 5.0)]
  expect scene.jetties == [Jetty { boat: :poppy, square: named("E2"), mark: 200 }]
}

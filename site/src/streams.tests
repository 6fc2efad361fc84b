import random
import ./crater { Crater }
import ./craters { craters }
import ./game { Game }
import ./grid { name }
import ./land { Move }
import ./scene { Scene, choosing }
import ./session { Session }
import ./helpers/games { after_moves, modeled_turn, preview_move }
import ./helpers/samples { random_design }

// Whether drawn streams lead to the square from a lake, over ground that's level with it.
fn is_fed(scene: Scene, square: Square, is_lake: pure fn(Square) -> Bool) -> Bool {
  surface = (scene.coming else panic("there's no preview")).water.surface
  var found: List<Square> = [square], at = 0
  while at < found.size {
    for stream in scene.streams {
      if stream.to != found[at] or found.has(stream.from) { continue }
      if surface[stream.from] == surface[square] { found.push(stream.from) }
    }

    at += 1
  }

  found.any(is_lake)
}

// Checks the preview of the session's move, and returns the number of spills in it.
fn expect_true_streams(session: Session, move: Move) -> Int {
  scene = choosing(session, none)
  (before, after) = (session.game, scene.coming else panic("there's no preview"))
  rain = before.crater.forecast[before.moves.size]
  model = modeled_turn(before, move, rain, rotations: Int(before.crater.facing))

  // An outlet that ends up under water has joined two lakes into one.
  spills = model.spills.filter(spill => model.surface[spill.drop] == model.ground[spill.drop])
  for spill in spills {
    expect scene.streams.any(stream => stream.from == spill.drop and stream.to == spill.foot)
    expect is_fed(scene, Square(spill.drop), square => after.water.is_wet(square))
  }

  // Only a lake's water is drawn below the limit for runoff.
  for stream in scene.streams.filter(stream => stream.barrels <= 2 * rain) {
    expect is_fed(scene, stream.from, it => after.water.is_wet(it) or before.water.is_wet(it))
  }

  spills.size
}

fn spills_in_a_game(crater: Crater, seed: u64) -> Int {
  var rng = random.new(seed), session = Session(crater), spills = 0
  loop {
    moves = session.game.allowed_moves()
    if moves.is_empty() { return spills }
    move = moves[rng.below(moves.size)]
    preview_move(edit session, move)
    spills += expect_true_streams(session, move)
    session.drop()
  }
}

test "in each of the ten, a preview draws every spill that the model finds" {
  set_time_limit(120s)
  crater = craters[each(0..craters.size)]
  var spills = 0
  for seed in 0..8 { spills += spills_in_a_game(crater, u64(seed)) }
  expect spills > 0
}

test "in any made crater, a preview draws every spill that the model finds" (seed: u64) {
  set_time_limit(120s)
  _ = spills_in_a_game(random_design(seed).crater(), seed)
}

test "a puddle that's let out is drawn from its shore, though it drains dry" {
  chart = """
    3a 3  3
    3  1  2*
    3A 3  2
    """
  start = Game(Crater("Puddle", chart: chart, marks: [400], forecast: [10]))
  game = after_moves(start, "C2-C3")
  expect Scene(game).streams.map(it => "{name(it.from)}-{name(it.to)}: {it.barrels}").sorted()
    == ["B2-C2: 11", "C2-D2: 21"]
}

// What has to hold for any crater that the workshop can make.
import random
import ./camera { Angle, Camera }
import ./edits { with_mark }
import ./faults { faults_of }
import ./game { Game }
import ./grid { Direction }
import ./link { pack, unpack }
import ./made { Made }
import ./playback { Playback }
import ./scene { building, choosing }
import ./session { Session }
import ./shifts { Shift, shifted }
import ./signs { signs }
import ./helpers/games { expect_the_same_play, modeled_turn, preview_move }
import ./helpers/model { slowly_settled }
import ./helpers/samples { random_design }

fn levels(game: Game) -> List<Int> { game.water.surface.map(level => Int(level)) }

test "any design can be shown, and starts with the lakes that the model says" (seed: u64) {
  set_time_limit(120s)
  design = random_design(seed)
  ground = design.plots.map(plot => 100 * (plot.rock + plot.ash))
  poured = design.plots.map(plot => if plot.rock > 0 { plot.barrels + 1 } else { 0 })
  model = slowly_settled(ground, poured, rotations: Int(design.facing))
  scene = building(design)
  expect levels(scene.game) == model.surface and scene.game.fallen == poured.sum() - model.lost
  shown = signs(scene, Camera(scene.frame(), Angle {}, 360.0, 360.0))
  expect shown.size == scene.jetties.size + scene.game.water.lakes().size
}

test "a crater with no faults has a move until it's over, and each goes as previewed and as the model says" (
  seed: u64,
) {
  set_time_limit(120s)
  design = random_design(seed)
  if not faults_of(design).is_empty() { return }
  var rng = random.new(seed), session = Session(design.crater())
  for rain in design.forecast {
    before = copy session.game
    moves = before.allowed_moves()
    move = moves[rng.below(moves.size)]
    preview_move(edit session, move)
    previewed = choosing(session, none)
    session.drop()
    game = copy session.game
    expect previewed.coming == game and game.fallen == game.water.barrels() + game.lost
    for seconds in [0.1, 1.0, 2.5] {
      expect Playback { before, after: game, seconds }.scene().boats.size == game.boats.size
    }

    expect levels(game) == modeled_turn(before, move, rain, rotations: Int(design.facing)).surface
    if game.outcome() != :playing { break }
  }

  expect session.game.outcome() != :playing
}

test "a crater that has been won plays the same for whoever gets its link" {
  set_time_limit(120s)
  var sent = 0
  for seed in 0..150 {
    rough = random_design(u64(seed))
    if not faults_of(rough).is_empty() { continue }

    // Putting the mark where a move leaves the lake often makes that move a win.
    start = Game(rough.crater())
    move = start.allowed_moves()[0]
    voyage = start.crater.voyages[0]
    level = start.after(move)?.water.surface[voyage.jetty] else panic("not allowed")
    design = with_mark(rough, voyage.boat, level) catch _ { continue }
    var made = Made { name: "Rough", design }
    made.record_win([move])
    if made.win.is_empty() { continue }
    opened = unpack(pack(made)) else panic("a fair link was refused")
    expect Game(opened.crater()).after(move) == Game(made.crater()).after(move)
    sent += 1
  }

  expect sent >= 10
}

test "any design plays the same after a slide or a rotation, and can be moved back" (
  seed: u64,
  shift: Shift,
) {
  set_time_limit(120s)
  var made = Made { name: "Rough", design: random_design(seed) }
  for way in [Direction.east, Direction.south] {
    made = shifted(made, :slide(way)) catch _ { continue }
  }

  var rng = random.new(seed), game = Game(made.crater())
  while game.outcome() == :playing {
    moves = game.allowed_moves()
    if moves.is_empty() { break }
    game = game.after(moves[rng.below(moves.size)]) else panic("not allowed")
  }

  made.bookmark.moves = game.moves
  var moved = shifted(made, shift) catch _ { return }
  expect_the_same_play(made, shift, game.moves)
  expect faults_of(moved.design).size == faults_of(made.design).size
  match shift {
    :slide(way) => moved = shifted(moved, :slide(way.turned(2)))
    :rotate => for _ in 0..3 { moved = shifted(moved, :rotate) }
  }

  expect moved == made
}

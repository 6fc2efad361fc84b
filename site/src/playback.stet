// Plays out a move that has been made: the block lands, the rain falls, and then the boats sail.
import math { pi }
import ./boats { channel }
import ./camera { Spot, in_blocks, mix }
import ./game { Game }
import ./grid { Square, area, squares, squares_where }
import ./reach { spread }
import ./scene { Scene, hover }
import ./water { Water }

// When each part ends, in seconds from the start.
const landed = 0.2
const rained = 1.8
const sailed = 3.0

pub data Playback { before: Game, after: Game, seconds: F64 = 0.0 }

pub fn Playback.is_over(self) -> Bool {
  @seconds >= if @before.boats == @after.boats { rained } else { sailed }
}

pub fn Playback.scene(self) -> Scene {
  if @seconds < landed { return @landing() }
  var scene = Scene(@after)
  storm = @progress(landed, rained)
  from = extended(@before.water, @after.water)
  to = extended(@after.water, @before.water)
  scene.levels = squares.map(square => mix(from[square], to[square], eased(storm)))
  scene.is_settled = false
  scene.downpour = (storm * pi).sin()
  scene.boats = List.filled_by(scene.boats.size, boat => @boat_spot(scene, boat))
  scene
}

fn Playback.landing(self) -> Scene {
  move = @after.moves[@before.moves.size]
  var scene = Scene(@before)
  scene.take_block(move.from)
  scene.streams = []
  fall = @progress(0.0, landed)
  scene.lifted = scene.top(move.to).plus(0.0, 0.0, hover * (1.0 - fall * fall))
  scene
}

fn Playback.boat_spot(self, scene: Scene, boat: Int) -> Spot {
  end = @after.boats[boat]
  way = channel(@after.water, @before.boats[boat], end) else return scene.top(end)
  distance = eased(@progress(rained, sailed)) * F64(way.size - 1)
  passed = distance.floor().to_int_clamped(0, way.size - 1)
  scene.top(way[passed]).toward(scene.top(way.get(passed + 1) else end), distance - F64(passed))
}

fn Playback.progress(self, start: F64, end: F64) -> F64 {
  ((@seconds - start) / (end - start)).clamp(0.0, 1.0)
}

fn eased(part: F64) -> F64 { part * part * (3.0 - 2.0 * part) }

// The water's levels, with each lake carried on underground wherever the other water covers more.
// A lake then rises or falls as one sheet, and wets a terrace only when it gets there.
fn extended(water: Water, other: Water) -> List<F64> {
  var levels = squares.map(square => {
    bed = min(water.ground[square], other.ground[square])
    in_blocks(if water.is_wet(square) { water.surface[square] } else { bed })
  })

  shared = squares.filter(square => water.is_wet(square) and other.is_wet(square))
  for step in spread(shared, squares_where(square => other.is_wet(square))).steps {
    levels[step.from] = min(levels[step.from], levels[step.to])
  }

  levels
}

// What there is to see at one instant, as plain values for the painter.
import ./camera { Spot, in_blocks, middle }
import ./game { Game }
import ./grid { Square, squares }
import ./land { Land }
import ./streams { streams }
import ./water { Flow }

pub data Scene {
  game: Game,
  land: Land,
  // The top of each square's water, in blocks. The square is dry unless this is above its ground.
  levels: List<F64>,
  streams: List<Flow>,
  boats: List<Spot>,
}

pub fn Scene.new(game: Game) -> Scene {
  levels = squares.map(square => in_blocks(game.water.surface[square]))
  boats = game.boats.map(square => middle(square, levels[square]))
  Scene { game, land: game.land, levels, streams: streams_of(game), boats }
}

// A stream has to carry more than the rain of two squares.
fn streams_of(game: Game) -> List<Flow> {
  if game.moves.is_empty() { return [] }
  streams(game.flows, game.water, 2 * game.crater.forecast[game.moves.size - 1])
}

pub fn Scene.depth(self, square: Square) -> F64 {
  max(@levels[square] - F64(@land.height(square)), 0.0)
}

// The middle of the square's surface, wet or dry.
pub fn Scene.top(self, square: Square) -> Spot {
  middle(square, max(@levels[square], F64(@land.height(square))))
}

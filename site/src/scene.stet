// What there is to see at one instant, as plain values for the painter.
import ./camera { Camera, Point, Spot, in_blocks, middle }
import ./game { Game }
import ./grid { Square, squares }
import ./land { Land }
import ./session { Session }
import ./streams { streams }
import ./water { Flow }

pub data Scene {
  game: Game,
  land: Land,
  // The top of each square's water, in blocks. The square is dry unless this is above its ground.
  levels: List<F64>,
  streams: List<Flow>,
  // Each boat's waterline. In a preview, that's where the move will leave it.
  boats: List<Spot>,
  // The underside of the block that's in the air.
  lifted: Spot? = none,
  // How hard it's raining, from 0 to 1.
  downpour: F64 = 0.0,
  is_settled: Bool = true,
  drops: List<Square> = [],
  cursor: Square? = none,
  // The game that the previewed move leads to.
  coming: Game? = none,
}

pub fn Scene.new(game: Game) -> Scene {
  levels = squares.map(square => in_blocks(game.water.surface[square]))
  Scene { game, land: game.land, levels, streams: streams_of(game), boats: boats_of(game) }
}

fn boats_of(game: Game) -> List<Spot> {
  game.boats.map(square => middle(square, in_blocks(game.water.surface[square])))
}

// How many blocks above the surface a lifted one hangs.
pub const hover = 1.1

// The game while the player is choosing a move.
pub fn choosing(session: Session, cursor: Square?) -> Scene {
  var scene = Scene(session.game)
  scene.cursor = cursor
  held = session.held else return scene
  scene.take_block(held)
  scene.drops = session.drops()
  scene.lifted = scene.top(session.aimed_at() else held).plus(0.0, 0.0, hover)
  scene.streams = []
  if session.preview is some(preview) {
    scene.coming = preview.game
    scene.streams = streams_of(preview.game)
    scene.boats = boats_of(preview.game)
  }

  scene
}

// The square that the player sees at a point of the canvas.
pub fn square_seen(session: Session, camera: Camera, point: Point) -> Square? {
  choosing(session, none).square_at(camera, point)
}

// The water waits for the block to be dropped before it runs into the gap.
pub fn Scene.take_block(edit self, square: Square) {
  if @depth(square) == 0.0 { @levels[square] -= 1.0 }
  @land.ash[square] -= 1
}

// A stream has to carry more than the rain of two squares.
fn streams_of(game: Game) -> List<Flow> {
  if game.moves.is_empty() { return [] }
  streams(game.flows, game.water, 2 * game.crater.forecast[game.moves.size - 1])
}

pub fn Scene.depth(self, square: Square) -> F64 {
  max(@levels[square] - F64(@land.height(square)), 0.0)
}

// The middle of the square's surface, wet or dry.
pub fn Scene.top(self, square: Square) -> Spot {
  middle(square, max(@levels[square], F64(@land.height(square))))
}

pub fn Scene.square_at(self, camera: Camera, point: Point) -> Square? {
  camera.pick(squares.map(square => @top(square).z), point)
}

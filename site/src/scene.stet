// What there is to see at one instant, as plain values for the painter.
import ./camera { Camera, Point, Spot, in_blocks, middle, mix }
import ./design { Design }
import ./fleet { Boat }
import ./game { Game }
import ./grid { Square, area, is_on_map, squares }
import ./land { Height, Land, max_height }
import ./session { Session }
import ./streams { Stream, streams }
import ./water { Level }

pub data Jetty { boat: Boat, square: Square, mark: Level }

pub data Scene {
  game: Game,
  land: Land,
  // The top of each square's water, in blocks. The square is dry unless this is above its ground.
  levels: List<F64>,
  streams: List<Stream>,
  // Each boat's waterline. In a preview, that's where the move will leave it.
  boats: List<Spot>,
  // Which boat each of those is.
  fleet: List<Boat>,
  jetties: List<Jetty>,
  // The underside of the block that's in the air.
  lifted: Spot? = none,
  // How hard it's raining, from 0 to 1.
  downpour: F64 = 0.0,
  is_settled: Bool = true,
  drops: List<Square> = [],
  cursor: Square? = none,
  // The game that the previewed move leads to.
  coming: Game? = none,
  // The design that's being built.
  plan: Design? = none,
}

pub fn Scene.new(game: Game) -> Scene {
  levels = squares.map(square => in_blocks(game.water.surface[square]))
  voyages = game.crater.voyages
  Scene {
    game,
    land: game.land,
    levels,
    streams: streams_of(game),
    boats: boats_of(game),
    fleet: voyages.map(voyage => voyage.boat),
    jetties: voyages.map(it => Jetty { boat: it.boat, square: it.jetty, mark: it.mark }),
  }
}

fn boats_of(game: Game) -> List<Spot> {
  game.boats.map(square => middle(square, in_blocks(game.water.surface[square])))
}

// A made crater as it would start. Its boats and jetties show even if they have no partners.
pub fn building(design: Design) -> Scene {
  start = Scene(Game(design.crater()))
  Scene {
    ..start,
    plan: design,
    boats: Boat.all.filter_map(boat => start.top(try design.start_of(boat))),
    fleet: Boat.all.filter(boat => design.start_of(boat) is not none),
    jetties: Boat.all.filter_map(boat => {
      (square, mark) = try design.jetty_of(boat)
      Jetty { boat, square, mark }
    }),
  }
}

// The most land that there can be.
pub const whole_map = highest_land()

fn highest_land() -> Land {
  var rock: [Height; area] = [0; area]
  for square in squares.filter(is_on_map) { rock[square] = max_height }
  Land { rock, ash: [0; area] }
}

// The land that the camera frames, which is such that neither a move nor an edit shifts the
// picture.
pub fn Scene.frame(self) -> Land {
  if @plan is none { @game.crater.land } else { whole_map }
}

// How many blocks above the surface a lifted one hangs.
pub const hover = 1.1

// The game while the player is choosing a move.
pub fn choosing(session: Session, cursor: Square?) -> Scene {
  var scene = Scene(session.game)
  scene.cursor = cursor
  held = session.held else return scene
  scene.take_block(held)
  scene.drops = session.drops()
  scene.lifted = scene.top(session.aimed_at() else held).plus(0.0, 0.0, hover)
  scene.streams = []
  if session.preview is some(preview) {
    scene.coming = preview.game
    scene.streams = streams_of(preview.game)
    scene.boats = boats_of(preview.game)
  }

  scene
}

// The square that the player sees at a point of the canvas.
pub fn square_seen(session: Session, camera: Camera, point: Point) -> Square? {
  choosing(session, none).square_at(camera, point)
}

// The water waits for the block to be dropped before it runs into the gap.
pub fn Scene.take_block(edit self, square: Square) {
  if @depth(square) == 0.0 { @levels[square] -= 1.0 }
  @land.ash[square] -= 1
}

fn streams_of(game: Game) -> List<Stream> {
  if game.moves.is_empty() { return [] }
  streams(game.flows, game.water, game.crater.forecast[game.moves.size - 1])
}

pub fn Scene.depth(self, square: Square) -> F64 {
  max(@levels[square] - F64(@land.height(square)), 0.0)
}

// The middle of the square's surface, wet or dry.
pub fn Scene.top(self, square: Square) -> Spot {
  middle(square, max(@levels[square], F64(@land.height(square))))
}

// In the workshop, a square that's outside the crater can be picked too, as a sliver of ground.
pub fn Scene.square_at(self, camera: Camera, point: Point) -> Square? {
  tops = squares.map(square => {
    max(@top(square).z, if @plan is not none and is_on_map(square) { 0.01 } else { 0.0 })
  })

  camera.pick(tops, point)
}

// The squares under a straight drag, which may cross several between two of the pointer's events.
pub fn Scene.squares_along(self, camera: Camera, from: Point, to: Point) -> List<Square> {
  steps = (3.0 * from.distance(to) / camera.scale).ceil().to_int_clamped(1, 100)
  parts = List.filled_by(steps, step => F64(step + 1) / F64(steps))
  parts.filter_map(part => @square_at(camera, Point {
    x: mix(from.x, to.x, part),
    y: mix(from.y, to.y, part),
  }))
}

// The whole picture, painted from the back to the front.
import browser
import ../boats { draft }
import ../camera { Camera, in_blocks }
import ../grid { Square }
import ../scene { Scene }
import ./brush { Brush, rgb }
import ./guides { paint_guides }
import ./labels { paint_labels }
import ./lakes { paint_coming_spills, paint_streams, paint_water }
import ./props { paint_boat, paint_houses, paint_jetty }
import ./terraces { paint_column, paint_height, paint_lifted_block }
import ./weather { paint_rain, paint_sea }

type Layer =
  | sea
  | ground(Square)
  | height(Square)
  | buildings(Square)
  | boats
  | move
  | rain
  | labels

pub fn paint(brush: Brush, scene: Scene) {
  paint_layers(brush, scene, island(brush.camera) + [:rain, :labels])
}

pub fn paint_island(brush: Brush, scene: Scene) { paint_layers(brush, scene, island(brush.camera)) }

// Boats come after all the ground, so that a cliff never hides one.
fn island(camera: Camera) -> List<Layer> {
  var layers: List<Layer> = [:sea]
  for square in camera.back_to_front() {
    layers.extend([:ground(square), :height(square), :buildings(square)])
  }

  layers + [:boats, :move]
}

fn paint_layers(brush: Brush, scene: Scene, take layers: List<Layer>) {
  // From above, no cliff can hide a height, so they go over everything, in reading order.
  if brush.camera.is_above() {
    layers.sort_by(layer => if layer is :height(square) { Int(square) } else { -1 })
  }

  brush.pen.line_join = :round
  brush.pen.line_cap = :round
  brush.set_font(brush.camera.height_font_size())
  for layer in layers {
    match layer {
      :sea => paint_sea(brush, scene.land)
      :ground(square) => paint_ground(brush, scene, square)
      :height(square) => paint_height(brush, scene, square)
      :buildings(square) => paint_buildings(brush, scene, square)
      :boats => paint_boats(brush, scene)
      :move => paint_move(brush, scene)
      :rain => paint_rain(brush, scene)
      :labels => paint_labels(brush, scene)
    }
  }
}

fn paint_ground(brush: Brush, scene: Scene, square: Square) {
  if scene.land.is_inside(square) {
    paint_column(brush, scene.land, square)
    if scene.depth(square) > 0.0 { paint_water(brush, scene, square) }
  }

  paint_streams(brush, scene, square)
  paint_guides(brush, scene, square)
}

fn paint_buildings(brush: Brush, scene: Scene, square: Square) {
  if scene.game.crater.village.has(square) { paint_houses(brush, scene.top(square)) }
  for jetty in scene.jetties {
    if jetty.square != square { continue }
    paint_jetty(brush, scene.top(square), in_blocks(jetty.mark), rgb(jetty.boat.color))
  }
}

fn paint_boats(brush: Brush, scene: Scene) {
  for boat, spot in scene.boats {
    is_afloat = spot.z - F64(scene.land.height(spot.square())) > in_blocks(draft) - 0.001
    paint_boat(brush, spot, is_afloat, rgb(scene.fleet[boat].color))
  }
}

fn paint_move(brush: Brush, scene: Scene) {
  if scene.lifted is some(block) { paint_lifted_block(brush, block, scene.top(block.square())) }
  paint_coming_spills(brush, scene)
}

// The whole picture, painted from the back to the front.
import browser
import ../boats { draft }
import ../camera { in_blocks }
import ../grid { Square, squares }
import ../scene { Scene }
import ./brush { Brush, rgb }
import ./guides { paint_guides }
import ./labels { paint_labels }
import ./lakes { paint_coming_spills, paint_streams, paint_water }
import ./props { paint_boat, paint_houses, paint_jetty }
import ./terraces { paint_column, paint_height, paint_lifted_block }
import ./weather { paint_rain, paint_sea }

pub fn paint(brush: Brush, scene: Scene) {
  paint_island(brush, scene)
  paint_rain(brush, scene)
  paint_labels(brush, scene)

  // From above, no cliff can hide a height, so they go over everything.
  if not brush.camera.is_above() { return }
  brush.set_font(brush.camera.height_font_size())
  for square in squares { paint_height(brush, scene, square) }
}

pub fn paint_island(brush: Brush, scene: Scene) {
  brush.pen.line_join = :round
  brush.pen.line_cap = :round
  brush.set_font(brush.camera.height_font_size())
  paint_sea(brush, scene.land)
  for square in brush.camera.back_to_front() {
    if scene.land.is_inside(square) { paint_ground(brush, scene, square) }
    paint_streams(brush, scene, square)
    paint_guides(brush, scene, square)
    if not brush.camera.is_above() { paint_height(brush, scene, square) }
    paint_buildings(brush, scene, square)
  }

  // Boats come after all the ground, so that a cliff never hides one.
  for boat, spot in scene.boats {
    is_afloat = spot.z - F64(scene.land.height(spot.square())) > in_blocks(draft) - 0.001
    paint_boat(brush, spot, is_afloat, rgb(scene.fleet[boat].color))
  }

  if scene.lifted is some(block) { paint_lifted_block(brush, block, scene.top(block.square())) }
  paint_coming_spills(brush, scene)
}

fn paint_ground(brush: Brush, scene: Scene, square: Square) {
  paint_column(brush, scene.land, square)
  if scene.depth(square) > 0.0 { paint_water(brush, scene, square) }
}

fn paint_buildings(brush: Brush, scene: Scene, square: Square) {
  if scene.game.crater.village.has(square) { paint_houses(brush, scene.top(square)) }
  for jetty in scene.jetties {
    if jetty.square != square { continue }
    paint_jetty(brush, scene.top(square), in_blocks(jetty.mark), rgb(jetty.boat.color))
  }
}

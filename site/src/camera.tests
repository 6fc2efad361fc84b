import ./crater { Crater }
import ./craters { craters }
import ./game { Game }
import ./grid { named }
import ./scene { Scene }

test "on the flat map, every square is picked where it's drawn" {
  game = Game(craters[9])
  camera = Camera(game.land, Angle { turns: F64(each(0..4)), tilt: 0.0 }, 390.0, 500.0)
  for square in squares {
    picked = Scene(game).square_at(camera, camera.project(middle(square, 0.0)))
    expect picked == if game.land.is_inside(square) { some(square) } else { none }
  }
}

test "a tall square hides the one behind it, until the view is turned" {
  game = Game(Crater("Wall", chart: "1 1 1\n6 6 6"))
  low = middle(named("B1"), 1.0)
  front = Camera(game.land, Angle {}, 400.0, 400.0)
  back = Camera(game.land, Angle { turns: 2.0 }, 400.0, 400.0)

  // The view is skewed, so the line of sight enters the wall one square to the east.
  expect Scene(game).square_at(front, front.project(low)) == named("C2")
  expect Scene(game).square_at(back, back.project(low)) == named("B1")
}

test "every crater fits on the canvas from every side" {
  land = craters[each(0..craters.size)].land
  camera = Camera(land, Angle { turns: F64(each(0..4)) }, 360.0, 300.0)
  for square in squares.filter(square => land.is_inside(square)) {
    for corner in middle(square, F64(land.height(square))).tile() {
      point = camera.project(corner)
      expect 0.0 < point.x < 360.0 and 0.0 < point.y < 300.0
    }
  }
}

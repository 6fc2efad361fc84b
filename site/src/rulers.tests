import test_tabs { wait }
import ./camera { Angle, Camera, middle }
import ./crater { Crater }
import ./craters { craters }
import ./grid { name }
import ./helpers/player { map, open_game }

test "the rulers name every column and row of the crater" {
  land = craters[1].land
  texts = ticks(land, land, each(0..4)).map(tick => tick.text)
  expect texts.join(" ") == "A B C D E F G 1 2 3 4 5 6 7"
}

test "from above, each square is in line with its letter and number, at the top and the left" {
  land = craters[9].land
  turns = each(0..4)
  camera = Camera(land, Angle { turns: F64(turns), tilt: 0.0 }, 390.0, 390.0)
  for square in squares.filter(square => land.is_inside(square)) {
    here = camera.project(middle(square, 0.0))
    in_line = ticks(land, land, turns).filter(tick => {
      point = camera.project(tick.spot)
      ((point.x - here.x).abs() < 0.1 and point.y < here.y)
        or ((point.y - here.y).abs() < 0.1 and point.x < here.x)
    })

    expect in_line.map(tick => tick.text).join("") == name(square)
  }
}

const cliffs = Crater("Cliffs", chart: "1 9 1 9 1 9 1 4 1 9\n4 1 1 1 1 1 1 1 1 1\n".repeat(5))

test "on a phone, every tick is on the canvas and clear of the others, however the map is turned" {
  land = (craters + [cliffs])[each(0..=craters.size)].land
  turns = each(0..4)
  camera = Camera(land, Angle { turns: F64(turns), tilt: each(0.0, 1.0) }, 320.0, 320.0)
  points = ticks(land, land, turns).map(tick => camera.project(tick.spot))
  for point in points {
    expect 7.0 < point.x < 313.0 and 7.0 < point.y < 313.0
    expect points.count(other => other.distance(point) < 11.0) == 1
  }
}

test "the ticks are painted, and follow the map as it turns" with test_tabs {
  tab = open_game()
  (land, box) = (craters[0].land, tab.bounding_box(map))
  for turns in 0..2 {
    wait(1s)
    camera = Camera(land, Angle { turns: F64(turns) }, box.width, box.height)
    for tick in ticks(land, land, turns) {
      point = camera.project(tick.spot)
      across = List.filled_by(9, at => tab.color_at(map, point.x - 4.0 + F64(at), point.y))
      expect across.any(color => color.r > 150 and color.a > 250)
    }

    tab.click("Turn the map")
  }
}

import test_tabs { BrowserTab, wait }
import ./camera { Angle, Camera, middle }
import ./grid { named }
import ./helpers/games { played }
import ./helpers/player {
  blue_among, click, color_of, hover, make_moves, map, map_point, open_game, visit,
}

with test_tabs

test "the map shows the lakes, and the ash where it was last put" {
  tab = open_game()
  before = played(0)
  after = played(0, moves: "C4-B4")
  expect blue_among(tab, before, "C1 D2 E3 B4 B5 D5") == "D2 D5"
  expect color_of(tab, before, "C4").b > 180 and color_of(tab, before, "B4").b < 120

  click(tab, before, "C4")
  click(tab, before, "B4")
  wait(4s)
  expect color_of(tab, after, "B4").b > 180 and color_of(tab, after, "C4").b < 120
}

test "an undo in the middle of the rain shows the game as it was" {
  tab = open_game()
  click(tab, played(0), "C4")
  click(tab, played(0), "B4")
  wait(1s)
  tab.click("Undo")
  wait(300ms)
  expect color_of(tab, played(0), "C4").b > 180 and color_of(tab, played(0), "B4").b < 120
}

test "the preview marks just the terraces that the move then floods" {
  set_time_limit(120s)
  tab = open_game()
  visit(tab, 1)
  make_moves(tab, 1, "E6-E7")
  before = played(1, moves: "E6-E7")
  after = played(1, moves: "E6-E7 E7-D7")
  samples = "B3 D3 E3 B4 C4 E4 G4"
  expect blue_among(tab, before, samples) == "C4"
  click(tab, before, "E7")
  hover(tab, before, "D7")
  expect blue_among(tab, after, samples) == "D3 B4 C4 E4"
  click(tab, before, "D7")
  wait(4s)
  expect blue_among(tab, after, samples) == "D3 B4 C4 E4"
}

test "a preview that would flood the village paints its ground red" {
  set_time_limit(120s)
  tab = open_game()
  visit(tab, 3)
  make_moves(tab, 3, "D4-E4 E4-D4")
  game = played(3, moves: "D4-E4 E4-D4")
  box = tab.bounding_box(map)
  camera = Camera(game.crater.land, Angle {}, box.width, box.height)
  yard = camera.project(middle(named("F6"), 3.0).plus(0.25, 0.3, 0.0))
  expect tab.color_at(map, yard.x, yard.y).r < 120
  click(tab, game, "D4")
  hover(tab, game, "C4")
  wait(300ms)
  color = tab.color_at(map, yard.x, yard.y)
  expect color.r > color.g + 50
}

// Whether a stream's dark edges and bright middle lie across this point of a square of The Moat.
fn has_spill(tab: BrowserTab, angle: Angle, name: Str, south: F64) -> Bool {
  point = map_point(tab, played(8, moves: "G4-G5"), name, angle: angle, east: 0.0, south: south)
  blues = List.filled_by(9, at => tab.color_at(map, point.x - 4.0 + F64(at), point.y).b)
  blues[4] > 220 and blues[..4].any(blue => blue < 140) and blues[5..].any(blue => blue < 140)
}

test "a preview's spill shows over today's water and under the block in hand" {
  set_time_limit(120s)
  tab = open_game()
  tab.set_reduced_motion(true)
  visit(tab, 8)
  make_moves(tab, 8, "G4-G5")
  click(tab, played(8, moves: "G4-G5"), "G5")
  angle = Angle { tilt: each(0.0, 1.0) }
  tab.hover("Craters")
  if angle.tilt == 0.0 { tab.press("f") }
  for is_aimed in [false, true] {
    if is_aimed { tab.press("up") }
    wait(1s)
    for (name, south) in [("G3", 0.35), ("G4", -0.1), ("G4", 0.15)] {
      expect has_spill(tab, angle, name, south) == is_aimed
    }
  }
}

// The cursor is a white line just inside a square's edge, and no rock is that pale.
fn has_cursor(tab: BrowserTab, crater: Int, name: Str) -> Bool {
  [-0.3, 0.0, 0.3].all(east => {
    point = map_point(tab, played(crater), name, east: east, south: -0.475)
    tab.color_at(map, point.x, point.y).b > 190
  })
}

test "the cursor shows while the rain falls" {
  tab = open_game()
  visit(tab, 1)
  for key in ["h", "enter", "right"] { tab.press(key) }
  wait(500ms)
  expect has_cursor(tab, 1, "F7")
}

test "in every frame of a turn, the cursor is drawn where the keys put it" {
  set_time_limit(120s)
  tab = open_game()
  visit(tab, 1)
  tab.set_frame_rate(8)

  // The second move lets the boat sail, so its turn has every part.
  for key in ["h", "enter", "h", "enter", "right", "right"] { tab.press(key) }
  for frame in 0..28 {
    (key, here, left) = if frame % 2 == 0 { ("up", "F6", "F7") } else { ("down", "F7", "F6") }
    tab.press(key)
    wait(125ms)
    expect has_cursor(tab, 1, here) and not has_cursor(tab, 1, left)
  }
}

test "a height stands out from deep water, and from a preview's flood" {
  tab = open_game()
  visit(tab, 9)
  if each(false, true) { tab.click("Hint") }
  wait(300ms)

  // E2 is under 1.91 m of water, which the hinted move raises.
  box = tab.bounding_box(map)
  camera = Camera(played(9).land, Angle {}, box.width, box.height)
  corner = camera.corner_of(middle(named("E2"), 5.91))
  greens = List.filled_by(9, at => tab.color_at(map, corner.x - 4.0 + F64(at), corner.y).g)
  expect greens.any(green => green > 210) and greens.any(green => green < 80)
}

// Whether Poppy's red sail is over this square of The First Notch, at this level.
fn has_sail(tab: BrowserTab, name: Str, level: F64) -> Bool {
  wait(300ms)
  box = tab.bounding_box(map)
  camera = Camera(played(0).land, Angle {}, box.width, box.height)
  keel = camera.project(middle(named(name), level).plus(-0.12, -0.1, 0.0))
  color = tab.color_at(map, keel.x + 0.08 * camera.scale, keel.y - 0.27 * camera.scale)
  (color.r, color.g, color.b) == (0xff, 0x7a, 0x66)
}

test "the preview draws the boat at its jetty, on the water that's coming" {
  tab = open_game()
  tab.set_reduced_motion(true)
  tab.click("Hint")
  expect not has_sail(tab, "C5", 1.03) and has_sail(tab, "E6", 2.0)
  tab.press("escape")
  expect has_sail(tab, "C5", 1.03) and not has_sail(tab, "E6", 2.0)
}

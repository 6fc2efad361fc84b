// From above, every square's height can be read. These tests look at the canvas's pixels.
import test_tabs { BrowserTab, TestColor, wait }
import ./camera { Angle, Camera, middle }
import ./craters { craters }
import ./fleet { Boat }
import ./grid { name, named, squares }
import ./land { Land }
import ./scene { whole_map }
import ./helpers/player { link_to, map, open_game, visit }
import ./helpers/samples { ponds }

with test_tabs

// A flag, a sail, a hull, a deck or a roof. No ground is as red as the last.
fn is_a_prop(color: TestColor) -> Bool {
  code = (color.r << 16) | (color.g << 8) | color.b
  Boat.all.any(boat => boat.color == code)
    or [0xfff3d6, 0x4a2f22, 0xc8935a].has(code)
    or color.r > color.g + 70
}

// Which of these squares have a prop where their height is written.
fn covered(tab: BrowserTab, frame: Land, names: Str, turns: Int = 0) -> List<Text> {
  wait(1s)
  box = tab.bounding_box(map)
  camera = Camera(frame, Angle { turns: F64(turns), tilt: 0.0 }, box.width, box.height)
  found = names.words().list().filter(it => {
    point = camera.corner_of(middle(named(it), 0.0))
    [(-3.0, -3.0), (3.0, -3.0), (0.0, 0.0), (-3.0, 3.0), (3.0, 3.0)].any(
      ((x, y)) => is_a_prop(tab.color_at(map, point.x + x, point.y + y))
    )
  })

  found.map(it => Text(it))
}

test "in The Moat, no flag or sail is on a height" {
  tab = open_game()
  tab.resize(1280, 720)
  visit(tab, 8)
  tab.click("Look from above")
  expect covered(tab, craters[8].land, "C4 I6 D8 E2") == []
}

test "on a narrow phone, nothing is on a height in The Caldera, or in a copy of it" {
  set_time_limit(180s)
  land = craters[9].land
  everywhere = squares.filter(square => land.is_inside(square)).map(name).join(" ")
  tab = open_game()
  tab.resize(320, 640)
  visit(tab, 9)
  tab.click("Look from above")
  expect covered(tab, land, everywhere) == []
  tab.click("Craters")
  tab.click("Copy The Caldera")
  expect covered(tab, whole_map, everywhere) == []
}

test "however the map is turned, no house, boat or jetty is on a height" {
  set_time_limit(180s)
  (width, height) = each((320, 640), (1280, 720))
  tab = open_game(address: link_to("Ponds", ponds, "C2-B2"))
  tab.resize(width, height)
  tab.click("Look from above")
  around = "C1 D1 E1 F1 C2 D2 E2 F2 C3 D3 E3 F3"
  for turns in 0..4 {
    // The hint's preview has the boat at its jetty.
    expect covered(tab, ponds.land(), around, turns: turns) == []
    tab.press("h")
    expect covered(tab, ponds.land(), around, turns: turns) == []
    tab.click("Build")
    expect covered(tab, whole_map, around, turns: turns) == []
    for button in ["Play", "Turn the map"] { tab.click(button) }
  }
}

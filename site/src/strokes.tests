import test_tabs { css, open_blank_tab, wait }
import ./camera { Angle, Camera, middle }
import ./grid { is_on_map, name, named, squares }
import ./scene { whole_map }
import ./helpers/games { played_in }
import ./helpers/maker {
  choose, faults_shown, new_crater, open_ponds, paint, point_to, shown_at, workshop_point,
}
import ./helpers/player { heading, hover, link_to, map, open_game, shared_link, status }
import ./helpers/samples { basin, ponds }

with test_tabs

test "a quick drag paints every square on its way, as one step" {
  tab = open_game()
  new_crater(tab)
  paint(tab, "Rock 3", "A1-D1-D2")
  expect shown_at(tab, "B1") == "B1: 3 m of rock." and shown_at(tab, "C1") == "C1: 3 m of rock."
  expect shown_at(tab, "C2") == "C2 is outside the crater."
  tab.click("Undo")
  expect tab.is_disabled("Undo") and shown_at(tab, "B1") == "B1 is outside the crater."
  tab.click("Redo")
  expect tab.is_disabled("Redo") and shown_at(tab, "D2") == "D2: 3 m of rock."
}

test "the lakes follow a drag before it ends" {
  tab = open_ponds()
  choose(tab, "Rock 1")
  point_to(tab, "F2")
  tab.pointer_down()
  expect tab.texts(css(".lakes li")) == ["B2 at 4.00 m"]
  wait(300ms)
  (lake, drained) = (workshop_point(tab, "B2"), workshop_point(tab, "E2"))
  expect tab.color_at(map, lake.x + 14.0, lake.y + 18.0).b > 150
  expect tab.color_at(map, drained.x - 14.0, drained.y + 18.0).b < 100
}

test "an edit that breaks a limit is refused with the reason, and changes nothing" {
  set_time_limit(120s)
  tab = open_ponds()
  for (tool, square, reason) in [
    ("House", "C2", "C2 has ash. A house, a boat or a jetty needs bare rock."),
    ("Boat Poppy", "E2", "E2 has Poppy’s jetty. Remove that first."),
    ("Ash 1", "D3", "D3 has a house. Remove that first."),
    ("Water 100,000", "B2", "A square starts with 0 to 99,999 barrels."),
    ("Water lots", "B2", "A square starts with 0 to 99,999 barrels."),
  ] {
    paint(tab, tool, square)
    expect status(tab) == reason and tab.is_disabled("Undo")
  }

  expect shared_link(tab) == link_to("Ponds", ponds, "C2-B2")
}

test "a drag paints the squares that it may, and says why it left another" {
  tab = open_ponds()
  paint(tab, "Ash 2", "C3-E3")
  expect status(tab) == "D3 has a house. Remove that first."
  expect shown_at(tab, "C3") == "C3: 5 m of rock, 2 blocks of ash."
  expect shown_at(tab, "D3") == "D3: 3 m of rock, a house."
  expect shown_at(tab, "B2") == "B2: 2 m of rock, 200 barrels poured, under 200 cm of water."
}

test "a wet house and a missing jetty are both listed, before and after a reload" {
  set_time_limit(120s)
  tab = open_ponds()
  paint(tab, "House", "B2")
  paint(tab, "Remove", "E2")
  for _ in 0..2 {
    expect faults_shown(tab)
      == ["Poppy, at D2, has no jetty.", "The village starts under water at B2."]
    expect tab.is_disabled("Play")
    tab.reload()
  }
}

test "a stroke that's interrupted, or a second finger, paints nothing" {
  tab = open_ponds()
  (first, second) = (workshop_point(tab, "G1"), workshop_point(tab, "J10"))
  tab.finger_down(map, first.x, first.y)
  tab.cancel_touch()
  expect tab.is_disabled("Undo") and heading(tab) == "Workshop · Par 1"
  tab.finger_down(map, first.x, first.y)
  tab.finger_down(map, second.x, second.y, finger: 2)
  tab.finger_up(finger: 2)
  tab.finger_up()
  expect shown_at(tab, "G1") == "G1: 5 m of rock." and faults_shown(tab) == []
}

test "on a phone, a finger can edit every square of the largest crater" {
  set_time_limit(120s)
  tab = open_blank_tab()
  tab.add_touch_screen()
  tab.resize(360, 700)
  tab.set_frame_rate(4)
  tab.visit(link_to("Basin", basin, "E5-F5 F5-E5 ".repeat(4)))
  tab.click("Build")
  choose(tab, "Rock 4")
  expect not tab.overflows_horizontally(css("html"))
  for square in squares.filter(is_on_map) {
    point = workshop_point(tab, name(square))
    tab.finger_down(map, point.x, point.y)
    tab.finger_up()
    expect status(tab).starts_with("{name(square)}: 4 m of rock")
  }
}

test "on the tilted map, a drag paints what was under it, and not what has risen there since" {
  tab = open_game()
  new_crater(tab)
  tab.click("Look from above")
  choose(tab, "Rock 9")
  wait(1s)
  box = tab.bounding_box(map)
  camera = Camera(whole_map, Angle {}, box.width, box.height)
  for at, square in ["E6", "E5", "E4"] {
    point = camera.project(middle(named(square), 0.0))
    tab.point_at(map, point.x, point.y)
    if at == 0 { tab.pointer_down() }
  }

  tab.pointer_up()
  tab.click("Look from above")
  wait(1s)
  expect "E3 E4 E5 E6 E7 F6 F7".words()
      .list()
      .filter(square => shown_at(tab, square).contains("9 m"))
    == ["E4", "E5", "E6"]
}

test "a finger that was down as the map went away doesn't block the next" {
  tab = open_ponds()
  for button in ["Play", "Build"] {
    point = workshop_point(tab, "J10")
    tab.finger_down(map, point.x, point.y)
    tab.press_in(button, "enter")
    tab.finger_up()
  }

  expect tab.is_disabled("Undo") and shown_at(tab, "A1") == "A1: 5 m of rock."
  tab.click("Play")
  hover(tab, played_in(ponds), "A1")
  expect status(tab) == "A1: solid rock, 5 m up."
}

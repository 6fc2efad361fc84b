import test_tabs { BrowserTab, css, wait }
import ./camera { Angle }
import ./helpers/games { played }
import ./helpers/maker { open_copy }
import ./helpers/player { make_moves, map, map_point, open_game, press_all, status, visit }

with test_tabs

test "a crater can be won by keyboard, without waiting for the rain to stop" {
  tab = open_game()
  visit(tab, 2)
  press_all(tab, "a enter down enter down space up")
  expect tab.texts(css(".reading")) == ["2.37 m", "2.00 m"]
  expect tab.texts(css(".wanted")) == ["mark 2.40", "mark 2.00"]
  tab.press("space")
  expect status(tab) == "Every boat is home."
}

test "Escape and Undo each take away the preview" {
  tab = open_game()
  visit(tab, 1)
  press_all(tab, "a enter down enter enter left")
  expect tab.texts(css(".reading")) == ["2.32 m"]
  tab.press(each("escape", "z"))
  tab.press("enter")
  expect tab.texts(css(".reading")) == ["dry"]
}

test "the arrows and the pointer follow the map when it's turned and flattened" {
  tab = open_game()
  tab.click("Turn the map")
  tab.click("Look from above")
  wait(2s)
  press_all(tab, "a up")
  expect status(tab) == "B4: solid rock, 4 m up."
  point = map_point(tab, played(0), "E6", angle: Angle { turns: 1.0, tilt: 0.0 })
  tab.point_at(map, point.x, point.y)
  expect status(tab) == "E6: Poppy’s jetty, 1 m up, under 3 cm of water."
}

fn is_seen_from_above(tab: BrowserTab) -> Bool {
  tab.attribute("Look from above", "aria-pressed") == "true"
}

test "play and the workshop each keep their own tilt, and share the map's turn" {
  set_time_limit(120s)
  tab = open_copy("The Leak")
  tab.click("Play")
  tab.press("f")
  tab.click("Build")
  press_all(tab, "f t")
  expect not is_seen_from_above(tab)
  tab.click("Play")
  expect is_seen_from_above(tab)
  for (key, square) in [("a", "E6"), ("down", "F6")] {
    tab.press(key)
    expect status(tab).starts_with("{square}:")
  }
}

test "starting over takes back every move, and Redo brings them all back" {
  set_time_limit(120s)
  tab = open_game()
  visit(tab, 1)
  make_moves(tab, 1, "E6-F6 F6-G6 G6-G5 G5-G4")
  ledger = tab.texts(css(".ledger dd"))
  tab.press("r")
  expect tab.count(css(".forecast .past")) == 0 and tab.is_disabled("Undo")
  press_all(tab, "y y y y")
  expect tab.texts(css(".ledger dd")) == ledger and status(tab) == "The rains are over."
}

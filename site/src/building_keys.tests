import test_tabs { BrowserTab, css }
import ./maker { enter, faults_shown, new_crater, open_copy, open_ponds, paint, shown_at }
import ./player { heading, open_game, status }

with test_tabs

fn press_all(tab: BrowserTab, keys: Str) {
  for key in keys.words() { tab.press(key) }
}

test "a crater can be built by keyboard" {
  set_time_limit(120s)
  tab = open_game()
  new_crater(tab)
  press_all(tab, "3 down up left shift+right shift+right shift+right")
  expect status(tab) == "D1: 3 m of rock."
  press_all(tab, "a 2 enter left b 3 space")
  expect faults_shown(tab) == [
    "Heather, at C1, has no jetty.",
    "There’s no first move. Some ash has to have a square to go to.",
  ]
  press_all(tab, "left j enter left h enter")
  expect status(tab) == "A1: 3 m of rock, a house."
  press_all(tab, "x enter right right right")
  expect status(tab) == "D1: 3 m of rock, 2 blocks of ash."
  press_all(tab, "down r enter")
  expect faults_shown(tab) == []
  tab.press_in("Play", "enter")
  expect tab.texts(css(".shores strong")) == ["Heather"]
}

test "the keys undo and redo, and the arrows follow the map when it's turned" {
  tab = open_ponds()
  press_all(tab, "t down down")
  expect status(tab) == "B1: 5 m of rock."
  press_all(tab, "o enter")
  expect status(tab) == "B1 is outside the crater."
  tab.press("z")
  expect status(tab) == "B1: 5 m of rock."
  tab.press("y")
  expect status(tab) == "B1 is outside the crater."
}

test "typing in a field presses no shortcut" {
  tab = open_ponds()
  enter(tab, "Name", "zo 3 hazy")
  expect tab.value("Name") == "zo 3 hazy"
  expect tab.texts(css(".tools [aria-pressed=true]")) == ["Rock", "5"]
}

test "Ctrl+Z takes back the latest edit, and Ctrl+Y and Ctrl+Shift+Z bring it back" {
  set_time_limit(120s)
  mod = each("ctrl", "meta")
  tab = open_copy("The Leak")
  tab.type("Rain 1", "33")
  paint(tab, "Rock 9", "C1")
  for (key, rock, rain, par) in [
    ("z", 5, "33", "No par yet"),
    ("z", 5, "10", "Par 2"),
    ("z", 5, "10", "Par 2"),
    ("y", 5, "33", "No par yet"),
    ("shift+z", 9, "33", "No par yet"),
  ] {
    tab.press("{mod}+{key}")
    expect shown_at(tab, "C1") == "C1: {rock} m of rock." and tab.value("Rain 1") == rain
    expect heading(tab) == "Workshop · {par}"
  }
}

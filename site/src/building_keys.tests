import test_tabs { BrowserTab, css }
import ./helpers/maker {
  choose, enter, faults_shown, new_crater, open_copy, open_ponds, paint, shown_at,
}
import ./helpers/player { heading, map, open_game, press_all, status }

with test_tabs

test "a crater can be built by keyboard" {
  set_time_limit(120s)
  tab = open_game()
  new_crater(tab)
  press_all(tab, "3 down up left shift+right shift+right shift+right")
  expect status(tab) == "D1: 3 m of rock."
  press_all(tab, "a 2 enter left b 3 space")
  expect faults_shown(tab) == [
    "Heather, at C1, has no jetty.",
    "There’s no first move. Some ash has to have a square to go to.",
  ]
  press_all(tab, "left j enter left h enter")
  expect status(tab) == "A1: 3 m of rock, a house."
  press_all(tab, "x enter right right right")
  expect status(tab) == "D1: 3 m of rock, 2 blocks of ash."
  press_all(tab, "down r enter")
  expect faults_shown(tab) == []
  tab.press_in("Play", "enter")
  expect tab.texts(css(".shores strong")) == ["Heather"]
}

test "a digit picks only what the tool offers, and the cursor stops at the map's edge" {
  set_time_limit(120s)
  tab = open_game()
  new_crater(tab)
  for (keys, words) in [
    ("down r 3 0 enter a 2 9 enter", "A1: 3 m of rock, 2 blocks of ash."),
    ("r 7 enter", "A1: 7 m of rock, 2 blocks of ash."),
    ("8 enter", "A1 needs at least 1 m of rock, and 9 m at most in all."),
    ("right 9 enter j 2 4 enter", "B1: 9 m of rock, Saffron’s jetty."),
    ("right down ".repeat(12), "J10 is outside the crater."),
  ] {
    press_all(tab, keys)
    expect status(tab) == words
  }

  expect tab.value("Saffron’s mark") == "9.00"
  expect shown_at(tab, "A1") == "A1: 7 m of rock, 2 blocks of ash."
}

test "the keys undo and redo, and the arrows follow the map when it's turned" {
  tab = open_ponds()
  press_all(tab, "t down down")
  expect status(tab) == "B1: 5 m of rock."
  press_all(tab, "o enter")
  expect status(tab) == "B1 is outside the crater."
  tab.press("z")
  expect status(tab) == "B1: 5 m of rock."
  tab.press("y")
  expect status(tab) == "B1 is outside the crater."
}

test "typing in a field presses no shortcut" {
  tab = open_ponds()
  enter(tab, "Name", "zo 3 hazy")
  expect tab.value("Name") == "zo 3 hazy"
  expect tab.texts(css(".tools [aria-pressed=true]")) == ["Rock", "5"]
}

test "Ctrl+Z takes back the latest edit, and Ctrl+Y and Ctrl+Shift+Z bring it back" {
  set_time_limit(120s)
  mod = each("ctrl", "meta")
  tab = open_copy("The Leak")
  tab.type("Rain 1", "33")
  paint(tab, "Rock 9", "C1")
  for (key, rock, rain, par) in [
    ("z", 5, "33", "No par yet"),
    ("z", 5, "10", "Par 2"),
    ("z", 5, "10", "Par 2"),
    ("y", 5, "33", "No par yet"),
    ("shift+z", 9, "33", "No par yet"),
  ] {
    tab.press("{mod}+{key}")
    expect shown_at(tab, "C1") == "C1: {rock} m of rock." and tab.value("Rain 1") == rain
    expect heading(tab) == "Workshop · {par}"
  }
}

const fields: List<Text> = ["Name", "Poppy’s mark", "Rain 1", "Rain 2", "Barrels to start with"]

// Ponds, after some typing in every field but Rain 2, and then a stroke.
fn open_edited_ponds() -> BrowserTab {
  tab = open_ponds()
  for (field, text) in [("Name", "Pools"), ("Poppy’s mark", "2.50"), ("Rain 1", "33")] {
    enter(tab, field, text)
  }

  paint(tab, "Water 7", "B2")
  tab
}

fn settings_shown(tab: BrowserTab) -> List<Text> {
  fields.map(field => tab.value(field)) + tab.texts(css(".lakes li, .intro small"))
}

test "wherever the focus rests, the keys with Ctrl do just what Undo and Redo do" {
  set_time_limit(180s)
  tab = open_edited_ponds()
  var steps: List<List<Text>> = [settings_shown(tab)]
  for _ in 0..4 {
    tab.click("Undo")
    steps.push(settings_shown(tab))
  }

  for target in [Text(map), "Play", "Name", "Rain 2", "Barrels to start with"] {
    tab.focus(target)
    for (key, step) in [
      ("y", 3), ("shift+z", 2), ("y", 1), ("z", 2), ("z", 3), ("z", 4), ("z", 4),
    ] {
      tab.press("ctrl+{key}")
      expect settings_shown(tab) == steps[step]
    }
  }
}

test "while a field is being typed in, the keys with Ctrl act on its text and nothing else" {
  set_time_limit(180s)
  (at, oldest) = each((0, "Pools"), (3, "5"), (4, "100"))
  tab = open_edited_ponds()
  var before = settings_shown(tab)
  before[at] = oldest
  tab.type(fields[at], "8")
  typed = settings_shown(tab)
  for (key, expected) in [("z", before), ("y", typed), ("z", before), ("shift+z", typed)] {
    for _ in 0..4 { tab.press("ctrl+{key}") }
    expect settings_shown(tab) == expected and tab.is_focused(fields[at])
  }
}

test "once a field is entered, Ctrl+Z is Undo again" {
  tab = open_ponds()
  enter(tab, "Rain 1", "33")
  tab.press("ctrl+z")
  expect tab.value("Rain 1") == "5" and heading(tab) == "Workshop · Par 1"
  tab.focus(map)
  expect heading(tab) == "Workshop · Par 1" and tab.is_disabled("Undo")
}

test "behind a dialog, the keys for Undo and Redo change nothing" {
  set_time_limit(180s)
  tab = open_ponds()
  for name in ["Pools", "Tarns", "Meres"] { enter(tab, "Name", name) }
  choose(tab, "Water 7")
  tab.click("Undo")
  before = settings_shown(tab)
  for (button, inside) in [
    ("Share", Text("Link")), ("How to play", css("dialog h2")), ("Craters", css("dialog h2")),
  ] {
    for key in ["ctrl+z", "ctrl+y", "ctrl+shift+z", "z"] {
      tab.click(button)
      tab.press(key)
      tab.click(inside)
      tab.press(key)
      tab.press("escape")
      expect settings_shown(tab) == before
    }
  }
}

test "the keys stay behind a dialog whose focused button has gone" {
  set_time_limit(120s)
  tab = open_copy("The Leak")
  tab.click("Craters")
  tab.click("Copy The Lock")
  enter(tab, "Rain 1", "33")
  tab.click("Craters")
  tab.click("Delete Copy of The Leak")
  tab.click(css(".confirm-buttons button", text: "Delete"))
  for key in ["ctrl+z", "z", "escape"] { tab.press(key) }
  expect tab.value("Rain 1") == "33" and tab.is_enabled("Undo")
}

test "the help lists the keys with Ctrl" {
  tab = open_ponds()
  tab.click("How to play")
  keys = tab.texts(css(".help dd"))
  expect keys[keys.size - 5..] == ["Z", "Ctrl Z", "Y", "Ctrl Y", "Ctrl Shift Z"]
}

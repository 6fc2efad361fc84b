import test_tabs
import ./helpers/games { played }
import ./helpers/player {
  click, hover, ledger_of, make_moves, map, map_point, open_game, status, touch, visit,
}

with test_tabs

test "a click lifts a block, pointing previews, and a second click drops it" {
  tab = open_game()
  click(tab, played(0), "C4")
  expect status(tab) == "Choose a square next to it, and see what the rain will do."
  hover(tab, played(0), "D4")
  expect status(tab) == "This brings every boat home." and tab.is_disabled("Undo")
  click(tab, played(0), "D4")
  expect status(tab) == "Every boat is home."
}

test "a block can be dragged" {
  tab = open_game()
  hover(tab, played(0), "C4")
  tab.pointer_down()
  hover(tab, played(0), "B4")
  tab.pointer_up()
  expect status(tab) == "Every boat is home."
}

test "a drag that passes over a good square and ends off the map makes no move" {
  tab = open_game()
  hover(tab, played(0), "C4")
  tab.pointer_down()
  hover(tab, played(0), "B4")
  tab.point_at(map, -5.0, 20.0)
  tab.pointer_up()
  expect tab.is_disabled("Undo")
  expect status(tab) == "Choose a square next to it, and see what the rain will do."
}

test "rock can't be lifted, and a second click puts a block back" {
  tab = open_game()
  click(tab, played(0), "D2")
  expect status(tab) == "D2: solid rock, 2 m up, under 185 cm of water."
  click(tab, played(0), "C4")
  click(tab, played(0), "C4")
  expect status(tab) == "C4: 1 block of ash, 4 m up."
}

test "a finger previews with one tap, and drops with the next" {
  tab = open_game()
  for name in ["C4", "B4", "D4"] {
    touch(tab, played(0), name)
    tab.finger_up()
  }

  expect status(tab) == "This brings every boat home."
  touch(tab, played(0), "D4")
  tab.finger_up()
  expect status(tab) == "Every boat is home."
}

test "a second finger doesn't drop the block that the first is holding" {
  tab = open_game()
  touch(tab, played(0), "C4")
  touch(tab, played(0), "D4", finger: 2)
  tab.finger_up(finger: 2)
  tab.finger_up()
  expect status(tab) == "Choose a square next to it, and see what the rain will do."
}

test "a touch that the browser cancels puts the block back" {
  tab = open_game()
  touch(tab, played(0), "C4")
  expect status(tab) == "Choose a square next to it, and see what the rain will do."
  tab.cancel_touch()
  touch(tab, played(0), "D4")
  tab.finger_up()
  expect status(tab) == "D4: solid rock, 4 m up."
  expect tab.is_disabled("Undo") and ledger_of(tab) == "944 = 944 + 0"
}

test "a press that slides off its square doesn't drop the block on another" {
  tab = open_game()
  click(tab, played(0), "C4")
  hover(tab, played(0), "D4")
  tab.pointer_down()
  hover(tab, played(0), "B4")
  tab.pointer_up()
  expect tab.is_disabled("Undo")
}

test "a block can be dropped on ground that lifting it brought into view" {
  set_time_limit(120s)
  tab = open_game()
  visit(tab, 2)
  make_moves(tab, 2, "E4-E5")
  game = played(2, moves: "E4-E5")
  click(tab, game, "E6")
  uncovered = map_point(tab, game, "E5", east: 0.3, south: 0.1)
  tab.point_at(map, uncovered.x, uncovered.y)
  expect status(tab) == "This brings every boat home."
  tab.pointer_down()
  tab.pointer_up()
  expect status(tab) == "Every boat is home."
}

test "a shaky click on a block's far edge only lifts it, and another puts it back" {
  tab = open_game()
  visit(tab, 2)
  edge = map_point(tab, played(2), "E6", east: 0.0, south: -0.42)
  for expected in ["Choose a square next to it", "E6: 1 block of ash"] {
    tab.point_at(map, edge.x, edge.y)
    tab.pointer_down()
    tab.point_at(map, edge.x + 4.0, edge.y + 1.0)
    tab.pointer_up()
    expect status(tab).starts_with(expected) and tab.is_disabled("Undo")
  }

  // Once the pointer has been away, that spot is the square behind.
  click(tab, played(2), "E6")
  hover(tab, played(2), "E7")
  hover(tab, played(2), "E6")
  expect status(tab) == "This is the flood after 15 cm of rain."
}

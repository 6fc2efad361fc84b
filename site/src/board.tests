import test_tabs { wait }
import ./helpers { played }
import ./player { blue_among, click, color_of, hover, make_moves, open_game, visit }

with test_tabs

test "the map shows the lakes, and the ash where it was last put" {
  tab = open_game()
  before = played(0)
  after = played(0, moves: "C4-B4")
  expect blue_among(tab, before, "C1 D2 E3 B4 B5 D5") == "D2 D5"
  expect color_of(tab, before, "C4").b > 180 and color_of(tab, before, "B4").b < 120

  click(tab, before, "C4")
  click(tab, before, "B4")
  wait(4s)
  expect color_of(tab, after, "B4").b > 180 and color_of(tab, after, "C4").b < 120
}

test "an undo in the middle of the rain shows the game as it was" {
  tab = open_game()
  click(tab, played(0), "C4")
  click(tab, played(0), "B4")
  wait(1s)
  tab.click("Undo")
  wait(300ms)
  expect color_of(tab, played(0), "C4").b > 180 and color_of(tab, played(0), "B4").b < 120
}

test "the preview marks just the terraces that the move then floods" {
  set_time_limit(120s)
  tab = open_game()
  visit(tab, 1)
  make_moves(tab, 1, "E6-E7")
  before = played(1, moves: "E6-E7")
  after = played(1, moves: "E6-E7 E7-D7")
  samples = "B3 D3 E3 B4 C4 E4 G4"
  expect blue_among(tab, before, samples) == "C4"
  click(tab, before, "E7")
  hover(tab, before, "D7")
  expect blue_among(tab, after, samples) == "D3 B4 C4 E4"
  click(tab, before, "D7")
  wait(4s)
  expect blue_among(tab, after, samples) == "D3 B4 C4 E4"
}

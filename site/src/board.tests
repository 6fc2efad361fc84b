import test_tabs { wait }
import ./helpers { played }
import ./player { blue_among, click, color_of, open_game }

with test_tabs

test "the map shows the lakes, and the ash where it was last put" {
  tab = open_game()
  before = played(0)
  after = played(0, moves: "C4-B4")
  expect blue_among(tab, before, "C1 D2 E3 B4 B5 D5") == "D2 D5"
  expect color_of(tab, before, "C4").b > 180 and color_of(tab, before, "B4").b < 120

  click(tab, before, "C4")
  click(tab, before, "B4")
  wait(4s)
  expect color_of(tab, after, "B4").b > 180 and color_of(tab, after, "C4").b < 120
}

test "an undo in the middle of the rain shows the game as it was" {
  tab = open_game()
  click(tab, played(0), "C4")
  click(tab, played(0), "B4")
  wait(1s)
  tab.click("Undo")
  wait(300ms)
  expect color_of(tab, played(0), "C4").b > 180 and color_of(tab, played(0), "B4").b < 120
}

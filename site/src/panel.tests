import test_tabs { BrowserTab, css }
import ./helpers/games { played }
import ./helpers/player { click, hover, make_moves, open_game, visit }

with test_tabs

fn figures(tab: BrowserTab) -> List<Text> { tab.texts(css(".reading, .report, .ledger dd")) }

test "the panel previews the very figures that the move then leaves" {
  tab = open_game()

  // The tarn is given 920 barrels, and the 24 squares inside the rim catch one each.
  before: List<Text> = ["1.03 m", "Aground · 97 cm too low", "944", "944", "0"]
  expect figures(tab) == before

  // 5 cm fall on 43 squares, and both lakes end up a meter deep.
  after: List<Text> = ["2.00 m", "Home", "1,159", "1,000", "159"]
  click(tab, played(0), "C4")
  hover(tab, played(0), "D4")
  expect figures(tab) == after and tab.is_visible("The shores after this move")
  hover(tab, played(0), "E4")
  expect figures(tab) == before
  click(tab, played(0), "D4")
  expect figures(tab) == after and tab.is_visible("The shores now")

  expect tab.attribute(css(".level"), "style") == "width: 50%;"

  tab.click("Undo")
  expect figures(tab) == before and tab.attribute(css(".level"), "style") == "width: 1.5%;"
  tab.click("Redo")
  expect figures(tab) == after
}

test "the panel warns of a flooded village before the block is dropped" {
  set_time_limit(120s)
  tab = open_game()
  visit(tab, 3)
  make_moves(tab, 3, "D4-E4 E4-D4")
  game = played(3, moves: "D4-E4 E4-D4")
  expect tab.texts(css(".village span")) == ["Dry, 14 cm above the lake"]
  click(tab, game, "D4")
  hover(tab, game, "C4")
  expect tab.texts(css(".village.bad span")) == ["Flooded"]
}

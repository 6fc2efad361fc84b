import test_tabs { BrowserTab, css }
import ./helpers { played }
import ./player { click, hover, open_game }

with test_tabs

fn figures(tab: BrowserTab) -> List<Text> { tab.texts(css(".reading, .report, .ledger dd")) }

test "the panel previews the very figures that the move then leaves" {
  tab = open_game()

  // The tarn is given 920 barrels, and the 24 squares inside the rim catch one each.
  before: List<Text> = ["1.03 m", "Aground · 97 cm too low", "944", "944", "0"]
  expect figures(tab) == before

  // 5 cm fall on 43 squares, and both lakes end up a meter deep.
  after: List<Text> = ["2.00 m", "Home", "1,159", "1,000", "159"]
  click(tab, played(0), "C4")
  hover(tab, played(0), "D4")
  expect figures(tab) == after and tab.is_visible("The shores after this move")
  hover(tab, played(0), "E4")
  expect figures(tab) == before
  click(tab, played(0), "D4")
  expect figures(tab) == after and tab.is_visible("The shores now")

  expect tab.attribute(css(".level"), "style") == "width: 50%;"

  tab.click("Undo")
  expect figures(tab) == before and tab.attribute(css(".level"), "style") == "width: 1.5%;"
  tab.click("Redo")
  expect figures(tab) == after
}

import test_tabs { BrowserTab, css }
import ./player { make_moves, open_game, visit }

with test_tabs

fn rains_past(tab: BrowserTab) -> Int { tab.count(css(".forecast .past")) }

test "a game outlasts a look at its crater, a visit to another, and a reload" {
  set_time_limit(120s)
  tab = open_game()
  visit(tab, 9)
  make_moves(tab, 9, "G8-G9 G9-G10")
  ledger = tab.texts(css(".ledger dd"))
  match each("look", "visit", "reload") {
    "look" => visit(tab, 9)
    "visit" => for crater in [3, 9] { visit(tab, crater) }
    else => tab.reload()
  }

  expect rains_past(tab) == 2 and tab.texts(css(".ledger dd")) == ledger
}

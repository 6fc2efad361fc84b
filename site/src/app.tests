import test_tabs { css, wait }
import ./helpers/games { played }
import ./helpers/maker { open_copy }
import ./helpers/player { click, ledger_of, make_moves, open_game, play_by_keys, status, visit }

with test_tabs

test "README.md's example wins The Leak" {
  set_time_limit(120s)
  tab = open_game()
  visit(tab, 1)
  expect ledger_of(tab) == "674 = 674 + 0"
  make_moves(tab, 1, "E6-E7")
  expect ledger_of(tab) == "1,104 = 700 + 404"
  expect tab.texts(css(".report")) == ["Aground · jetty is dry"]
  for name in ["E7", "D7"] { click(tab, played(1, moves: "E6-E7"), name) }
  wait(4s)
  expect tab.texts(css(".reading")) == ["2.32 m"] and ledger_of(tab) == "1,964 = 1,180 + 784"
  expect tab.is_visible("★ Solved in 2 moves, which makes par.")
}

test "a win leads on to the next crater, and both are remembered" {
  set_time_limit(120s)
  tab = open_game()
  expect tab.texts(css("h2")) == ["The First Notch"]
  make_moves(tab, 0, "C4-D4")
  expect tab.is_visible("★ Solved in 1 move, which makes par.")
  tab.click("Next crater")
  expect tab.texts(css(".forecast li")) == ["10", "20", "20", "10"] and tab.is_disabled("Undo")

  tab.reload()
  expect tab.texts(css("h2")) == ["The Leak"]
  tab.click("Craters")
  expect tab.is_visible("1 of 10 solved")
  expect tab.texts(css(".islands small"))[..2] == ["★ 1 move, par 1", "Par 2"]
}

test "a win in a copy leads to the list, counts only for the copy, and comes back under Redo" {
  set_time_limit(120s)
  tab = open_copy("The Leak")
  tab.click("Play")
  play_by_keys(tab, "E6-E7 E7-D7")
  tab.click("See all the craters")
  expect tab.is_visible("0 of 10 solved") and tab.texts(css(".yours small")) == ["★ 2 moves, par 2"]
  tab.reload()
  expect ledger_of(tab) == "674 = 674 + 0" and tab.is_disabled("Undo")
  for _ in 0..2 { tab.click("Redo") }
  expect tab.is_visible("★ Solved in 2 moves, which makes par.")
}

test "a slower win doesn't replace a quicker one" {
  set_time_limit(120s)
  tab = open_game()
  visit(tab, 4)
  make_moves(tab, 4, "D4-D3 E4-E3 H7-H6")
  tab.click("Start over")
  make_moves(tab, 4, "D4-D3 E4-E3 D3-D2 H7-H6")
  expect tab.is_visible("Solved in 4 moves. It can be done in 3.")
  tab.click("Craters")
  expect tab.texts(css(".islands small"))[4] == "★ 3 moves, par 3"
}

test "a win over par gets no star, until a quicker one replaces it" {
  set_time_limit(120s)
  tab = open_game()
  visit(tab, 4)
  make_moves(tab, 4, "D4-D3 E4-E3 D3-D2 H7-H6")
  tab.click("Craters")
  expect tab.texts(css(".islands small"))[4] == "✓ 4 moves, par 3"
  tab.click("Close")
  tab.click("Start over")
  make_moves(tab, 4, "D4-D3 E4-E3 H7-H6")
  tab.click("Craters")
  expect tab.texts(css(".islands small"))[4] == "★ 3 moves, par 3"
}

test "a flooded village ends the game, and isn't counted as a win" {
  set_time_limit(120s)
  tab = open_game()
  visit(tab, 3)
  make_moves(tab, 3, "D4-E4 E4-D4 D4-C4")
  expect status(tab) == "The village is flooded." and tab.is_visible("Flooded")
  tab.click("Try again")
  expect tab.texts(css(".reading")) == ["3.79 m", "2.51 m"] and not tab.is_visible("Try again")
  tab.click("Craters")
  expect tab.is_visible("0 of 10 solved")
}

test "the game ends with the forecast, and isn't counted as a win" {
  set_time_limit(120s)
  tab = open_game()
  visit(tab, 1)
  make_moves(tab, 1, "E6-F6 F6-G6 G6-G5 G5-G4")
  expect tab.is_visible("The rain ran out before every boat was home.")
  tab.click("Undo")
  expect tab.texts(css(".forecast .past")) == ["10", "20", "20"]
  expect tab.texts(css(".forecast [aria-current=step]")) == ["10"]
  tab.click("Craters")
  expect tab.is_visible("0 of 10 solved")
}

test "progress that can't be read leaves a fresh game" {
  tab = open_game()
  tab.store(:local, "progress", "[not json")
  tab.reload()
  expect tab.texts(css("h2")) == ["The First Notch"]
}

test "keys don't reach the game while the help is open" {
  tab = open_game()
  tab.click("How to play")
  expect tab.is_visible("The aim")
  expect tab.is_visible(
    "After a rain, a boat sails to its jetty if it has 20 cm of water all the way."
  )
  tab.press("h")
  tab.press("escape")
  expect not tab.is_visible("The aim") and status(tab) == "Lift one of the pale blocks of ash."
}

test "the page fits a phone" {
  tab = open_game()
  tab.resize(360, 700)
  visit(tab, 9)
  tab.click("Hint")
  expect not tab.overflows_horizontally(css("html"))
}

test "the sound stays off once it's turned off" {
  tab = open_game()
  tab.click("Turn the sound off")
  tab.reload()
  expect tab.is_visible("Turn the sound on")
}

test "pressing things at random breaks nothing" {
  set_time_limit(120s)
  open_game().run_random_steps(80)
}

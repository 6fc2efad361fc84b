import test_tabs { css }
import ./maker { faults_shown, new_crater }
import ./player { heading, ledger_of, link_to, open_game, play_by_keys, shared_link, your_craters }
import ./samples { ponds }

with test_tabs

test "a new crater opens in the workshop, says why it can't be played, and outlasts a reload" {
  set_time_limit(120s)
  tab = open_game()
  new_crater(tab)
  for _ in 0..2 {
    expect heading(tab) == "Workshop · No par yet"
    expect faults_shown(tab)
      == ["There’s no boat.", "There’s no first move. Some ash has to have a square to go to."]
    expect tab.is_disabled("Play") and tab.is_disabled("Share")
    expect your_craters(tab) == ["Untitled: Can’t be played yet"]
    tab.reload()
  }
}

test "one press goes between playing and building, and the game stays where it was" {
  set_time_limit(120s)
  tab = open_game(address: link_to("Ponds", ponds, "C2-C1 B3-B2"))
  play_by_keys(tab, "C2-C1")
  tab.click("Build")
  tab.reload()
  expect tab.texts(css(".lakes li")) == ["B2 at 4.00 m", "D2 and E2 at 1.02 m"]
  expect faults_shown(tab) == []
  tab.click("Play")
  expect ledger_of(tab) == "294 = 224 + 70"
}

test "a copy has the original's par, and neither its score nor its game" {
  set_time_limit(120s)
  tab = open_game(address: link_to("Ponds", ponds, "C2-C1 B3-B2"))
  play_by_keys(tab, "C2-B2")
  tab.click("Craters")
  tab.click("Copy Ponds")
  expect shared_link(tab) == link_to("Copy of Ponds", ponds, "C2-B2")
  tab.click("Play")
  expect ledger_of(tab) == "204 = 204 + 0" and tab.is_disabled("Redo")
  expect your_craters(tab) == ["Ponds: ★ 1 move, par 1", "Copy of Ponds: Par 1"]
}

import test_tabs { css, wait }
import ./helpers/maker { enter, new_crater, open_ponds, paint }
import ./helpers/player {
  heading, ledger_of, link_to, open_game, play_by_keys, shared_link, visit, your_craters,
}
import ./helpers/samples { ponds }

with test_tabs

test "each crater has its own Undo, and an edit reaches no other" {
  set_time_limit(120s)
  tab = open_ponds()
  paint(tab, "Rock 6", "A1")
  tab.click("Craters")
  tab.click("Copy The Leak")
  expect tab.is_disabled("Undo")
  paint(tab, "Ash 1", "C1")
  tab.click("Craters")
  expect tab.texts(css(".islands small"))[1] == "Par 2"
  tab.click(css(".yours strong", text: "Ponds"))
  tab.click("Build")
  tab.click("Undo")
  expect your_craters(tab) == ["Ponds: Par 1", "Copy of The Leak: No par yet"]
  expect shared_link(tab) == link_to("Ponds", ponds, "C2-B2")
}

test "a tab that's playing follows another tab's edits" {
  set_time_limit(120s)
  player = open_game(address: link_to("Ponds", ponds, "C2-B2"))
  play_by_keys(player, "C2-C1")
  maker = open_game()
  maker.click("Build")
  enter(maker, "Name", "Pools")
  wait(1s)
  expect player.texts(css("h2")) == ["Pools"] and ledger_of(player) == "294 = 224 + 70"
  paint(maker, "Water 5000", "B2")
  wait(1s)
  expect heading(player) == "Your crater · No par yet" and ledger_of(player) == "400 = 400 + 0"
  paint(maker, "Remove", "D2")
  wait(1s)
  expect heading(player) == "Workshop · No par yet" and player.is_disabled("Undo")
}

test "two tabs build two craters at once, and both are kept" {
  set_time_limit(120s)
  (first, second) = (open_game(), open_game())
  for tab in [first, second] { new_crater(tab) }
  for round in 1..=2 {
    enter(first, "Name", "First {round}")
    enter(second, "Name", "Second {round}")
  }

  wait(1s)
  first.click("Undo")
  first.reload()
  expect your_craters(first) == ["First 1: Can’t be played yet", "Second 2: Can’t be played yet"]
}

test "deleting the open crater goes back to the latest of the ten, and to its game" {
  set_time_limit(120s)
  tab = open_game()
  visit(tab, 4)
  play_by_keys(tab, "D4-D3")
  for button in ["Craters", "Copy The Leak"] { tab.click(button) }
  tab.reload()
  for button in ["Craters", "Delete Copy of The Leak"] { tab.click(button) }
  tab.click(css(".confirm-buttons button", text: "Delete"))
  tab.click("Close")
  for _ in 0..2 {
    expect tab.texts(css("h2")) == ["The Canal"] and tab.count(css(".forecast .past")) == 1
    expect ledger_of(tab) == "940 = 730 + 210"
    tab.reload()
  }
}

test "a crater that can't be read doesn't cost the others" {
  tab = open_ponds()
  tab.store_file("craters/damaged", `{"name": "Damaged", "design": {"plots": []}}`.bytes)
  tab.store(:local, "progress", `{"visiting_made": "damaged"}`)
  tab.reload()
  expect tab.texts(css("h2")) == ["The First Notch"] and your_craters(tab) == ["Ponds: Par 1"]
}

test "a crater can be built and played for a while when nothing can be saved" {
  tab = open_game()
  tab.set_storage_full(true)
  tab.click("Craters")
  tab.click("Copy The Leak")
  paint(tab, "Rock 6", "C1")
  tab.click("Play")
  expect heading(tab) == "Your crater · No par yet" and tab.count(css("[role=alert]")) > 0
}

test "pressing things at random in the workshop breaks nothing" {
  set_time_limit(120s)
  open_ponds().run_random_steps(80)
}

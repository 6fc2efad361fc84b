import test_tabs { css, wait }
import ./helpers/maker { enter, faults_shown, new_crater, open_ponds, paint }
import ./helpers/player {
  heading, ledger_of, link_to, open_game, play_by_keys, shared_link, status, visit, your_craters,
}
import ./helpers/samples { ponds }

with test_tabs

test "a new crater opens in the workshop, says why it can't be played, and outlasts a reload" {
  set_time_limit(120s)
  tab = open_game()
  new_crater(tab)
  for _ in 0..2 {
    expect heading(tab) == "Workshop · No par yet"
    expect faults_shown(tab)
      == ["There’s no boat.", "There’s no first move. Some ash has to have a square to go to."]
    expect tab.is_disabled("Play") and tab.is_disabled("Share")
    expect your_craters(tab) == ["Untitled: Can’t be played yet"]
    tab.reload()
  }
}

test "one press goes between playing and building, and the game stays where it was" {
  set_time_limit(120s)
  tab = open_game(address: link_to("Ponds", ponds, "C2-C1 B3-B2"))
  play_by_keys(tab, "C2-C1")
  tab.click("Build")
  tab.reload()
  expect tab.texts(css(".lakes li")) == ["B2 at 4.00 m", "D2 and E2 at 1.02 m"]
  expect faults_shown(tab) == []
  tab.click("Play")
  expect ledger_of(tab) == "294 = 224 + 70"
}

test "a copy has the original's par, and neither its score nor its game" {
  set_time_limit(120s)
  tab = open_game(address: link_to("Ponds", ponds, "C2-C1 B3-B2"))
  play_by_keys(tab, "C2-B2")
  tab.click("Craters")
  tab.click("Copy Ponds")
  expect shared_link(tab) == link_to("Copy of Ponds", ponds, "C2-B2")
  tab.click("Play")
  expect ledger_of(tab) == "204 = 204 + 0" and tab.is_disabled("Redo")
  expect your_craters(tab) == ["Ponds: ★ 1 move, par 1", "Copy of Ponds: Par 1"]
}

test "a mark, a rain or a name that breaks a limit is refused with the reason" {
  set_time_limit(120s)
  tab = open_ponds()
  for (field, typed, kept, reason) in [
    ("Poppy’s mark", "1.19", "2.00", "A mark is from 1.20 to 9.00 m, in whole centimeters."),
    ("Poppy’s mark", "high", "2.00", "A mark is from 1.20 to 9.00 m, in whole centimeters."),
    ("Rain 2", "0", "5", "A rain is from 1 to 100 cm, in whole centimeters."),
    ("Rain 2", "101", "5", "A rain is from 1 to 100 cm, in whole centimeters."),
    ("Name", "", "Ponds", "A name has 1 to 40 characters."),
  ] {
    expect not tab.is_visible(reason)
    enter(tab, field, typed)
    expect tab.is_visible(reason) and tab.value(field) == kept and tab.is_disabled("Undo")
    wait(6s)
  }

  expect shared_link(tab) == link_to("Ponds", ponds, "C2-B2")
}

test "there's no thirteenth rain, and there's always a first" {
  set_time_limit(120s)
  tab = open_ponds()
  for (button, presses, left) in [("Remove the last", 2, 1), ("Add a rain", 11, 12)] {
    for _ in 0..presses { tab.click(button) }
    expect not tab.is_visible("A crater has 1 to 12 rains.")
    tab.click(button)
    expect tab.is_visible("A crater has 1 to 12 rains.") and tab.count(css(".rains input")) == left
    wait(6s)
  }

  enter(tab, "Rain 12", "100")
  tab.resize(320, 640)
  expect not tab.overflows_horizontally(css("html, .rains input"))
}

test "a new name keeps the par and the score, and an edit clears them until it's undone" {
  set_time_limit(120s)
  tab = open_game()
  visit(tab, 1)
  play_by_keys(tab, "E6-E7 E7-D7")
  tab.click("Undo")
  tab.visit(link_to("Ponds", ponds, "C2-C1 B3-B2"))
  play_by_keys(tab, "C2-C1 B3-B2")
  tab.click("Undo")
  tab.visit(link_to("Ponds", ponds, "C2-B2"))
  tab.click("Build")
  enter(tab, "Name", "The Leak")
  expect your_craters(tab) == ["The Leak: ✓ 2 moves, par 1"]

  paint(tab, "Rock 4", "F2")
  expect your_craters(tab) == ["The Leak: No par yet"] and tab.is_disabled("Share")
  tab.click("Play")
  expect tab.is_disabled("Undo") and tab.is_disabled("Redo")
  play_by_keys(tab, "C2-B2")
  expect tab.texts(css(".reading")) == ["2.12 m"] and tab.count(css(".ending")) == 0

  tab.click("Build")
  expect heading(tab) == "Workshop · No par yet"
  tab.click("Undo")
  expect heading(tab) == "Workshop · Par 1 · Your best 2"
  expect shared_link(tab) == link_to("The Leak", ponds, "C2-B2")
  tab.click("Play")
  expect ledger_of(tab) == "294 = 224 + 70"

  tab.click("Craters")
  expect tab.texts(css(".islands small"))[1] == "★ 2 moves, par 2"
  tab.click(css(".islands:not(.yours) strong", text: "The Leak"))
  expect tab.count(css(".forecast .past")) == 1 and tab.is_enabled("Redo")
}

test "a copy of The Caldera reaches a friend under any name, and its hints win" {
  set_time_limit(120s)
  name = "Æsa & <b>Bo</b> #1 100%"
  maker = open_game()
  maker.click("Craters")
  maker.click("Copy The Caldera")
  enter(maker, "Name", name)
  friend = open_game(address: shared_link(maker), browser: "friend")
  expect friend.texts(css("h2")) == [name] and heading(friend) == "Your crater · Par 5"
  for _ in 0..5 {
    friend.click("Hint")
    friend.click("Let it rain")
  }

  expect status(friend) == "Every boat is home." and ledger_of(friend) == "5,050 = 1,220 + 3,830"
}

test "with no par, Hint offers a move that wins at once, or says that it has none" {
  set_time_limit(120s)
  tab = open_ponds()
  paint(tab, "Rock 6", "A1")
  tab.click("Play")
  tab.click("Hint")
  expect status(tab) == "This brings every boat home."
  tab.click("Build")
  enter(tab, "Poppy’s mark", "9")
  tab.click("Play")
  tab.click("Hint")
  expect status(tab) == "There’s no hint. No win is known yet, and no move wins at once."
}

test "Ponds is built from nothing, won and sent, and comes back with a shorter par" {
  set_time_limit(180s)
  maker = open_game()
  new_crater(maker)
  for (tool, strokes) in [
    ("Rock 5", "F1-A1-A3-F3"),
    ("Rock 2", "B2 F2"),
    ("Rock 3", "C2 B3 D3"),
    ("Rock 1", "D2-E2"),
    ("Ash 1", "C2 B3"),
    ("Boat Poppy", "D2"),
    ("Jetty Poppy", "E2"),
    ("House", "D3"),
    ("Water 200", "B2"),
  ] {
    paint(maker, tool, strokes)
  }

  for (field, text) in [("Name", "Ponds"), ("Poppy’s mark", "2.00"), ("Rain 1", "5")] {
    enter(maker, field, text)
  }

  for _ in 0..2 { maker.click("Add a rain") }
  expect maker.texts(css(".lakes li")) == ["B2 at 4.00 m", "D2 and E2 at 1.02 m"]
  maker.click("Play")
  expect ledger_of(maker) == "204 = 204 + 0" and heading(maker) == "Your crater · No par yet"
  expect maker.is_disabled("Share")
  play_by_keys(maker, "C2-C1")
  expect ledger_of(maker) == "294 = 224 + 70" and maker.texts(css(".reading")) == ["1.62 m"]
  expect maker.texts(css(".report")) == ["At its jetty · 38 cm too low"]
  play_by_keys(maker, "B3-B2")
  expect ledger_of(maker) == "384 = 200 + 184" and heading(maker) == "Your crater · Par 2"

  friend = open_game(address: shared_link(maker), browser: "friend")
  expect your_craters(friend) == ["Ponds: Par 2"]
  play_by_keys(friend, "C2-B2")
  maker.visit(shared_link(friend))
  expect your_craters(maker) == ["Ponds: ✓ 2 moves, par 1"]
}

test "a button can be pressed straight from a field whose edit clears the par" {
  tab = open_game(address: link_to("Ponds", ponds, "C2-B2"))
  play_by_keys(tab, "C2-B2")
  tab.click("Build")
  before = tab.bounding_box("Add a rain")
  tab.type("Rain 3", "7")
  tab.click("Add a rain")
  expect tab.value("Rain 4") == "7" and tab.bounding_box("Add a rain") == before
}

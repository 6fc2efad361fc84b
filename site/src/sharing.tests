import test_tabs { BrowserTab, css, wait }
import ./link { forged }
import ./made { Name }
import ./helpers/player {
  heading, ledger_of, link_to, open_game, play_by_keys, shared_link, status, visit, your_craters,
}
import ./helpers/samples { basin, ponds, with_paint }

with test_tabs

const slow = link_to("Ponds", ponds, "C2-C1 B3-B2")
const quick = link_to("Ponds", ponds, "C2-B2")

test "a link opens its crater unsolved, and a quicker win lowers the par" {
  set_time_limit(120s)
  tab = open_game(address: slow)
  expect tab.texts(css("h2")) == ["Ponds"] and heading(tab) == "Your crater · Par 2"
  expect your_craters(tab) == ["Ponds: Par 2"] and tab.address() == "/"
  tab.click("Hint")
  expect ledger_of(tab) == "294 = 224 + 70"
  tab.press("escape")

  play_by_keys(tab, "C2-B2")
  expect ledger_of(tab) == "294 = 200 + 94" and heading(tab) == "Your crater · Par 1"
  expect tab.is_visible("★ Solved in 1 move, which makes par.")
  tab.click("Start over")
  tab.click("Hint")
  expect status(tab) == "This brings every boat home."

  tab.reload()
  expect your_craters(tab) == ["Ponds: ★ 1 move, par 1"] and tab.texts(css("h2")) == ["Ponds"]
  tab.click("Craters")
  expect tab.is_visible("0 of 10 solved")
}

test "a link to a crater that's there keeps its game and score, and the shorter par" {
  set_time_limit(120s)
  tab = open_game(address: slow)
  play_by_keys(tab, "C2-C1 B3-B2")
  tab.click("Undo")
  visit(tab, 1)
  for link in [quick, slow] {
    tab.visit(link)
    expect heading(tab) == "Your crater · Par 1" and ledger_of(tab) == "294 = 224 + 70"
    expect your_craters(tab) == ["Ponds: ✓ 2 moves, par 1"]
  }
}

test "Share shows and copies a link that has the shortest win" {
  set_time_limit(120s)
  tab = open_game(address: slow)
  expect shared_link(tab) == slow
  play_by_keys(tab, "C2-B2")
  expect shared_link(tab) == quick
  visit(tab, 0)
  expect not tab.is_visible("Share")
}

test "on a phone, the largest crater's rains can all be read, and it can be won" {
  set_time_limit(120s)
  win = "E5-F5 F5-E5 ".repeat(4)
  tab = open_game(address: link_to(Name("W".repeat(40)), basin, win))
  tab.resize(320, 640)
  tab.set_reduced_motion(true)
  expect tab.texts(css(".forecast li")) == List.filled(12, Text("100"))
  expect tab.bounding_boxes(css(".forecast li")).all(box => box.width > 36.0)
  expect ledger_of(tab) == "64 = 64 + 0" and not tab.is_visible("Village")
  play_by_keys(tab, win)
  expect ledger_of(tab) == "80,064 = 51,100 + 28,964" and status(tab) == "Every boat is home."
  expect not tab.overflows_horizontally(css("html, .forecast, .forecast li, .ledger"))
}

test "craters with one name share neither a score nor a game" {
  set_time_limit(120s)
  tab = open_game()
  visit(tab, 1)
  play_by_keys(tab, "E6-E7")
  built_in = ledger_of(tab)
  tab.visit(link_to("The Leak", ponds, "C2-B2"))
  play_by_keys(tab, "C2-B2")
  tab.visit(link_to("The Leak", with_paint(ponds, "A1", :rock(6)), "C2-B2"))
  expect tab.is_disabled("Undo") and tab.is_disabled("Redo")
  expect your_craters(tab) == ["The Leak: ★ 1 move, par 1", "The Leak: Par 1"]
  tab.click("Craters")
  expect tab.is_visible("0 of 10 solved")
  tab.click(css(".islands:not(.yours) strong", text: "The Leak"))
  expect ledger_of(tab) == built_in
}

fn everything(tab: BrowserTab) -> List<Text?> {
  saves = ["progress", "bookmarks"].map(key => tab.stored(:local, key))
  saves + (your_craters(tab) + [heading(tab), ledger_of(tab)]).map(text => some(text))
}

test "a bad link gets a message, and changes nothing" {
  set_time_limit(120s)
  tab = open_game()
  play_by_keys(tab, "C4-D4")
  tab.visit(slow)
  play_by_keys(tab, "C2-C1")
  before = everything(tab)
  for link in [
    Text(slow[..slow.size / 2]),
    link_to("Ponds", ponds, "C2-C1"),
    link_to("Ponds", ponds, "C2-D2"),
    "/#{forged("10 m high")}",
    "/#{forged("B2 outside")}",
    "/#%E0%A4%A",
  ] {
    expect not tab.is_visible(refusal)
    tab.visit(link)
    expect tab.is_visible(refusal)
    tab.click("Close")
    tab.reload()
    expect everything(tab) == before
  }
}

test "a bad link's message doesn't stay over the crater from a good one" {
  tab = open_game(address: "/#nonsense")
  expect tab.is_visible(refusal)
  tab.visit(quick)
  expect not tab.is_visible(refusal) and tab.texts(css("h2")) == ["Ponds"]
}

test "deleting a crater asks first, and leaves the others" {
  set_time_limit(120s)
  tab = open_game(address: link_to("Pools", ponds, "C2-B2"))
  tab.visit(slow)
  tab.click("Craters")
  for (answer, left) in [("Cancel", 2), ("Delete", 1)] {
    tab.click("Delete Ponds")
    tab.click(css(".confirm-buttons button", text: answer))
    expect tab.count(css(".yours strong")) == left
  }

  tab.click("Close")
  expect tab.texts(css("h2")) == ["The First Notch"]
  tab.reload()
  expect your_craters(tab) == ["Pools: Par 1"]
}

test "two tabs share a made crater's game and par, and both leave it when it's deleted" {
  set_time_limit(120s)
  first = open_game(address: slow)
  second = open_game()
  play_by_keys(first, "C2-C1")
  expect ledger_of(second) == "294 = 224 + 70"
  second.visit(quick)
  wait(1s)
  expect heading(first) == "Your crater · Par 1" and ledger_of(first) == "294 = 224 + 70"
  second.click("Craters")
  second.click("Delete Ponds")
  second.click(css(".confirm-buttons button", text: "Delete"))
  wait(1s)
  expect first.texts(css("h2")) == ["The First Notch"] and your_craters(first) == []
}

test "saves from before the workshop still open" {
  tab = open_game()
  tab.store(:local, "progress", `{"visiting":"The Leak","fewest_moves":{"The First Notch":1}}`)
  tab.store(:local, "bookmarks", `{"The Leak":{"moves":[{"from":77,"to":89}],"made":1}}`)
  tab.reload()
  expect tab.texts(css("h2")) == ["The Leak"] and tab.count(css(".forecast .past")) == 1
  tab.click("Craters")
  expect tab.is_visible("1 of 10 solved")
}

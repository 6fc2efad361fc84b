// Sliding and rotating a crater, through the page.
import test_tabs { BrowserTab, css, open_blank_tab, wait }
import ./link { unpack }
import ./helpers/games { moves }
import ./helpers/maker { enter, faults_shown, new_crater, open_copy, open_ponds, paint, shown_at }
import ./helpers/player {
  heading, ledger_of, link_to, open_game, play_by_keys, shared_link, status, visit, your_craters,
}
import ./helpers/samples { basin, ponds }

with test_tabs

const rotate = "Rotate the crater"

fn has_boat_at(tab: BrowserTab, square: Str) -> Bool {
  words = shown_at(tab, square)
  words.contains("Poppy") and not words.contains("jetty")
}

// Checks that the move is in the par and that Hint points where it ends, and then makes it.
fn follow_hint(tab: BrowserTab, move: Str) {
  expect unpack(shared_link(tab)[2..])?.win.has(moves(move)[0]) == true
  tab.click("Hint")
  tab.press("escape")
  expect status(tab).starts_with("{move[3..]}:")
  tab.click("Hint")
  tab.click("Let it rain")
}

test "a slide moves everything, and keeps the par and its hint" {
  set_time_limit(120s)
  tab = open_copy("The First Notch")
  for (way, edge) in [("north", "B1"), ("west", "A2")] {
    tab.click("Slide {way}")
    expect status(tab) == "That would push the rock at {edge} off the map."
    expect tab.is_disabled("Undo")
  }

  tab.click("Slide east")
  expect not status(tab).contains("off the map")
  tab.click("Slide south")
  expect has_boat_at(tab, "D6") and shown_at(tab, "F7").contains("Poppy’s jetty")
  expect shown_at(tab, "G5").contains("a house") and shown_at(tab, "G6").contains("a house")
  expect heading(tab) == "Workshop · Par 1"
  tab.click("Play")
  follow_hint(tab, "D5-E5")
  expect status(tab) == "Every boat is home." and ledger_of(tab) == "1,159 = 1,000 + 159"
}

test "each slide is a step of Undo, unless it's refused" {
  set_time_limit(120s)
  tab = open_copy("The First Notch")
  at_first = shared_link(tab)
  for back in ["Undo", "Slide west"] {
    for _ in 0..3 { tab.click("Slide east") }
    expect has_boat_at(tab, "F5")
    tab.click("Slide east")
    expect status(tab) == "That would push the rock at J3 off the map."
    for _ in 0..3 { tab.click(back) }
    expect has_boat_at(tab, "C5") and shared_link(tab) == at_first
    expect tab.is_disabled("Undo") == (back == "Undo")
  }
}

test "a rotated crater keeps its par and score, and is a new one to whoever gets its link" {
  set_time_limit(120s)
  maker = open_copy("The Leak")
  maker.click("Play")
  play_by_keys(maker, "E6-E7 E7-D7")
  unmoved = shared_link(maker)
  maker.click("Build")
  maker.click(rotate)
  for _ in 0..2 {
    expect has_boat_at(maker, "H3") and shown_at(maker, "G6").contains("Poppy’s jetty")
    expect shown_at(maker, "I4").contains("a house") and shown_at(maker, "I5").contains("a house")
    expect maker.value("Poppy’s mark") == "2.30"
    expect heading(maker) == "Workshop · Par 2 · Your best 2"
    maker.reload()
  }

  friend = open_game(address: shared_link(maker), browser: "friend")
  expect heading(friend) == "Your crater · Par 2"
  for move in ["E5-D5", "D5-D4"] { follow_hint(friend, move) }
  expect status(friend) == "Every boat is home." and ledger_of(friend) == "1,964 = 1,180 + 784"
  friend.visit(unmoved)
  expect your_craters(friend) == ["Copy of The Leak: ★ 2 moves, par 2", "Copy of The Leak: Par 2"]
}

test "a game goes on after a rotation, and four give the crater as it began" {
  set_time_limit(120s)
  tab = open_copy("The Lock")
  at_first = shared_link(tab)
  tab.click("Play")
  play_by_keys(tab, "G8-F8")
  tab.click("Build")
  tab.click(rotate)
  tab.click("Play")
  expect tab.count(css(".forecast .past")) == 1 and ledger_of(tab) == "1,775 = 1,660 + 115"
  follow_hint(tab, "C6-C5")
  for _ in 0..2 { tab.click("Undo") }
  expect ledger_of(tab) == "1,485 = 1,485 + 0" and tab.is_disabled("Undo")
  follow_hint(tab, "C7-C6")
  expect ledger_of(tab) == "1,775 = 1,660 + 115"

  tab.click("Build")
  for _ in 0..3 { tab.click(rotate) }
  expect has_boat_at(tab, "C5") and heading(tab) == "Workshop · Par 4"
  expect shared_link(tab) == at_first
}

// A copy of The Leak that has no par, and has been slid east.
fn open_slid_leak() -> BrowserTab {
  tab = open_copy("The Leak")
  enter(tab, "Rain 4", "11")
  tab.click("Slide east")
  tab
}

fn play_and_return(tab: BrowserTab, written: Str) {
  tab.click("Play")
  play_by_keys(tab, written)
  tab.click("Build")
}

test "Redo of a slide carries along a win that came after its Undo" {
  set_time_limit(120s)
  maker = open_slid_leak()
  maker.click("Undo")
  play_and_return(maker, "E6-E7 E7-D7")
  maker.click("Redo")
  for _ in 0..2 {
    expect has_boat_at(maker, "D3") and heading(maker) == "Workshop · Par 2 · Your best 2"
    maker.reload()
  }

  friend = open_game(address: shared_link(maker), browser: "friend")
  for move in ["F6-F7", "F7-E7"] { follow_hint(friend, move) }
  expect status(friend) == "Every boat is home." and ledger_of(friend) == "1,964 = 1,180 + 784"
}

test "Undo of a slide carries a later win back, and Undo of a new rain doesn't" {
  set_time_limit(120s)
  tab = open_slid_leak()
  play_and_return(tab, "F6-F7 F7-E7")
  tab.click("Undo")
  expect has_boat_at(tab, "C3") and heading(tab) == "Workshop · Par 2 · Your best 2"
  tab.click("Undo")
  expect tab.value("Rain 4") == "10" and heading(tab) == "Workshop · Par 2"
  for _ in 0..2 { tab.click("Redo") }
  expect has_boat_at(tab, "D3") and tab.value("Rain 4") == "11"
  expect heading(tab) == "Workshop · Par 2 · Your best 2"
}

test "a win goes back and forth through a slide, a new name and a rotation" {
  set_time_limit(120s)
  tab = open_slid_leak()
  enter(tab, "Name", "Drip")
  for button in [rotate, "Undo"] { tab.click(button) }
  play_and_return(tab, "F6-F7 F7-E7")
  for (button, presses, name, boat) in [
    ("Undo", 2, "Copy of The Leak", "C3"),
    ("Redo", 3, "Drip", "H4"),
  ] {
    for _ in 0..presses { tab.click(button) }
    expect tab.value("Name") == name and has_boat_at(tab, boat)
    expect heading(tab) == "Workshop · Par 2 · Your best 2"
  }

  tab.click("Play")
  for move in ["E6-D6", "D6-D5"] { follow_hint(tab, move) }
  expect status(tab) == "Every boat is home." and ledger_of(tab) == "1,964 = 1,180 + 784"
}

test "Redo of a rotation carries along a game in progress" {
  set_time_limit(120s)
  tab = open_copy("The Lock")
  for button in [rotate, "Undo"] { tab.click(button) }
  play_and_return(tab, "G8-F8")
  for button in ["Redo", "Play"] { tab.click(button) }
  expect tab.count(css(".forecast .past")) == 1 and ledger_of(tab) == "1,775 = 1,660 + 115"
  follow_hint(tab, "C6-C5")
}

test "a slide goes by the map and not the view, and a later edit still clears the par" {
  set_time_limit(120s)
  tab = open_copy("The Canal")
  for button in ["Turn the map", "Turn the map", rotate, "Slide west"] { tab.click(button) }

  // The helpers that point and play need the map the right way up.
  for _ in 0..2 { tab.click("Turn the map") }
  wait(1s)
  expect has_boat_at(tab, "G2") and shown_at(tab, "D7").contains("Poppy’s jetty")
  tab.click("Play")
  play_by_keys(tab, "F4-G4 F5-G5 C8-D8")
  expect status(tab) == "Every boat is home." and ledger_of(tab) == "2,470 = 400 + 2,070"
  tab.click("Build")
  paint(tab, "Rock 9", "H2")
  expect heading(tab) == "Workshop · No par yet"

  visit(tab, 4)
  expect heading(tab) == "Crater 5 of 10 · Par 3" and ledger_of(tab) == "430 = 430 + 0"
  play_by_keys(tab, "D4-D3 E4-E3 H7-H6")
  expect status(tab) == "Every boat is home." and ledger_of(tab) == "2,470 = 400 + 2,070"
}

const controls: List<Text> = ["Slide north", "Slide east", "Slide south", "Slide west", rotate]

test "an empty map doesn't move, and a crater that can't be played yet does" {
  set_time_limit(120s)
  tab = open_game()
  new_crater(tab)
  for control in controls {
    tab.click(control)
    expect tab.is_disabled("Undo") and status(tab).starts_with("Choose a tool")
  }

  paint(tab, "Rock 5", "A1-B1")
  paint(tab, "Boat Poppy", "A1")
  tab.click(rotate)
  expect shown_at(tab, "J1") == "J1: 5 m of rock, Poppy."
  expect shown_at(tab, "J2") == "J2: 5 m of rock."
  expect shown_at(tab, "A1") == "A1 is outside the crater."
  expect faults_shown(tab).has("Poppy, at J1, has no jetty.")
  expect heading(tab) == "Workshop · No par yet"
}

test "all five controls can be tapped on a narrow phone" {
  set_time_limit(120s)
  tab = open_blank_tab()
  tab.add_touch_screen()
  tab.resize(320, 640)
  tab.set_frame_rate(4)
  tab.visit(link_to("Ponds", ponds, "C2-B2"))
  tab.tap("Build")
  for (control, lake) in [
    ("Slide south", "B3"),
    ("Slide east", "C3"),
    ("Slide north", "C2"),
    ("Slide west", "B2"),
    (rotate, "I2"),
  ] {
    // Measured before the tap, since a button is drawn a little smaller for a moment after one.
    box = tab.bounding_box(control)
    expect box.width >= 44.0 and box.height >= 44.0
    tab.tap(control)
    expect tab.texts(css(".lakes li"))[0] == "{lake} at 4.00 m"
  }

  expect not tab.overflows_horizontally(css("html, .shifts, .shifts button"))
}

test "the keys slide and rotate, except in a field, and the help lists them" {
  set_time_limit(120s)
  tab = open_ponds()
  tab.press("t")
  for (key, lake) in [("s", "B3"), ("e", "C3"), ("n", "C2"), ("w", "B2"), ("r", "I2")] {
    tab.press("shift+{key}")
    expect tab.texts(css(".lakes li"))[0] == "{lake} at 4.00 m"
  }

  tab.press("shift+e")
  expect status(tab) == "That would push the rock at J1 off the map."
  expect tab.texts(css(".tools [aria-pressed=true]")) == ["Rock", "5"]
  tab.press_in("Name", "shift+r")
  expect tab.texts(css(".lakes li"))[0] == "I2 at 4.00 m"
  tab.click("How to play")
  expect controls.all(control => tab.texts(css(".help dt")).has(control))
}

test "a win that hangs on a tie still wins after a rotation, in a copy and for a friend" {
  set_time_limit(120s)
  maker = open_copy("Two Harbors")
  maker.click(rotate)
  maker.reload()
  maker.click("Craters")
  maker.click("Copy Copy of Two Harbors")
  friend = open_game(address: shared_link(maker), browser: "friend")
  for move in ["G5-F5", "E5-F5"] { follow_hint(friend, move) }
  expect status(friend) == "Every boat is home." and ledger_of(friend) == "2,958 = 1,500 + 1,458"
}

test "a rotated crater that's painted and painted back wins as it did, and has the same link" {
  set_time_limit(120s)
  tab = open_copy("Two Harbors")
  tab.click(rotate)
  rotated = shared_link(tab)
  for tool in ["Rock 6", "Rock 5"] { paint(tab, tool, "J3") }
  expect heading(tab) == "Workshop · No par yet"
  tab.click("Play")
  play_by_keys(tab, "G5-F5 E5-F5")
  expect status(tab) == "Every boat is home." and ledger_of(tab) == "2,958 = 1,500 + 1,458"
  expect tab.texts(css(".reading")) == ["2.37 m", "2.00 m"] and shared_link(tab) == rotated
}

test "a tab that's playing follows another tab's rotation, and its Undo" {
  set_time_limit(120s)
  player = open_game(address: link_to("Ponds", ponds, "C2-C1 B3-B2"))
  play_by_keys(player, "C2-C1")
  maker = open_game()
  maker.click("Build")
  maker.click(rotate)
  wait(1s)
  expect ledger_of(player) == "294 = 224 + 70"
  play_by_keys(player, "H2-I2")
  expect ledger_of(player) == "384 = 200 + 184"
  expect heading(maker) == "Workshop · Par 2 · Your best 2"
  maker.click("Undo")
  wait(1s)
  expect heading(maker) == "Workshop · Par 2 · Your best 2" and has_boat_at(maker, "D2")

  // The game was over, so it comes back at its start, with its moves under Redo.
  player.click("Redo")
  expect ledger_of(player) == "294 = 224 + 70"
  player.click("Redo")
  expect ledger_of(player) == "384 = 200 + 184"
}

test "the largest crater can be rotated and won, and has no room to slide" {
  set_time_limit(120s)
  tab = open_game(address: link_to("Basin", basin, "E5-F5 F5-E5 ".repeat(4)))
  tab.click("Build")
  for control in controls {
    tab.click(control)
    expect tab.is_disabled("Undo") == (control != rotate)
  }

  tab.click("Play")
  play_by_keys(tab, "F5-F6 F6-F5 ".repeat(4))
  expect ledger_of(tab) == "80,064 = 51,100 + 28,964" and status(tab) == "Every boat is home."
}

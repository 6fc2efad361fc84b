// A double click or a double tap whose first press closes a dialog.
import test_tabs { BrowserTab, css, role, wait }
import ./helpers/maker { open_copy, shown_at }
import ./helpers/player { heading, link_to, map, open_game, play_by_keys, your_craters }
import ./helpers/samples { ponds }

with test_tabs

type Hand = mouse | finger

const page = css("html")

// Presses a point of the window, which has to be in the target.
fn press_at(tab: BrowserTab, target: Str, point: Point, hand: Hand) {
  box = tab.bounding_box(target)
  (x, y) = (point.x - box.x, point.y - box.y)
  if hand == :finger {
    tab.finger_down(target, x, y)
    tab.finger_up()
  } else {
    tab.point_at(target, x, y)
    tab.pointer_down()
    tab.pointer_up()
  }
}

fn middle_of(tab: BrowserTab, target: Str) -> Point {
  tab.hover(target)
  box = tab.bounding_box(target)
  Point { x: box.x + box.width / 2.0, y: box.y + box.height / 2.0 }
}

fn press_twice(tab: BrowserTab, target: Str, hand: Hand) {
  point = middle_of(tab, target)
  press_at(tab, target, point, hand)
  wait(120ms)
  press_at(tab, page, point, hand)
}

test "a double click on Copy makes one exact copy, and a later click paints" {
  set_time_limit(120s)
  tab = open_game()
  tab.resize(1280, 720)
  tab.click("Craters")
  press_twice(tab, "Copy The Leak", :mouse)
  expect heading(tab) == "Workshop · Par 2" and tab.is_disabled("Undo")
  expect shown_at(tab, "E5").starts_with("E5: 1 m of rock")
  wait(1s)
  tab.pointer_down()
  tab.pointer_up()
  expect shown_at(tab, "E5").starts_with("E5: 5 m of rock")

  tab.click("Craters")
  press_twice(tab, "Copy The Lock", :mouse)
  expect shown_at(tab, "E10") == "E10 is outside the crater."
  expect your_craters(tab) == ["Copy of The Leak: No par yet", "Copy of The Lock: Par 4"]
}

test "on a phone, a double press on Close keeps the par and the score" {
  set_time_limit(120s)
  tab = open_copy("The Leak")
  tab.click("Play")
  play_by_keys(tab, "E6-E7 E7-D7")
  tab.click("Build")
  tab.resize(390, 800)
  for button in ["Share", "How to play"] {
    for hand in Hand.all {
      tab.click(button)
      press_twice(tab, "Close", hand)
      expect tab.count(css("dialog")) == 0 and heading(tab) == "Workshop · Par 2 · Your best 2"
      expect shown_at(tab, "I3") == "I3 is outside the crater." and tab.is_disabled("Undo")
      wait(1s)
    }
  }
}

// All that the page shows, but for a tooltip, which comes and goes with the pointer.
fn shown(tab: BrowserTab) -> List<Text> {
  tips = tab.texts(role(:tooltip))
  tab.screen().lines().filter(line => not tips.has(line)).map(line => Text(line))
}

// Closes a dialog by pressing the point, and expects a second press close by to change nothing.
fn expect_no_second_press(tab: BrowserTab, dialog: Str, behind: Str, point: Point, hand: Hand) {
  dialogs = tab.count(css("dialog"))
  press_at(tab, dialog, point, hand)
  wait(450ms)
  expect tab.count(css("dialog")) == dialogs - 1

  again = Point { x: point.x + 4.0, y: point.y - 4.0 }
  box = tab.bounding_box(behind)
  tab.point_at(behind, again.x - box.x, again.y - box.y)
  before = shown(tab)
  press_at(tab, behind, again, hand)
  expect shown(tab) == before and tab.count(css("input:focus")) == 0
}

test "whatever is behind a dialog, the second of two presses doesn't reach it" {
  set_time_limit(180s)
  tab = open_game(address: link_to("Ponds", ponds, "C2-C1 B3-B2"))
  play_by_keys(tab, "C2-C1")
  tab.click("Hint")
  var targets: List<Text> = ["Craters", "Undo"]
  if each(false, true) {
    tab.click("Build")
    targets = ["Slide east", "Name", "Rain 1"]
  }

  // The map's point is clear of the dialog, so each first press lands outside that and closes it.
  box = tab.bounding_box(map)
  points =
    targets.map(target => middle_of(tab, target)) + [Point { x: box.x + 150.0, y: box.y + 150.0 }]
  for point in points {
    for hand in Hand.all {
      tab.press_in("Share", "enter")
      expect_no_second_press(tab, css("dialog"), page, point, hand)
    }
  }
}

test "the second press on an answer doesn't reach the list of craters behind the question" {
  set_time_limit(120s)
  tab = open_copy("The Leak")
  tab.click("Craters")
  for answer in ["Cancel", "Delete"] {
    tab.click("Delete Copy of The Leak")
    wait(1s)
    button = css(".confirm-buttons button", text: answer)
    expect_no_second_press(tab, button, css(".atlas"), middle_of(tab, button), :mouse)
    wait(1s)
  }
}

test "a press that's later or farther off is deliberate, and so is a key" {
  set_time_limit(120s)
  (pause, away, hand) =
    each((600ms, 0.0, Hand.mouse), (0ms, 15.0, Hand.mouse), (0ms, 50.0, Hand.finger))
  tab = open_game()
  tab.resize(1280, 720)
  tab.click("Craters")
  point = middle_of(tab, "Copy The Leak")
  press_at(tab, "Copy The Leak", point, :mouse)
  press_at(tab, page, point, :mouse)
  press_at(tab, page, Point { ..point, x: point.x - 30.0 }, :finger)
  tab.press_in("Add a rain", "enter")
  expect tab.count(css(".rains input")) == 5
  tab.press("z")
  expect heading(tab) == "Workshop · Par 2"
  wait(pause)
  press_at(tab, page, Point { ..point, x: point.x - away }, hand)
  expect heading(tab) == "Workshop · No par yet"
}

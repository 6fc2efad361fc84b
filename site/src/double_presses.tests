// A double click or a double tap whose first press closes a dialog.
import test_tabs { BrowserTab, css, wait }
import ./camera { Point }
import ./maker { open_copy, shown_at }
import ./player { heading, open_game, play_by_keys, your_craters }

with test_tabs

type Hand = mouse | finger

const page = css("html")

// Presses a point of the window, which has to be in the target.
fn press_at(tab: BrowserTab, target: Str, point: Point, hand: Hand) {
  box = tab.bounding_box(target)
  (x, y) = (point.x - box.x, point.y - box.y)
  if hand == :finger {
    tab.finger_down(target, x, y)
    tab.finger_up()
  } else {
    tab.point_at(target, x, y)
    tab.pointer_down()
    tab.pointer_up()
  }
}

fn middle_of(tab: BrowserTab, target: Str) -> Point {
  tab.hover(target)
  box = tab.bounding_box(target)
  Point { x: box.x + box.width / 2.0, y: box.y + box.height / 2.0 }
}

fn press_twice(tab: BrowserTab, target: Str, hand: Hand) {
  point = middle_of(tab, target)
  press_at(tab, target, point, hand)
  wait(120ms)
  press_at(tab, page, point, hand)
}

test "a double click on Copy makes one exact copy, and a later click paints" {
  set_time_limit(120s)
  tab = open_game()
  tab.resize(1280, 720)
  tab.click("Craters")
  press_twice(tab, "Copy The Leak", :mouse)
  expect heading(tab) == "Workshop · Par 2" and tab.is_disabled("Undo")
  expect shown_at(tab, "E5").starts_with("E5: 1 m of rock")
  wait(1s)
  tab.pointer_down()
  tab.pointer_up()
  expect shown_at(tab, "E5").starts_with("E5: 5 m of rock")

  tab.click("Craters")
  press_twice(tab, "Copy The Lock", :mouse)
  expect shown_at(tab, "E10") == "E10 is outside the crater."
  expect your_craters(tab) == ["Copy of The Leak: No par yet", "Copy of The Lock: Par 4"]
}

test "on a phone, a double press on Close keeps the par and the score" {
  set_time_limit(120s)
  tab = open_copy("The Leak")
  tab.click("Play")
  play_by_keys(tab, "E6-E7 E7-D7")
  tab.click("Build")
  tab.resize(390, 800)
  for button in ["Share", "How to play"] {
    for hand in Hand.all {
      tab.click(button)
      press_twice(tab, "Close", hand)
      expect tab.count(css("dialog")) == 0 and heading(tab) == "Workshop · Par 2 · Your best 2"
      expect shown_at(tab, "I3") == "I3 is outside the crater." and tab.is_disabled("Undo")
      wait(1s)
    }
  }
}

import test_tabs { BoundingBox, BrowserTab, css, open_blank_tab }
import ./crater { written_move }
import ./craters { craters }
import ./helpers/player { move_by_keys, open_game, status, visit }

with test_tabs

fn is_within(inner: BoundingBox, outer: BoundingBox) -> Bool {
  outer.x <= inner.x <= inner.x + inner.width <= outer.x + outer.width
    and outer.y <= inner.y <= inner.y + inner.height <= outer.y + outer.height
}

fn are_apart(a: BoundingBox, b: BoundingBox) -> Bool {
  a.x + a.width <= b.x or b.x + b.width <= a.x or a.y + a.height <= b.y or b.y + b.height <= a.y
}

test "on a phone that's on its side, the preview's verdict fits its strip" {
  tab = open_game()
  tab.resize(844, 390)
  tab.press("h")
  expect is_within(tab.bounding_box(css(".controls p")), tab.bounding_box(css(".controls")))
}

test "in a small window, the card at the end leaves the map's buttons free" {
  tab = open_game()
  tab.set_reduced_motion(true)
  tab.resize(860, 700)
  for key in ["h", "enter"] { tab.press(key) }
  expect are_apart(tab.bounding_box(css(".ending")), tab.bounding_box("Turn the map"))
}

// The widths at which something is outside its strip, or is covered by the card.
fn crowded_widths(tab: BrowserTab) -> List<Int> {
  card = css(".ending")
  List.filled_by(32, step => 320 + 32 * step).filter(width => {
    tab.resize(width, 500)
    strip = tab.bounding_box(css(".controls"))
    buttons = tab.bounding_boxes(css(".top button, .view-buttons button, .controls button"))
    parts = tab.bounding_boxes(css(".controls p, .controls button")).filter(box => box.width > 0.0)
    tab.overflows_horizontally(css("html"))
      or not parts.all(part => is_within(part, strip))
      or (tab.count(card) > 0 and not buttons.all(box => are_apart(tab.bounding_box(card), box)))
  })
}

test "at any width, the longest words fit and no button is covered" {
  set_time_limit(120s)
  tab = open_blank_tab()
  if each(false, true) { tab.add_touch_screen() }
  tab.set_frame_rate(4)
  tab.set_reduced_motion(true)
  tab.visit("/")
  visit(tab, 1)
  for move in "E6-F6 F6-G6 G6-G5".words() { move_by_keys(tab, written_move(move)) }
  tab.point_at(css("h1"), 1.0, 1.0)
  for key in ["a", "enter", "up"] { tab.press(key) }
  expect status(tab) == "This is the last rain, and it doesn’t bring every boat home."
  expect crowded_widths(tab) == []
  tab.press("enter")
  expect tab.is_visible("Try again") and crowded_widths(tab) == []
}

test "at any width, the largest card covers no button" {
  set_time_limit(120s)
  tab = open_game()
  tab.set_reduced_motion(true)
  scores = craters.map(crater => "\"{crater.name}\": 6").join(", ")
  tab.store(:local, "progress", "\{\"fewest_moves\": \{{scores}}}")
  visit(tab, 9)
  for move in craters[9].solution { move_by_keys(tab, move) }
  expect tab.is_visible("Every crater is solved") and crowded_widths(tab) == []
}

test "in a narrow window, a second click on Hint doesn't make the move" {
  tab = open_game()
  tab.resize(800, 900)
  (strip, hint) = (tab.bounding_box(css(".controls")), tab.bounding_box("Hint"))
  for _ in 0..2 {
    tab.point_at(css(".controls"), hint.x - strip.x + 20.0, hint.y - strip.y + 15.0)
    tab.pointer_down()
    tab.pointer_up()
  }

  expect status(tab) == "This brings every boat home."
}

test "at any width, neither a preview nor a move shifts the map or a button" {
  set_time_limit(120s)
  tab = open_game()
  tab.set_reduced_motion(true)
  visit(tab, 1)
  targets = css(".stage canvas, .controls button:not(.primary)")
  for width in 320..1300 by 160 {
    tab.resize(width, 1000)
    before = tab.bounding_boxes(targets)
    for key in ["h", "enter", "z"] {
      tab.press(key)
      expect tab.bounding_boxes(targets) == before
    }
  }
}

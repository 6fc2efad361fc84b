import test_tabs { BoundingBox, css }
import ./player { open_game }

with test_tabs

fn is_within(inner: BoundingBox, outer: BoundingBox) -> Bool {
  outer.x <= inner.x <= inner.x + inner.width <= outer.x + outer.width
    and outer.y <= inner.y <= inner.y + inner.height <= outer.y + outer.height
}

fn are_apart(a: BoundingBox, b: BoundingBox) -> Bool {
  a.x + a.width <= b.x or b.x + b.width <= a.x or a.y + a.height <= b.y or b.y + b.height <= a.y
}

test "on a phone that's on its side, the preview's verdict fits its strip" {
  tab = open_game()
  tab.resize(844, 390)
  tab.press("h")
  expect is_within(tab.bounding_box(css(".controls p")), tab.bounding_box(css(".controls")))
}

test "in a small window, the card at the end leaves the map's buttons free" {
  tab = open_game()
  tab.set_reduced_motion(true)
  tab.resize(860, 700)
  for key in ["h", "enter"] { tab.press(key) }
  expect are_apart(tab.bounding_box(css(".ending")), tab.bounding_box("Turn the map"))
}

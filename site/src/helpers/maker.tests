// What a person does in the workshop, for the page tests.
import test_tabs { BrowserTab, css }
import ../camera { Angle, Camera, Point, middle }
import ../grid { named }
import ../scene { whole_map }
import ./player { link_to, map, open_game, status }
import ./samples { ponds }

pub fn new_crater(tab: BrowserTab) {
  tab.click("Craters")
  tab.click("New crater")
}

pub fn open_copy(name: Str) -> BrowserTab {
  tab = open_game()
  tab.click("Craters")
  tab.click("Copy {name}")
  tab
}

// Ponds in the workshop, with a par of 1.
pub fn open_ponds() -> BrowserTab {
  tab = open_game(address: link_to("Ponds", ponds, "C2-B2"))
  tab.click("Build")
  tab
}

// Where a square is on the workshop's map, as it's first seen.
pub fn workshop_point(tab: BrowserTab, name: Str) -> Point {
  box = tab.bounding_box(map)
  Camera(whole_map, Angle { tilt: 0.0 }, box.width, box.height).project(middle(named(name), 0.0))
}

pub fn point_to(tab: BrowserTab, name: Str) {
  point = workshop_point(tab, name)
  tab.point_at(map, point.x, point.y)
}

// What the strip says about a square of the workshop's map.
pub fn shown_at(tab: BrowserTab, square: Str) -> Text {
  point_to(tab, square)
  status(tab)
}

// Chooses a tool, such as "Rock 5" or "House".
pub fn choose(tab: BrowserTab, tool: Str) {
  (kind, setting) = tool.cut(' ')
  tab.click(css(".kinds button", text: kind))
  choice = setting else return
  if kind == "Water" {
    tab.type("Barrels to start with", choice)
  } else {
    tab.click(css(".choices button", text: choice))
  }
}

// Makes some strokes with a tool. Each is a click, such as "A1", or a drag, such as "A1-F1-F3".
pub fn paint(tab: BrowserTab, tool: Str, strokes: Str) {
  choose(tab, tool)
  for stroke in strokes.words() {
    for at, name in stroke.split('-').list() {
      point_to(tab, name)
      if at == 0 { tab.pointer_down() }
    }

    tab.pointer_up()
  }
}

pub fn faults_shown(tab: BrowserTab) -> List<Text> { tab.texts(css(".faults li")) }

pub fn enter(tab: BrowserTab, field: Str, text: Str) {
  tab.type(field, text)
  tab.press("enter")
}

// What a person does with the page, for the page tests.
import test_tabs { BrowserTab, TestColor, css, open_blank_tab, wait }
import ../camera { Angle, Camera, Point, in_blocks, middle }
import ../craters { craters }
import ../design { Design }
import ../game { Game }
import ../grid { Direction, named, step }
import ../land { Move }
import ../link { pack }
import ../made { Made, Name }
import ./games { moves, played }

pub const map = css(".stage canvas")

pub fn open_game(address: Str = "/", browser: Str = "tab") -> BrowserTab {
  tab = open_blank_tab(browser: browser)
  tab.resize(1100, 720)
  tab.set_frame_rate(4)
  tab.visit(address)
  tab
}

// Where a square of this game is on the canvas. It's off center, to be clear of signs and streams.
pub fn map_point(
  tab: BrowserTab,
  game: Game,
  name: Str,
  angle: Angle = Angle {},
  east: F64 = 0.22,
  south: F64 = -0.3,
) -> Point {
  box = tab.bounding_box(map)
  square = named(name)
  top = middle(square, in_blocks(game.water.surface[square])).plus(east, south, 0.0)
  Camera(game.crater.land, angle, box.width, box.height).project(top)
}

pub fn hover(tab: BrowserTab, game: Game, name: Str) {
  point = map_point(tab, game, name)
  tab.point_at(map, point.x, point.y)
}

pub fn click(tab: BrowserTab, game: Game, name: Str) {
  hover(tab, game, name)
  tab.pointer_down()
  tab.pointer_up()
}

pub fn touch(tab: BrowserTab, game: Game, name: Str, finger: Int = 1) {
  point = map_point(tab, game, name)
  tab.finger_down(map, point.x, point.y, finger: finger)
}

pub fn color_of(tab: BrowserTab, game: Game, name: Str) -> TestColor {
  point = map_point(tab, game, name)
  tab.color_at(map, point.x, point.y)
}

// Which of these squares are painted blue.
pub fn blue_among(tab: BrowserTab, game: Game, names: Str) -> Text {
  wait(300ms)
  blue = names.words().list().filter(name => {
    color = color_of(tab, game, name)
    color.b > color.r + 50 and color.b > color.g - 15
  })

  blue.join(" ")
}

pub fn status(tab: BrowserTab) -> Text { tab.texts(css(".controls p")).join("") }

pub fn visit(tab: BrowserTab, crater: Int) {
  tab.click("Craters")
  tab.click(css(".islands strong", text: craters[crater].name))
}

// Clicks through some moves, such as "C4-D4 D4-D3", from the start of a crater.
pub fn make_moves(tab: BrowserTab, crater: Int, moves: Str) {
  var so_far = ""
  for move in moves.words() {
    for name in move.split('-') { click(tab, played(crater, moves: so_far), name) }
    so_far.add(" {move}")
  }

  wait(4s)
}

// Presses some keys in turn, such as "a enter down".
pub fn press_all(tab: BrowserTab, keys: Str) {
  for key in keys.words() { tab.press(key) }
}

// Makes a move on a map that hasn't been turned.
pub fn move_by_keys(tab: BrowserTab, move: Move) {
  for _ in 0..10 {
    if not status(tab).starts_with("{grid.name(move.from)}:") { tab.press("a") }
  }

  way = Direction.all.find_where(way => step(move.from, way) == move.to) else panic("too far")
  for key in ["enter", ["up", "right", "down", "left"][way], "enter"] { tab.press(key) }
}

// Makes some moves, such as "C2-C1 B3-B2", and lets the last one play out.
pub fn play_by_keys(tab: BrowserTab, written: Str) {
  for move in moves(written) { move_by_keys(tab, move) }
  wait(4s)
}

pub fn link_to(name: Name, design: Design, win: Str) -> Text {
  "/#{pack(Made { name, design, win: moves(win) })}"
}

// The line above the crater's name.
pub fn heading(tab: BrowserTab) -> Text { tab.texts(css(".intro small")).join("") }

pub fn ledger_of(tab: BrowserTab) -> Text {
  figures = tab.texts(css(".ledger dd"))
  "{figures[0]} = {figures[1]} + {figures[2]}"
}

// Each of "Your craters", with its standing.
pub fn your_craters(tab: BrowserTab) -> List<Text> {
  tab.click("Craters")
  (names, standings) = (tab.texts(css(".yours strong")), tab.texts(css(".yours small")))
  tab.click("Close")
  List.filled_by(names.size, at => "{names[at]}: {standings[at]}")
}

// Presses Share, and gives the link as an address in the site.
pub fn shared_link(tab: BrowserTab) -> Text {
  tab.click("Share")
  link = tab.value("Link")
  expect tab.copied() == link and tab.is_visible("It’s been copied.") and link.starts_with("http")
  tab.click("Close")
  "/#{link.cut('#').1 else panic("the link has no data")}"
}

// Keeps the second press of a double click or a double tap from reaching whatever was behind the
// dialog that the first one closed.
import browser
import ./camera { Point }

// How soon, and within how many pixels, a press has to come to count as the second.
const soon = 500ms
const mouse_reach = 10.0
const finger_reach = 40.0

// `dialogs` counts those that were open when it came.
data Press { point: Point, dialogs: Int }

var recent_click: Press? = none
var is_ignoring = false

// These hear each event before any element does, so they cover every dialog and every control.
pub fn watch() {
  document.on_pointerdown(event => begin(event), capture: true)
  document.on_pointermove(event => ignore_if_second(event), capture: true)
  document.on_mousedown(event => ignore_if_second(event), capture: true)
  document.on_click(event => finish(event), capture: true)
}

fn begin(event: browser.PointerEvent) {
  press = press_of(event)
  reach = if event.pointer_type == "mouse" { mouse_reach } else { finger_reach }
  @is_ignoring = @recent_click is some(first)
    and press.dialogs < first.dialogs
    and press.point.distance(first.point) <= reach
  ignore_if_second(event)
}

fn finish(event: MouseEvent) {
  if not @is_ignoring { remember(press_of(event)) }
  ignore_if_second(event)
}

// Hovering always goes through, and so does a click that's made by a key.
fn ignore_if_second(event: MouseEvent) {
  if not @is_ignoring or (event.buttons == 0 and event.detail == 0) { return }
  event.prevent_default()
  event.stop_propagation()
}

action remember(click: Press) {
  restart if running

  @recent_click = click
  await sleep(soon)
  @recent_click = none
}

fn press_of(event: MouseEvent) -> Press {
  Press {
    point: Point { x: event.client_x, y: event.client_y },
    dialogs: document.query_selector_all("dialog[open]").size,
  }
}

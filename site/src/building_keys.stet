// Building by keyboard.
import widgets/shortcuts { Command, Keys }
import ./grid { Direction, Square, is_on_map, named, step }
import ./shifts { Shift }
import ./tools { Tool }
import ./typing
import ./viewpoint
import ./workshop

pub type Key =
  | arrow(Direction)
  | drag(Direction)
  | tool(Tool)
  | amount(Int)
  | shift(Shift)
  | undo
  | redo
  | turn
  | flatten

pub const commands: List<Command<Key>> = Tool.all.map(tool => Command {
  id: Key.tool(tool),
  label: tool.label,
  keys: Keys(tool.shortcut),
})
  + [
    Command { id: Key.shift(:slide(:north)), label: "Slide north", keys: "shift+n" },
    Command { id: Key.shift(:slide(:east)), label: "Slide east", keys: "shift+e" },
    Command { id: Key.shift(:slide(:south)), label: "Slide south", keys: "shift+s" },
    Command { id: Key.shift(:slide(:west)), label: "Slide west", keys: "shift+w" },
    Command { id: Key.shift(:rotate), label: "Rotate the crater", keys: "shift+r" },
    Command { id: Key.undo, label: "Undo", keys: "z" },
    Command { id: Key.undo, label: "Undo", keys: "mod+z" },
    Command { id: Key.redo, label: "Redo", keys: "y" },
    Command { id: Key.redo, label: "Redo", keys: "mod+y" },
    Command { id: Key.redo, label: "Redo", keys: "mod+shift+z" },
  ]

// The help has these in a sentence, or among the keys for playing.
const unlisted: List<Command<Key>> = Direction.all.flat_map(arrows_for)
  + List.filled_by(10, digit => Command {
    id: Key.amount(digit),
    label: "{digit}",
    keys: Keys("{digit}"),
  })
  + [
    Command { id: Key.turn, label: "Turn the map", keys: "t" },
    Command { id: Key.flatten, label: "Look from above", keys: "f" },
  ]

fn arrows_for(direction: Direction) -> List<Command<Key>> {
  arrow = ["up", "right", "down", "left"][Int(direction)]
  [
    Command { id: Key.arrow(direction), label: arrow, keys: Keys(arrow) },
    Command { id: Key.drag(direction), label: "Paint {arrow}", keys: Keys("shift+{arrow}") },
  ]
}

var listener = shortcuts.Listener()

pub fn press(event: KeyEvent) {
  // A field keeps Ctrl+Z and its like only while it's being typed in.
  in_text_field = event.in_text_field and (typing.is_under_way or not (event.ctrl or event.meta))
  key = @listener.press(KeyEvent { ..event, in_text_field }, commands + unlisted) else return
  match key {
    :arrow(direction) => workshop.point_at(next(direction))
    :drag(direction) => {
      if workshop.cursor is some(square) { workshop.extend_stroke(square) }
      workshop.point_at(next(direction))
      confirm()
    }
    :tool(tool) => tools.choose(tool)
    :amount(digit) => tools.choose_amount(digit)
    :shift(how) => workshop.shift(how)
    :undo => workshop.undo()
    :redo => workshop.redo()
    :turn => viewpoint.turn()
    :flatten => viewpoint.toggle_flat()
  }

  // Enter should now act on the map, and not on the last button that was clicked.
  if key is :arrow(_) | :drag(_) | :tool(_) | :amount(_) { Window.focus("map") }
}

// Enter and Space use the tool on the cursor's square.
pub fn confirm() {
  workshop.extend_stroke(workshop.cursor else return)
  workshop.finish_stroke()
}

// The cursor starts at A1, and stops at the map's edge.
fn next(direction: Direction) -> Square {
  from = workshop.cursor else return named("A1")
  if step(from, viewpoint.on_map(direction)) is some(to) and is_on_map(to) { to } else { from }
}

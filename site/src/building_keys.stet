// Building by keyboard.
import widgets/shortcuts { Command, Keys }
import ./grid { Direction, Square, is_on_map, named, step }
import ./map_keys { Look }
import ./shifts { Shift }
import ./tools { Tool }
import ./typing
import ./viewpoint
import ./workshop

pub type Key =
  | arrow(Direction)
  | drag(Direction)
  | tool(Tool)
  | amount(Int)
  | shift(Shift)
  | undo
  | redo
  | look(Look)

pub const commands: List<Command<Key>> = Tool.all.map(tool => Command {
  id: Key.tool(tool),
  label: tool.label,
  keys: Keys(tool.shortcut),
})
  + [
    Command { id: Key.shift(:slide(:north)), label: "Slide north", keys: "shift+n" },
    Command { id: Key.shift(:slide(:east)), label: "Slide east", keys: "shift+e" },
    Command { id: Key.shift(:slide(:south)), label: "Slide south", keys: "shift+s" },
    Command { id: Key.shift(:slide(:west)), label: "Slide west", keys: "shift+w" },
    Command { id: Key.shift(:rotate), label: "Rotate the crater", keys: "shift+r" },
    Command { id: Key.undo, label: "Undo", keys: "z" },
    Command { id: Key.undo, label: "Undo", keys: "mod+z" },
    Command { id: Key.redo, label: "Redo", keys: "y" },
    Command { id: Key.redo, label: "Redo", keys: "mod+y" },
    Command { id: Key.redo, label: "Redo", keys: "mod+shift+z" },
  ]

// The help has these in a sentence, or among the keys for playing.
const unlisted: List<Command<Key>> = map_keys.arrows(way => Key.arrow(way))
  + map_keys.arrows(way => Key.drag(way), held: "shift+")
  + map_keys.for_looking(how => Key.look(how))
  + List.filled_by(10, digit => Command {
    id: Key.amount(digit),
    label: "{digit}",
    keys: Keys("{digit}"),
  })

var listener = shortcuts.Listener()

pub fn press(event: KeyEvent) {
  key = @listener.press(typing.for_shortcuts(event), commands + unlisted) else return
  match key {
    :arrow(direction) => workshop.point_at(next(direction))
    :drag(direction) => {
      if workshop.cursor is some(square) { workshop.extend_stroke(square) }
      workshop.point_at(next(direction))
      confirm()
    }
    :tool(tool) => tools.choose(tool)
    :amount(digit) => tools.choose_amount(digit)
    :shift(how) => workshop.shift(how)
    :undo => workshop.undo()
    :redo => workshop.redo()
    :look(how) => map_keys.look(how)
  }

  if key is :arrow(_) | :drag(_) | :tool(_) | :amount(_) { map_keys.focus_the_map() }
}

// Enter and Space use the tool on the cursor's square.
pub fn confirm() {
  workshop.extend_stroke(workshop.cursor else return)
  workshop.finish_stroke()
}

// The cursor starts at A1, and stops at the map's edge.
fn next(direction: Direction) -> Square {
  from = workshop.cursor else return named("A1")
  if step(from, viewpoint.on_map(direction)) is some(to) and is_on_map(to) { to } else { from }
}

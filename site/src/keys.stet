// Playing by keyboard.
import widgets/shortcuts { Command }
import ./grid { Direction, Square, step }
import ./map_keys { Look }
import ./play
import ./viewpoint

pub type Key = arrow(Direction) | next_ash | put_back | hint | undo | redo | start_over | look(Look)

pub const commands: List<Command<Key>> = [
  Command { id: Key.next_ash, label: "Go to the next ash", keys: "a" },
  Command { id: Key.put_back, label: "Put the block back", keys: "escape" },
  Command { id: Key.hint, label: "Hint", keys: "h" },
  Command { id: Key.undo, label: "Undo", keys: "z" },
  Command { id: Key.redo, label: "Redo", keys: "y" },
  Command { id: Key.start_over, label: "Start over", keys: "r" },
] + map_keys.for_looking(how => Key.look(how))

// The help has these in a sentence.
const unlisted = map_keys.arrows(way => Key.arrow(way))

var listener = shortcuts.Listener()

pub fn press(event: KeyEvent) {
  key = @listener.press(event, commands + unlisted) else return
  match key {
    :arrow(direction) => go(viewpoint.on_map(direction))
    :next_ash => play.point_at(next_ash())
    :put_back => play.put_back()
    :hint => play.show_hint()
    :undo => play.undo()
    :redo => play.redo()
    :start_over => play.start_over()
    :look(how) => map_keys.look(how)
  }

  if key is :arrow(_) | :next_ash | :hint { map_keys.focus_the_map() }
}

// Enter and Space lift a block, drop it, or put it back if it isn't aimed anywhere.
pub fn confirm() {
  if play.session.preview is not none {
    play.drop()
  } else if play.session.held is none {
    play.lift()
  } else {
    play.put_back()
  }
}

// With a block in the air, an arrow aims it. Otherwise it moves the cursor.
fn go(direction: Direction) {
  start = if play.session.held is none { play.cursor } else { play.session.held }
  from = start else return play.point_at(next_ash())
  if step(from, direction) is some(next) and play.game.land.is_inside(next) { play.point_at(next) }
}

fn next_ash() -> Square? {
  piles = play.game.allowed_moves().map(move => move.from)
  later = piles.first_where(square => play.cursor is some(cursor) and square > cursor)
  if later is none { piles.first() } else { later }
}

// The keys that work alike in play and in the workshop. Each list takes `id_for`, which makes the
// caller's own id for a key.
import widgets/shortcuts { Command, Keys }
import ./grid { Direction }
import ./viewpoint

pub type Look = turn | flatten

pub fn for_looking<T>(id_for: fn(Look) -> T) -> List<Command<T>> {
  [
    Command { id: id_for(:turn), label: "Turn the map", keys: "t" },
    Command { id: id_for(:flatten), label: "Look from above", keys: "f" },
  ]
}

pub fn look(how: Look) {
  match how {
    :turn => viewpoint.turn()
    :flatten => viewpoint.toggle_flat()
  }
}

// An arrow's direction is on the screen, where north is up. `held` is a prefix such as "shift+".
pub fn arrows<T>(id_for: fn(Direction) -> T, held: Str = "") -> List<Command<T>> {
  Direction.all.map(direction => {
    keys = Keys("{held}{arrow_for(direction)}")
    Command { id: id_for(direction), label: keys, keys }
  })
}

table arrow_for(direction: Direction) -> Str {
  :north => "up"
  :east  => "right"
  :south => "down"
  :west  => "left"
}

// After a key that aims at the map, Enter should act there, and not on the last button clicked.
pub fn focus_the_map() { Window.focus("map") }

// What the browser remembers between visits. The ten craters go by name, so that they can be
// reordered. Made craters keep their own scores and games, on the shelf.
import json { Json }
import storage
import ./bookmark { Bookmark }
import ./crater { Crater }
import ./craters { craters }

// `visiting` is the latest of the ten, and `visiting_made` any made crater that has been opened
// since.
data Progress {
  visiting: Text = "",
  visiting_made: Text? = none,
  is_building: Bool = false,
  fewest_moves: Map<Text, Int> = Map(),
}

Progress is Json

live saved = storage.slot("progress", Progress {})

// These have a slot of their own, so that one that can't be read doesn't cost the scores too.
live bookmarks = storage.slot("bookmarks", Map<Text, Bookmark>())

pub fn last_visited() -> Int {
  craters.find_where(crater => crater.name == @saved.value.visiting) else 0
}

pub fn last_visited_made() -> Text? { @saved.value.visiting_made }

pub fn was_building() -> Bool { @saved.value.is_building }

pub fn fewest_moves(crater: Crater) -> Int? { @saved.value.fewest_moves.get(crater.name) }

pub live solved_count = craters.count(crater => fewest_moves(crater) is not none)

pub fn record_visit(crater: Crater) {
  @saved.change(it => {
    it.visiting = copy crater.name
    it.visiting_made = none
  })
}

pub fn record_visit_to_made(id: Text, is_building: Bool) {
  @saved.change(it => {
    it.visiting_made = copy id
    it.is_building = is_building
  })
}

pub fn record_win(name: Text, moves: Int) {
  @saved.change(it => it.fewest_moves[name] = min(moves, it.fewest_moves.get(name) else moves))
}

pub fn bookmark(crater: Crater) -> Bookmark { @bookmarks.value.get(crater.name) else Bookmark {} }

pub fn record_bookmark(name: Text, latest: Bookmark) {
  @bookmarks.change(it => it[name] = copy latest)
}

// What the browser remembers between visits. Craters go by name, so that they can be reordered.
import json { Json }
import storage
import ./bookmark { Bookmark }
import ./crater { Crater }
import ./craters { craters }

data Progress { visiting: Text = "", fewest_moves: Map<Text, Int> = Map() }
Progress is Json

live saved = storage.slot("progress", Progress {})

// These have a slot of their own, so that one that can't be read doesn't cost the scores too.
live bookmarks = storage.slot("bookmarks", Map<Text, Bookmark>())

pub fn last_visited() -> Int {
  craters.find_where(crater => crater.name == @saved.value.visiting) else 0
}

pub fn fewest_moves(crater: Crater) -> Int? { @saved.value.fewest_moves.get(crater.name) }

pub live solved_count = craters.count(crater => fewest_moves(crater) is not none)

pub fn record_visit(crater: Crater) { @saved.change(it => it.visiting = copy crater.name) }

pub fn record_win(name: Text, moves: Int) {
  @saved.change(it => it.fewest_moves[name] = min(moves, it.fewest_moves.get(name) else moves))
}

pub fn bookmark(crater: Crater) -> Bookmark { @bookmarks.value.get(crater.name) else Bookmark {} }

pub fn record_bookmark(name: Text, latest: Bookmark) {
  @bookmarks.change(it => it[name] = copy latest)
}

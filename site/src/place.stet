// Where a crater is kept. The ten are in the source, with their games and scores in `progress`, and
// a made crater is whole on the `shelf`. Play reads and saves either kind through here.
import ./bookmark { Bookmark }
import ./crater { Crater }
import ./craters { craters }
import ./land { Move }
import ./progress
import ./session { Session }
import ./shelf

// One of the ten craters, by its number, or a made one, by its id.
pub type Place = built_in(Int) | made(id: Text)

pub data Saved { crater: Crater, bookmark: Bookmark }

pub fn Saved.open(self) -> Session { @bookmark.open(@crater) }

// This is none if the crater has been deleted.
pub fn Place.saved(self) -> Saved? {
  match self {
    :built_in(number) => Saved {
      crater: craters[number],
      bookmark: progress.bookmark(craters[number]),
    }
    :made(id) => shelf.all.get(id).map(it => Saved { crater: it.crater(), bookmark: it.bookmark })
  }
}

// `win` has the moves of a game that has just been won.
pub fn Place.save(self, bookmark: Bookmark, win: List<Move>? = none) {
  match self {
    :built_in(number) => {
      progress.record_bookmark(craters[number].name, bookmark)
      if win is some(moves) { progress.record_win(craters[number].name, moves.size) }
    }
    :made(id) => shelf.change(id, it => {
      it.bookmark = bookmark
      if win is some(moves) { it.record_win(moves) }
    })
  }
}

// A reload comes back to the latest visit.
pub fn Place.record_visit(self, is_building: Bool) {
  match self {
    :built_in(number) => progress.record_visit(craters[number])
    :made(id) => progress.record_visit_to_made(id, is_building)
  }
}

// Keeps the game in step with the open crater, through a visit, a reload or another tab's change.
import ./bookmark { bookmark_of }
import ./current
import ./place { Place }
import ./play
import ./progress
import ./shelf

pub fn visit(destination: Place, to_build: Bool = false) {
  current.open(destination, to_build)
  play.load_saved_game()
  destination.record_visit(current.is_building)
}

pub fn toggle_building() { visit(current.place, to_build: not current.is_building) }

// Tabs on one crater share its game, or a move in one would overwrite those made in another.
task follow_other_tabs {
  restart on current.saved

  saved = current.saved else return visit(:built_in(progress.last_visited()))
  current.build_if_faulty()
  if current.is_building { return }
  if saved.bookmark == bookmark_of(play.session) {
    play.replay_in_latest_crater()
  } else {
    play.load_saved_game()
  }
}

// Made craters take a moment to load, so a page that was left on one has to wait for it.
pub var is_resuming = progress.last_visited_made() is not none

task resume {
  run while @is_resuming and not shelf.is_loading

  if progress.last_visited_made() is some(id) and shelf.all.has(id) {
    visit(:made(id), to_build: progress.was_building())
  }

  @is_resuming = false
}
